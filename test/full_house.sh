#!/bin/bash
# Fills a server that has little memory with visitors. It may turn newcomers away, but has to keep
# serving everyone that it let in.
source "$(dirname "$0")/helpers.bash"
export STET_MEMORY=36M

# Makes the first descent long to tell: 54 plots, most of them fields of villages with long names.
dig_long_route() {
  local turns=swseeeesswseeeeswwwwwswwsswwseeeseeeeswseeeswwwwwwwws letters=abcdefghijklm
  local column=5 row=1
  for ((i = 0; i < ${#turns}; i++)); do
    local plot=${letters:column:1}$row
    ask "found upperlongnamed${letters:i/13:1}${letters:i%13:1} tumbling-barn" "You founded"
    ask "dig $plot ${turns:i:1}" "You dug"
    if ((row > 4)); then ask "claim $plot" "You claimed"; fi
    case ${turns:i:1} in
      s) row=$((row + 1)) ;;
      w) column=$((column - 1)) ;;
      e) column=$((column + 1)) ;;
    esac
  done
}

# Connects until the server is full, and leaves the descriptors in $crowd.
fill_server() {
  crowd=()
  while true; do
    exec {visitor}<> "/dev/tcp/127.0.0.1/$PORT"
    echo status >&"$visitor"
    read -r -t 30 -u "$visitor" line
    if [[ $line == "Goodbye: the server is full." ]]; then return; fi
    await "$visitor" "you need a village"
    crowd+=("$visitor")
  done
}

start_server 1h --foundings 1000
connect
dig_long_route
kill -TERM "$server"
wait "$server"

start_server 10s
connect
ask "login upperlongnamedaa tumbling-barn" "Welcome back"
fill_server
((${#crowd[@]} >= 60)) || fail "only ${#crowd[@]} visitors were let in"

for watcher in "$client" "${crowd[@]}"; do await "$watcher" "Descent 1 begins!"; done
ask "bank A1" "You banked A1"
for visitor in "${crowd[@]}"; do await "$visitor" "banked A1."; done

# A connection holds the most when it sends many requests at once, and doesn't read the replies.
requests=$(printf 'help\nrules\nmap\nforecast\nforecast +12\nvillages\n%.0s' {1..200})
for visitor in "${crowd[@]}"; do printf '%s\nquit\n' "$requests" >&"$visitor"; done
ask "bank A2" "You banked A2"
for visitor in "${crowd[@]}"; do
  timeout 30 grep -q '^Goodbye\.$' <&"$visitor" || fail "a visitor was cut off"
done
