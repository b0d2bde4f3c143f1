#!/bin/bash
# Plays on the built server, with real sockets, password hashes and time. A village digs a chute,
# the server is killed, and after the restart a crowd sees the die pay what was forecast.
set -e
trap 'kill "$server" 2> /dev/null || true' EXIT

# Starts the server, with $1 between descents.
start_server() {
  exec {output}< <(exec "$PROGRAM" --listen "127.0.0.1:$PORT" --every "$1")
  server=$!
  await "$output" "listening on"
}

# Opens a connection, and leaves its descriptor in $client.
connect() {
  exec {client}<> "/dev/tcp/127.0.0.1/$PORT"
  await "$client" "THE MOUNTAIN DIE"
}

# Reads descriptor $1 up to a line that contains $2.
await() {
  while read -r -t 30 -u "$1" line; do
    if [[ $line == *"$2"* ]]; then return; fi
  done
  echo "never received: $2"
  exit 1
}

# Sends $1 on the latest connection, and awaits $2.
ask() {
  printf '%s\r\n' "$1" >&"$client"
  await "$client" "$2"
}

# This password fills the longest line that's allowed.
password=$(printf 'tumbling%0494d' 7)

start_server 1h
connect
ask "found ash $password" "You founded ash."
ask "claim H9" "The lookout expects 0 grain for you."
ask "try dig F2 east, dig G2 east" "Harvest: ash 2 (H9 2)."
ask "dig F2 east, dig G5 east" "The lookout expects 6 grain for you."
kill -KILL "$server"
wait "$server" 2> /dev/null || true

start_server 8s
crowd=()
for _ in {1..200}; do
  connect
  crowd+=("$client")
done

connect
ask "login ash $password" "0 grain and 4 labor"
await "$client" "Descent 1 begins!"
ask "status" "6 grain and 8 labor"
for visitor in "${crowd[@]}"; do await "$visitor" "ash harvests 6!"; done

kill -TERM "$server"
await "$client" "Goodbye: the server is stopping."
wait "$server"
