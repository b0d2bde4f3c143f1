#!/bin/bash
# Ends a season on the built server, with 10,000 villages of which 156 hold all the land. Founding
# them takes minutes, so the gate doesn't run this. Run it in an empty folder, with PROGRAM set to
# the server and PORT to a free port.
source "$(dirname "$0")/../test/helpers.bash"

names=(upperlongnam{a..j}{a..j}{a..j}{a..j})
plots=({A..M}{5..16})

# An address gets 60 tries at founding from each run of the server.
for ((first = 0; first < ${#names[@]}; first += 50)); do
  start_server 1h --season 1 --foundings 50
  connect
  for ((i = first; i < first + 50; i++)); do
    ask "found ${names[i]} tumbling-barn" "You founded"
    if ((i < ${#plots[@]})); then ask "claim ${plots[i]}" "You claimed"; fi
  done
  exec {client}>&-
  kill -TERM "$server"
  wait "$server"
done

# The village that holds F8 gets a 6, and the one before it a 5.
result="Season 1 was won by upperlongnamaagd, "
start_server 5s
connect
ask "login upperlongnamjjjj tumbling-barn" "Season 1 has 1 descent left."
ask "forecast +12" "Harvest: nothing for anyone."
await "$client" "* $result"
ask "seasons" "$result"
ask "villages" "10000. upperlongnamjjjj: 0 harvested, 0 fields"
ask "try claim F8" "Suppose you claimed F8, for free."
ask "login upperlongnamaagc tumbling-barn" "In season 1 you harvested 5, for place "
