#!/bin/bash
# Plays on the built server, with real sockets, password hashes and time. A village digs a chute,
# the server is killed, and after the restart a crowd sees the die pay what was forecast.
source "$(dirname "$0")/helpers.bash"

# This password fills the longest line that's allowed.
password=$(printf 'tumbling%0494d' 7)

start_server 1h
connect
ask "found ash $password" "You founded ash."
ask "claim H9" "The lookout expects 0 grain for you."
ask "try dig F2 east, dig G2 east" "Harvest: ash 2 (H9 2)."
ask "dig F2 east, dig G5 east" "The lookout expects 6 grain for you."
kill -KILL "$server"
wait "$server" 2> /dev/null || true

start_server 8s
crowd=()
for _ in {1..200}; do
  connect
  crowd+=("$client")
done

connect
ask "login ash $password" "0 grain and 4 labor"
await "$client" "Descent 1 begins!"
ask "status" "6 grain and 8 labor"
for visitor in "${crowd[@]}"; do await "$visitor" "ash harvests 6!"; done

kill -TERM "$server"
await "$client" "Goodbye: the server is stopping."
wait "$server"
