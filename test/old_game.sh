#!/bin/bash
# Opens old_game/, which the last build without seasons saved. In it, ash claimed F8 and banked A9,
# and descent 1 paid it 6. Its next descent is a century away, so it's never overdue.
source "$(dirname "$0")/helpers.bash"

mkdir -m 700 data
install -m 600 "$(dirname "$0")"/old_game/* data

start_server 1h --season 2
connect
ask "login ash tumbling-barn" "6 grain and 8 labor, and have harvested 6 this season and 6 in all."
await "$client" "Your fields: F8"
await "$client" "Season 1 has 2 descents left."
ask "map" "9 | 38# "
kill -KILL "$server"
wait "$server" 2> /dev/null || true

start_server 3s
connect
await "$client" "Descent 3 begins!"
await "$client" "Everyone's labor returns"
read -r -t 30 -u "$client" line
[[ $line == "* Season 1 was won by ash, with 6." ]] || fail "descent 3 ended with: $line"
