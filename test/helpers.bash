# What the scripts share. The server's process id is in $server.
set -e
trap 'kill "$server" 2> /dev/null || true' EXIT

fail() {
  echo "$1"
  exit 1
}

# Starts the server, with $1 between descents, and any other options that follow.
start_server() {
  exec {output}< <(exec "$PROGRAM" --listen "127.0.0.1:$PORT" --every "$@")
  server=$!
  await "$output" "listening on"
}

# Opens a connection, and leaves its descriptor in $client.
connect() {
  exec {client}<> "/dev/tcp/127.0.0.1/$PORT"
  await "$client" "THE MOUNTAIN DIE"
}

# Reads descriptor $1 up to a line that contains $2.
await() {
  while read -r -t 30 -u "$1" line; do
    if [[ $line == *"$2"* ]]; then return; fi
  done
  fail "never received: $2"
}

# Sends $1 on the latest connection, and awaits $2.
ask() {
  printf '%s\r\n' "$1" >&"$client"
  await "$client" "$2"
}
