#!/bin/bash
# Drives the built server over a real socket. The test runner sets PROGRAM and PORT.
set -e
trap 'kill "$pid" 2> /dev/null || true' EXIT

# Opens a new session as file descriptor 3.
connect() { exec 3<> "/dev/tcp/127.0.0.1/$PORT"; }

start_server() {
  "$PROGRAM" --port "$PORT" --data data &
  pid=$!
  for _ in $(seq 200); do
    (connect) 2> /dev/null && break
    sleep 0.1
  done
  connect
}

# Sends the request $1, and fails unless the reply, with its lines joined, is $2.
expect() {
  local line reply=''
  printf '%s\n' "$1" >&3
  while IFS= read -r -t 20 line <&3; do
    reply+=$line
    [[ $line = ' '* ]] || break
    reply+=';'
  done
  [ "$reply" = "$2" ] || { echo "'$1' gave '$reply'"; exit 1; }
}

start_server
expect 'set interface lan' OK
expect 'commit' 'OK revision 1'

kill -9 "$pid"
wait "$pid" 2> /dev/null || true
start_server
expect 'show running' '  interface lan;OK'

kill "$pid"
wait "$pid" || { echo "the server didn't exit cleanly on SIGTERM"; exit 1; }
