#!/bin/bash
# Drives the built server over a real socket. The test runner sets PROGRAM and PORT.
set -e
trap 'kill "$pid" 2> /dev/null || true' EXIT

# Opens a new session as file descriptor 3.
connect() { exec 3<> "/dev/tcp/127.0.0.1/$PORT"; }

start_server() {
  "$PROGRAM" --port "$PORT" --data data &
  pid=$!
  for _ in $(seq 200); do
    (connect) 2> /dev/null && break
    sleep 0.1
  done
  connect
}

# Sends the request $1, and fails unless the reply, with its lines joined, is $2.
expect() {
  local line reply=''
  printf '%s\n' "$1" >&3
  while IFS= read -r -t 20 line <&3; do
    reply+=$line
    [[ $line = ' '* ]] || break
    reply+=';'
  done
  [ "$reply" = "$2" ] || { echo "'$1' gave '$reply'"; exit 1; }
}

start_server
expect 'operator 192.168.1.50' '  not reached by any route;OK'
expect 'set interface lan address 192.168.1.1/24' OK
expect 'commit' 'OK revision 1'

# This would lock the operator out, and comes back by itself after the session has gone.
expect 'set interface lan disabled' OK
expect 'commit' "ERR needs_trial this removes your network's last pool or the route to your address, so use a trial"
expect 'trial 1' 'OK revision 2'
connect
sleep 1.1
expect 'operator 192.168.1.50' '  reached on lan directly;OK'

# A kill ends a trial that had hours left.
expect 'delete interface lan' OK
expect 'trial 3600' 'OK revision 3'
expect 'extend 3 7200' '  trial revision 3 reverts in 7200 s;OK'
expect 'show running' OK

# Meanwhile a second server on the same data exits, and leaves the trial its room.
reserved=$(wc -c < data/reserve)
code=0
"$PROGRAM" --port "$PORT" --data data || code=$?
[ "$code" = 3 ] || { echo "a second server exited with $code"; exit 1; }
[ "$reserved" -gt 0 ] && [ "$(wc -c < data/reserve)" = "$reserved" ] || { echo 'no reserve'; exit 1; }

kill -9 "$pid"
wait "$pid" 2> /dev/null || true
start_server
expect 'show running' '  interface lan;  interface lan address 192.168.1.1/24;OK'

kill "$pid"
wait "$pid" || { echo "the server didn't exit cleanly on SIGTERM"; exit 1; }
