#!/bin/bash
# Runs the built server on real sockets and files. The test runner sets PROGRAM and PORT.
set -e
trap 'kill "$pid" 2> /dev/null || true' EXIT

connect() { exec 3<> "/dev/tcp/127.0.0.1/$PORT"; }

# Its argument is the speed.
start_server() {
  "$PROGRAM" --port "$PORT" --speed "$1" &
  pid=$!
  for _ in $(seq 100); do
    (connect) 2> /dev/null && break
    sleep 0.1
  done
  connect
}

# Sends the first argument, and fails unless the others are the lines of the reply.
ask() {
  request=$1
  shift
  echo "$request" >&3
  for expected in "$@"; do
    read -r -t 30 line <&3 || line='no reply'
    [ "$line" = "$expected" ] || { echo "$request: expected '$expected', got '$line'"; exit 1; }
  done
}

# Takes a delivery of corn into a bin: store BIN TICKET KG MOISTURE DAMAGE
store() {
  ask "RECEIVE $2 1 corn $3 $4 $5" OK
  ask "AIM $1" OK
  ask 'WAIT spout' OK
  ask "LIFT 1 $1" "OK kg=$3"
  ask 'WAIT lift' OK
}

start_server 10000
ask 'BUILD 1 1000000000' OK
ask 'BUILD 24 500000' OK
store 1 dry 30000 12 1
store 1 fair 100000 13 2
store 24 wet 100000 18 6
kill "$pid"
wait "$pid"

# The server is killed while the largest truck is being loaded.
start_server 1
ask 'SHIP t corn 100000 12' 'ERR too_wet the driest blend would be 12.70'
ask 'SHIP t corn 100000 14' 'OK 3' \
  'blend crop=corn kg=100000 moisture=14.00 damage=2.74' \
  'bin 1 crop=corn kg=74000 moisture=12.60 damage=1.60' \
  'bin 24 crop=corn kg=26000 moisture=18.00 damage=6.00'
sleep 2
kill -9 "$pid"
wait "$pid" 2> /dev/null || true

start_server 10000
ask 'WAIT truck' OK
ask 'SHIPMENT t' 'OK 5' \
  'order crop=corn kg=100000 moisture=14.00' \
  'loaded crop=corn kg=100000 moisture=14.00 damage=2.74' \
  'from delivery=dry crop=corn kg=30000 moisture=12.00 damage=1.00' \
  'from delivery=fair crop=corn kg=44000 moisture=13.00 damage=2.00' \
  'from delivery=wet crop=corn kg=26000 moisture=18.00 damage=6.00'

kill "$pid"
wait "$pid"
