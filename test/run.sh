#!/bin/bash
# Runs the built server on real sockets and files. The test runner sets PROGRAM and PORT.
set -e
trap 'kill "$pid" 2> /dev/null || true' EXIT

connect() { exec 3<> "/dev/tcp/127.0.0.1/$PORT"; }

start_server() {
  "$PROGRAM" --port "$PORT" &
  pid=$!
  for _ in $(seq 100); do
    (connect) 2> /dev/null && break
    sleep 0.1
  done
  connect
}

# Sends the first argument, and fails unless the others are the lines of the reply.
ask() {
  request=$1
  shift
  echo "$request" >&3
  for expected in "$@"; do
    read -r -t 30 line <&3 || line='no reply'
    [ "$line" = "$expected" ] || { echo "$request: expected '$expected', got '$line'"; exit 1; }
  done
}

start_server
ask 'BUILD 1 500000' OK

kill -9 "$pid"
wait "$pid" 2> /dev/null || true
start_server
ask 'BUILD 1 500000' 'ERR exists that number or ticket is already in use'

kill "$pid"
wait "$pid"
