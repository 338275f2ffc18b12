#!/bin/bash
# Uploads a small grid with the built launch program, kills the server, and asks about the grid.
# The test runner sets PROGRAM, BIN and PORT.
set -e
trap 'kill "$pid" 2> /dev/null || true' EXIT

export LAUNCH_TOKEN=the-launch-s-own-token
export LAUNCH_TOKENS=petrel:$LAUNCH_TOKEN STAFF_TOKENS=ann:the-harbor-office-s-token

# Opens a connection as file descriptor 3.
connect() { exec 3<> "/dev/tcp/127.0.0.1/$PORT"; }

start_server() {
  "$PROGRAM" --listen "127.0.0.1:$PORT" &
  pid=$!
  for _ in $(seq 100); do
    (connect) 2> /dev/null && break
    sleep 0.1
  done
}

# Sends the request $1, and exits with an error unless the reply is $2.
expect_reply() {
  printf '%s\n' "$1" >&3
  read -r -t 10 reply <&3 || reply='no reply'
  [ "$reply" = "$2" ] || { echo "$1 gave $reply"; exit 1; }
}

upload() { "$BIN/launch" --server "127.0.0.1:$PORT" harbor "$1"; }

printf '90 31 80\n92 55 78\n91 ? 77\n' > harbor.txt
start_server
upload harbor.txt

sed 's/31/32/' harbor.txt > other.txt
if upload other.txt; then echo "a different grid took the same name"; exit 1; fi

# Exits with an error unless the launch refuses a file that holds $1, and its message has $2.
expect_damaged() {
  printf "$1" > damaged.txt
  status=0
  "$BIN/launch" --server "127.0.0.1:$PORT" damaged damaged.txt 2> message || status=$?
  [ "$status" = 1 ] && grep -q "$2" message || { echo "$1 gave $status: $(cat message)"; exit 1; }
}

expect_damaged '100 100\n100 10' "line 2 doesn't end in LF"
expect_damaged '1 2\r3 4\r' "line 1 has a CR"
expect_damaged '1 2\r3 4\n' "line 1 has a CR"
expect_damaged '1 2\r\n3 4\r' "line 2 has a CR"

# The second would get ERR exists if it were a different grid.
for text in '1 2\n3 4\n' '1 2\r\n3 4\r\n'; do
  printf "$text" > square.txt
  "$BIN/launch" --server "127.0.0.1:$PORT" square square.txt
done

kill -9 "$pid"
wait "$pid" 2> /dev/null || true
start_server
connect
expect_reply 'STAFF the-harbor-office-s-token' OK
expect_reply 'ASK harbor 55 0,0 2,0' 'OPEN 0,0 0,1 1,1 2,1 2,0'
expect_reply 'ASK harbor 56 0,0 2,0' 'BARRIER 1,0 1,1 1,2'
expect_reply 'GRID damaged' 'ERR missing'
expect_reply 'GRID square' 'GRID 2 2'

kill "$pid"
wait "$pid" || { echo "the server didn't exit cleanly on SIGTERM"; exit 1; }
