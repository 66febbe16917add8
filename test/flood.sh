#!/bin/sh
# Sends readings as fast as the recorder will take them, to see that it stays within its space,
# still answers its socket and its signals, and loses nothing while there's room.
set -eu
. "$(dirname "$0")/helpers.sh"

seq 5000000 > sent
(echo 'FAULT info first'; cat sent) | "$PROGRAM" record whole --after 1h
"$PROGRAM" export whole "$(ls whole/incidents)" | grep -v -e '^#' -e FAULT | cut -d' ' -f2 | cmp - sent

yes 'lidar 0.512 0.498 0.503 0.511' | "$PROGRAM" record box --max-size 32M --after 100ms 2> log &
recorder=$!
trap 'kill -KILL $recorder 2> /dev/null || true' EXIT
wait_for test -S box/socket

for _ in 1 2 3; do
  sleep 0.5
  "$PROGRAM" fault box warning 'under load' > /dev/null
done

kill -TERM $recorder
wait $recorder
test "$(du -sk box | cut -f1)" -le $((32 * 1024 + 64))  # The folders themselves take a little.
