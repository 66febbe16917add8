#!/bin/sh
# The recorder has to go on when nobody reads its log, as when a terminal or a logger has stalled.
set -eu
. "$(dirname "$0")/helpers.sh"

mkfifo readings log
exec 3<> readings 4<> log
"$PROGRAM" record box < readings 2> log &
recorder=$!
trap 'kill -KILL $recorder 2> /dev/null || true' EXIT
wait_for test -S box/socket

# This stops, with an error, once the pipe is full.
dd if=/dev/zero of=log bs=1 oflag=nonblock 2> /dev/null || true

"$PROGRAM" fault box info first > /dev/null
echo 'speed 1' >&3
name=$("$PROGRAM" fault box critical second)
kill -TERM $recorder
wait $recorder
"$PROGRAM" export box "$name" | grep -q 'Z speed 1$'
