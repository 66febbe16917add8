#!/bin/sh
# Tests the built program, $PROGRAM, with real files, links, signals and a socket. It runs in an
# empty folder.
set -eu
. "$(dirname "$0")/helpers.sh"

left_ring() { ! in_ring "$1"; }

start() {
  "$PROGRAM" record --before "$1" --after 1s --segment 200ms box < readings &
  recorder=$!
}

mkfifo readings
exec 3<> readings
start 1h
trap 'kill -KILL $recorder 2> /dev/null || true' EXIT

echo 'speed 1' >&3
wait_for in_ring 'speed 1'
if "$PROGRAM" record box < /dev/null; then echo "a second recorder started"; exit 1; fi

# A fault pins the segment with a hard link, and doesn't copy it.
name=$("$PROGRAM" fault box warning 'wheel slip')
wait_for listed "$name  warning  finished  1 fault  wheel slip"
segment=$(basename "$(grep -l 'speed 1' box/ring/*.seg)")
test "box/ring/$segment" -ef "box/incidents/$name/$segment"

# A kill overlaps that incident, so it extends it.
echo 'speed 2' >&3
wait_for in_ring 'speed 2'
kill -KILL $recorder
wait $recorder || true
start 1h
wait_for listed "$name  error  finished  2 faults  unclean stop"
listed missing

# A clean stop adds no fault, and the pinned readings outlast the ring.
kill -TERM $recorder
wait $recorder
start 1s
wait_for left_ring speed
kill -TERM $recorder
wait $recorder
test "$("$PROGRAM" list box --json | wc -l)" = 1
listed '2 faults'
test "$("$PROGRAM" export box "$name" | grep -c 'Z speed [12]$')" = 2
