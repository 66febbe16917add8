#!/bin/sh
# Collects with the built program: beside a running recorder, through kills, and from a dead robot.
set -eu
. "$(dirname "$0")/helpers.sh"

refused() {
  before=$(ls -R)
  code=0
  "$PROGRAM" "$@" < /dev/null 2> /dev/null || code=$?
  if test $code != 1 || test "$(ls -R)" != "$before"; then echo "not refused: $*"; exit 1; fi
}

mkfifo readings
exec 3<> readings
"$PROGRAM" record box --before 1h --after 1s --segment 200ms < readings 2> /dev/null &
recorder=$!
trap 'kill -KILL $recorder 2> /dev/null || true' EXIT

seq 3000000 >&3
wait_for in_ring '^3000000$'
name=$("$PROGRAM" fault box warning 'wheel slip')
wait_for listed "$name  warning  finished"
"$PROGRAM" export box "$name" > expected

# Wherever a run is killed, DEST has all of the incident or none of it.
for delay in 0.005 0.01 0.02 0.04; do
  timeout -s KILL $delay "$PROGRAM" collect box stick > /dev/null || true
  if test -n "$("$PROGRAM" list stick 2> /dev/null)"; then
    "$PROGRAM" export stick "$name" | cmp - expected
  fi
done

# The running recorder does the removal.
"$PROGRAM" collect box stick --remove | grep -Eqx "$name  warning  (copied|unchanged) removed"
test -z "$(ls box/incidents)"
test "$(ls stick/moments-copies)" = "$name"

ln -s box link
ln -s box/out dangling
refused record stick
refused collect box link
refused collect box link/out
refused collect box dangling
refused collect box new/../box/out
refused collect stick box
refused collect nowhere new

test "$("$PROGRAM" collect stick archive/robot-7 --remove)" = "$name  warning  copied removed"
test -z "$("$PROGRAM" list stick)"
"$PROGRAM" export archive/robot-7 "$name" | cmp - expected

# The robot dies, and its incidents are finished as README.md says.
name=$("$PROGRAM" fault box critical 'bumper hit')
kill -KILL $recorder
wait $recorder || true
sleep 2 | "$PROGRAM" record box --before 1h --after 1s --max-size 1000G --min-size 999G
test "$("$PROGRAM" collect box stick --remove)" = "$name  critical  copied removed"
"$PROGRAM" export stick "$name" | grep -q 'Z 3000000$'
