#!/bin/sh
# Stops the recorder in the middle of lines on a real named pipe, which the next run then reads.
set -eu
. "$(dirname "$0")/helpers.sh"

mkfifo readings
exec 3<> readings
recorder=
trap 'kill -KILL $recorder 2> /dev/null || true' EXIT

answers() { "$PROGRAM" fault "$1" info started > /dev/null 2>&1; }

# start FOLDER: returns once the recorder has answered a fault, and so is reading.
start() {
  "$PROGRAM" record "$1" --before 1h --after 1h < readings 2> log &
  recorder=$!
  wait_for answers "$1"
}

# send FOLDER TEXT: writes a line and then TEXT in one write, and waits for that to be read.
send() {
  printf 'mark\n%s' "$2" >&3
  wait_for in_ring mark "$1"
}

stop() {
  kill -TERM $recorder
  wait $recorder
}

exported() {
  "$PROGRAM" export "$1" "$(ls "$1/incidents")" | grep -v '^#' | cut -d' ' -f2- | grep -vx mark
}

# The rest of the line goes to this run, and the line after it to the next.
start box
send box 'FAULT crit'
kill -TERM $recorder
sleep 0.3
printf 'ical bumper\nspeed 0\n' >&3
wait $recorder
start box
stop
test "$(exported box)" = "$(printf 'FAULT critical bumper\nspeed 0')"
"$PROGRAM" list box | grep -q 'critical  waiting  3 faults  bumper'

# The longest line that's stored whole takes over a second to read by bytes, and still isn't cut.
head -c 1048575 /dev/zero | tr '\0' x > rest
printf '\nspeed 1\n' >> rest
start long
send long x
kill -TERM $recorder
sleep 0.3
cat rest >&3 &
wait $recorder
wait
start long
stop
exported long > kept
(printf x; cat rest) | cmp - kept

# A line that never ends doesn't keep the recorder from stopping.
start endless
send endless x
timeout 60 cat /dev/zero > readings 3<&- &
sleep 0.3
stop
kill $!
