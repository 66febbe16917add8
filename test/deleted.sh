#!/bin/sh
# Deletes incidents for space with the built program: through kills, and with the longest message.
set -eu

record() { "$PROGRAM" record "$@" --before 1ms --after 1ms 2> /dev/null; }
names() { "$PROGRAM" list "$@" | grep -v '^ ' | cut -d' ' -f1; }

for number in $(seq 60); do echo "FAULT info slip $number"; sleep 0.02; done | record box
record box < /dev/null
names box > all
test -s all
test -z "$("$PROGRAM" list box --deleted)"

# Wherever a run is killed, each incident is in just one list, and they go from the oldest.
for delay in 0.005 0.01 0.02 0.04 0.08; do
  timeout --foreground -s KILL $delay "$PROGRAM" record box --before 1ms --after 1ms --max-size 4K \
    < /dev/null 2> /dev/null || true
  (names box --deleted; names box) | grep -Fxf all | cmp - all
done

record box --max-size 4K < /dev/null
names box --deleted | grep -Fxf all | cmp - all
test -z "$(names box | grep -Fxf all)"
name=$(head -1 all)
time=$("$PROGRAM" list box --deleted | grep "^$name" | cut -d' ' -f6)
if "$PROGRAM" export box "$name" > output 2> log; then echo "it was exported"; exit 1; fi
test ! -s output
grep -q "incident $name was deleted for space at $time" log

head -c 1000000 /dev/zero | tr '\0' x > message
echo >> message
(printf 'FAULT info '; cat message; sleep 0.1) | record long
record long --max-size 4K < /dev/null
"$PROGRAM" list long --deleted | sed 's/.*  1 fault  //' | cmp - message
