#!/bin/sh
# Takes a large incident away while its export waits for a slow reader.
set -eu

(seq -f 'speed 1.2 heading 270 battery 81 reading %.0f' 1200000; echo 'FAULT info x'; sleep 1) |
  "$PROGRAM" record box --before 1h --after 1ms --segment 100ms
sleep 0.1
"$PROGRAM" record box --before 1ms < /dev/null  # This empties the ring.
name=$(ls box/incidents)
"$PROGRAM" export box "$name" > whole
test "$(grep -c ' reading ' whole)" = 1200000

for move in 'box stick' 'stick office'; do
  set -- $move
  { code=0; "$PROGRAM" export "$1" "$name" 2> errors || code=$?; echo $code > code; } | {
    dd bs=1 count=1 2> /dev/null  # The export has begun.
    "$PROGRAM" collect "$1" "$2" --remove > collected
    cat
  } > part

  test "$(cat collected)" = "$name  info  copied removed"
  test "$(cat code)" = 1
  test "$(cat errors)" = "moments: incident $name was removed during the export"
  cmp -n "$(wc -c < part)" part whole
  if grep -q '^#   ' part; then exit 1; fi
done

"$PROGRAM" export office "$name" | cmp - whole
