#!/bin/sh
# Tests the built program, $PROGRAM, with real files and pipes. It runs in an empty folder.
set -eu

printf 'speed 1\nspeed 2\n' | "$PROGRAM" record box
grep -q 'speed 2' box/ring/*.seg
