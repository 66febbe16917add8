# Helpers that the scripts source. This has no #! line, so it isn't run as a test.

# wait_for TEST...: waits up to a minute for the test to pass.
wait_for() {
  for _ in $(seq 600); do
    if "$@"; then return; fi
    sleep 0.1
  done
  echo "still not true: $*"
  exit 1
}

listed() { "$PROGRAM" list box 2> /dev/null | grep -q -- "$1"; }

# in_ring PATTERN [FOLDER]
in_ring() { grep -qs -- "$1" "${2:-box}"/ring/*; }
