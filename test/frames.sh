#!/bin/sh
# Checks that the built program, $PROGRAM, takes about as long with a long frame list as with a short
# one. It goes by the processor's time, since other tests run beside this one.
set -eu

awk 'BEGIN { for (r = 0; r < 20; r++) for (p = 0; p < 3000; p++) printf "%x\n", p * 4096 }' > loop
echo 0-4194303 > run
seq 0 4194303 > each

# About 3.2 million of 8 million frames. awk's own random numbers differ by system.
below='function below(n) { state = state * 16807 % 2147483647; return state % n }'
awk "$below"' BEGIN { state = 1; for (f = 0; f < 8000000; f++) if (below(5) < 2) print f }' > scattered

# Half a million runs of 1 to 128 frames, as an allocator leaves them.
awk "$below"' BEGIN {
  state = 1
  for (run = 0; run < 500000; run++) { size = 2 ^ below(8); print f + 0 "-" f + size - 1; f += size + 1 + below(30) }
}' > blocks

# Runs a command with a list, and prints the milliseconds that it took.
measure() {
  list=$1
  shift
  "$PROGRAM" "$@" loop --cache 16M --frame-list "$list" > "printed.$list"
  times > used
  awk -F '[ms ]' 'NR == 2 { print int(1000 * (60 * ($1 + $4) + $2 + $5)) }' used
}

# With each list, a command gets three times what it takes to read that list and to run with one run.
expect_quick() {
  short=$(measure run "$@")
  for list in each scattered blocks; do
    limit=$((3 * (short + $(measure $list replay --seed 1)) / 1000 + 1))
    (ulimit -t $limit; "$PROGRAM" "$@" loop --cache 16M --frame-list $list > printed.$list) \
      || { echo "$* didn't finish in $limit s with the list $list"; exit 1; }
  done

  cmp printed.run printed.each
}

# Every list has the first frames. The last pin is for a page outside the trace.
printf '0 0\n1000 1\nffff0000 2\n' > pins
for list in scattered blocks; do echo 0-2 >> $list; done

expect_quick pin --budget 6000
expect_quick pin --budget 6000 --pins pins
expect_quick find --pins pins --placements 10000
