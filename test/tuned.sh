#!/bin/sh
# Runs the built program, $PROGRAM, on traces that are large enough for all of its fast paths. The
# checksums are of what it printed before it was tuned, when it read a line at a time and replayed
# every step for every seed.
set -eu

# Code that loops, a stack, and a hash table of 1,200 pages. awk's own random numbers differ by system.
awk 'function below(n) { state = state * 16807 % 2147483647; return state % n }
BEGIN {
  state = 1
  print "==1== Lackey, an example Valgrind tool"
  for (call = 0; call < 160000; call++) {
    code = 1081344 + below(1 + below(40)) * 4100
    for (i = 0; i < 4; i++) printf "I  %08x,%d\n", code + 21 * i, 1 + below(11)
    printf " S 1ffeff%04x,%d\n", 61440 + 8 * below(400), call % 9000 ? 8 : 160
    for (i = 0; i < 3; i++) printf " L %08x,8\n", 77594624 + 8 * below(614400)
    printf " M 1ffefff%03x,16\n", 16 * below(8)
  }
}' > lackey

# More pages than 16 bits can number.
awk 'BEGIN { for (i = 0; i < 210000; i++) printf "%x\n", i * i % 70001 * 8192 + i % 3 * 4096 }' > wide

expect() {
  expected=$1
  shift
  "$PROGRAM" "$@" > printed
  found=$(cksum < printed | cut -d ' ' -f 1)
  [ "$found" = "$expected" ] || { echo "$*: expected $expected, found $found"; head -n 40 printed; exit 1; }
}

expect 213635241 find lackey
expect 1361623303 find lackey --blame 32
expect 1361623303 find - --blame 32 < lackey
expect 3046252237 find lackey --cache 2M --placements 3000 --top 500 --blame 32
expect 3357561566 find lackey --cache 12K --placements 100 --blame 2
expect 139929979 find lackey --page 64K --cache 1M --line 32 --blame 32
expect 1584962679 replay lackey --seed 7
expect 3471464596 find wide --placements 20 --cache 8M
expect 1165122479 replay wide --seed 7
