#!/bin/sh
# Runs the built program, $PROGRAM, on five million accesses, and checks its counts against a cache
# that's simulated here from physical addresses.
set -eu

# A loop that's larger than the cache, with a few hot pages and bursts of random accesses.
awk 'BEGIN {
  srand(1)
  for (pass = 0; pass < 500; pass++) {
    for (line = 0; line < 4900; line++) print line * 64 "\n" 16777216 + line % 300 * 64
    for (i = 0; i < 200; i++) print pass % 50 ? 8 * i : int(rand() * 8388608)
  }
}' > addresses
awk '{ printf "%x\n", $1 }' addresses > trace
printf '100-2147\n0x10000-0x103e8\n' > frames

# Prints the misses that the placement in a file has, or fails if it doesn't fit the frames.
simulate() {
  awk 'NR == FNR {
    if ($1 == "#") next
    if (taken[$2]++ || !($2 >= 100 && $2 <= 2147 || $2 >= 65536 && $2 <= 66536)) exit 1
    frame[$1] = $2
    next
  }
  {
    page = sprintf("0x%x", $1 - $1 % 4096)
    if (!(page in frame)) exit 1
    line = int((frame[page] * 4096 + $1 % 4096) / 64)
    if (cached[line % 4096] != line) misses++
    cached[line % 4096] = line
  }
  END { print misses }' "$1" addresses
}

# Prints one word of the report's line that starts with a label.
reported() { awk -v label="$1" -v at="$2" '$1 == label { gsub(",", ""); print $at }' report; }

check() { [ "$@" ] || { echo "expected $*"; cat report; exit 1; }; }

# Checks that the second file has every pin of the first, with the same frame.
check_unmoved() {
  moved=$(awk 'NR == FNR { frame[$1] = $2; next } $1 != "#" && frame[$1] != $2' "$2" "$1")
  check -z "$moved"
}

# Checks the pins that `pin` has just saved in a file: the worst seed has the count that it reported,
# which is within the budget. It leaves the report of `find` with those pins.
check_pins() {
  most=$(reported Most 6)
  check "$most" -le "$budget"

  "$PROGRAM" find trace --frame-list frames --pins "$1" --save suggested > report
  "$PROGRAM" replay trace --frame-list frames --pins "$1" --seed "$(reported worst 4)" --save drawn > replayed
  check "$(reported worst 2)" = "$most"
  check "$(simulate drawn)" = "$most"
  check "$(simulate suggested)" = "$(reported Suggested 3)"
}

"$PROGRAM" find trace --frame-list frames --save suggested > report
misses=$(simulate suggested)
check "$(reported Suggested 3)" = "$misses"
check "$misses" -lt "$(reported best 2)"

for label in best worst; do
  "$PROGRAM" replay trace --frame-list frames --seed "$(reported $label 4)" --save drawn > replayed
  misses=$(simulate drawn)
  check "$(reported $label 2)" = "$misses"
  check "$(tail -n 1 replayed | tr -d ,)" = "Misses: $misses"
done

# The answer doesn't depend on the number of cores, or on where the trace comes from.
STET_CORES=1 "$PROGRAM" find - --frame-list frames --save again < trace | cmp - report
cmp again suggested

# `pin` meets a budget that half of the seeds miss.
budget=$(reported median 2)
"$PROGRAM" pin trace --frame-list frames --budget "$budget" --save pins > report
STET_CORES=1 "$PROGRAM" pin - --frame-list frames --budget "$budget" --save again < trace | cmp - report
cmp again pins
check_pins pins
for placement in drawn suggested; do check_unmoved pins $placement; done

# A tighter budget adds to those pins, and keeps them all, even one that's outside the trace.
budget=$(reported median 2)
spare=$(awk '{ taken[$2] = 1 } END { for (frame = 100; frame in taken; frame++); print frame }' pins)
echo "0xffff0000 $spare" >> pins
"$PROGRAM" pin trace --frame-list frames --budget "$budget" --pins pins --save more > report
check "$(reported Pages 7)" -gt 0
check "$(reported Pages 7)" = $(($(wc -l < more) - $(wc -l < pins)))
check_unmoved pins more
check_pins more
