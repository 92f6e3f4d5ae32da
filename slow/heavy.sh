#!/bin/sh
# Runs the built program, $PROGRAM, on a loop that has more misses than 32 bits can count. It takes
# some minutes, and 17 GB of memory.
set -eu

# In each of 2^26 + 100 passes, all 64 lines of two pages miss.
report=$(yes '0,4096
1000,4096' | head -n 134217928 | STET_CORES=1 "$PROGRAM" find - --cache 4K)

for expected in 'worst  *8,589,947,392 ' '0x1000  8,589,947,264 misses' 'coloring: 8,589,947,392 '; do
  echo "$report" | grep -q "$expected" || { echo "expected $expected in $report"; exit 1; }
done
