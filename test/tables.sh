#!/bin/sh
# Checks how few pages the built program, $PROGRAM, pins of a table that's read at random.
set -eu

# Makes a trace of a million reads from a table of so many pages.
make_table() {
  awk -v lines=$(($1 * 64)) 'BEGIN { x = 1; for (i = 0; i < 1000000; i++) {
    x = x * 48271 % 2147483647; printf "%x\n", x % lines * 64 } }' > table
}

# Expects at most so many pins, counting any given ones, and that `find` agrees that they're enough.
expect_at_most() {
  most=$1 budget=$2
  shift 2
  "$PROGRAM" pin table --budget "$budget" --save pins "$@" > report
  [ "$(grep -c '^0x' pins)" -le "$most" ] || { echo "expected at most $most pins"; cat report; exit 1; }
  "$PROGRAM" find table --budget "$budget" --pins pins | grep -q '^Over the budget .*: 0 of'
}

awk 'BEGIN { for (i = 0; i < 56; i++) printf "%x %d\n", i * 4096, i }' > some

make_table 300
expect_at_most 70 790000
expect_at_most 68 790000 --pins some

for sizes in '150 577000' '256 753500' '400 841800'; do
  make_table ${sizes% *}
  expect_at_most 70 ${sizes#* }
  expect_at_most 68 ${sizes#* } --pins some
done

# A pin for each color saves nothing here, so the pins are those that the suggestion gives. The
# checksums are of what was printed before `pin` tried anything else.
for case in '100 450000 3174685731' '300 786687 2653286861' '1000 936600 1055198626'; do
  set -- $case
  make_table $1
  "$PROGRAM" pin table --budget $2 > report
  [ "$(cksum < report | cut -d ' ' -f 1)" = $3 ] || { echo "other pins for $case"; head report; exit 1; }
done
