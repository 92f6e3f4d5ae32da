#!/bin/sh
# Checks that --save leaves the inputs of the built program, $PROGRAM, alone. A simulated machine
# can't redirect standard input from a file.
set -eu

printf '1000\n2000\n1000\n' > trace
cp trace original
"$PROGRAM" find - --save trace < trace > /dev/null || true
cmp trace original
