#!/bin/sh
# Checks which logs the built program, $PROGRAM, refuses, when they're read in many pieces.
set -u

failed=0

# Runs each command on the log, from a file and a pipe. Checks the exit code and what's printed.
expect() {
  for command in find 'replay --seed 1' 'pin --budget 9'; do
    for line in "\"\$PROGRAM\" $command log" "cat log | \"\$PROGRAM\" $command -"; do
      sh -c "$line" > printed 2>&1
      [ $? = "$1" ] && grep -q "$2" printed || { echo "expected $*: $line"; head -n 1 printed; failed=1; }
    done
  done
}

yes 'I  04023129,4' | head -n 2000000 > accesses

{ echo '==5610== Lackey'; cat accesses; echo '==5610== Exit code: 0'; } > log
expect 0 '2,000,000 accesses to 1 page'

{ echo '==5610== Lackey'; cat accesses; echo '==5611== Exit code: 0'; cat accesses; } > log
expect 1 'line 2000002: .* second process'

{ echo '==5610== Lackey'; cat accesses; } > log
expect 0 '2,000,000 accesses to 1 page'
printf 'I  0402' >> log
expect 1 'line 2000002: .* cut'
printf '3129,4' >> log
expect 1 'line 2000002: .* cut'

{ cat accesses; printf 'I  0402'; } > log
expect 0 '2,000,001 accesses to 2 pages'

exit $failed
