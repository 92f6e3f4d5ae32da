#!/bin/sh
# Checks that --save leaves the inputs of the built program, $PROGRAM, alone, however they're given
# and however it names them. A simulated machine can't redirect standard input from a file.
set -u

failed=0

# Runs a command line among new inputs, and checks its exit code and that they haven't changed.
expect() {
  rm -f trace trace.soft trace.hard frames frames.soft frames.hard pins* new other
  printf '1000\n2000\n1000\n2000\n' > trace
  echo 0-9 > frames
  echo '# page frame' > other
  printf '# page frame\n1000 1\n' > pins
  gzip < trace > trace.gz
  for input in trace frames pins; do
    ln -s $input $input.soft
    ln $input $input.hard
  done

  before=$(cksum trace* frames* pins*)
  sh -c "$2" > /dev/null 2>&1
  code=$?
  [ $code = "$1" ] || { echo "exited with $code: $2"; failed=1; }
  [ "$(cksum trace* frames* pins*)" = "$before" ] || { echo "changed an input: $2"; failed=1; }
}

for command in find 'replay --seed 1' 'pin --cache 8K --budget 2'; do
  run="\"\$PROGRAM\" $command"
  for line in \
    "$run trace --frame-list frames" \
    "$run trace.soft --frame-list frames.soft" \
    "$run trace --frame-list /dev/stdin < frames" \
    "$run /dev/stdin --frame-list frames < trace" \
    "$run - --frame-list frames < trace" \
    "$run - --frame-list frames < trace.soft" \
    "$run - --frame-list frames <> trace" \
    "exec < trace; read -r skipped; $run - --frame-list frames"
  do
    for input in trace frames; do
      for name in $input ./$input $input.soft $input.hard; do expect 2 "$line --save $name"; done
    done

    # A new file or an old placement is saved.
    for name in new other; do expect 0 "$line --save $name && grep -q color $name"; done
  done

  # The pin file is an input too.
  for name in pins ./pins pins.soft pins.hard; do
    for source in pins pins.soft '/dev/stdin < pins'; do
      expect 2 "$run trace --pins $source --save $name"
    done
  done

  expect 0 "$run trace --pins pins --save other && grep -q color other"

  # A pipe hides its source, which is then spared by its first line.
  expect 0 "cat trace | $run - --save other && grep -q color other"
  expect 2 "gzip -dc trace.gz | $run - --save trace.gz"
  for name in trace trace.soft trace.hard '/dev/stdout 1<> trace' '/dev/stdout >> trace'; do
    expect 2 "cat trace | $run - --save $name"
  done

  # An input is spared even if it starts as a placement does.
  for source in other '- < other'; do
    expect 2 "cat trace >> other; $run $source --save other"
  done

  # Empty files, pipes and devices are written.
  expect 0 ": > new; $run trace --save new && grep -q '# color' new"
  expect 0 "$run trace --save /dev/stdout > new && grep -q '# color' new"
  expect 0 "$run trace --save /dev/stdout | grep -q '# color'"
  expect 0 "mkfifo new; $run trace --save new & timeout 20 grep -q '# color' new"
  expect 0 "$run trace --save /dev/null"
done

# Only pin replaces saved pins, however they're named, and even if they came through a pipe.
save_pins="\"\$PROGRAM\" pin trace --cache 8K --budget 2 --save new && cp new other && ln -sf new link"
for command in find 'replay --seed 1'; do
  run="\"\$PROGRAM\" $command"
  for line in \
    "$run trace --save link" \
    "$run trace --save /dev/stdout >> new" \
    "cat new | $run trace --pins /dev/stdin --save new"
  do
    expect 0 "$save_pins && { $line; [ \$? = 2 ]; } && cmp new other"
  done
done

# A cut is noticed in a pipe too.
replay="\"\$PROGRAM\" replay trace --seed 1 --pins /dev/stdin"
expect 0 "$save_pins && cat new | $replay"
expect 0 "$save_pins && head -c -16 new | $replay 2>&1 | grep -q 'line 4: .* cut'"

exit $failed
