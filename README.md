# pagecolor

A timing test can pass on one run and fail on the next, only because the operating system put its
pages in other places in physical memory. `pagecolor` shows whether that can happen to your test, which
pages are to blame, and where to put them so that the test is steady.

Each page of a program lands in a *frame* of physical memory. The frame sets the page's *color*, which
is the part of the cache that it competes for. A *placement* gives every page a frame. `pagecolor` takes
a *trace* of a program's memory accesses, and replays it through a simulated direct-mapped cache under
many random placements. Each of those has a *seed*, a number that reproduces it.

## An example

Say that the benchmark in samples/filter.trace is too slow if it has more than 1,500 cache misses. That
number is its *budget*. Build the program from the top of this project:

    stet build -o pagecolor

**First, use `find` to see how often the test would fail, and why.**

    ./pagecolor find samples/filter.trace --cache 64K --budget 1500 --top 3

```text
Trace: 80 accesses to 6 pages
Machine: 16 colors, 1,048,576 frames
Cold misses, which no placement avoids: 292

Misses in 1,000 random placements:
  best               292  seed 1
  median             444  seed 728
  95th percentile  2,020  seed 71
  worst            3,204  seed 459

    292  to    583  509  ########################################
    584  to    875   57  #####
    876  to  1,167   92  ########
  1,168  to  1,459  215  #################
  1,460  to  1,751   70  ######
  1,752  to  2,043   23  ##
  2,044  to  2,335   27  ###
  2,336  to  2,627    5  #
  2,628  to  2,919    1  #
  2,920  to  3,204    1  #

Over the budget of 1,500: 122 of 1,000 placements

Worst pairs in the worst 256 placements:
  0x10000000  0x10001000  1,152 misses  color 6   seed 519
  0x10000000  0x20000000  1,152 misses  color 14  seed 861
  0x10000000  0x20001000  1,152 misses  color 15  seed 393

Suggested coloring: 292 misses, the same as the best random placement
# page       frame
0x601000    737066  # color 10
0x10000000  545717  # color 5
0x10001000  601993  # color 9
0x20000000  410337  # color 1
0x20001000  731044  # color 4
0x7ffe0000  150546  # color 2
```

The test fails under 122 of the 1,000 placements. A *cold* miss is the first use of a cache line, and
every other miss comes from two pages of one color evicting each other. The report lists the pairs
that do that most. It ends with a frame for every page, with which the test always has 292 misses.

**Next, use `pin` to choose just a few pages to hold in place.** A *pin* holds a page to one frame, and
the other pages are left to luck.

    ./pagecolor pin samples/filter.trace --cache 64K --budget 1500 --save pins.txt

```text
Trace: 80 accesses to 6 pages
Machine: 16 colors, 1,048,576 frames
Cold misses, which no placement avoids: 292

Over the budget of 1,500 with no pins: 122 of 1,000 placements
Pages to pin: 4 of 6
Most misses with those pins: 1,012
Over the budget with fresh seeds: 0 of 1,000 placements
```

Four pins keep all 1,000 seeds within the budget, and pins.txt now lists their pages and frames. The
fresh seeds are the next 1,000. They play no part in choosing the pins, so they show how often the test
would still fail.

**Last, check the pins by giving them to `find`.**

    ./pagecolor find samples/filter.trace --cache 64K --budget 1500 --pins pins.txt | grep -e Pinned -e budget

```text
Pinned: 4 of 6 pages
Over the budget of 1,500: 0 of 1,000 placements
```

`pagecolor` only simulates. It's up to you to give those pages their frames on a real machine.

## Tracing your own program

Valgrind's Lackey tool writes a log that `pagecolor` reads as it is:

    valgrind --tool=lackey --trace-mem=yes --log-file=gzip.trace gzip -c README.md > /dev/null
    ./pagecolor find gzip.trace

If the program forks, see [Limits](#limits).

## Replaying a placement

To reproduce a count, give `replay` the placement's seed or its file, with the same trace, sizes and
frames. With `--save`, `find` and `pin` write their list of pages to the file in place of printing it.

    ./pagecolor replay samples/filter.trace --cache 64K --seed 459
    ./pagecolor find samples/filter.trace --cache 64K --save steady.txt
    ./pagecolor replay samples/filter.trace --cache 64K --placement steady.txt

## Options

| Option | What it sets | Default |
|-|-|-|
| `--cache`, `--page`, `--line` | The sizes. The number of colors is the cache's over the page's. | 256K, 4K, 64 |
| `--frames N` or `--frame-list FILE` | The available frames: 0 to N-1, or those in the file | 1,048,576 |
| `--save FILE` | Where to write the suggested or replayed placement, or the chosen pins | |
| `--pins FILE` | Pages that `find`, `pin` and `replay --seed` hold to their frames | |
| `--placements N`, `--seed N` | How many seeds `find` or `pin` tries, and the first of them | 1000, 1 |
| `--budget MISSES` | The most misses with which the test passes. `pin` needs it | |
| `--blame N` | How many of the worst placements the graph of pairs is built from | 256 |
| `--top N` | How many pairs `find` prints | 10 |

The program exits with 1 for a mistake in an input, with 2 for a bad option or a file that it can't use,
and with 3 if `pin` can't meet the budget.

## More about pins

`pin` holds ever more of the most blamed pages to the frames that `find` suggests, until no seed is over
the budget, and then lets go of some that it can do without. It also tries giving the pages each color
in turn, and takes those pins if they're fewer. That suits a table that's read at random, which often
needs just one pin for each color. The result may not be the fewest possible, and fewer pins can leave
more of the fresh seeds over the budget.

If even the suggestion is over the budget, `pin` exits with 3, and prints and saves nothing. No placement
can meet a budget below the cold misses, and the error then says so. For any other, a better coloring
may exist, and you can try one of your own with `--pins`.

You can give saved pins, or a file of your own, to `find` or `replay --seed` as `--pins FILE`. Each pinned
page then gets its frame, and a seed draws the other pages from the frames that remain, so it needs the
same pins to be replayed. The pins also work on a trace that has other pages. One for a page that the
trace never touches still takes its frame.

If your pins aren't enough for another trace or a tighter budget, give them to `pin`. It keeps them all,
even a bad or needless one, and adds the few that are missing:

    ./pagecolor pin samples/filter.trace --cache 64K --budget 900 --pins pins.txt --save more.txt

```text
Trace: 80 accesses to 6 pages
Machine: 16 colors, 1,048,576 frames
Pinned: 4 of 6 pages
Cold misses, which no placement avoids: 292

Over the budget of 900 with the given pins: 69 of 1,000 placements
Pages to pin: 5 of 6, 1 of them new
Most misses with those pins: 444
Over the budget with fresh seeds: 0 of 1,000 placements
```

It adds none if no tried seed is over the budget with your pins, and exits with 3 if the coloring that
`find` suggests with them is over it. The list has the given pins and the new ones together, lowest
address first. That includes any given pins outside the trace, since the counts depend on the frames
that they take, but `Pages to pin:` counts only the trace's pages.

## Files

In each of these, `#` starts a comment. Addresses are in hex, with or without `0x`. Sizes are in
decimal, and so are frames unless they start with `0x`.

- **A trace** has a virtual address on each line, as in `7ffe0010` or `W 0x7ffe0010,8`. The letter
  (R, W, L, S, M or I) and the size in bytes are optional. Valgrind's messages, which start with `==`
  or as in `--123--`, are skipped. One names a process if it starts with `==N==` or `--N--`, where N
  is decimal digits, compared as written, and may follow a time stamp and a space. A trace that's
  named `-` is read from standard input.
- **A frame list** has a frame or a run on each line, as in `7` or `0x100-0x1ff`.
- **A placement** has a page's address and its frame on each line.
- **A pin file** has the same form, but lists any pages, or none, in any order.

A saved placement's first line is its heading, `# page frame`. Saved pins start with the line
`# pins saved by pagecolor`, above that heading. Either may have any spaces between its words.

`--save` replaces a regular file only if it's empty or a saved placement, and `pin --save` replaces saved
pins too. Otherwise it exits with 2 before reading the trace. A file that's replaced loses any comments
that you added. The trace, the frame list and the pin file are spared whatever their first line is,
except when they come through a pipe, which hides its source.

## Limits

**A trace has to be of one process.** If the program forks, give Valgrind `--log-file=trace.%p`, which
writes a log for each process. A trace whose messages name two processes is refused. But a child that
goes on to run another program can leave no message, and its accesses are then counted as its
parent's, so use `%p` for that too.

**A cut log isn't always noticed.** A log is refused as cut if it names a process, and its last line reads
as an access and has no line feed after it. A trace that names no process may still end that way, and a
log that stops after a whole line is answered for what's there.

**Nor is a cut pin file or placement.** One is refused as cut if it starts with either saved first line,
and doesn't end in a line feed. A file without such a first line may still end that way, and one that
stops after a whole line is read for what's there, so it may have lost some pins.

**Some pin files aren't protected from `--save`.** Pins that an older version saved still work, but they
start as a placement does, so `find` and `replay` replace them. The same goes for pins that you copy
from `pin`'s printed list. To protect such a file, put `# pins saved by pagecolor` at its top.

## Speed

These are the times and the peak memory with the default options, on four cores with AVX-512, and with
the file already in memory. `pin`'s budget was the median placement's misses. The first four traces are
Lackey's.

| Trace | Accesses | Pages | `replay` | `find` | `pin` |
|-|-:|-:|-:|-:|-:|
| gzip | 89 million | 261 | 0.07 s, 27 MB | 0.4 s, 65 MB | 1.4 s, 75 MB |
| sort | 238 million | 953 | 0.2 s, 60 MB | 0.5 s, 95 MB | 1.8 s, 95 MB |
| A chained hash table | 131 million | 1,900 | 0.1 s, 40 MB | 1.3 s, 195 MB | 12 s, 210 MB |
| Python | 111 million | 2,645 | 0.1 s, 42 MB | 0.8 s, 130 MB | 3 s, 145 MB |
| Uniformly random reads | 10 million | 16,384 | 0.1 s, 44 MB | 12 s, 700 MB | 28 s, 700 MB |

Without AVX-512, expect up to half as long again. With a list of millions of scattered frames, `pin`
takes about one and a half times as long as with a short one.

No count is an estimate. The speed comes from three things:

- The trace is read in pieces, on all cores. Lackey's usual lines are decoded sixteen at a time, and
  any others one by one, which is several times slower.
- `replay` counts straight from what was read. `find` first reduces that to the accesses that a
  placement can affect, with its loops folded.
- `find` then gives each page a bit for each access that it would spoil if it had that access's
  color, and counts a placement's misses 512 accesses at a time. With few seeds or very many pages,
  it replays the placements instead.

## What's proved

The program is written in Stet, whose compiler proves the claims that are written beside the code. These
hold for every trace, cache and set of frames, in any run that finishes. They're about the code that
really runs, with all its shortcuts. The claims on the three commands are in src/main.stet.

- **The counts are real.** Each miss count is what a direct-mapped cache that goes by physical
  addresses would have, for that trace and placement. That covers `replay`'s count, each seed's in
  `find` and `pin`, and the suggestion's, with or without pins. The cache that they're measured
  against is in src/physical.stet.
- **The commands agree.** With the same trace, sizes, frames and pins, a seed stands for the same
  placement in each command, and has the same count.
- **No line of a trace is lost, repeated or guessed at.** A file or a stream gives the same answer as
  if it were read one line at a time. If any line is bad, there's no answer.
- **A trace that names two processes is never answered,** however far apart the messages are.
- **A cut log is never answered** if it names a process and ends in an access with no line feed.
- **Blame is fair.** The two pages of each pair have the color that's given, in the placement that's
  named. The pair's count is just the misses that each had there because the other had evicted its
  line. That's measured against a plain replay by colors, in src/columns.stet.
- **Placements fit.** A seed's placement, the suggestion, and any placement file that's accepted
  give every page an available frame, and no two pages the same one.
- **The suggestion has no more misses than any seed that was tried,** and every seed that was asked
  for is tried.
- **Pins are kept.** In a seed's placement and in the suggestion, each pinned page has its frame, and
  no other page has a pinned frame, even one whose page is outside the trace.
- **With the pins that `pin` chooses, no seed that it tried is over the budget.** A fresh seed still
  can be. It chooses no new pin if no tried seed was over, and only gives up if its suggested coloring
  is over the budget. That the list it prints or saves has just the pins it chose is only tested.
- **Giving the pages each color in turn never costs a pin.** `pin` chooses the pins that it found with
  the suggestion's frames, or else fewer.
- **No placement has fewer misses than the cold ones.**
- **`pin` never moves or loses a given pin.** Its list has every page that was read from the pin file,
  even one outside the trace, and only with the frame that it had there.
- Parsing a single line can't crash, and every cache shape within NOTES.md's limits is accepted.

The suggestion comes from a heuristic search, whose coloring is checked on every run. If that doesn't
fit, moves a pin or is no better, the best random placement is suggested in its place.

## Where the proofs stop

- They start from what each line is taken to say, and end at the numbers that are handed over to be
  printed or saved.
- They assume that the trace doesn't change while it's read. They can't tell that a log is unfinished,
  or that it has the accesses of a second process that left no message.
- They don't say that a run finishes. It could still run out of memory, or stop on a check.
- They rely on Stet's own library, such as its promise that work on several cores is joined in order.

## What's only tested

- **Reading a trace's lines.** Tests check what a single line says: its access, the process that it
  names, or that it's bad. They also check that a good trace is accepted, that one with too many pages
  is refused, and that an error names the right line.
- **Reading the other inputs.** Tests check how the options, frame lists, placements and pin files are
  read, that good ones are accepted, and that a cut pin file or placement is refused. They also check
  that a list of the same frames gives the same answers, however it's written.
- **Drawing placements.** Tests check that each is equally likely, and lists only pages that the trace
  touches.
- **Choosing the pairs.** Tests check that they're the *worst* ones, that none is left out, and that each
  is given with the placement in which it cost the most. They compare with a plain cache that follows
  every byte to its physical address.
- **Searching for a coloring.** Tests check that the search finds one that fits, and how good it is. A
  better one may exist.
- **Choosing pins.** Tests check that `pin` succeeds whenever `find`, with the same options, suggests a
  coloring within the budget, and what it says when it gives up. They check how few pages it pins, which
  can be more than are needed, and that its list is in order and gives the same counts in `find --pins`.
- **Reporting.** Tests check the percentiles, the histogram, the number of placements over the budget,
  the numbers of pinned and new pages, what's printed and saved, and which files `--save` replaces.
- **Very large counts.** A test checks that `find` still finishes when a loop has more than four billion
  misses.

Beside the proofs, test/large.sh compares the built program's counts with a second simulator's, on
five million accesses, and test/tuned.sh compares its output with that of the untuned program.
test/saving.sh tries `--save` with real pipes and links, and test/logs.sh tries long logs that are mixed
or cut. test/frames.sh times long frame lists, and test/tables.sh counts the pins for tables that are
read at random. slow/heavy.sh runs a loop with eight billion misses. It needs 17 GB of memory, so run it
by hand, as `PROGRAM=./pagecolor slow/heavy.sh`.

To check the proofs, run `stet prove --thorough`. To run the tests and the scripts in test/, run
`stet test --thorough --scripts`.
