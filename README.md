# pagecolor

Shows how the luck of physical page placement makes a timing test flaky, and finds a cache coloring
that steadies it.

A page's frame sets its *color*, the part of the cache that it competes for. `pagecolor` replays an
access trace through a simulated direct-mapped cache under many seeded placements. It prints the
spread of misses, the pairs of pages that cost each other the most, and a suggested coloring. The
misses depend only on the colors, so a test that's held to one coloring always has the same count.

## Running it

    stet build -o pagecolor
    ./pagecolor find samples/filter.trace --cache 64K --budget 1000 --top 3

```text
Trace: 80 accesses to 6 pages
Machine: 16 colors, 1,048,576 frames
Cold misses, which no placement avoids: 292

Misses in 1,000 random placements:
  best               292  seed 1
  median             444  seed 728
  95th percentile  2,020  seed 71
  worst            3,204  seed 459

    292  to    583  509  ########################################
    584  to    875   57  #####
    876  to  1,167   92  ########
  1,168  to  1,459  215  #################
  1,460  to  1,751   70  ######
  1,752  to  2,043   23  ##
  2,044  to  2,335   27  ###
  2,336  to  2,627    5  #
  2,628  to  2,919    1  #
  2,920  to  3,204    1  #

Over the budget of 1,000: 343 of 1,000 placements

Worst pairs in the worst 32 placements:
  0x10000000  0x10001000  1,152 misses  color 6   seed 519
  0x10000000  0x20000000  1,152 misses  color 14  seed 861
  0x10000000  0x20001000  1,152 misses  color 15  seed 393

Suggested coloring: 292 misses, the same as the best random placement
# page       frame
0x601000    737066  # color 10
0x10000000  545717  # color 5
0x10001000  601993  # color 9
0x20000000  410337  # color 1
0x20001000  731044  # color 4
0x7ffe0000  150546  # color 2
```

Here a test that can afford 1,000 misses fails a third of the time. To reproduce a placement, give
`replay` its seed or its file, with the same trace, sizes and frames:

    ./pagecolor replay samples/filter.trace --cache 64K --seed 459
    ./pagecolor find samples/filter.trace --cache 64K --save steady.txt
    ./pagecolor replay samples/filter.trace --cache 64K --placement steady.txt

To try a real program:

    valgrind --tool=lackey --trace-mem=yes --log-file=gzip.trace gzip -c README.md > /dev/null
    ./pagecolor find gzip.trace

| Option | What it sets | Default |
|-|-|-|
| `--cache`, `--page`, `--line` | The sizes. The number of colors is the cache's over the page's. | 256K, 4K, 64 |
| `--frames N` or `--frame-list FILE` | The available frames: 0 to N-1, or those in the file | 1,048,576 |
| `--save FILE` | Where to write the suggested or replayed placement | |
| `--placements N`, `--seed N` | How many seeds `find` tries, and the first of them | 1000, 1 |
| `--budget MISSES` | The most misses with which the test passes | |
| `--blame N` | How many of the worst placements the graph is built from | 32 |
| `--top N` | How many pairs are printed | 10 |

It exits with 1 for a mistake in an input, and with 2 for a bad option or a file that it can't use.

## Files

In each of these, `#` starts a comment. Addresses are in hex, with or without `0x`. Sizes are in
decimal, and so are frames unless they start with `0x`.

- **A trace** has a virtual address on each line, as in `7ffe0010` or `W 0x7ffe0010,8`. The letter
  (R, W, L, S, M or I) and the size in bytes are optional. Valgrind's `==` lines are ignored. A trace
  that's named `-` is read from standard input.
- **A frame list** has a frame or a run on each line, as in `7` or `0x100-0x1ff`.
- **A placement** has a page's address and its frame on each line.

## Speed

No count is an estimate.

- The trace is read in pieces, on all cores. Lackey's usual lines are decoded sixteen at a time, and
  any others one by one, which is several times slower.
- `replay` counts straight from what was read. `find` first reduces that to the accesses that a
  placement can affect, with its loops folded.
- `find` then gives each page a bit for each access that it would spoil if it had that access's
  color, and counts a placement's misses 512 accesses at a time. With few seeds or very many pages,
  it replays the placements instead.

These times are for the default cache, on four cores with AVX-512, with the file already in memory.
The first four traces are Lackey's, and take no longer with a 2M cache. Without AVX-512, expect up
to half as long again.

| Trace | Accesses | Pages | `replay` | `find` | `find`, 10,000 placements |
|-|-:|-:|-:|-:|-:|
| gzip | 73 million | 257 | 0.13 s, 20 MB | 0.4 s, 60 MB | 0.5 s, 70 MB |
| sort | 71 million | 1,025 | 0.14 s, 20 MB | 0.3 s, 55 MB | 0.5 s, 90 MB |
| A chained hash table | 118 million | 1,852 | 0.24 s, 40 MB | 1.3 s, 100 MB | 2.1 s, 150 MB |
| Python | 91 million | 1,828 | 0.19 s, 30 MB | 0.8 s, 90 MB | 1.6 s, 150 MB |
| Uniformly random, where nothing folds | 10 million | 16,384 | | 6 s, 400 MB | |

## What's proved

These hold for every input.
- The placement that a seed stands for gives every page an available frame, and no two pages the
  same one. To count many seeds, `find` draws them a faster way, which is only tested to agree.
- The count that's reported for the suggested coloring is no higher than the count that was found
  for any random placement that was tried. That those counts are right is only tested.
- The parsers that take an input file's lines one by one can't crash. Cutting a file into lines, and
  the decoder for Lackey's lines, are only tested.

That the suggested coloring fits the available frames is checked on every run.

## What's only tested

These were proved before the program was tuned, and are now `tested` claims:
- The count that's found for each seed is the one that a lone replay of the reduced trace gives. So
  is the suggested placement's.
- The two pages of every pair in the graph have the same color, in the placement that it names.

These have tests alone:
- That `replay` gives the counts that `find` printed, that reducing a trace changes no count, that
  each frame is given its true color, and that each miss is blamed on the right pair. The counts and
  pairs are compared with a plain cache that follows every byte to its physical address.
  test/large.sh also compares the counts with a second simulator, on five million accesses.
- That tuning changed no answer. The fast ways to read, draw placements, tally blame and search are
  compared with plain ones, and test/tuned.sh compares the output with that of the untuned program.
- Reading the files, including which frames a list makes available, and printing and saving the
  results.
- How good the suggestion is. It comes from a heuristic search, so a better coloring may exist.
