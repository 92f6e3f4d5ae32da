# Notes

## Open questions about the spec
None.

## Rules that must always hold
1. A miss count is what a direct-mapped cache would really have for my trace and that placement. So if
   I replay a placement that was reported, I get exactly the count that was reported.
2. Pages of different colors are never blamed for evicting each other.
3. The suggested coloring fits: every page gets an available frame, and no two get the same one.
4. The suggested coloring has no more misses than the best random placement that was tried.
5. A line of input that can't be understood stops the run. It's never skipped or guessed at.
6. A trace that names two processes is never answered, however large it is and however far apart the
   messages are.
7. `--save` never changes a file that holds anything but a saved placement or saved pins, going by its
   first line. `find` and `replay` never replace saved pins.
8. A page that I pinned has its frame in every placement that's drawn or suggested, and in the list from
   `pin`. No other page has that frame.
9. Given to `find --pins` with the same options, the pins from `pin` leave no placement over the
   budget, and reproduce its counts exactly.
10. `pin` succeeds just when `find`, with the same options and pins, suggests a coloring within the
    budget. Otherwise it exits with 3, even if a pin for each color would have met the budget.
11. The fresh seeds play no part in choosing the pins.
12. A change to `pin`'s search never makes it pin more pages.
13. What a seed stands for depends only on which pages the trace has, which frames are available, and
    the pins, in any order. How I write a list of the same frames never changes an answer.

## Other rules that a user would notice

### The machine
- Reads, writes and instruction fetches all go through the one cache, which starts empty. Each touches
  every line that it covers once, in rising order.
- Line and page sizes are powers of two, and the cache is a whole number of pages. There can be up
  to 16,777,216 colors, and as many lines in a page.

### Blame
- A miss on a line that was cached before is blamed on the page that evicted that line. Cold misses
  are blamed on nobody.
- A pair's count is the most that it cost in any one of the graph's placements, and not a total.
- Each placement adds only its 65,536 worst pairs to the graph, or `--top` pairs if that's more.
  Ties go to the pair with the lowest page, then to the one that cost a miss at the lowest offset in
  its pages, and then to the first to do so.

### Traces
- A trace with no accesses, or with more pages than there are frames, is refused.
- A `**123**` line, which the traced program prints through Valgrind, is refused, since it can have an
  access at its end.
- An indented message still names its process. A time stamp is numbers joined by colons, with or
  without a fraction, so `==1 7==` and `== 7==` name none.
- A last line that's cut so that it no longer reads as an access, as in `I  04023129,`, is refused as
  any bad line is. One that's cut and also has a page too many is reported as cut.
- A file that's still growing is read up to the size that it had at first.

### Placements and pin files
- A placement file has to give each of the trace's pages, and no others, an available frame to itself.
- A pin file is read before the trace, so a bad line in it is reported first.
- `--pins` prints its `Pinned:` line even if the file lists no pins.

### Saved files
- Either saved first line may have spaces or tabs around its words as well as between them, a byte
  order mark before it and CR LF after it. `#page frame` isn't one.
- A saved file's last line that has no line feed is reported as cut, whatever else is wrong with it,
  even if it's the only line.
- `--save` looks at its file again just before it writes, and exits with 2 if something else has
  filled it meanwhile. A file that isn't empty and can't be read is refused too.
- `--save /dev/stdout >> log` counts as saving to that log, so it's refused if the log has other text.
