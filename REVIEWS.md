# Reviews

## 2027-01-08, of 3b94fe9

No bug was found. Five gaps are listed below for the owner to decide.

### What I tried
- 10,420 generated cases of `find`, `replay` and `pin`, against a simulator of my own that goes by
  physical addresses. They had odd cache shapes, scarce or one-colored frames, the highest addresses
  and seeds, and given pins from none to all, some outside the trace. Counts, fit, the worst pairs,
  the histogram, exit code 3 and the list of pins all agreed. `find --pins` reproduced every list's
  worst count, and how many fresh seeds were over the budget.
- Lackey's logs of sort, gzip, matrix code and large tables, of up to 136 million accesses, with
  budgets from the suggestion's count to the worst seed's. I also gave `pin` another input's pins,
  and its own with one taken out. The slowest run took 22 s.
- 100,000 random pages (`find` took 19 s, and `pin` 60 s), a million pages, 200,000 placements, and
  a list of a million frames. Ten billion placements stop at once, out of memory.
- A fork, Valgrind's `-q`, `-v` and time stamps, a trace that's cut or replaced while it's read, a
  linked pin file, the program's output as its input, and 4,000 draws with pins, which looked even.
  A `-v -v` log is refused, at a debugging line that has no tag.

### For the owner to decide
The worst is first. README.md or NOTES.md allows each of them.

1. **`pin` can pin most of the pages where a few would do.** This happens with a table that's read at
   random. Should it look further?

       awk 'BEGIN { x = 1; for (i = 0; i < 1000000; i++) {
         x = x * 48271 % 2147483647; printf "%x\n", x % 19200 * 64 } }' > table
       awk 'BEGIN { for (i = 0; i < 64; i++) printf "%x %d\n", i * 4096, i }' > all
       head -n 56 all > some
       pagecolor pin table --budget 790000 --pins some

   It prints `Pages to pin: 211 of 300, 155 of them new`. Eight new ones are enough: with
   `--pins all`, no tried or fresh seed is over the budget. Without `--pins`, it pins 234.

   On Lackey's log of random updates to an 8 MB table, with just 2 of 1,000 seeds over the budget, it
   pinned 2,040 of 2,148 pages. With `--blame 32`, it met the same budget with one pin.

   I don't count this as a bug, since your own method, which is the measure that you set, needed
   about as many on both traces, starting from no pins.

2. **An unfinished log can make a flaky test look steady, with no warning.** On a log of
   `gzip -c README.md`, `pin --budget 20000` finds 182 of 1,000 placements over, and pins 11 pages.
   On its first million lines, it finds none over, and pins none. A log that Valgrind is still writing
   is answered too. And a `valgrind -q` log names no process until its end, so it's answered even when
   it's cut inside an access: one cut to `I  0400d` had 70 pages in place of 69. Should it warn when a
   Lackey log lacks its closing messages?

3. **A pin file that's cut inside its last frame is read as another pin.** Save README.md's four pins
   for a budget of 1,500, and cut them with `head -c -16`, so that frame 731044 becomes 73.
   `find --pins` still says `Pinned: 4 of 6 pages`, and has 356 placements over the budget in place of
   none. Should a file with the saved heading and no last line feed be refused?

4. **`--save` can lose the pins that you've applied.** A pin file has a placement's heading, so
   `find TRACE --save pins.txt` replaces it with a whole placement, and exits with 0. So does
   `cat pins.txt | pagecolor find TRACE --pins /dev/stdin --save pins.txt`. Should saved pins be spared?

5. **`pin --pins` can give up on a budget that `pin` has just met.** On the gzip log with `--cache 32K`,
   it met the suggestion's 28,646 misses with 196 pins. Given the first three of those, it exited with
   3, as its new suggestion had 28,689. The ticket asks for just that, but the user may conclude that
   the three pins have to move. Should the message say that a better coloring may exist?

I also tried the fork that goes on to run another program, which you've settled. A log of
`sh -c '/bin/true; /bin/true; :'` was answered with 3,716 of the children's accesses, as README.md warns.
