# Reviews

## 2027-01-08, of 3b94fe9

No bug was found. Five gaps are listed below for the owner to decide.

### What I tried
- 10,420 generated cases of `find`, `replay` and `pin`, against a simulator of my own that goes by
  physical addresses. They had odd cache shapes, scarce or one-colored frames, the highest addresses
  and seeds, and given pins from none to all, some outside the trace. Counts, fit, the worst pairs,
  the histogram, exit code 3 and the list of pins all agreed. `find --pins` reproduced every list's
  worst count, and how many fresh seeds were over the budget.
- Lackey's logs of sort, gzip, matrix code and large tables, of up to 136 million accesses, with
  budgets from the suggestion's count to the worst seed's. I also gave `pin` another input's pins,
  and its own with one taken out. The slowest run took 22 s.
- 100,000 random pages (`find` took 19 s, and `pin` 60 s), a million pages, 200,000 placements, and
  a list of a million frames. Ten billion placements stop at once, out of memory.
- A fork, Valgrind's `-q`, `-v` and time stamps, a trace that's cut or replaced while it's read, a
  linked pin file, the program's output as its input, and 4,000 draws with pins, which looked even.
  A `-v -v` log is refused, at a debugging line that has no tag.

### For the owner to decide
The worst is first. README.md or NOTES.md allows each of them.

1. **`pin` can pin most of the pages where a few would do.** This happens with a table that's read at
   random. Should it look further?

       awk 'BEGIN { x = 1; for (i = 0; i < 1000000; i++) {
         x = x * 48271 % 2147483647; printf "%x\n", x % 19200 * 64 } }' > table
       awk 'BEGIN { for (i = 0; i < 64; i++) printf "%x %d\n", i * 4096, i }' > all
       head -n 56 all > some
       pagecolor pin table --budget 790000 --pins some

   It prints `Pages to pin: 211 of 300, 155 of them new`. Eight new ones are enough: with
   `--pins all`, no tried or fresh seed is over the budget. Without `--pins`, it pins 234.

   On Lackey's log of random updates to an 8 MB table, with just 2 of 1,000 seeds over the budget, it
   pinned 2,040 of 2,148 pages. With `--blame 32`, it met the same budget with one pin.

   I don't count this as a bug, since your own method, which is the measure that you set, needed
   about as many on both traces, starting from no pins.

2. **An unfinished log can make a flaky test look steady, with no warning.** On a log of
   `gzip -c README.md`, `pin --budget 20000` finds 182 of 1,000 placements over, and pins 11 pages.
   On its first million lines, it finds none over, and pins none. A log that Valgrind is still writing
   is answered too. And a `valgrind -q` log names no process until its end, so it's answered even when
   it's cut inside an access: one cut to `I  0400d` had 70 pages in place of 69. Should it warn when a
   Lackey log lacks its closing messages?

3. **A pin file that's cut inside its last frame is read as another pin.** Save README.md's four pins
   for a budget of 1,500, and cut them with `head -c -16`, so that frame 731044 becomes 73.
   `find --pins` still says `Pinned: 4 of 6 pages`, and has 356 placements over the budget in place of
   none. Should a file with the saved heading and no last line feed be refused?

4. **`--save` can lose the pins that you've applied.** A pin file has a placement's heading, so
   `find TRACE --save pins.txt` replaces it with a whole placement, and exits with 0. So does
   `cat pins.txt | pagecolor find TRACE --pins /dev/stdin --save pins.txt`. Should saved pins be spared?

5. **`pin --pins` can give up on a budget that `pin` has just met.** On the gzip log with `--cache 32K`,
   it met the suggestion's 28,646 misses with 196 pins. Given the first three of those, it exited with
   3, as its new suggestion had 28,689. The ticket asks for just that, but the user may conclude that
   the three pins have to move. Should the message say that a better coloring may exist?

I also tried the fork that goes on to run another program, which you've settled. A log of
`sh -c '/bin/true; /bin/true; :'` was answered with 3,716 of the children's accesses, as README.md warns.

## 2027-01-08, of 0fd3d43

A second review, of what the first one left out. It found one bug, and one more gap.

### The bug
**`pin` takes minutes with a frame list that has a frame on each line.**

    awk 'BEGIN { for (r = 0; r < 20; r++) for (p = 0; p < 3000; p++) printf "%x\n", p * 4096 }' > loop
    seq 0 4194303 > each
    echo 0-4194303 > run
    pagecolor pin loop --cache 16M --budget 6000 --frame-list each

It should take about 5 s. The list is the frames of a 16 GB machine, in a form that README.md allows.
With the same frames as `--frame-list run` or `--frames 4194304`, `pin` takes under 5 s. And `find`
reads the long list and answers in 0.8 s.

It took 137 s, for just the same output, which is right. A user can't always shorten the list, since a
real machine's free frames are scattered. With 3.2 million frames picked at random from 8 million, it
took 101 s, and with `seq 0 1048575`, which is just the default frames, 53 s.

Real traces have it too. On Lackey's log of ten copies of a 4 MB array, with
`--cache 16M --budget 200000`, `pin` took 67 s with `each`, and 4 s with `--frames 4194304`.

### For the owner to decide
The first review's five gaps are still open. README.md and NOTES.md allow this one too.

6. **The suggestion can have many times the misses that it needs to, and `pin` then gives up on a
   budget that's easy to meet.** Here each even page only competes with odd ones, so two colors are
   enough to leave just the 128 cold misses:

       awk 'BEGIN { x = 1; for (line = 0; line < 64; line++) {
         x = x * 48271 % 2147483647; a = x % 16 * 2; x = x * 48271 % 2147483647; b = x % 16 * 2 + 1
         for (i = 0; i < 100; i++) printf "%x\n%x\n", a * 4096 + line * 64, b * 4096 + line * 64 } }' > pairs
       awk 'BEGIN { for (p = 0; p < 32; p++) printf "%x %d\n", p * 4096, p }' > all
       pagecolor pin pairs --cache 8K --budget 1000
       pagecolor replay pairs --cache 8K --seed 1 --pins all

   `pin` exits with 3, since "even the suggested coloring has 1,118 misses", and `replay` then counts
   128. I built 300 more traces from a coloring that has only cold misses, with other pages competing
   at each offset, and 2 to 64 colors. The suggestion was worse on 175, by up to 5.4 times. It isn't a
   bug, since SPEC.md only asks it to match the best random placement, which had 2,900 here. Should the
   search try harder, or `pin` say that a better coloring may exist, as gap 5 asks?

### What I tried
Nothing else went wrong.
- 419 generated traces at the sizes where the code changes its method, such as 8,192 colors, 32,768
  and 65,536 pages, loops of 255 passes and `--top 65536`. The suggestion's and the worst seed's counts,
  and the pairs' counts, agreed with a simulator of my own. `find` printed the same on one core, and for
  158 of them under Valgrind, which has no AVX-512. Where I ran `pin`, `find --pins` reproduced its
  worst count.
- About 4,500 logs of 19 MB, each as a file and through a pipe, with bad, odd or very long lines where
  the pieces and buffers meet. Each error named the first bad line, and no access was lost.
- 600 more traces with a known best coloring, in which the pages fit the cache, at once or phase by
  phase. With pins and scarce frames too, the suggestion was the best on all but three.
- Lackey's logs of threads, a transpose, binary searches and long copies, of up to 65,607 pages. On two
  logs, I also tried pages of 64 bytes to 1G, lines of 1 to 4,096 bytes, and caches of 4K to 64G.
- Pins for `ls -l` at three budgets, under 100,000 further seeds. At most 0.25% were over the budget.
- Sizes and numbers in odd forms, pin files and frame lists with a byte order mark or CR LF, a gigabyte
  with no line feed, and a log that grows while it's read.
- `--save` through links and `..`, to a full device, and past a limit on a file's size, which left the
  old placement whole.
