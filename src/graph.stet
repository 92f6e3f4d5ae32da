// The graph of pages that evict one another.
//
// When a page misses a line that it had before, the page that evicted that line is to blame. So
// every miss but the cold ones belongs to just one pair, and evicting a line that's never wanted
// again counts for nothing.
import parallel
import ./cache { Color }
import ./frames { Frames }
import ./placements
import ./recordings { Page }
import ./traces { Trace }
import ./tracks

// A large, irregular trace has millions of slight conflicts in each placement. They'd take
// gigabytes, and say little about how to color it.
pub const usual_conflict_limit = 65_536

// Two pages, and the misses that they cost each other under one coloring.
pub data Conflict { low: Page, high: Page, misses: Int }

// A pair's worst conflict, and the placement that it happened in.
pub data Edge { conflict: Conflict, color: Color, seed: Int }

// They're two different pages, and have one color.
spec fn share_color(coloring: [Color], low: Int, high: Int) -> Bool {
  0 <= low < high < coloring.size and coloring[low] == coloring[high]
}

spec fn Edge.is_fair_under(self, coloring: [Color]) -> Bool {
  share_color(coloring, @conflict.low, @conflict.high) and coloring[@conflict.low] == @color
}

// Returns the `limit` worst conflicts, or all of them if there are no more, in no special order.
// Ties go to the lower `low` page, and then to the pair that was first to cost a miss.
pub fn conflicts(trace: Trace, coloring: [Color], limit: Size) -> List<Conflict> {
  require coloring.size == trace.page_count()
  tested claim every conflict in result { share_color(coloring, conflict.low, conflict.high) }

  var found = List<Conflict>(), totals = List.filled(coloring.size, 0)
  for low, own in charges(trace, coloring) {
    for charge in own { totals[charge.high] += charge.misses }
    for charge in own {
      misses = replace(edit totals[charge.high], 0)
      if misses > 0 {
        found.push(Conflict { low: Page(low), high: charge.high, misses })
      }
    }
  }

  worst_conflicts(found, limit, trace, coloring)
}

// The conflicts have to be in the order of their `low` pages.
fn worst_conflicts(
  take all: List<Conflict>,
  limit: Size,
  trace: Trace,
  coloring: [Color],
) -> List<Conflict> {
  if all.size <= limit { return all }

  least = least_of_top(all, limit, conflict => conflict.misses)
  var worst = all.filter(conflict => conflict.misses > least)
  tied = all.filter(conflict => conflict.misses == least)
  last_low = (tied.get(limit - worst.size) else return worst + tied).low
  worst.extend(tied[..tied.partition_point(conflict => conflict.low < last_low)])

  rivals = tied.filter(conflict => conflict.low == last_low).map(conflict => conflict.high)
  for high in first_to_clash(last_low, rivals, limit - worst.size, trace, coloring) {
    worst.push(Conflict { low: last_low, high, misses: least })
  }

  worst
}

// Returns a count that at least `top` of the items reach, and that no more than `top` exceed. It
// settles eleven bits at a time, from the highest.
inline fn least_of_top<T>(items: [T], top: Size, count_of: fn(T) -> Int) -> Int {
  require top <= items.size

  var all_bits = 0, least = 0, room = top
  for item in items { all_bits |= count_of(item) }
  for shift in reverse 0..all_bits.bit_width() by 11 {
    var counts = [0; 1 << 11], digit = counts.size - 1
    for item in items {
      if count_of(item) >> shift >> 11 == least { counts[(count_of(item) >> shift) & 2047] += 1 }
    }

    while counts[digit] < room {
      room -= counts[digit]
      digit -= 1
    }

    least = least * 2048 + digit
  }

  least
}

// Returns the `count` of these rivals that are first to share a miss with `low`. To tell that, it
// follows the steps in the order of time.
fn first_to_clash(
  low: Page,
  rivals: [Page],
  count: Size,
  trace: Trace,
  coloring: [Color],
) -> List<Page> {
  var waiting = Set.of(rivals), first = List<Page>(), batch = tracks.Batch.new()
  var cached = List<Page?>.filled(trace.cache.color_count, none)
  var successors = List.filled(coloring.size, Page(0)), owed = List.filled(coloring.size, u32(0))
  for track in trace.tracks {
    for start in reverse 0..track.size() by tracks.batch_size {
      batch.load(track, start)
      for at, page in reverse batch.pages[..batch.size] {
        if first.size == count { return first }

        if replace(edit cached[coloring[page]], page) is some(previous) {
          successors[previous] = page
        }

        other = successors[page]
        weight = replace(edit owed[page], batch.weights[at])
        if min(page, other) == low and weight > 0 and waiting.swap_remove(max(page, other)) {
          first.push(max(page, other))
        }
      }
    }
  }

  first
}

// One step's misses, which are listed under the lower page of the pair that they belong to. Adding
// these up afterward is several times faster than keeping a Map of the pairs.
data Charge { high: Page, misses: u32 }

fn charges(trace: Trace, coloring: [Color]) -> List<List<Charge>> {
  tested claim every low, own in result {
    every charge in own { share_color(coloring, low, charge.high) }
  }

  var cached = List.filled(trace.cache.color_count, Page(0))
  var by_low = List.filled(coloring.size, List<Charge>())
  tracks.for_each_batch(trace.tracks, batch => {
    for at, page in batch.pages[..batch.size] {
      other = replace(edit cached[coloring[page]], page)
      if other != page and batch.weights[at] > 0 {
        by_low[min(page, other)].push(Charge { high: max(page, other), misses: batch.weights[at] })
      }
    }
  })

  by_low
}

// Returns an edge for each pair that's among the `limit` worst conflicts of any of these
// placements, with the most misses first. If a pair's worst conflict is a tie, the earlier of the
// seeds is kept.
pub fn build(trace: Trace, available: Frames, seeds: [Int], limit: Size) -> List<Edge> {
  // Both pages have the edge's color, in the placement that the edge names.
  tested claim every edge in result {
    edge.is_fair_under(placements.draw_coloring(edge.seed, trace, available))
  }

  var all = parallel.map(seeds, seed => edges_of(trace, available, seed, limit)).flatten()
  all.sort_by_int(edge => Int(edge.conflict.low) * trace.page_count() + edge.conflict.high)

  var worst = List<Edge>()
  for edge in all {
    if edit worst.last() is some(last)
        and (last.conflict.low, last.conflict.high) == (edge.conflict.low, edge.conflict.high) {
      if edge.conflict.misses > last.conflict.misses { last = edge }
    } else {
      worst.push(edge)
    }
  }

  worst.sort_by_int(edge => -edge.conflict.misses)
  worst
}

fn edges_of(trace: Trace, available: Frames, seed: Int, limit: Size) -> List<Edge> {
  tested claim every edge in result {
    edge.is_fair_under(placements.draw_coloring(edge.seed, trace, available))
  }

  coloring = placements.draw_coloring(seed, trace, available)
  conflicts(trace, coloring, limit)
    .map(conflict => Edge { conflict, color: coloring[conflict.low], seed })
}
