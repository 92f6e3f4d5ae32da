// The graph of pages that evict one another.
//
// When a page misses a line that it had before, the page that evicted that line is to blame. So
// every miss but the cold ones belongs to just one pair, and evicting a line that's never wanted
// again counts for nothing.
import parallel
import ./cache { Color }
import ./frames { Frames }
import ./placements
import ./recordings { Page }
import ./residents
import ./tally { Conflict, Seating }
import ./traces { Trace }
import ./tracks

// A large, irregular trace has millions of slight conflicts in each placement. They'd take
// gigabytes, and say little about how to color it.
pub const usual_conflict_limit = 65_536

// A pair's worst conflict, and the placement that it happened in.
pub data Edge { conflict: Conflict, color: Color, seed: Int }

// They're two different pages, and have one color.
spec fn share_color(coloring: [Color], low: Int, high: Int) -> Bool {
  0 <= low < high < coloring.size and coloring[low] == coloring[high]
}

spec fn Edge.is_fair_under(self, coloring: [Color]) -> Bool {
  share_color(coloring, @conflict.low, @conflict.high) and coloring[@conflict.low] == @color
}

// Returns the `limit` worst conflicts, or all of them if there are no more, in the order of their
// `low` pages. Ties go to the lower `low` page, and then to the pair that was first to cost a miss.
// Up to `part_count` cores share the work.
pub fn conflicts(
  trace: Trace,
  coloring: [Color],
  limit: Size,
  part_count: Size = 1,
) -> List<Conflict> {
  require coloring.size == trace.page_count(), part_count >= 1
  tested claim every conflict in result { share_color(coloring, conflict.low, conflict.high) }

  var found = if Seating.of(trace, coloring) is some(seating) {
    seating.conflicts(trace, part_count)
  } else {
    conflicts_by_list(trace, coloring)
  }

  keep_worst(edit found, limit, trace, coloring)
  found
}

fn keep_worst(edit found: List<Conflict>, limit: Size, trace: Trace, coloring: [Color]) {
  if found.size <= limit { return }

  least = least_of_top(found, limit, conflict => conflict.misses)
  found.retain(conflict => conflict.misses >= least)
  tied = found.filter(conflict => conflict.misses == least)
  room = limit - (found.size - tied.size)

  // The limit falls among one page's ties.
  last_low = (tied.get(room) else return).low
  rivals = tied.filter(conflict => conflict.low == last_low).map(conflict => conflict.high)
  count = room - tied.partition_point(conflict => conflict.low < last_low)
  kept = first_to_clash(last_low, rivals, count, trace, coloring)
  found.retain(conflict => {
    conflict.misses > least
      or conflict.low < last_low
      or (conflict.low == last_low and kept.has(conflict.high))
  })

  found.shrink_to_fit()
}

// Returns a count that at least `top` of the items reach, and that no more than `top` exceed. It
// settles eleven bits at a time, from the highest.
inline fn least_of_top<T>(items: [T], top: Size, count_of: fn(T) -> Int) -> Int {
  require top <= items.size

  var all_bits = 0, least = 0, room = top
  for item in items { all_bits |= count_of(item) }
  for shift in reverse 0..all_bits.bit_width() by 11 {
    var counts = [0; 1 << 11], digit = counts.size - 1
    for item in items {
      if count_of(item) >> shift >> 11 == least { counts[(count_of(item) >> shift) & 2047] += 1 }
    }

    while counts[digit] < room {
      room -= counts[digit]
      digit -= 1
    }

    least = least * 2048 + digit
  }

  least
}

// Returns the `count` of these rivals that are first to share a miss with `low`. To tell that, it
// follows the steps in the order of time.
fn first_to_clash(
  low: Page,
  rivals: [Page],
  count: Size,
  trace: Trace,
  coloring: [Color],
) -> Set<Page> {
  slots = trace.slots_of(coloring)
  var waiting = Set.of(rivals), first = Set<Page>(), batch = tracks.Batch.new()
  var cached = List<Page?>.filled(trace.slot_count(), none)
  var successors = List.filled(coloring.size, Page(0)), owed = List.filled(coloring.size, u32(0))
  for track in trace.tracks {
    for start in reverse 0..track.size() by tracks.batch_size {
      batch.load(track, start)
      for at, page in reverse batch.pages[..batch.size] {
        if first.size == count { return first }

        if replace(edit cached[slots[page]], page) is some(previous) { successors[previous] = page }

        other = successors[page]
        weight = replace(edit owed[page], batch.weights[at])
        if min(page, other) == low and weight > 0 and waiting.swap_remove(max(page, other)) {
          _ = first.add(max(page, other))
        }
      }
    }
  }

  first
}

// Does without a table of the pairs, for when there are too many.
fn conflicts_by_list(trace: Trace, coloring: [Color]) -> List<Conflict> {
  var found = List<Conflict>(), totals = List.filled(coloring.size, 0)
  for low, own in charges(trace, trace.slots_of(coloring)) {
    for charge in own { totals[charge.high] += charge.misses }
    for charge in own {
      misses = replace(edit totals[charge.high], 0)
      if misses > 0 {
        found.push(Conflict { low: Page(low), high: charge.high, misses })
      }
    }
  }

  found
}

// One step's misses, which are listed under the lower page of the pair that they belong to. Adding
// these up afterward is several times faster than keeping a Map of the pairs.
data Charge { high: Page, misses: u32 }

fn charges(trace: Trace, coloring: [Color]) -> List<List<Charge>> {
  tested claim every low, own in result {
    every charge in own { share_color(coloring, low, charge.high) }
  }

  var cached = List.filled(trace.slot_count(), Page(0))
  var by_low = List.filled(coloring.size, List<Charge>())
  tracks.for_each_batch(trace.tracks, batch => {
    for at, page in batch.pages[..batch.size] {
      other = replace(edit cached[coloring[page]], page)
      if other != page and batch.weights[at] > 0 {
        by_low[min(page, other)].push(Charge { high: max(page, other), misses: batch.weights[at] })
      }
    }
  })

  by_low
}

// Returns an edge for each pair that's among the `limit` worst conflicts of any of these
// placements, in no special order. If a pair's worst conflict is a tie, the earlier of the seeds is
// kept.
pub fn build(trace: Trace, available: Frames, seeds: [Int], limit: Size) -> List<Edge> {
  require trace.page_count() <= available.count

  // Both pages have the edge's color, in the placement that the edge names.
  tested claim every edge in result {
    edge.is_fair_under(placements.draw_coloring(edge.seed, trace, available))
  }

  var findings = List<Finding>()
  for some_seeds in seeds.chunks(residents.lane_count) {
    findings.append(examine(trace, available, some_seeds, limit))
  }

  // The findings are merged a `low` page at a time. `latest` has each `high` page's latest edge.
  var edges = List<Edge>(), merged = List.filled(findings.size, 0)
  var latest = List.filled(trace.page_count(), -1)
  edges.reserve(findings.sum(finding => finding.conflicts.size))
  for low in 0..trace.page_count() {
    first = edges.size
    for number, finding in findings {
      for conflict in finding.conflicts[merged[number]..] {
        if conflict.low != low { break }
        merged[number] += 1
        edge = Edge { conflict, color: finding.coloring[low], seed: finding.seed }
        edit at = latest[conflict.high]
        if at < first {
          at = edges.size
          edges.push(edge)
        } else if conflict.misses > edges[at].conflict.misses {
          edges[at] = edge
        }
      }
    }
  }

  edges
}

data Finding { seed: Int, coloring: List<Color>, conflicts: List<Conflict> }

const shared_parts = 8

fn examine(trace: Trace, available: Frames, seeds: [Int], limit: Size) -> List<Finding> {
  colorings = parallel.map(seeds, seed => placements.draw_coloring(seed, trace, available))
  seatings = colorings.filter_map(coloring => Seating.of(trace, coloring))
  if seatings.size < seeds.size or not tally.is_worth_sharing(trace, seatings) {
    return parallel.filled_by(seeds.size, at => {
      Finding {
        seed: seeds[at],
        coloring: colorings[at],
        conflicts: conflicts(trace, colorings[at], limit),
      }
    })
  }

  var findings = List<Finding>()
  for at, found in take tally.conflicts_of_each(trace, seatings, shared_parts) {
    findings.push(Finding { seed: seeds[at], coloring: colorings[at], conflicts: found })
  }

  findings.parallel_each(
    (_, edit finding) => keep_worst(edit finding.conflicts, limit, trace, finding.coloring)
  )
  findings
}

// Returns the `top` edges with the most misses, with the most first, and ties in the order of their
// pages.
pub fn worst_edges(edges: [Edge], top: Size) -> List<Edge> {
  least = least_of_top(edges, min(top, edges.size), edge => edge.conflict.misses)
  var worst = edges.filter(edge => edge.conflict.misses >= least)
  worst.sort_by(edge => (-edge.conflict.misses, edge.conflict.low, edge.conflict.high))
  worst.truncate(top)
  worst
}
