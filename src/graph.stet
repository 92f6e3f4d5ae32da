// The graph of pages that evict one another.
//
// When a page misses a line that it had before, the page that evicted that line is to blame. So
// every miss but the cold ones belongs to just one pair, and evicting a line that's never wanted
// again counts for nothing.
import parallel
import ./cache { Color }
import ./pins { Memory }
import ./placements
import ./questions { Question }
import ./recordings { Page }
import ./residents
import ./tally { Conflict, Seating }
import ./traces { Trace }
import ./tracks { Track }

// A large, irregular trace has millions of slight conflicts in each placement. They'd take
// gigabytes, and say little about how to color it.
pub const usual_conflict_limit = 65_536

// A pair's worst conflict, and the placement that it happened in.
pub data Edge { conflict: Conflict, color: Color, seed: Int }

// In the placement that the edge names, both pages have its color and cost each other its misses.
pub spec fn Edge.is_true_of(self, trace: Trace, memory: Memory) -> Bool {
  trace.page_count() == memory.page_count()
    and if memory.draw(@seed) returns placement {
      coloring = placements.colors_in(placement, trace.cache)
      @conflict.is_true_of(trace, coloring) and coloring[@conflict.low] == @color
    }
}

// Returns the `limit` worst conflicts, or all of them if there are no more, in the order of their
// `low` pages. Ties go to the lower `low` page, and then to the pair that was first to cost a miss,
// taking one column after another. Up to `part_count` cores share the work.
pub fn conflicts(
  trace: Trace,
  coloring: [Color],
  limit: Size,
  part_count: Size = 1,
) -> List<Conflict> {
  require coloring.size == trace.page_count(), part_count >= 1
  claim tally.are_true_of(result, trace, coloring)

  var found = if Seating.of(trace, coloring) is some(seating) {
    all = seating.conflicts(trace, part_count)
    proof tally.still_true(all, trace, seating.slots(), coloring)
    all
  } else {
    conflicts_by_list(trace, coloring)
  }

  keep_worst(edit found, limit, trace, coloring)
  found
}

fn keep_worst(edit found: List<Conflict>, limit: Size, trace: Trace, coloring: [Color]) {
  claim every conflict in found { (old found).has(conflict) }

  if found.size <= limit { return }

  least = least_of_top(found, limit, conflict => conflict.misses)
  found.retain(conflict => conflict.misses >= least)
  tied = found.filter(conflict => conflict.misses == least)
  room = limit - (found.size - tied.size)

  // The limit falls among one page's ties.
  last_low = (tied.get(room) else return).low
  rivals = tied.filter(conflict => conflict.low == last_low).map(conflict => conflict.high)
  count = room - tied.partition_point(conflict => conflict.low < last_low)
  kept = first_to_clash(last_low, rivals, count, trace, coloring)
  found.retain(conflict => {
    conflict.misses > least
      or conflict.low < last_low
      or (conflict.low == last_low and kept.has(conflict.high))
  })

  found.shrink_to_fit()
}

// Returns a count that at least `top` of the items reach, and that no more than `top` exceed. It
// settles eleven bits at a time, from the highest.
inline fn least_of_top<T>(items: [T], top: Size, count_of: fn(T) -> Int) -> Int {
  require top <= items.size

  var all_bits = 0, least = 0, room = top
  for item in items { all_bits |= count_of(item) }
  for shift in reverse 0..all_bits.bit_width() by 11 {
    var counts = [0; 1 << 11], digit = counts.size - 1
    for item in items {
      if count_of(item) >> shift >> 11 == least { counts[(count_of(item) >> shift) & 2047] += 1 }
    }

    while counts[digit] < room {
      room -= counts[digit]
      digit -= 1
    }

    least = least * 2048 + digit
  }

  least
}

// Returns the `count` of these rivals that are first to share a miss with `low`. To tell that, it
// follows each column's steps in the order of time.
fn first_to_clash(
  low: Page,
  rivals: [Page],
  count: Size,
  trace: Trace,
  coloring: [Color],
) -> Set<Page> {
  slots = trace.slots_of(coloring)
  var waiting = Set.of(rivals), first = Set<Page>(), batch = tracks.Batch.new()
  var cached = List<Page?>.filled(trace.slot_count(), none)
  var successors = List.filled(coloring.size, Page(0)), owed = List.filled(coloring.size, u32(0))
  for track in trace.tracks {
    for start in reverse 0..track.size() by tracks.batch_size {
      batch.load(track, start)
      for at, page in reverse batch.pages[..batch.size] {
        if first.size == count { return first }

        if replace(edit cached[slots[page]], page) is some(previous) { successors[previous] = page }

        other = successors[page]
        weight = replace(edit owed[page], batch.weights[at])
        if min(page, other) == low and weight > 0 and waiting.swap_remove(max(page, other)) {
          _ = first.add(max(page, other))
        }
      }
    }
  }

  first
}

// Does without a table of the pairs, for when there are too many.
fn conflicts_by_list(trace: Trace, coloring: [Color]) -> List<Conflict> {
  proved require coloring.size == trace.page_count()
  claim tally.are_true_of(result, trace, coloring)

  slots = trace.slots_of(coloring)
  var found = List<Conflict>(), totals = List.filled(coloring.size, 0)
  for low, own in charges(trace, slots) {
    for at, charge in own {
      invariant every high, total in totals { total == charged(own[..at], high) }

      totals[charge.high] += charge.misses
    }

    for at, charge in own {
      invariant tally.are_true_of(found, trace, slots) and totals.size == coloring.size
      invariant every high, total in totals {
        total == 0
          or (total == charged(own, high) and any i in at..own.size { own[i].high == high })
      }

      misses = replace(edit totals[charge.high], 0)
      if misses > 0 {
        found.push(Conflict { low: Page(low), high: charge.high, misses })
      }
    }
  }

  proof tally.still_true(found, trace, slots, coloring)
  found
}

// One step's misses, which are listed under the lower page of the pair that they belong to. Adding
// these up afterward is several times faster than keeping a Map of the pairs.
data Charge { high: Page, misses: u32 }

spec fn charged(own: [Charge], high: Int) -> Int {
  own.sum(charge => if charge.high == high { Int(charge.misses) } else { 0 })
}

// Only pages that share a color are charged, with their misses in `done` and `end` more steps.
spec fn are_charged(
  by_low: [List<Charge>],
  coloring: [Color],
  done: [Track],
  track: Track?,
  end: Int,
) -> Bool {
  by_low.size == coloring.size
    and (every low, own in by_low {
      every charge in own {
        low < charge.high < coloring.size and coloring[low] == coloring[charge.high]
      }
    })
    and every low, own in by_low {
      every high in low + 1..coloring.size {
        charged(own, high)
          == tally.blame_between(done, coloring, low, high)
            + if track is some(last) {
              last.cost(Question { coloring, page: low, rival: high }, end)
                + last.cost(Question { coloring, page: high, rival: low }, end)
            } else {
              0
            }
      }
    }
}

fn charges(trace: Trace, coloring: [Color]) -> List<List<Charge>> {
  proved require coloring.size == trace.page_count()
  claim are_charged(result, coloring, trace.tracks, none, 0)

  var cached = List.filled(trace.slot_count(), Page(0)), batch = tracks.Batch.new()
  var by_low = List.filled(coloring.size, List<Charge>())
  for number, track in trace.tracks {
    spec done = trace.tracks[..number]

    invariant are_charged(by_low, coloring, done, none, 0)

    var start = 0
    while start < track.size() {
      invariant 0 <= start <= track.size() and track.leaves(cached, coloring, start)
      invariant are_charged(by_low, coloring, done, track, start)

      batch.load(track, start)
      for at, page in batch.pages[..batch.size] {
        invariant track.leaves(cached, coloring, start + at)
        invariant are_charged(by_low, coloring, done, track, start + at)

        proof tracks.finds_a_page(track, coloring.size, coloring, start + at)
        other = replace(edit cached[coloring[page]], page)
        if other != page and batch.weights[at] > 0 {
          by_low[min(page, other)].push(Charge {
            high: max(page, other),
            misses: batch.weights[at],
          })
        }
      }

      start += batch.size
    }
  }

  by_low
}

// Returns an edge for each pair that's among the `limit` worst conflicts of any of these
// placements, in no special order. If a pair's worst conflict is a tie, the earlier of the seeds is
// kept.
pub fn build(trace: Trace, memory: Memory, seeds: [Int], limit: Size) -> List<Edge> {
  require trace.page_count() == memory.page_count()
  claim every edge in result { edge.is_true_of(trace, memory) }

  var findings = List<Finding>()
  for some_seeds in seeds.chunks(residents.blame_lanes) {
    invariant every finding in findings { finding.is_true_of(trace, memory) }

    findings.append(examine(trace, memory, some_seeds, limit))
  }

  // The findings are merged a `low` page at a time. `latest` has each `high` page's latest edge.
  var edges = List<Edge>(), merged = List.filled(findings.size, 0)
  var latest = List.filled(trace.page_count(), -1)
  edges.reserve(findings.sum(finding => finding.conflicts.size))
  for low in 0..trace.page_count() {
    first = edges.size
    for number, finding in findings {
      for conflict in finding.conflicts[merged[number]..] {
        if conflict.low != low { break }
        merged[number] += 1
        edge = Edge { conflict, color: finding.coloring[low], seed: finding.seed }
        edit at = latest[conflict.high]
        if at < first {
          at = edges.size
          edges.push(edge)
        } else if conflict.misses > edges[at].conflict.misses {
          edges[at] = edge
        }
      }
    }
  }

  edges
}

data Finding { seed: Int, coloring: List<Color>, conflicts: List<Conflict> }

spec fn Finding.is_true_of(self, trace: Trace, memory: Memory) -> Bool {
  placements.is_coloring_for(@seed, trace, memory, @coloring)
    and tally.are_true_of(@conflicts, trace, @coloring)
}

const shared_parts = 8

fn examine(trace: Trace, memory: Memory, seeds: [Int], limit: Size) -> List<Finding> {
  claim every finding in result { finding.is_true_of(trace, memory) }

  colorings = parallel.map(seeds, seed => placements.draw_coloring(seed, trace, memory))
  if seatings_of(trace, colorings) is some(seatings) and tally.is_worth_sharing(trace, seatings) {
    var findings = List<Finding>()
    for at, found in take tally.conflicts_of_each(trace, seatings, shared_parts) {
      proof tally.still_true(found, trace, seatings[at].slots(), colorings[at])
      findings.push(Finding { seed: seeds[at], coloring: colorings[at], conflicts: found })
    }

    findings.parallel_each((_, edit finding) => {
      keep_worst(edit finding.conflicts, limit, trace, finding.coloring)
    })

    return findings
  }

  parallel.filled_by(seeds.size, at => Finding {
    seed: seeds[at],
    coloring: colorings[at],
    conflicts: conflicts(trace, colorings[at], limit),
  })
}

// Returns none unless they all have one.
fn seatings_of(trace: Trace, colorings: [List<Color>]) -> List<Seating>? {
  proved require every coloring in colorings { coloring.size == trace.page_count() }
  claim if result is some(seatings) {
    seatings.size == colorings.size
      and every at, seating in seatings { seating.is_for(trace, colorings[at]) }
  }

  var seatings = List<Seating>()
  for coloring in colorings { seatings.push(try Seating.of(trace, coloring)) }
  seatings
}

// Returns the `top` edges with the most misses, with the most first, and ties in the order of their
// pages.
pub fn worst_edges(edges: [Edge], top: Size) -> List<Edge> {
  claim every edge in result { edges.has(edge) }

  least = least_of_top(edges, min(top, edges.size), edge => edge.conflict.misses)
  var worst = edges.filter(edge => edge.conflict.misses >= least)
  worst.sort_by(edge => (-edge.conflict.misses, edge.conflict.low, edge.conflict.high))
  worst.truncate(top)
  worst
}
