// The graph of pages that evict one another.
//
// When a page misses a line that it had before, the page that evicted that line is to blame. So
// every miss but the cold ones belongs to just one pair, and evicting a line that's never wanted
// again counts for nothing.
import parallel
import ./cache { Color }
import ./frames { Frames }
import ./placements
import ./recordings { Page }
import ./traces { Trace }

// A large, irregular trace has millions of slight conflicts in each placement. They'd take
// gigabytes, and say little about how to color it.
pub const usual_conflict_limit = 65_536

// Two pages, and the misses that they cost each other under one coloring.
pub data Conflict { low: Page, high: Page, misses: Int }

// A pair's worst conflict, and the placement that it happened in.
pub data Edge { conflict: Conflict, color: Color, seed: Int }

// They're two different pages, and have one color.
spec fn share_color(coloring: [Color], low: Int, high: Int) -> Bool {
  0 <= low < high < coloring.size and coloring[low] == coloring[high]
}

spec fn Edge.is_fair_under(self, coloring: [Color]) -> Bool {
  share_color(coloring, @conflict.low, @conflict.high) and coloring[@conflict.low] == @color
}

// Returns the `limit` worst conflicts, or all of them if there are no more, with the worst first.
pub fn conflicts(trace: Trace, coloring: [Color], limit: Size) -> List<Conflict> {
  require coloring.size == trace.page_count()
  claim every conflict in result { share_color(coloring, conflict.low, conflict.high) }

  var found = List<Conflict>(), totals = List.filled(coloring.size, 0)
  for low, own in charges(trace, coloring) {
    for charge in own { totals[charge.high] += charge.misses }
    for charge in own {
      misses = replace(edit totals[charge.high], 0)
      if misses > 0 {
        found.push(Conflict { low: Page(low), high: charge.high, misses })
      }
    }
  }

  found.sort_by_int(conflict => -conflict.misses)
  copy found.first_items(limit)
}

// One step's misses, which are listed under the lower page of the pair that they belong to. Adding
// these up afterward is several times faster than keeping a Map of the pairs.
data Charge { high: Page, misses: u32 }

fn charges(trace: Trace, coloring: [Color]) -> List<List<Charge>> {
  claim every low, own in result {
    every charge in own { share_color(coloring, low, charge.high) }
  }

  var cached = List<Page?>.filled(trace.cache.color_count, none)
  var evicted_by = List<Page?>.filled(coloring.size, none)
  var by_low = List.filled(coloring.size, List<Charge>())
  for step in trace.steps {
    invariant every color, held in cached {
      if held is some(page) { page < coloring.size and coloring[page] == color }
    }

    invariant every victim, evictor in evicted_by {
      if evictor is some(page) { share_color(coloring, min(victim, page), max(victim, page)) }
    }

    color = coloring[step.page]
    if cached[color] == step.page { continue }
    if step.weight > 0 {
      other = evicted_by[step.page] else panic("a step with weight follows one to the same line")
      by_low[min(step.page, other)].push(Charge {
        high: max(step.page, other),
        misses: step.weight,
      })
    }

    if cached[color] is some(victim) { evicted_by[victim] = step.page }
    cached[color] = step.page
  }

  by_low
}

// Returns an edge for each pair that's among the `limit` worst conflicts of any of these
// placements, with the most misses first. If a pair's worst conflict is a tie, the earlier of the
// seeds is kept.
pub fn build(trace: Trace, available: Frames, seeds: [Int], limit: Size) -> List<Edge> {
  // Both pages have the edge's color, in the placement that the edge names.
  claim every edge in result {
    edge.is_fair_under(placements.draw_coloring(edge.seed, trace, available))
  }

  var all = parallel.map(seeds, seed => edges_of(trace, available, seed, limit)).flatten()
  all.sort_by_int(edge => Int(edge.conflict.low) * trace.page_count() + edge.conflict.high)

  var worst = List<Edge>()
  for edge in all {
    if edit worst.last() is some(last)
        and (last.conflict.low, last.conflict.high) == (edge.conflict.low, edge.conflict.high) {
      if edge.conflict.misses > last.conflict.misses { last = edge }
    } else {
      worst.push(edge)
    }
  }

  worst.sort_by_int(edge => -edge.conflict.misses)
  worst
}

fn edges_of(trace: Trace, available: Frames, seed: Int, limit: Size) -> List<Edge> {
  claim every edge in result {
    edge.is_fair_under(placements.draw_coloring(edge.seed, trace, available))
  }

  coloring = placements.draw_coloring(seed, trace, available)
  conflicts(trace, coloring, limit)
    .map(conflict => Edge { conflict, color: coloring[conflict.low], seed })
}
