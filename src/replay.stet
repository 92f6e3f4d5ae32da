// Counts a trace's misses. A *coloring* has a color for each of the trace's pages.
import ./cache { Color }
import ./traces { Page, Step, Trace }

pub fn count_misses(trace: Trace, coloring: [Color]) -> Int {
  require coloring.size == trace.page_count()

  var cached = List.filled(trace.cache.color_count, Page(0)), misses: Int = trace.cold_misses
  for step in trace.steps {
    color = coloring[step.page]
    misses += step.weight * Int(cached[color] != step.page)
    cached[color] = step.page
  }

  misses
}

pub const lane_count = 8

// Counts the misses of several colorings in one pass, which takes about a third of the time for
// each. They share the work of reading a step, and their cache lookups overlap.
pub fn count_side_by_side(trace: Trace, colorings: [List<Color>]) -> List<Int> {
  require colorings.size <= lane_count
  require colorings.all(coloring => coloring.size == trace.page_count())

  // The lanes' caches are interleaved in one list. A lane with no coloring only uses its color 0.
  var slots = List.filled(trace.page_count(), [u32(0), 1, 2, 3, 4, 5, 6, 7])
  for lane, coloring in colorings {
    for page, color in coloring { slots[page][lane] += color * lane_count }
  }

  conflicts = run_lanes(trace.steps, slots, trace.cache.color_count * lane_count)
  List.filled_by(colorings.size, lane => trace.cold_misses + Int(conflicts[lane]))
}

simd fn run_lanes(
  steps: [Step],
  slots: [[u32; lane_count]],
  slot_count: Size,
) -> [u64; lane_count] {
  var cached = List.filled(slot_count, Page(0)), misses = [u64(0); lane_count]
  for step in steps {
    row = slots[step.page]
    var found = [Page(0); lane_count]
    for lane in 0..lane_count { found[lane] = cached[row[lane]] }
    for lane in 0..lane_count { cached[row[lane]] = step.page }

    // This can't wrap, since the weights add up to no more than the accesses that were recorded.
    for lane in 0..lane_count {
      misses[lane] +%= u64(if found[lane] != step.page { step.weight } else { 0 })
    }
  }

  misses
}
