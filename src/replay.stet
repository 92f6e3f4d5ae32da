// Counts a trace's misses. A *coloring* has a color for each of the trace's pages.
import parallel
import ./cache { Color }
import ./recordings { Page, Recording }
import ./traces { Trace }
import ./tracks { Step }

// The misses that a coloring has: the cold ones, and those of each step that finds another page
// where its line should be.
pub spec fn misses_under(trace: Trace, coloring: [Color]) -> Int {
  trace.cold_misses + step_misses(tracks.steps_of(trace.tracks), coloring)
}

spec fn step_misses(steps: [Step], coloring: [Color]) -> Int {
  last = steps.last() else return 0
  earlier = steps[..steps.size - 1]
  is_hit = latest_page(earlier, coloring, coloring.get(last.page) else 0) == last.page
  step_misses(earlier, coloring) + if is_hit { 0 } else { Int(last.weight) }
}

// Before a color's first step, the answer doesn't matter, since that step has no weight.
spec fn latest_page(steps: [Step], coloring: [Color], color: Int) -> Int {
  last = steps.last() else return 0
  if (coloring.get(last.page) else 0) == color { return last.page }
  latest_page(steps[..steps.size - 1], coloring, color)
}

pub fn count_misses(trace: Trace, coloring: [Color]) -> Int {
  require coloring.size == trace.page_count()
  tested claim result == misses_under(trace, coloring)

  var cached = List.filled(trace.cache.color_count, Page(0)), misses: Int = trace.cold_misses
  tracks.for_each_batch(trace.tracks, batch => {
    for at, page in batch.pages[..batch.size] {
      misses += batch.weights[at] * Int(replace(edit cached[coloring[page]], page) != page)
    }
  })

  misses
}

pub data Misses { all: Size = 0, cold: Size = 0 }

// Counts one coloring's misses straight from a recording, which is quicker than reducing it first.
pub fn count_recorded(recording: Recording, coloring: [Color]) -> Misses {
  require coloring.size == recording.page_count()

  by_bank = parallel.filled_by(recording.bank_count(), bank => {
    var cached = List.filled(recording.cache.color_count, Page(0))
    var latest_columns = List.filled(coloring.size, u32(0)), misses = Misses {}
    recording.visit_bank(bank, (column, pages) => {
      found = count_visits(column, pages, coloring, edit cached, edit latest_columns)
      misses.all += found.all
      misses.cold += found.cold
    })

    misses
  })

  Misses { all: by_bank.sum(misses => misses.all), cold: by_bank.sum(misses => misses.cold) }
}

fn count_visits(
  column: u32,
  pages: [Page],
  coloring: [Color],
  edit cached: [Page],
  edit latest_columns: [u32],
) -> Misses {
  require latest_columns.size == coloring.size

  var all = 0, cold = 0
  for page in pages {
    is_cold = replace(edit latest_columns[page], column) != column
    all += Int(is_cold | (replace(edit cached[coloring[page]], page) != page))
    cold += Int(is_cold)
  }

  Misses { all, cold }
}

pub const lane_count = 8

// Counts the misses of several colorings in one pass, which takes about a third of the time for
// each. They share the work of reading a step, and their cache lookups overlap.
pub simd fn count_side_by_side(trace: Trace, colorings: [List<Color>]) -> List<Int> {
  require colorings.size <= lane_count
  require colorings.all(coloring => coloring.size == trace.page_count())
  tested claim result.size == colorings.size
  tested claim every lane, coloring in colorings { result[lane] == misses_under(trace, coloring) }

  var cached = List.filled(trace.cache.color_count * lane_count, Page(0)), misses = [0; lane_count]
  slots = slots_of(colorings, trace.page_count())
  tracks.for_each_batch(trace.tracks, batch => {
    for at, page in batch.pages[..batch.size] {
      row = slots[page]
      var found = [Page(0); lane_count]
      for lane in 0..lane_count { found[lane] = cached[row[lane]] }
      for lane in 0..lane_count { cached[row[lane]] = page }
      for lane in 0..lane_count {
        misses[lane] +%= Int(if found[lane] != page { batch.weights[at] } else { 0 })
      }
    }
  })

  List.filled_by(colorings.size, lane => trace.cold_misses + misses[lane])
}

// The lanes' caches are interleaved in one list. This returns where each page goes in each lane. A
// lane with no coloring only uses its color 0.
fn slots_of(colorings: [List<Color>], page_count: Size) -> List<[u32; lane_count]> {
  claim result.size == page_count
  claim every page, row in result {
    every lane in 0..lane_count {
      row[lane]
        == lane + lane_count * if lane < colorings.size { Int(colorings[lane][page]) } else { 0 }
    }
  }

  List.filled_by(page_count, page => {
    var row = [u32(0), 1, 2, 3, 4, 5, 6, 7]
    for lane, coloring in colorings { row[lane] += coloring[page] * lane_count }
    row
  })
}
