// Counts a trace's misses. A *coloring* has a color for each of the trace's pages.
import parallel
import ./cache { Color }
import ./questions { Question }
import ./recordings { Page, Recording }
import ./traces { Trace }
import ./tracks { Step, Track }

// The misses that a coloring has: the cold ones, and those of each step that finds another page
// where its line should be.
pub spec fn misses_under(trace: Trace, coloring: [Color]) -> Int {
  trace.cold_misses + tracks.cost_in(trace.tracks, Question { coloring })
}

pub fn count_misses(trace: Trace, coloring: [Color]) -> Int {
  require coloring.size == trace.page_count()
  claim result == misses_under(trace, coloring)

  slots = trace.slots_of(coloring)
  proof tracks.only_classes_matter(trace.tracks, Question { coloring }, slots)
  by_part = parallel.map(trace.parts(16), part => count_part(part, slots, trace.slot_count()))
  trace.cold_misses + by_part.sum()
}

fn count_part(part: [Track], slots: [Color], slot_count: Size) -> Int {
  proved require tracks.all_start_cold(part, slots.size)
  claim result == tracks.cost_in(part, Question { coloring: slots })

  spec question = Question { coloring: slots }
  var cached = List.filled(slot_count, Page(0)), batch = tracks.Batch.new(), misses = 0
  for number, track in part {
    invariant misses == tracks.cost_in(part[..number], question)

    var start = 0
    while start < track.size() {
      invariant 0 <= start <= track.size() and track.leaves(cached, slots, start)
      invariant misses == tracks.cost_in(part[..number], question) + track.cost(question, start)

      batch.load(track, start)
      for at, page in batch.pages[..batch.size] {
        invariant track.leaves(cached, slots, start + at)
        invariant misses
          == tracks.cost_in(part[..number], question) + track.cost(question, start + at)

        proof tracks.finds_a_page(track, slots.size, slots, start + at)
        misses += Int(batch.weights[at]) * Int(replace(edit cached[slots[page]], page) != page)
      }

      start += batch.size
    }
  }

  misses
}

pub data Misses { all: Size = 0, cold: Size = 0 }

// Counts one coloring's misses straight from a recording, which is quicker than reducing it first.
pub fn count_recorded(recording: Recording, coloring: [Color]) -> Misses {
  require coloring.size == recording.page_count()

  by_bank = parallel.filled_by(recording.bank_count(), bank => {
    var cached = List.filled(recording.cache.color_count, Page(0))
    var latest_columns = List.filled(coloring.size, u32(0)), misses = Misses {}
    recording.visit_bank(bank, (column, pages) => {
      found = count_visits(column, pages, coloring, edit cached, edit latest_columns)
      misses.all += found.all
      misses.cold += found.cold
    })

    misses
  })

  Misses { all: by_bank.sum(misses => misses.all), cold: by_bank.sum(misses => misses.cold) }
}

fn count_visits(
  column: u32,
  pages: [Page],
  coloring: [Color],
  edit cached: [Page],
  edit latest_columns: [u32],
) -> Misses {
  require latest_columns.size == coloring.size

  var all = 0, cold = 0
  for page in pages {
    is_cold = replace(edit latest_columns[page], column) != column
    all += Int(is_cold | (replace(edit cached[coloring[page]], page) != page))
    cold += Int(is_cold)
  }

  Misses { all, cold }
}

pub const lane_count = 8

// Counts the misses of several colorings in one pass. They share the work of reading a step, and
// their cache lookups overlap. Up to `part_count` cores share the tracks.
pub fn count_side_by_side(
  trace: Trace,
  colorings: [List<Color>],
  part_count: Size = 1,
) -> List<Int> {
  require colorings.size <= lane_count, part_count >= 1
  require colorings.all(coloring => coloring.size == trace.page_count())
  claim result.size == colorings.size
  tested claim every lane, coloring in colorings { result[lane] == misses_under(trace, coloring) }

  slots = slots_of(colorings.map(coloring => trace.slots_of(coloring)), trace.page_count())
  slot_count = trace.slot_count() * lane_count

  // A short trace doesn't repay clearing the narrow lanes' table.
  is_narrow = trace.is_narrow() and slot_count <= 1 << 16 and trace.step_count() > 2000
  narrow_slots = if is_narrow { slots.map(narrowed) } else { [] }
  parts = parallel.map(trace.parts(part_count), part => {
    if is_narrow { count_narrow(part, narrow_slots) } else { count_wide(part, slots, slot_count) }
  })

  List.filled_by(colorings.size, lane => trace.cold_misses + parts.sum(misses => misses[lane]))
}

fn narrowed(row: [u32; lane_count]) -> [u16; lane_count] {
  var narrow = [u16(0); lane_count]
  for lane, slot in row { narrow[lane] = u16(slot) }
  narrow
}

// With 16-bit slots, looking up what's cached needs no guards.
fn count_narrow(part: [Track], slots: [[u16; lane_count]]) -> [Int; lane_count] {
  var cached = [u16(0); 1 << 16], found = [u16(0); lane_count * stride], misses = [0; lane_count]
  for track in part {
    track.for_each_run((pages, weights, factor) => {
      for start in 0..pages.size by stride {
        end = min(start + stride, pages.size)
        sums = count_stride(pages[start..end], weights[start..end], slots, edit cached, edit found)
        for lane in 0..lane_count { misses[lane] += Int(sums[lane]) * factor }
      }
    })
  }

  misses
}

// The weights of this many steps fit in 16 bits.
const stride = 256

simd fn count_stride(
  pages: [u16],
  weights: [u8],
  slots: [[u16; lane_count]],
  edit cached: [u16; 1 << 16],
  edit found: [u16; lane_count * stride],
) -> [u16; lane_count] {
  require pages.size <= stride, weights.size == pages.size

  for at, page in pages {
    var held = [u16(0); lane_count]
    for lane in 0..lane_count { held[lane] = replace(edit cached[slots[page][lane]], page) }
    for lane in 0..lane_count { found[lane_count * at + lane] = held[lane] }
  }

  // Each vector compares four steps.
  var sums = [u16(0); 4 * lane_count], at = 0
  while at + 4 <= pages.size {
    for k in 0..4 * lane_count {
      weight = u16(weights[at + k / lane_count])
      sums[k] +%= if found[lane_count * at + k] != pages[at + k / lane_count] { weight } else { 0 }
    }

    at += 4
  }

  var total = [u16(0); lane_count]
  for lane in 0..lane_count {
    total[lane] = sums[lane] +% sums[lane + 8] +% sums[lane + 16] +% sums[lane + 24]
  }

  for rest in at..pages.size {
    for lane in 0..lane_count {
      total[lane] +%= if found[lane_count * rest + lane] != pages[rest] {
        u16(weights[rest])
      } else {
        0
      }
    }
  }

  total
}

simd fn count_wide(
  part: [Track],
  slots: [[u32; lane_count]],
  slot_count: Size,
) -> [Int; lane_count] {
  var cached = List.filled(slot_count, Page(0)), misses = [0; lane_count]
  tracks.for_each_batch(part, batch => {
    for at, page in batch.pages[..batch.size] {
      row = slots[page]
      var found = [Page(0); lane_count]
      for lane in 0..lane_count { found[lane] = cached[row[lane]] }
      for lane in 0..lane_count { cached[row[lane]] = page }
      for lane in 0..lane_count {
        misses[lane] +%= Int(if found[lane] != page { batch.weights[at] } else { 0 })
      }
    }
  })

  misses
}

// The lanes' caches are interleaved in one list. This returns where each page goes in each lane. A
// lane with no coloring only uses its color 0.
fn slots_of(colorings: [List<Color>], page_count: Size) -> List<[u32; lane_count]> {
  claim result.size == page_count
  claim every page, row in result {
    every lane in 0..lane_count {
      row[lane]
        == lane + lane_count * if lane < colorings.size { Int(colorings[lane][page]) } else { 0 }
    }
  }

  List.filled_by(page_count, page => {
    var row = [u32(0), 1, 2, 3, 4, 5, 6, 7]
    for lane, coloring in colorings { row[lane] += coloring[page] * lane_count }
    row
  })
}
