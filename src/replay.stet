// Counts a trace's misses. A *coloring* has a color for each of the trace's pages.
part proofs/replay

import parallel
import ./cache { Color }
import ./columns
import ./pins { Memory }
import ./placements
import ./questions { Question }
import ./recordings { Bank, Page, Recording }
import ./traces { Trace }
import ./tracks { Position, Track }

// A count that has all the cores to itself is split into this many parts. The parts take unequal
// times, so it helps to have a few for each core.
pub const parts_for_all_cores = 16

// The misses that a coloring has: the cold ones, and those of each step that finds another page
// where its line should be.
pub spec fn misses_under(trace: Trace, coloring: [Color]) -> Int {
  trace.cold_misses + tracks.cost_in(trace.tracks, Question { coloring })
}

// They're the misses of the placement that a seed stands for.
pub spec fn is_count_for(seed: Int, trace: Trace, memory: Memory, misses: Int) -> Bool {
  trace.page_count() == memory.page_count()
    and Int.min_value() <= seed <= Int.max_value()
    and if memory.draw(seed) returns placement {
      misses == misses_under(trace, placements.colors_in(placement, trace.cache))
    }
}

pub spec fn are_counts_for(first_seed: Int, trace: Trace, memory: Memory, counts: [Int]) -> Bool {
  every at, misses in counts { is_count_for(first_seed + at, trace, memory, misses) }
}

pub fn count_misses(trace: Trace, coloring: [Color]) -> Int {
  require coloring.size == trace.page_count()
  claim result == misses_under(trace, coloring)

  slots = trace.slots_of(coloring)
  proof tracks.only_classes_matter(trace.tracks, Question { coloring }, slots)
  by_part = parallel.map(
    trace.parts(parts_for_all_cores),
    part => count_part(part, slots, trace.slot_count()),
  )
  trace.cold_misses + by_part.sum()
}

fn count_part(part: [Track], slots: [Color], slot_count: Size) -> Int {
  proved require tracks.all_start_cold(part, slots.size)
  claim result == tracks.cost_in(part, Question { coloring: slots })

  spec question = Question { coloring: slots }
  var cached = List.filled(slot_count, Page(0)), batch = tracks.Batch.new(), misses = 0
  for number, track in part {
    var start = 0
    while start < track.size() {
      invariant 0 <= start <= track.size() and track.leaves(cached, slots, start)
      invariant misses == tracks.cost_in(part[..number], question) + track.cost(question, start)

      batch.load(track, start)
      for at, page in batch.pages[..batch.size] {
        invariant track.leaves(cached, slots, start + at)
        invariant misses
          == tracks.cost_in(part[..number], question) + track.cost(question, start + at)

        proof tracks.finds_a_page(track, slots.size, slots, start + at)
        misses += Int(batch.weights[at]) * Int(replace(edit cached[slots[page]], page) != page)
      }

      start += batch.size
    }
  }

  misses
}

pub data Misses { all: Size = 0, cold: Size = 0 }

// Counts one coloring's misses straight from a recording, which is quicker than reducing it first.
pub fn count_recorded(recording: Recording, coloring: [Color]) -> Misses {
  require coloring.size == recording.page_count()
  claim result.all == recording.misses_under(coloring) and result.cold == recording.cold_misses()

  by_bank = parallel.filled_by(recording.bank_count(), number => {
    count_bank(recording.bank(number), coloring, recording.cache.color_count)
  })

  prove by_bank.sum(misses => misses.cold) == recording.cold_misses()
  prove by_bank.sum(misses => misses.all - misses.cold) == recording.cost(Question { coloring })
  Misses { all: by_bank.sum(misses => misses.all), cold: by_bank.sum(misses => misses.cold) }
}

fn count_bank(bank: Bank, coloring: [Color], color_count: Size) -> Misses {
  spec question = Question { coloring }
  claim result.cold == bank.cold_until(bank.column_count())
  claim result.all - result.cold == bank.cost_until(bank.column_count(), question)

  var cached = List.filled(color_count, Page(0)), pages = List<Page>()
  var latest_columns = List.filled(coloring.size, u32(0)), misses = Misses {}
  for column in 0..bank.column_count() {
    for part in 0..bank.part_count() {
      spec seen = bank.so_far(column, part)

      invariant misses.cold == bank.cold_until(column) + columns.cold_misses(seen)
      invariant misses.all - misses.cold
        == bank.cost_until(column, question) + columns.cost(seen, question)

      bank.load(column, part, edit pages)
      found = count_visits(
        u32(column + 1),
        pages,
        coloring,
        edit cached,
        edit latest_columns,
        proof_only(seen),
      )
      misses.all += found.all
      misses.cold += found.cold
    }
  }

  misses
}

// Columns are numbered from 1 here. The column has visited the pages in `seen` before these.
fn count_visits(
  column: u32,
  pages: [Page],
  coloring: [Color],
  edit cached: [Page],
  edit latest_columns: [u32],
  seen: ProofOnly<List<Page>>,
) -> Misses {
  require latest_columns.size == coloring.size
  spec question = Question { coloring }
  proved require have_seen(cached, latest_columns, column, seen, coloring)
  claim have_seen(cached, latest_columns, column, seen + pages, coloring)
  claim result.cold == columns.cold_misses(seen + pages) - columns.cold_misses(seen)
  claim result.all - result.cold
    == columns.cost(seen + pages, question) - columns.cost(seen, question)

  var all = 0, cold = 0
  for at, page in pages {
    spec earlier = seen + pages[..at]

    invariant have_seen(cached, latest_columns, column, earlier, coloring)
    invariant all - cold == columns.cost(earlier, question) - columns.cost(seen, question)

    is_cold = replace(edit latest_columns[page], column) != column
    all += Int(is_cold | (replace(edit cached[coloring[page]], page) != page))
    cold += Int(is_cold)
  }

  Misses { all, cold }
}

// How many colorings are counted side by side, each in a *lane*.
pub const lane_count = 8

// Counts the misses of several colorings in one pass. They share the work of reading a step, and
// their cache lookups overlap. Up to `part_count` cores share the tracks.
pub fn count_side_by_side(
  trace: Trace,
  colorings: [List<Color>],
  part_count: Size = 1,
) -> List<Int> {
  require colorings.size <= lane_count, part_count >= 1
  require colorings.all(coloring => coloring.size == trace.page_count())
  claim result.size == colorings.size
  claim every lane, coloring in colorings { result[lane] == misses_under(trace, coloring) }

  slots = interleaved(colorings.map(coloring => trace.slots_of(coloring)), trace.page_count())
  slot_count = trace.slot_count() * lane_count

  // A short trace doesn't repay clearing the narrow lanes' table.
  is_narrow = trace.is_narrow() and slot_count <= 1 << 16 and trace.step_count() > 2000
  narrow_slots = if is_narrow { slots.map(narrowed) } else { [] }
  parts = trace.parts(part_count)
  wide: ProofOnly<List<[u32; lane_count]>> = proof_only(slots)
  by_part = parallel.map(parts, part => {
    if is_narrow {
      count_narrow(part, narrow_slots, wide)
    } else {
      count_wide(part, slots, slot_count)
    }
  })

  prove every lane, coloring in colorings {
    trace.cold_misses + by_part.sum(misses => misses[lane]) == misses_under(trace, coloring)
  } by {
    prove by_part.sum(misses => misses[lane])
      == parts.sum(part => tracks.cost_in(part, in_lane(slots, lane)))
    tracks.only_classes_matter(trace.tracks, Question { coloring }, in_lane(slots, lane).coloring)
  }

  List.filled_by(colorings.size, lane => trace.cold_misses + by_part.sum(misses => misses[lane]))
}

fn narrowed(row: [u32; lane_count]) -> [u16; lane_count] {
  claim every lane in 0..lane_count { result[lane] == row[lane] }

  var narrow = [u16(0); lane_count]
  for lane, slot in row { narrow[lane] = u16(slot) }
  narrow
}

// With 16-bit slots, looking up what's cached needs no guards.
fn count_narrow(
  part: [Track],
  slots: [[u16; lane_count]],
  wide: ProofOnly<List<[u32; lane_count]>>,
) -> [Int; lane_count] {
  proved require are_narrowed(slots, wide), tracks.all_start_cold(part, slots.size)
  claim every lane in 0..lane_count { result[lane] == tracks.cost_in(part, in_lane(wide, lane)) }

  var cached = [u16(0); 1 << 16], found = [u16(0); lane_count * stride], misses = [0; lane_count]
  for done, track in part {
    invariant every lane in 0..lane_count {
      misses[lane] == tracks.cost_in(part[..done], in_lane(wide, lane))
    }

    for number in 0..track.run_count() {
      run = track.run(number)
      var start = 0
      while start < run.pages.size {
        spec at = track.run_start(number) + start

        invariant are_counted(misses, part[..done], track, at, wide)

        end = min(start + stride, run.pages.size)
        (pages, weights) = (run.pages[start..end], run.weights[start..end])
        sums = count_stride(
          pages,
          weights,
          slots,
          edit cached,
          edit found,
          wide,
          proof_only(Position { track, at }),
        )
        prove every lane in 0..lane_count {
          sums[lane] * run.factor
            == track.cost(in_lane(wide, lane), at + pages.size)
              - track.cost(in_lane(wide, lane), at)
        } by {
          missed_is_cost(track, at, pages, weights, run.factor, found, wide, lane, pages.size)
        }

        for lane in 0..lane_count { misses[lane] += Int(sums[lane]) * run.factor }
        start = end
      }
    }
  }

  misses
}

// The weights of this many steps fit in 16 bits.
const stride = 256

simd fn count_stride(
  pages: [u16],
  weights: [u8],
  slots: [[u16; lane_count]],
  edit cached: [u16; 1 << 16],
  edit found: [u16; lane_count * stride],
  wide: ProofOnly<List<[u32; lane_count]>>,
  start: ProofOnly<Position>,
) -> [u16; lane_count] {
  require pages.size <= stride, weights.size == pages.size
  proved require are_narrowed(slots, wide), are_cached(widened(cached), start.track, start.at, wide)
  proved require start.at >= 0,
    every at, page in pages { page == start.track.page_of(start.at + at) }
  claim are_cached(widened(cached), start.track, start.at + pages.size, wide)
  claim are_found(found, start.track, start.at, pages.size, wide)
  claim every lane in 0..lane_count {
    result[lane] == missed(pages, weights, found, lane, pages.size)
  }

  for at, page in pages {
    invariant are_cached(widened(cached), start.track, start.at + at, wide)
    invariant are_found(found, start.track, start.at, at, wide)

    var held = [u16(0); lane_count]
    for lane in 0..lane_count { held[lane] = replace(edit cached[slots[page][lane]], page) }
    for lane in 0..lane_count { found[lane_count * at + lane] = held[lane] }
  }

  add_missed(pages, weights, found)
}

inline fn add_missed(
  pages: [u16],
  weights: [u8],
  found: [u16; lane_count * stride],
) -> [u16; lane_count] {
  require pages.size <= stride, weights.size == pages.size
  claim every lane in 0..lane_count {
    result[lane] == missed(pages, weights, found, lane, pages.size)
  }

  // Each vector compares four steps.
  var sums = [u16(0); 4 * lane_count], at = 0
  while at + 4 <= pages.size {
    invariant 0 <= at <= pages.size
    invariant every lane in 0..lane_count {
      sums[lane] + sums[lane + 8] + sums[lane + 16] + sums[lane + 24]
        == missed(pages, weights, found, lane, at)
    }

    for k in 0..4 * lane_count {
      weight = u16(weights[at + k / lane_count])
      sums[k] +%= if found[lane_count * at + k] != pages[at + k / lane_count] { weight } else { 0 }
    }

    at += 4
  }

  var total = [u16(0); lane_count]
  for lane in 0..lane_count {
    total[lane] = sums[lane] +% sums[lane + 8] +% sums[lane + 16] +% sums[lane + 24]
  }

  for rest in at..pages.size {
    invariant every i in 0..lane_count { total[i] == missed(pages, weights, found, i, rest) }

    for lane in 0..lane_count {
      total[lane] +%= if found[lane_count * rest + lane] != pages[rest] {
        u16(weights[rest])
      } else {
        0
      }
    }
  }

  total
}

simd fn count_wide(
  part: [Track],
  slots: [[u32; lane_count]],
  slot_count: Size,
) -> [Int; lane_count] {
  proved require are_apart(slots), tracks.all_start_cold(part, slots.size)
  claim every lane in 0..lane_count { result[lane] == tracks.cost_in(part, in_lane(slots, lane)) }

  var cached = List.filled(slot_count, Page(0)), batch = tracks.Batch.new()
  var misses = [0; lane_count]
  for done, track in part {
    invariant every lane in 0..lane_count {
      misses[lane] == tracks.cost_in(part[..done], in_lane(slots, lane))
    }

    var start = 0
    while start < track.size() {
      invariant are_counted(misses, part[..done], track, start, slots)

      batch.load(track, start)
      sums = count_batch(batch, slots, edit cached, proof_only(Position { track, at: start }))
      for lane in 0..lane_count { misses[lane] += sums[lane] }
      start += batch.size
    }
  }

  misses
}

inline fn count_batch(
  batch: tracks.Batch,
  slots: [[u32; lane_count]],
  edit cached: [Page],
  start: ProofOnly<Position>,
) -> [Int; lane_count] {
  spec track = start.track
  proved require are_apart(slots), track.starts_cold(slots.size), batch.is_from(track, start.at)
  proved require are_cached(cached, track, start.at, slots)
  claim are_cached(cached, track, start.at + batch.size, slots)
  claim every lane in 0..lane_count {
    result[lane] == gained(track, start.at, batch.size, in_lane(slots, lane))
  }

  var misses = [0; lane_count]
  for at, page in batch.pages[..batch.size] {
    invariant every lane in 0..lane_count {
      misses[lane] == gained(track, start.at, at, in_lane(slots, lane))
    }

    invariant every lane in 0..lane_count { 0 <= misses[lane] <= at << 32 }

    spec (cached_before, before) = (cached, misses)
    row = slots[page]
    var found = [Page(0); lane_count]
    for lane in 0..lane_count { found[lane] = cached[row[lane]] }
    for lane in 0..lane_count { cached[row[lane]] = page }
    for lane in 0..lane_count {
      misses[lane] +%= Int(if found[lane] != page { batch.weights[at] } else { 0 })
    }

    proof cache_step(cached_before, cached, track, start.at + at, slots)
    prove every lane in 0..lane_count {
      misses[lane] == before[lane] + if found[lane] != page { batch.weights[at] } else { 0 }
    }

    prove every lane in 0..lane_count {
      misses[lane] == gained(track, start.at, at + 1, in_lane(slots, lane))
    } by {
      tracks.finds_a_page(track, slots.size, in_lane(slots, lane).coloring, start.at + at)
    }
  }

  misses
}

// The lanes' caches are interleaved in one list. This returns where each page goes in each lane. A
// lane with no coloring only uses its color 0.
fn interleaved(colorings: [List<Color>], page_count: Size) -> List<[u32; lane_count]> {
  claim result.size == page_count
  claim every page, row in result {
    every lane in 0..lane_count {
      row[lane]
        == lane + lane_count * if lane < colorings.size { Int(colorings[lane][page]) } else { 0 }
    }
  }

  List.filled_by(page_count, page => {
    var row = [u32(0), 1, 2, 3, 4, 5, 6, 7]
    for lane, coloring in colorings { row[lane] += coloring[page] * lane_count }
    row
  })
}
