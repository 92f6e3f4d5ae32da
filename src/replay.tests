import random
import ./frames { Frame }
import ./model { Shape, Workload, access_of, by_address, recording_of, visits }

test "two pages only fight if they share a color" {
  trace = visits(2, [1, 2, 1, 2, 1, 2])
  expect count_misses(trace, [0, 1]) == 2
  expect count_misses(trace, [1, 1]) == 6
}

test "it counts the misses that the model has" (workload: Workload, seed: u32) {
  trace = workload.trace()
  var rng = random.new(seed)
  frames = rng.sample(List<Frame>.filled_by(32, frame => frame), trace.page_count())
  expected = model.run(workload.shape(), workload.accesses(), by_address(trace, frames))
  expect count_misses(trace, frames.map(frame => trace.cache.color_of(frame))) == expected.misses
}

// With lines of one byte, a page of 256 has several columns in each bank.
test "a recording has the model's misses" (workload: Workload, seed: u32, is_wide: Bool) {
  shape = if is_wide {
    Shape { cache_bytes: 256 * workload.colors, page_bytes: 256, line_bytes: 1 }
  } else {
    workload.shape()
  }

  accesses = workload.accesses().map(access => {
    if is_wide {
      access_of(Int(access.first) % 6 * 256 + Int(access.first) / 6, 2)
    } else {
      access
    }
  })

  recording = recording_of(shape, accesses)
  trace = Trace.of(recording)
  var rng = random.new(seed)
  frames = rng.sample(List<Frame>.filled_by(32, frame => frame), trace.page_count())
  expected = model.run(shape, accesses, by_address(trace, frames)).misses
  coloring = frames.map(frame => trace.cache.color_of(frame))
  expect count_recorded(recording, coloring) == Misses { all: expected, cold: trace.cold_misses }
  expect count_misses(trace, coloring) == expected
}

fn narrow_counts(trace: Trace, slots: List<[u32; lane_count]>) -> [Int; lane_count] {
  count_narrow(trace.tracks, slots.map(narrowed), proof_only(slots))
}

test "each lane counts what a lone replay does" (workload: Workload, seed: u32) {
  trace = workload.trace()
  var rng = random.new(seed), colorings = List<List<Color>>()
  for _ in 0..rng.between(0, lane_count) {
    colorings.push(trace.addresses.map(_ => Color(rng.below(workload.colors))))
  }

  expected = colorings.map(coloring => count_misses(trace, coloring))
  expect count_side_by_side(trace, colorings, rng.between(1, 3)) == expected

  narrow = narrow_counts(trace, interleaved(colorings, trace.page_count()))
  expect narrow[..expected.size].map(misses => trace.cold_misses + misses) == expected
}

// Returns a trace with a heavy rally and some random steps, a coloring, and its misses.
fn heavy_case(page_count: Size) -> (Trace, List<Color>, Int) {
  var rng = random.new(1), cached = Map<Color, Int>()
  pages = List.filled_by(page_count, page => page)
    + [0, 8].repeat(300)
    + List.filled_by(300, _ => rng.below(page_count))
  coloring = List.filled_by(page_count, page => Color(page % 4))
  (visits(4, pages), coloring, pages.count(page => cached.put(coloring[page], page) != page))
}

test "narrow lanes count heavy steps" {
  (trace, coloring, expected) = heavy_case(10)
  misses = narrow_counts(trace, interleaved([coloring], coloring.size))
  expect trace.cold_misses + misses[0] == expected
}

test "wide lanes count them too, for any number of pages" {
  (trace, coloring, expected) = heavy_case(each(10, 66_000))
  misses = count_wide(trace.tracks, interleaved([coloring], coloring.size), 4 * lane_count)
  expect trace.cold_misses + misses[0] == expected
}
