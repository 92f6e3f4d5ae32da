import random
import ./frames { Frame }
import ./model { Workload, by_address, visits }

test "two pages only fight if they share a color" {
  trace = visits(2, [1, 2, 1, 2, 1, 2])
  expect count_misses(trace, [0, 1]) == 2
  expect count_misses(trace, [1, 1]) == 6
}

test "it counts the misses that the model has" (workload: Workload, seed: u32) {
  trace = workload.trace()
  var rng = random.new(seed)
  frames = rng.sample(List<Frame>.filled_by(32, frame => frame), trace.page_count())
  expected = model.run(workload.shape(), workload.accesses(), by_address(trace, frames))
  expect count_misses(trace, frames.map(frame => trace.cache.color_of(frame))) == expected.misses
}

test "each lane counts what a lone replay does" (workload: Workload, seed: u32) {
  trace = workload.trace()
  var rng = random.new(seed), colorings = List<List<Color>>()
  for _ in 0..rng.between(0, lane_count) {
    colorings.push(trace.addresses.map(_ => Color(rng.below(workload.colors))))
  }

  expect count_side_by_side(trace, colorings)
    == colorings.map(coloring => count_misses(trace, coloring))
}
