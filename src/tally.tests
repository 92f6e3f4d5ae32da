import random
import ./model { Workload, visits }
import ./plain

fn expect_plain_conflicts(trace: Trace, lanes: Size, part_count: Size, seed: Int) {
  var rng = random.new(seed)
  colorings =
    List.filled_by(lanes, _ => trace.addresses.map(_ => Color(rng.below(trace.cache.color_count))))
  seatings = colorings.map(coloring => Seating.of(trace, coloring) else panic("it's small"))
  shared = conflicts_of_each(trace, seatings, part_count)
  for lane, coloring in colorings {
    expected = plain.conflicts(plain.forward_steps(trace), coloring, 999)
    expect shared[lane] == expected.sorted_by(conflict => (conflict.low, conflict.high))
    expect seatings[lane].conflicts(trace, part_count) == shared[lane]
  }
}

test "lone and shared passes both find the plain conflicts" (
  workload: Workload,
  seed: u32,
  parts: model.Few,
) {
  expect_plain_conflicts(workload.trace(), 1 + seed % 32, parts, seed)
}

test "a cell carries what doesn't fit in its byte" {
  var rng = random.new(1)
  pages = List.filled_by(3000, _ => rng.below(4)) + [0, 1].repeat(1000)
  expect_plain_conflicts(visits(2, pages), 32, 1, 1)
}

test "a pass is shared if there are many colorings, and most steps hit" {
  var rng = random.new(1)
  trace = visits(64, List.filled_by(500, _ => rng.below(8)))
  apart = Seating.of(trace, [0, 1, 2, 3, 4, 5, 6, 7]) else panic("it's small")
  together = Seating.of(trace, [0; 8]) else panic("it's small")
  expect is_worth_sharing(trace, List.filled(32, apart))
  expect not is_worth_sharing(trace, [apart])
    and not is_worth_sharing(trace, List.filled(32, together))
}
