import random
import ./frames { Frames, Run }
import ./model { Workload, by_address }

type Count = Int where 1 <= it <= 20

test "every seed is tried once, and has the model's misses" (
  workload: Workload,
  first: u32,
  count: Count,
) {
  trace = workload.trace()
  available = Frames.of([Run { first: 2, last: 6 }, Run { first: 21, last: 28 }])
  memory = model.with_and_without_pins(trace, available, first)
  expected = List.filled_by(count, offset => {
    placement = memory.draw(first + offset)
    outcome = model.run(workload.shape(), workload.accesses(), by_address(trace, placement))
    Trial { seed: first + offset, misses: outcome.misses }
  })

  expect run(trace, memory, first, count) == expected.sorted_by(trial => (trial.misses, trial.seed))
}

test "sheets are used when there are enough steps and seeds to pay for them" {
  set_time_limit(120s)
  var rng = random.new(1)
  trace = model.visits(8, List.filled_by(3000, _ => rng.below(10)))
  memory = model.unpinned(trace, Frames.of([Run { first: 0, last: 99 }]))
  expect cheaper_sweep(trace, memory, 1, 4) is none
  expect cheaper_sweep(trace, memory, 1, 40) is not none

  expected = count_in_lanes(trace, memory, 1, 40)
  expect run(trace, memory, 1, 40).all(trial => trial.misses == expected[trial.seed - 1])
}
