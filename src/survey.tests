import ./frames { Run }
import ./model { Workload, by_address }

type Count = Int where 1 <= it <= 20

test "every seed is tried once, and has the model's misses" (
  workload: Workload,
  first: u32,
  count: Count,
) {
  trace = workload.trace()
  available = Frames.of([Run { first: 2, last: 6 }, Run { first: 21, last: 28 }])
  expected = List.filled_by(count, offset => {
    placement = placements.draw(first + offset, trace.page_count(), available)
    outcome = model.run(workload.shape(), workload.accesses(), by_address(trace, placement))
    Trial { seed: first + offset, misses: outcome.misses }
  })

  expect run(trace, available, first, count)
    == expected.sorted_by(trial => (trial.misses, trial.seed))
}
