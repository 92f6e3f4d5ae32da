fn trials_of(misses: [Int]) -> List<Trial> {
  misses.sorted().map(n => Trial { seed: n, misses: n })
}

test "a percentile is always one of the trials" {
  expect percentile(trials_of([7]), each(1, 50, 100)).misses == 7
  expect percentile(trials_of([1, 2, 3, 4]), 50).misses == 2
  expect percentile(trials_of(List.filled_by(200, i => i + 1)), 95).misses == 190
}

test "the bins cover the trials, without gaps" (first: u16, rest: List<u16>) {
  trials = trials_of(rest.map(n => Int(n)) + [Int(first)])
  bins = histogram(trials)
  expect bins.size <= 10 and bins.sum(bin => bin.count) == trials.size
  for at, bin in bins {
    expect bin.count == trials.count(trial => bin.low <= trial.misses <= bin.high)
    expect at == 0 or bin.low == bins[at - 1].high + 1
  }
}
