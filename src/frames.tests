type Low = Int where 0 <= it <= 30

test "it has each listed frame once, and no others" (ends: List<(Low, Low)>) {
  runs = ends.map(((a, b)) => Run { first: min(a, b), last: max(a, b) })
  frames = Frames.of(runs)
  expected = List
    .filled_by(32, frame => frame)
    .filter(frame => { runs.any(run => run.first <= frame <= run.last) })

  expect List<Int>.filled_by(frames.count, rank => frames.at(rank)) == expected
  for frame in 0..32 { expect frames.has(frame) == expected.has(frame) }
}

test "every frame can be available" {
  frames = Frames.of([Run { first: 0, last: (1 << 56) - 1 }, Run { first: 5, last: 5 }])
  expect frames.count == 1 << 56 and frames.at(frames.count - 1) == (1 << 56) - 1
}
