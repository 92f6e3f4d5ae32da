import ./model { Few }

type Low = Int where 0 <= it <= 30

test "it has each listed frame once, and no others" (ends: List<(Low, Low)>) {
  runs = ends.map(((a, b)) => Run { first: min(a, b), last: max(a, b) })
  frames = Frames.of(runs)
  expected = List
    .filled_by(32, frame => frame)
    .filter(frame => { runs.any(run => run.first <= frame <= run.last) })

  expect List<Int>.filled_by(frames.count, rank => frames.at(rank)) == expected
  for frame in 0..32 { expect frames.has(frame) == expected.has(frame) }
}

test "the same frames are kept the same way, however they're listed" (ends: List<(Low, Low)>) {
  frames = Frames.of(ends.map(((a, b)) => Run { first: min(a, b), last: max(a, b) }))
  singles =
    List.filled_by(frames.count, rank => { Run { first: frames.at(rank), last: frames.at(rank) } })

  expect Frames.of(each(singles, singles.reversed() + singles)) == frames
}

test "taking frames away leaves just the others" (ends: List<(Low, Low)>, taken: List<Low>) {
  frames = Frames.of(ends.map(((a, b)) => Run { first: min(a, b), last: max(a, b) }))
  left = frames.without(taken.map(frame => Frame(frame)))
  expect List.filled_by(left.count, rank => left.at(rank))
    == List
      .filled_by(frames.count, rank => frames.at(rank))
      .filter(frame => not taken.any(other => other == frame))
}

test "every frame can be available" {
  frames = Frames.of([Run { first: 0, last: (1 << 56) - 1 }, Run { first: 5, last: 5 }])
  expect frames.count == 1 << 56 and frames.at(frames.count - 1) == (1 << 56) - 1
}

test "a coloring gets frames if each color has room" (
  ends: List<(Low, Low)>,
  color_count: Few,
  wanted: List<u8>,
) {
  frames = Frames.of(ends.map(((a, b)) => Run { first: min(a, b), last: max(a, b) }))
  cache = Cache.new(8 * color_count, 8, 4)
  listed = List<Int>.filled_by(frames.count, rank => frames.at(rank))
  room = List.filled_by(color_count, color => listed.count(frame => frame % color_count == color))
  expect frames.room_by_color(cache) == room

  coloring = wanted.map(n => Color(Int(n) % color_count))
  has_room = coloring.all(color => coloring.count(other => other == color) <= room[color])
  placement = frames.assign(coloring, cache) else {
    expect not has_room
    return
  }

  expect has_room and placement.map(frame => Color(frame % color_count)) == coloring
  expect Set.of(placement).size == placement.size and placement.all(frame => listed.has(frame))
}
