import ./model { visits }
import ./traces { Trace }

fn unpinned(trace: Trace, room: [Int]) -> Planner {
  Planner.new(trace.busiest_first(), room, List<Color?>.filled(trace.page_count(), none))
}

test "pages with no known rivals are spread evenly" {
  planner = unpinned(visits(3, [0, 1, 2, 3, 4, 5]), [9, 9, 9])
  expect planner.propose(0) == [0, 1, 2, 0, 1, 2]
}

test "the worst rivals are kept apart" {
  var planner = unpinned(visits(2, [0, 1, 2]), [9, 9])
  planner.learn(Conflict { low: 0, high: 2, misses: 5 })
  planner.learn(Conflict { low: 1, high: 2, misses: 3 })
  expect planner.propose(0) == [0, 1, 1]

  planner.learn(Conflict { low: 1, high: 2, misses: 3 })
  expect planner.propose(0) == [0, 1, 0]
}

test "no color gets more pages than it has frames" {
  planner = unpinned(visits(3, [0, 1, 2, 3]), [3, 0, 1])
  expect planner.propose(0).sorted() == [0, 0, 0, 2]
}

test "the pages that rank first get private colors, unless the others would have no room" {
  trace = visits(3, [0, 1, 2, 3, 4, 3, 4, 3])
  expect unpinned(trace, [9, 9, 9]).propose(2) == [2, 2, 2, 0, 1]
  expect unpinned(trace, [2, 2, 2]).propose(2).count(color => color == 0) == 1
  expect unpinned(trace, [2, 2, 2]).propose(2).sorted() == [0, 1, 1, 2, 2]
}

test "a pinned page keeps its color, and even a rival that ranks before it gives way" {
  var planner = Planner.new(visits(2, [0, 1, 2, 0, 1, 0]).busiest_first(), [9, 9], [none, 0, 1])
  planner.learn(Conflict { low: 0, high: 2, misses: 1 })
  expect planner.propose(0) == [0, 0, 1]

  planner.learn(Conflict { low: 0, high: 1, misses: 3 })
  expect planner.propose(0) == [1, 0, 1]
}

test "a pinned page uses up one of its color's frames" {
  expect Planner.new(visits(2, [0, 1, 2]).busiest_first(), [1, 2], [none, none, 0]).propose(0)
    == [1, 1, 0]
}

test "the first pages' colors are kept private, whichever pages are pinned" {
  trace = visits(3, [0, 1, 2, 3, 4, 3, 4, 3])
  expect Planner.new(trace.busiest_first(), [9, 9, 9], [0, none, none, none, 1]).propose(2)
    == [0, 0, 0, 2, 1]
}
