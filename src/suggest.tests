import random
import ./frames { Frames, Run }
import ./model { Few, Workload, by_address, visits }
import ./plain

fn suggestion_for(trace: Trace, memory: Memory, trials: [Trial]) -> Suggestion {
  edges = graph.build(trace, memory, trials.last_items(2).map(trial => trial.seed), 100)
  suggest(trace, memory, trials, edges)
}

test "it fits, keeps the pins, and has no more misses than any trial" (
  workload: Workload,
  seed: u32,
  spare: Few,
) {
  trace = workload.trace()
  (memory, listed) = model.with_scarce_frames(trace, spare, seed)
  trials = survey.run(trace, memory, seed, 10)
  found = suggestion_for(trace, memory, trials)

  expect Set.of(found.placement).size == trace.page_count() == found.placement.size
  expect found.placement.all(frame => listed.has(frame))
  for page, pin in memory.pins { expect pin is none or pin == found.placement[page] }
  expect found.misses
    == model.run(workload.shape(), workload.accesses(), by_address(trace, found.placement)).misses
  expect trials.all(trial => found.misses <= trial.misses)
}

// If one didn't, `suggest` would quietly fall back on the best trial.
test "the search's coloring always gets its frames" (workload: Workload, seed: u32, spare: Few) {
  trace = workload.trace()
  (memory, _) = model.with_scarce_frames(trace, spare, seed)
  coloring = search(trace, memory, graph.build(trace, memory, [1, 2], 100))
  placement = memory.assign(coloring, trace.cache) else panic("a color ran out of frames")
  expect memory.does_allow(placement)
  expect placements.coloring_of(placement, trace.cache) == coloring
}

test "a proposal that doesn't fit loses to the best trial" {
  trace = visits(2, [0, 1, 0, 1])
  even = model.unpinned(trace, Frames.of([Run { first: 0, last: 0 }, Run { first: 2, last: 2 }]))
  proposal = each<List<Color>>([0, 1], [0], [0, 2])
  expect better_of(proposal, survey.run(trace, even, 1, 1), trace, even)
    == Suggestion { placement: even.draw(1), misses: 4 }
}

test "a proposal can't move a pinned page, even to save misses" {
  trace = visits(2, [0, 1, 0, 1])
  memory = Memory.new(Frames.of([Run { first: 0, last: 9 }]), [4, 2])
  expect better_of([0, 1], survey.run(trace, memory, 1, 1), trace, memory)
    == Suggestion { placement: [4, 2], misses: 4 }
}

test "phases that each fit in the cache get only cold misses" {
  // Each phase has four pages of its own, and four that all of them use.
  var pages = List<Int>()
  for phase in 1..=6 {
    pages.append(
      [0, 1, 2, 3, 4 * phase, 4 * phase + 1, 4 * phase + 2, 4 * phase + 3].repeat(5 + phase)
    )
  }

  trace = visits(8, pages)
  memory = model.unpinned(trace, Frames.of([Run { first: 0, last: 999 }]))
  trials = survey.run(trace, memory, 1, 50)
  expect trials[0].misses > 100
  expect suggestion_for(trace, memory, trials).misses == 28
}

test "a loop that's too large for the cache keeps most of the cache for hits" {
  trace = visits(8, List.filled_by(20, page => page).repeat(11))
  memory = model.unpinned(trace, Frames.of([Run { first: 0, last: 999 }]))

  // Seven pages have a color each, and the other 13 miss on each of the ten later passes.
  expect suggestion_for(trace, memory, survey.run(trace, memory, 1, 50)).misses == 20 + 13 * 10
}

test "no pages need no frames" {
  trace = visits(1, [])
  memory = model.unpinned(trace, Frames.of([]))
  expect suggestion_for(trace, memory, survey.run(trace, memory, 1, 1)).placement.is_empty()
}

// With few frames, some proposals can't keep their colors private.
test "the search finds what it would without its shortcut" (seed: u32) {
  var rng = random.new(seed)
  pages =
    List.filled_by(60, _ => rng.below(rng.between(1, 12))) + [0, 11].repeat(rng.below(2) * 300)
  trace = visits(rng.between(1, 8), pages)
  available = Frames.of([Run { first: 0, last: [12, 30, 999][rng.below(3)] }])
  memory = model.with_and_without_pins(trace, available, seed)
  edges = graph.build(trace, memory, [1, 2], 99)
  room = memory.frames.room_by_color(trace.cache)
  expect search(trace, memory, edges) == plain.search(
    trace,
    room,
    memory.pinned_colors(trace.cache),
    edges.map(edge => edge.conflict),
  )
}
