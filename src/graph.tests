import random
import ./frames { Frames, Run }
import ./model { Shape, Workload, by_address, visits }
import ./plain
import ./syntax

test "the page that evicted a line is blamed, and not one that came after it" {
  trace = visits(2, [0, 1, 2, 3, 0])
  expect conflicts(trace, [0, 0, 0, 1], 9) == [Conflict { low: 0, high: 1, misses: 1 }]
  expect conflicts(trace, [0, 1, 0, 0], 9) == [Conflict { low: 0, high: 2, misses: 1 }]
  expect conflicts(trace, [0, 1, 1, 1], 9).is_empty()
}

test "the graph has each pair's worst conflict in the model" (workload: Workload, first: u32) {
  trace = workload.trace()
  available = Frames.of([Run { first: 0, last: 15 }])
  memory = model.with_and_without_pins(trace, available, first)
  seeds = List<Int>.filled_by(3, offset => first + offset)
  var expected = Map<(Int, Int), (Int, Int)>()
  for seed in seeds {
    frames = by_address(trace, memory.draw(seed))
    outcome = model.run(workload.shape(), workload.accesses(), frames)
    expect outcome.blamed.values().sum() == outcome.misses - trace.cold_misses
    for pair, misses in outcome.blamed {
      if misses > (expected.get(pair)?.0 else 0) { expected[pair] = (misses, seed) }
    }
  }

  edges = worst_edges(build(trace, memory, seeds, usual_conflict_limit), 99)
  expect edges.size == expected.size and edges.map(edge => -edge.conflict.misses).is_sorted()
  for edge in edges {
    pair = (Int(trace.addresses[edge.conflict.low]), Int(trace.addresses[edge.conflict.high]))
    expect expected.get(pair) == (edge.conflict.misses, edge.seed)

    placement = memory.draw(edge.seed)
    expect placement[edge.conflict.low] % workload.colors == edge.color
    expect placement[edge.conflict.high] % workload.colors == edge.color
  }
}

test "a limit on conflicts doesn't change that many worst pairs' misses" (
  workload: Workload,
  limit: model.Few,
) {
  trace = workload.trace()
  memory = model.unpinned(trace, Frames.of([Run { first: 0, last: 15 }]))
  limited =
    worst_edges(build(trace, memory, [1, 2, 3], limit), 99).map(edge => edge.conflict.misses)
  whole = worst_edges(build(trace, memory, [1, 2, 3], usual_conflict_limit), 99)
    .map(edge => edge.conflict.misses)
  expect limited.size <= 3 * limit and limited.first_items(limit) == whole.first_items(limit)
}

// Many pairs cost the same, so the limit usually falls among ties.
test "a limit keeps the conflicts that the plain tally keeps" (seed: u32) {
  var rng = random.new(seed), text = ""
  for _ in 0..rng.below(60) {
    column = rng.below(3) * 65
    body = List.filled_by(rng.between(1, 3), _ => "{(rng.below(9) * 4096 + column * 16).hex(1)}\n")
    text.add(
      body.join("").repeat([1, 1, 1, 2, 3, 1500][rng.below(if rng.chance(0.02) { 6 } else { 5 })])
    )
  }

  shape = Shape { cache_bytes: 8192, page_bytes: 4096, line_bytes: [1, 64][rng.below(2)] }
  reduced = model.record(shape, text.lines().filter_map(line => syntax.parse_access(line)))
  steps = plain.read_trace(text, reduced.cache, 9).steps
  coloring = reduced.addresses.map(_ => Color(rng.below(2)))
  expect Set.of(conflicts_by_list(reduced, coloring))
    == Set.of(plain.conflicts(steps, coloring, 99))
  for limit in 0..16 {
    expect Set.of(conflicts(reduced, coloring, limit, 1 + limit % 3))
      == Set.of(plain.conflicts(steps, coloring, limit))
  }
}

test "the worst edges are the first of them all, in order" (counts: List<(u8, u8, u32)>, top: u8) {
  edges = counts.map(((low, high, count)) => {
    misses = if count % 2 == 0 { 1 + Int(count % 3) } else { Int(count) }
    Edge { conflict: Conflict { low, high, misses }, color: 0, seed: 0 }
  })

  in_order = edges.sorted_by(edge => (-edge.conflict.misses, edge.conflict.low, edge.conflict.high))
  expect worst_edges(edges, top % 8) == in_order.first_items(top % 8)
}

test "a color can have too many pages for a table of their pairs" {
  pages = List.filled_by(3000, page => page)
  trace = visits(1, pages + [7])
  expect Seating.of(trace, pages.map(_ => 0)) is none
  expect conflicts(trace, pages.map(_ => 0), 9) == [Conflict { low: 7, high: 8, misses: 1 }]
}

test "the graph is the same whether or not its placements share a pass" {
  var rng = random.new(1)
  trace = visits(16, List.filled_by(400, _ => rng.below(6)))
  memory = model.unpinned(trace, Frames.of([Run { first: 0, last: 999 }]))
  seeds = List<Int>.filled_by(32, seed => seed)
  for finding in examine(trace, memory, seeds, 1) {
    expect finding.conflicts == conflicts(trace, finding.coloring, 1)
  }
}
