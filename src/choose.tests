import random
import ./model { Few, Workload, by_address, plenty, visits }

fn pinned_pages(trace: Trace, goal: Goal) -> List<Int> {
  added_pages(trace, model.unpinned(trace, plenty()), goal)
}

fn added_pages(trace: Trace, given: Memory, goal: Goal) -> List<Int> {
  chosen = few_pins(trace, Choice.of(trace, given, goal), goal, 256)
  expect_kept(given, chosen.memory)
  List
    .filled_by(trace.page_count(), page => page)
    .filter(page => chosen.memory.pins[page] != given.pins[page])
}

fn expect_kept(given: Memory, chosen: Memory) {
  for page, pin in given.pins { expect pin is none or chosen.pins[page] == pin }
}

// The graph is built from very few placements.
test "it meets just the budgets that the suggestion does, by the model's counts" (
  workload: Workload,
  seed: u32,
  spare: Few,
  blame: Few,
  budget_seed: u32,
) {
  trace = workload.trace()
  (memory, _) = model.with_scarce_frames(trace, spare, seed)
  trials = survey.run(trace, memory, seed, 6)
  edges = graph.build(trace, memory, survey.worst_seeds(trials, blame), 100)
  suggested = suggest.suggest(trace, memory, trials, edges).misses
  var rng = random.new(budget_seed)
  budget = max(rng.between(suggested - 1, trials[5].misses), 0)
  goal = Goal { budget, first_seed: seed, seed_count: 6 }
  if budget < suggested {
    expect few_pins(trace, Choice { memory, trials }, goal, blame) fails OutOfReach { .. }
    return
  }

  chosen = few_pins(trace, Choice { memory, trials }, goal, blame)
  counts = List.filled_by(6, at => {
    placement = by_address(trace, chosen.memory.draw(seed + at))
    model.run(workload.shape(), workload.accesses(), placement).misses
  })

  expect counts.max() == chosen.most_misses() and chosen.most_misses() <= budget
  expect (chosen.memory.pin_count() == memory.pin_count()) == (trials[5].misses <= budget)
  expect_kept(memory, chosen.memory)
}

test "every page is pinned if it has to be" {
  trace = visits(4, [0, 1, 2, 3].repeat(9))
  expect pinned_pages(trace, Goal { budget: 4, first_seed: 1, seed_count: 50 }) == [0, 1, 2, 3]
}

test "a tighter budget pins more pairs, and a placement may just meet it" {
  // The first pair costs up to 20 misses. Each of the others costs up to 10.
  trace = visits(2, [0, 1].repeat(11) + [2, 3].repeat(6) + [4, 5].repeat(6))
  for (extra, count) in [(40, 0), (39, 2), (20, 2), (19, 4), (10, 4), (9, 6)] {
    expect pinned_pages(trace, Goal { budget: 6 + extra, first_seed: 1, seed_count: 100 }).size
      == count
  }
}

test "pages that cost nothing are let go" {
  // The counts that are tried skip from 64 to 67, and 66 pages have rivals.
  pairs = List.filled_by(33, pair => [2 * pair, 2 * pair + 1].repeat(3)).flat_map(pages => pages)
  trace = visits(2, pairs + List.filled_by(20, at => 66 + at))
  expect pinned_pages(trace, Goal { budget: 86, first_seed: 1, seed_count: 40 })
    == List.filled_by(66, page => page)
}

test "only the missing pins are added, even to bad or needless ones" {
  // Pages 0 and 1 are held to one color, which costs 20 misses. 2 is the rival of 3, and 4 of 5.
  trace = visits(2, [0, 1].repeat(11) + [2, 3].repeat(7) + [4, 5].repeat(6) + [6, 7])
  given = Memory.new(plenty(), [0, 2, 5, none, none, none, 9, none])
  for (extra, count) in [(42, 0), (41, 1), (30, 1), (29, 3), (20, 3)] {
    goal = Goal { budget: 8 + extra, first_seed: 1, seed_count: 100 }
    expect added_pages(trace, given, goal) == [3, 4, 5][..count]
  }

  expect added_pages(trace, given, Goal {
    budget: 27,
    first_seed: 1,
    seed_count: 100,
  }) fails OutOfReach { budget: 27, suggested_misses: 28, cold_misses: 8 }
}

// A color that no page lands in wastes its part of the cache, and one pin for each rules that out.
// The budget is what such pins need, and half of what an empty color costs.
test "a table that's read at random needs no more pins than there are colors" {
  set_time_limit(120s)
  (color_count, page_count) = each((16, 70), (32, 100), (48, 160))
  var rng = random.new(page_count), addresses = List<Int>()

  // A page of code may run among the reads. It's the busiest, but has one line, so fills no color.
  has_code = each(false, true)
  for _ in 0..60_000 {
    line = rng.below(8)
    addresses.push(4096 * rng.below(page_count) + 64 * line)
    if has_code and line == 0 and rng.chance(0.5) { addresses.push(4096 * page_count) }
  }

  shape = model.Shape { cache_bytes: 4096 * color_count, page_bytes: 4096, line_bytes: 64 }
  trace = model.record(shape, addresses.map(address => model.access_of(address)))
  by_hand = first_pinned(trace, color_count)
  budget = survey.run(trace, by_hand, 1, 100)[99].misses + 30_000 / page_count
  given = first_pinned(trace, each(0, color_count - 2))
  added = added_pages(trace, given, Goal { budget, first_seed: 1, seed_count: 100 })
  expect given.pin_count() + added.size <= color_count
}

// Pins the first pages to the first frames.
fn first_pinned(trace: Trace, count: Int) -> Memory {
  pins = List<Frame?>.filled_by(trace.page_count(), page => if page < count { page } else { none })
  Memory.new(plenty(), pins)
}

// That holds one more of the most blamed pages to its suggested frame, until no seed is over.
test "it needs no more pins than the plain method" {
  set_time_limit(120s)
  var rng = random.new(each(1..=4))
  trace = visits(8, List.filled_by(600, _ => rng.below(rng.between(1, rng.between(1, 30)))))
  memory = model.with_and_without_pins(trace, plenty(), 1)
  trials = survey.run(trace, memory, 1, 100)
  edges = graph.build(trace, memory, survey.worst_seeds(trials, 256), 999)
  found = suggest.suggest(trace, memory, trials, edges)
  budget = found.misses + (trials[99].misses - found.misses) * each(1, 3, 6) / 8
  free = List.filled_by(trace.page_count(), page => page).filter(page => memory.pins[page] is none)
  order = free.sorted_by(page => {
    own = edges.filter(edge => edge.conflict.low == page or edge.conflict.high == page)
    -own.sum(edge => edge.conflict.misses)
  })

  var held = copy memory.pins, needed = 0
  while survey.run(trace, Memory.new(plenty(), held), 1, 100)[99].misses > budget {
    held[order[needed]] = found.placement[order[needed]]
    needed += 1
  }

  expect added_pages(trace, memory, Goal { budget, first_seed: 1, seed_count: 100 }).size <= needed
}
