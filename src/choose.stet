// Chooses a few pages to pin, so that no seed that's tried is over a budget. It holds the most
// blamed pages to their suggested frames, and then lets go of those that it can do without.
import ./cache { Color }
import ./frames { Frame }
import ./graph { Edge }
import ./pins { Memory }
import ./placements
import ./replay { lane_count }
import ./suggest
import ./survey { Trial }
import ./traces { Trace }

// None of `seed_count` seeds in a row may have more misses than the budget.
pub data Goal { budget: Size, first_seed: Int, seed_count: Size } where seed_count > 0

// Some pins, and how the goal's seeds do with them, with the fewest misses first.
pub data Choice { memory: Memory, trials: List<Trial> } where trials.size > 0

// It has a trial for each of the goal's seeds, with the misses that the seed has with its pins.
pub spec fn Choice.is_true_of(self, trace: Trace, goal: Goal) -> Bool {
  @trials.size == goal.seed_count
    and (every at in 0..goal.seed_count {
      any trial in @trials { trial.seed == goal.first_seed + at }
    })
    and every trial in @trials {
      trial.is_true_of(trace, @memory) and trial.misses <= @most_misses()
    }
}

pub spec fn Choice.meets(self, trace: Trace, goal: Goal) -> Bool {
  @is_true_of(trace, goal) and @most_misses() <= goal.budget
}

pub fn Choice.of(trace: Trace, memory: Memory, goal: Goal) -> Choice {
  claim result.is_true_of(trace, goal) and identical(result.memory, memory)

  trials = survey.run(trace, memory, goal.first_seed, goal.seed_count)
  Choice { memory, trials }
}

pub fn Choice.most_misses(self) -> Int { @trials[@trials.size - 1].misses }

pub data OutOfReach { budget: Size, suggested_misses: Int, cold_misses: Size }

// Adds to the given pins. Fails if the coloring that `find` suggests with them is over the budget.
pub fn few_pins(trace: Trace, given: Choice, goal: Goal, blame: Size) -> Choice {
  proved require given.is_true_of(trace, goal)
  claim if succeeds {
    result.meets(trace, goal) and result.memory.keeps(given.memory)
  }

  claim if given.meets(trace, goal) { succeeds and identical(result, given) }
  claim succeeds or any suggest.suggest(_, _, _, _) returned found { found.misses > goal.budget }

  if given.most_misses() <= goal.budget { return given }

  worst_seeds = survey.worst_seeds(given.trials, blame)
  edges = graph.build(trace, given.memory, worst_seeds, graph.usual_conflict_limit)
  free = trace.busiest_first().filter(page => given.memory.pins[page] is none)
  orders = [by_worst_pair(free, trace, edges), by_all_pairs(free, trace, edges)]
  found = suggest.suggest(trace, given.memory, given.trials, edges)
  if found.misses > goal.budget {
    fail OutOfReach {
      budget: goal.budget,
      suggested_misses: found.misses,
      cold_misses: trace.cold_misses,
    }
  }

  var search = Search {
    trace,
    goal,
    given: given.memory,
    suggested: found.placement,
    suspects: survey.worst_seeds(given.trials, suspect_count),
  }

  for order in orders { search.pin_first(order) }
  search.let_go(orders[0])
  if search.best is some(best) { return best }

  // With every page pinned, each seed stands for the suggestion.
  whole = Memory.new(given.memory.frames, found.placement.map(frame => some(frame)))
  trials = List.filled_by(goal.seed_count, at => Trial {
    seed: goal.first_seed + at,
    misses: found.misses,
  })

  Choice { memory: whole, trials }
}

// Neither measure of a page's blame always needs fewer pins than the other. This one keeps a pair's
// pages together when pairs are tied, since pinning just one of them does nothing.
fn by_worst_pair(pages: [Size], trace: Trace, edges: [Edge]) -> List<Size> {
  var keys = List.filled(trace.page_count(), (0, 0))
  for edge in edges {
    key = (-edge.conflict.misses, Int(edge.conflict.low))
    for page in [edge.conflict.low, edge.conflict.high] {
      if key < keys[page] { keys[page] = key }
    }
  }

  pages.sorted_by(page => keys[page])
}

fn by_all_pairs(pages: [Size], trace: Trace, edges: [Edge]) -> List<Size> {
  var totals = List.filled(trace.page_count(), 0)
  for edge in edges {
    for page in [edge.conflict.low, edge.conflict.high] { totals[page] += edge.conflict.misses }
  }

  pages.sorted_by(page => -totals[page])
}

const suspect_count = 64
const count_parts = 16

// Work is measured in passes over the trace, and not by the clock, so that every run chooses the
// same pins. Letting go of pins seldom saves a tenth of them, so it only gets a few seconds' worth.
const max_steps_to_let_go = 1 << 30
const steps_per_drawn_page = 64
const surveyed_seeds_per_pass = 32

type Search {
  trace: read Trace,
  goal: Goal,
  given: read Memory,  // The pins that every attempt adds to.
  suggested: [Frame],
  best: Choice? = none,  // The fewest pins so far that meet the goal.
  suspects: List<Int>,   // The seeds that are likeliest to be over the budget.
  passes: Size = 0,
}
  claim @given.allows(@suggested)
  claim if @best is some(choice) { choice.meets(@trace, @goal) and choice.memory.keeps(@given) }

// Pins ever more of the first pages, until they meet the goal or can't beat the best. It can't
// bisect, since more pins can be worse: a suggestion may crowd many pages into a few colors.
fn Search.pin_first(edit self, order: [Size]) {
  limit = if @best is some(best) {
    best.memory.pin_count() - @given.pin_count()
  } else {
    order.size
  }

  for counts in counts_below(limit).chunks(lane_count) {
    // Most counts are far too low, and one seed is enough to show it.
    colorings = counts.map(count => {
      placements.draw_coloring(@suspects[0], @trace, @given.adding(order[..count], @suggested))
    })

    for at, misses in @count_misses(colorings) {
      if misses <= @goal.budget and @attempt(order[..counts[at]]) { return }
    }
  }
}

// Each is one more than the last, or about 3% more.
fn counts_below(limit: Size) -> List<Size> {
  var counts = List<Size>(), count = 1
  while count < limit {
    counts.push(count)
    count += 1 + count / 32
  }

  counts
}

// Tries the best pins without each page that was added, from the least blamed to the most.
fn Search.let_go(edit self, order: [Size]) {
  steps_per_pass = @trace.step_count() + steps_per_drawn_page * @trace.page_count()
  start = @passes
  var kept = order.filter(page => @best is not some(best) or best.memory.pins[page] is not none)
  for page in kept.reversed() {
    if (@passes - start) * steps_per_pass >= max_steps_to_let_go { return }
    others = kept.filter(other => other != page)
    if @attempt(others) { kept = others }
  }
}

// Returns whether adding these pages meets the goal, and if so makes that the best.
// The suspects go first, to save most surveys.
fn Search.attempt(edit self, pages: [Size]) -> Bool {
  memory = @given.adding(pages, @suggested)
  var drawer = placements.Drawer.new(@trace, memory)
  for first in 0..@suspects.size by lane_count {
    seeds = @suspects[first..].first_items(lane_count)
    misses = @count_misses(seeds.map(seed => drawer.draw_coloring(seed, @trace, memory)))
    if misses.find_max_by(count => count) is some(worst) and misses[worst] > @goal.budget {
      @suspects.swap(0, first + worst)
      return false
    }
  }

  choice = Choice.of(@trace, memory, @goal)
  @passes += @goal.seed_count.ceil_div(surveyed_seeds_per_pass)
  @suspects = survey.worst_seeds(choice.trials, suspect_count)
  if choice.most_misses() > @goal.budget { return false }
  @best = choice
  true
}

fn Search.count_misses(edit self, colorings: [List<Color>]) -> List<Int> {
  @passes += 1
  replay.count_side_by_side(@trace, colorings, count_parts)
}
