// Chooses a few pages to pin, so that no seed that's tried is over a budget. A search holds ever
// more pages to their frames in one placement, and then lets go of those that it can do without.
// `from_suggestion` does that with the suggested placement, and `from_dealing` tries to beat it
// with the pages dealt out evenly among the colors.
import ./cache { Color }
import ./frames { Frame }
import ./graph { Edge }
import ./pins { Memory }
import ./placements
import ./planner { Planner }
import ./replay { lane_count }
import ./suggest { Suggestion }
import ./survey { Trial }
import ./traces { Trace }

// None of `seed_count` seeds in a row may have more misses than the budget.
pub data Goal { budget: Size, first_seed: Int, seed_count: Size } where seed_count > 0

// Some pins, and how the goal's seeds do with them, with the fewest misses first.
pub data Choice { memory: Memory, trials: List<Trial> } where trials.size > 0

// It has a trial for each of the goal's seeds, with the misses that the seed has with its pins.
pub spec fn Choice.is_true_of(self, trace: Trace, goal: Goal) -> Bool {
  @trials.size == goal.seed_count
    and (every at in 0..goal.seed_count {
      any trial in @trials { trial.seed == goal.first_seed + at }
    })
    and every trial in @trials {
      trial.is_true_of(trace, @memory) and trial.misses <= @most_misses()
    }
}

pub spec fn Choice.meets(self, trace: Trace, goal: Goal) -> Bool {
  @is_true_of(trace, goal) and @most_misses() <= goal.budget
}

spec fn Choice.is_or_beats(self, other: Choice) -> Bool {
  identical(self, other) or @memory.pin_count() < other.memory.pin_count()
}

pub fn Choice.of(trace: Trace, memory: Memory, goal: Goal) -> Choice {
  claim result.is_true_of(trace, goal) and identical(result.memory, memory)

  trials = survey.run(trace, memory, goal.first_seed, goal.seed_count)
  Choice { memory, trials }
}

pub fn Choice.most_misses(self) -> Int { @trials[@trials.size - 1].misses }

pub data OutOfReach { budget: Size, suggested_misses: Int, cold_misses: Size }

// Adds to the given pins. Fails if the coloring that `find` suggests with them is over the budget.
pub fn few_pins(trace: Trace, given: Choice, goal: Goal, blame: Size) -> Choice {
  proved require given.is_true_of(trace, goal)
  claim if succeeds {
    result.meets(trace, goal) and result.memory.keeps(given.memory)
  }

  claim if given.meets(trace, goal) { succeeds and identical(result, given) }
  claim succeeds or any suggest.suggest(_, _, _, _) returned found { found.misses > goal.budget }
  claim every from_suggestion(_, _, _, _, _) returned first {
    succeeds and result.is_or_beats(first)
  }

  if given.most_misses() <= goal.budget { return given }

  worst_seeds = survey.worst_seeds(given.trials, blame)
  edges = graph.build(trace, given.memory, worst_seeds, graph.usual_conflict_limit)
  orders = Orders.of(trace, edges)
  found = suggest.suggest(trace, given.memory, given.trials, edges)
  if found.misses > goal.budget {
    fail OutOfReach {
      budget: goal.budget,
      suggested_misses: found.misses,
      cold_misses: trace.cold_misses,
    }
  }

  first = from_suggestion(trace, given, goal, found, orders)
  from_dealing(trace, given, goal, first, orders)
}

// Holds the most blamed pages to their suggested frames.
fn from_suggestion(
  trace: Trace,
  given: Choice,
  goal: Goal,
  found: Suggestion,
  orders: Orders,
) -> Choice {
  proved require given.is_true_of(trace, goal), given.memory.allows(found.placement)
  proved require found.is_true_of(trace) and found.misses <= goal.budget
  claim result.meets(trace, goal) and result.memory.keeps(given.memory)

  // With every page pinned, each seed stands for the suggestion.
  whole = Memory.new(given.memory.frames, found.placement.map(frame => some(frame)))
  trials = List.filled_by(goal.seed_count, at => Trial {
    seed: goal.first_seed + at,
    misses: found.misses,
  })

  var search = Search.new(trace, given, goal, found.placement, Choice { memory: whole, trials })
  _ = search.pin_first(orders.by_worst_pair)
  _ = search.pin_first(orders.by_all_pairs)

  // Letting go is slow, so it's only done once, to whichever of those needed fewer pins.
  search.let_go(orders.by_worst_pair)
  search.best
}

// Holds pages to the frames that `dealt_out` gives them. Returns `best` unless that needs fewer
// pins.
fn from_dealing(
  trace: Trace,
  given: Choice,
  goal: Goal,
  take best: Choice,
  orders: Orders,
) -> Choice {
  proved require best.meets(trace, goal), best.memory.keeps(given.memory)
  proved require orders.by_worst_pair.size == orders.busiest_first.size == given.memory.page_count()
  claim result.meets(trace, goal) and result.memory.keeps(given.memory)
  claim result.is_or_beats(old best)

  for order in [orders.by_worst_pair[..], orders.busiest_first[..]] {
    placement = dealt_out(order, trace, given.memory) else continue
    var search = Search.new(trace, given, goal, placement, best)
    if search.pin_first(order) { search.let_go(order) }
    best = search.best
  }

  best
}

// Gives the pages each color in turn, starting with those that no given pin has. A table that's
// read at random misses most when some color gets none of its pages, which one pin for each rules
// out.
fn dealt_out(order: [Size], trace: Trace, given: Memory) -> List<Frame>? {
  proved require order.size == given.page_count()
  claim if result is some(placement) { given.allows(placement) }

  room = given.frames.room_by_color(trace.cache)
  coloring = Planner.new(order, room, given.pinned_colors(trace.cache)).propose(private_count: 0)
  placement = try given.assign(coloring, trace.cache)
  if given.does_allow(placement) { placement } else { none }
}

// The orders in which the pages are tried, each with the likeliest to need a pin first. None of
// them always needs the fewest pins.
data Orders {
  by_worst_pair: List<Size>,  // By the misses of each page's worst pair.
  by_all_pairs: List<Size>,   // By the misses of all its pairs together.
  busiest_first: List<Size>,
}

fn Orders.of(trace: Trace, edges: [Edge]) -> Orders {
  busiest_first = trace.busiest_first()
  Orders {
    by_worst_pair: by_worst_pair(busiest_first, trace, edges),
    by_all_pairs: by_all_pairs(busiest_first, trace, edges),
    busiest_first,
  }
}

// This keeps a pair's pages together when pairs are tied, since pinning just one of them does
// nothing.
fn by_worst_pair(pages: [Size], trace: Trace, edges: [Edge]) -> List<Size> {
  var keys = List.filled(trace.page_count(), (0, 0))
  for edge in edges {
    key = (-edge.conflict.misses, Int(edge.conflict.low))
    for page in [edge.conflict.low, edge.conflict.high] {
      if key < keys[page] { keys[page] = key }
    }
  }

  pages.sorted_by(page => keys[page])
}

fn by_all_pairs(pages: [Size], trace: Trace, edges: [Edge]) -> List<Size> {
  var totals = List.filled(trace.page_count(), 0)
  for edge in edges {
    for page in [edge.conflict.low, edge.conflict.high] { totals[page] += edge.conflict.misses }
  }

  pages.sorted_by(page => -totals[page])
}

const suspect_count = 64

// Work is measured in passes over the trace, and not by the clock, so that every run chooses the
// same pins. Letting go of pins seldom saves a tenth of them, so it only gets a few seconds' worth.
const max_steps_to_let_go = 1 << 30
const steps_per_drawn_page = 64
const surveyed_seeds_per_pass = 32

type Search {
  trace: read Trace,
  goal: Goal,
  given: read Memory,   // The pins that every attempt adds to.
  placement: [Frame],   // The frames that it holds pages to.
  best: Choice,         // The fewest pins so far that meet the goal.
  suspects: List<Int>,  // The seeds that are likeliest to be over the budget.
  passes: Size = 0,
}
  claim @given.allows(@placement)
  claim @best.meets(@trace, @goal) and @best.memory.keeps(@given)
  claim every method { @best.is_or_beats(old @best) }

fn Search.new(
  trace: Trace,
  given: Choice,
  goal: Goal,
  placement: [Frame],
  take best: Choice,
) -> Search {
  proved require given.memory.allows(placement),
    best.meets(trace, goal),
    best.memory.keeps(given.memory)

  suspects = survey.worst_seeds(given.trials, suspect_count)
  Search { trace, goal, given: given.memory, placement, best, suspects }
}

// Pins ever more of the first pages, and returns whether they met the goal with fewer pins than the
// best. It can't bisect, since more pins can be worse: a suggestion may crowd pages into a few
// colors.
fn Search.pin_first(edit self, order: [Size]) -> Bool {
  free = order.filter(page => @given.pins[page] is none)
  for counts in counts_below(@best.memory.pin_count() - @given.pin_count()).chunks(lane_count) {
    // Most counts are far too low, and one seed is enough to show it.
    colorings = counts.map(count => {
      placements.draw_coloring(@suspects[0], @trace, @given.also_pinning(free[..count], @placement))
    })

    for at, misses in @count_misses(colorings) {
      if misses <= @goal.budget and @attempt(free[..counts[at]]) { return true }
    }
  }

  false
}

// Each is one more than the last, or about 3% more.
fn counts_below(limit: Size) -> List<Size> {
  var counts = List<Size>(), count = 1
  while count < limit {
    counts.push(count)
    count += 1 + count / 32
  }

  counts
}

// Tries the best pins without each page that was added, from the least blamed to the most.
fn Search.let_go(edit self, order: [Size]) {
  steps_per_pass = @trace.step_count() + steps_per_drawn_page * @trace.page_count()
  start = @passes
  var kept = order.filter(page => @best.memory.pins[page] != @given.pins[page])
  for page in kept.reversed() {
    if (@passes - start) * steps_per_pass >= max_steps_to_let_go { return }
    others = kept.filter(other => other != page)
    if @attempt(others) { kept = others }
  }
}

// Returns whether adding these pages meets the goal with fewer pins than the best, and if so makes
// that the best. The suspects go first, to save most surveys.
fn Search.attempt(edit self, pages: [Size]) -> Bool {
  memory = @given.also_pinning(pages, @placement)
  if memory.pin_count() >= @best.memory.pin_count() { return false }

  var drawer = placements.Drawer.new(@trace, memory)
  for first in 0..@suspects.size by lane_count {
    seeds = @suspects[first..].first_items(lane_count)
    misses = @count_misses(seeds.map(seed => drawer.draw_coloring(seed, @trace, memory)))
    if misses.find_max_by(count => count) is some(worst) and misses[worst] > @goal.budget {
      @suspects.swap(0, first + worst)
      return false
    }
  }

  choice = Choice.of(@trace, memory, @goal)
  @passes += @goal.seed_count.ceil_div(surveyed_seeds_per_pass)
  @suspects = survey.worst_seeds(choice.trials, suspect_count)
  if choice.most_misses() > @goal.budget { return false }
  @best = choice
  true
}

fn Search.count_misses(edit self, colorings: [List<Color>]) -> List<Int> {
  @passes += 1
  replay.count_side_by_side(@trace, colorings, replay.parts_for_all_cores)
}
