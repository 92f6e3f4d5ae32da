// Looks for a coloring with few misses. The misses depend on the colors alone, so a test that's
// held to one coloring has the same count on every run.
import parallel
import ./cache { Color }
import ./frames { Frame }
import ./graph { Edge }
import ./pins { Memory }
import ./placements
import ./planner { Planner }
import ./replay
import ./survey { Trial }
import ./traces { Trace }

const max_rounds = 24
const max_rounds_without_gain = 4

// Each core that helps to blame a proposal needs a table of its own, of up to some megabytes.
const blame_parts = 4

pub data Suggestion { placement: List<Frame>, misses: Int }

pub spec fn Suggestion.is_true_of(self, trace: Trace) -> Bool {
  @misses == replay.misses_under(trace, placements.colors_in(@placement, trace.cache))
}

// Returns the search's coloring if it beats the best trial, and otherwise that trial's placement.
pub fn suggest(
  trace: Trace,
  memory: Memory,
  trials: [Trial],
  take edges: List<Edge>,
) -> Suggestion {
  require trace.page_count() == memory.page_count()
  claim memory.allows(result.placement)
  claim every trial in trials { result.misses <= trial.misses }
  claim if (every trial in trials { trial.is_true_of(trace, memory) }) { result.is_true_of(trace) }

  better_of(search(trace, memory, edges), trials, trace, memory)
}

// Nothing is taken on trust from the search. A proposal that doesn't fit just loses.
fn better_of(proposal: [Color], trials: [Trial], trace: Trace, memory: Memory) -> Suggestion {
  best = trials.min_by(trial => trial.misses) else panic("there's at least one trial")
  if memory.assign(proposal, trace.cache) is some(placement) and memory.does_allow(placement) {
    misses = replay.count_misses(trace, placements.coloring_of(placement, trace.cache))
    if misses < best.misses { return Suggestion { placement, misses } }
  }

  Suggestion { placement: memory.draw(best.seed), misses: best.misses }
}

// The graph only has the pairs that happened to meet. So each round replays a proposal, and tells
// the planner about the conflicts that it turns out to have.
fn search(trace: Trace, memory: Memory, take edges: List<Edge>) -> List<Color> {
  proved require trace.page_count() == memory.page_count()

  room = memory.frames.room_by_color(trace.cache)
  var plan = Planner.new(trace.busiest_first(), room, memory.pinned_colors(trace.cache))
  for edge in take edges { plan.learn(edge.conflict) }

  counts = private_counts(plan.usable_color_count())
  shortcut = Shortcut.of(trace, plan.first_pages(counts.get(1) else 0))
  var best = List<Color>(), fewest_misses = Int.max_value(), best_round = 0
  for round in 0..max_rounds {
    proposals = parallel.map(counts, count => plan.propose(count))
    all_misses = count_each(trace, shortcut, proposals)
    at = all_misses.find_min_by(count => count) else panic("there's always a proposal")
    (coloring, misses) = (proposals[at], all_misses[at])
    if misses < fewest_misses {
      (best, fewest_misses, best_round) = (coloring, misses, round)
    }

    if misses == trace.cold_misses or round - best_round == max_rounds_without_gain { break }
    source = if shortcut is some(short) and short.suits(coloring) { short.trace } else { trace }
    for conflict in graph.conflicts(source, coloring, graph.usual_conflict_limit, blame_parts) {
      plan.learn(conflict)
    }
  }

  best
}

// When a loop has more pages than there are colors, spreading them evenly makes them all miss. It's
// better to crowd some into a few shared colors, so the proposals share fewer and fewer 32nds of
// the colors, and then just one color. This returns how many colors each keeps private.
fn private_counts(color_count: Size) -> List<Int> {
  var counts =
    [32, 24, 16, 8, 4, 2, 1].map(shared => color_count - (color_count * shared).ceil_div(32))
  if color_count > 1 { counts.push(color_count - 1) }
  counts.dedup()
  counts
}

// All the proposals but the first try to give the busiest pages private colors. Those pages then
// always hit, and their steps are often most of a trace.
type Shortcut { pages: List<Size>, trace: Trace }

fn Shortcut.of(whole: Trace, pages: [Size]) -> Shortcut? {
  if pages.is_empty() or not whole.is_narrow() { return none }

  // The first proposal then needs a pass of its own, which takes half as long as all eight lanes.
  trace = whole.without(pages)
  if 2 * trace.step_count() <= whole.step_count() { Shortcut { pages, trace } } else { none }
}

fn Shortcut.suits(self, coloring: [Color]) -> Bool {
  slots = @trace.slots_of(coloring)
  var class_sizes = List.filled(@trace.slot_count(), 0)
  for slot in slots { class_sizes[slot] += 1 }
  @pages.all(page => class_sizes[slots[page]] == 1)
}

fn count_each(trace: Trace, shortcut: Shortcut?, proposals: [List<Color>]) -> List<Int> {
  if shortcut is some(short) and proposals[1..].all(coloring => short.suits(coloring)) {
    first = replay.count_misses(trace, proposals[0])
    return [first]
      + replay.count_side_by_side(short.trace, proposals[1..], replay.parts_for_all_cores)
  }

  replay.count_side_by_side(trace, proposals, replay.parts_for_all_cores)
}
