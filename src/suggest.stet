// Looks for a coloring with few misses. The misses depend on the colors alone, so a test that's
// held to one coloring has the same count on every run.
import parallel
import ./cache { Color }
import ./frames { Frame, Frames }
import ./graph { Edge }
import ./placements
import ./planner { Planner }
import ./replay
import ./survey { Trial }
import ./traces { Trace }

const max_rounds = 24
const max_rounds_without_gain = 4

// Each core that helps to blame a proposal needs a table of its own, of up to some megabytes.
const blame_parts = 4
const count_parts = 16

pub data Suggestion { placement: List<Frame>, misses: Int }

// Returns the search's coloring if it beats the best trial, and otherwise that trial's placement.
pub fn suggest(trace: Trace, available: Frames, trials: [Trial], edges: [Edge]) -> Suggestion {
  require trace.page_count() <= available.count
  claim placements.fits(result.placement, trace.page_count(), available)
  claim every trial in trials { result.misses <= trial.misses }
  tested claim if (every trial in trials { trial.is_true_of(trace, available) }) {
    result.misses
      == replay.misses_under(trace, placements.coloring_of(result.placement, trace.cache))
  }

  placement = available.assign(search(trace, available, edges), trace.cache)
    else panic("the planner keeps to each color's room")
  if not placements.does_fit(placement, trace.page_count(), available) {
    panic("the assigned frames don't fit")
  }

  misses = replay.count_misses(trace, placements.coloring_of(placement, trace.cache))
  best = trials.min_by(trial => trial.misses) else panic("there's at least one trial")
  if misses < best.misses { return Suggestion { placement, misses } }
  Suggestion {
    placement: placements.draw(best.seed, trace.page_count(), available),
    misses: best.misses,
  }
}

// The graph only has the pairs that happened to meet. So each round replays a proposal, and tells
// the planner about the conflicts that it turns out to have.
fn search(trace: Trace, available: Frames, edges: [Edge]) -> List<Color> {
  var plan = Planner.new(trace, available.room_by_color(trace.cache))
  for edge in edges { plan.learn(edge.conflict) }

  var best = List<Color>(), fewest_misses = Int.max_value(), best_round = 0
  for round in 0..max_rounds {
    (coloring, misses) = best_proposal(trace, plan)
    if misses < fewest_misses {
      (best, fewest_misses, best_round) = (coloring, misses, round)
    }

    if misses == trace.cold_misses or round - best_round == max_rounds_without_gain { break }
    for conflict in graph.conflicts(trace, coloring, graph.usual_conflict_limit, blame_parts) {
      plan.learn(conflict)
    }
  }

  best
}

// When a loop has more pages than there are colors, spreading them evenly makes them all miss. It's
// better to crowd some into a few shared colors, so this tries sharing fewer and fewer 32nds of
// the colors, and then just one color.
fn best_proposal(trace: Trace, plan: Planner) -> (List<Color>, Int) {
  all = plan.usable_color_count()
  var private_counts = [32, 24, 16, 8, 4, 2, 1].map(shared => all - (all * shared).ceil_div(32))
  if all > 1 { private_counts.push(all - 1) }
  private_counts.dedup()

  colorings = parallel.map(private_counts, count => plan.propose(count))
  misses = replay.count_side_by_side(trace, colorings, count_parts)
  at = misses.find_min_by(count => count) else panic("there's always a proposal")
  (colorings[at], misses[at])
}
