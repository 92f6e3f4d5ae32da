// Replays a trace under many random placements, on all cores.
import parallel
import ./cache { Color }
import ./pins { Memory }
import ./placements
import ./replay { lane_count }
import ./sweep { Sweep }
import ./traces { Trace }

// A random placement, and how it did.
pub data Trial { seed: Int, misses: Int }

pub spec fn Trial.is_true_of(self, trace: Trace, memory: Memory) -> Bool {
  replay.is_count_for(@seed, trace, memory, @misses)
}

// Tries `count` seeds in a row. The result has the fewest misses first, and ties in seed order.
pub fn run(trace: Trace, memory: Memory, first_seed: Int, count: Size) -> List<Trial> {
  require trace.page_count() == memory.page_count()
  claim result.size == count
  claim every at in 0..count {
    any trial in result { trial.seed == first_seed + at }
  }

  claim every trial in result { trial.is_true_of(trace, memory) }
  claim every j in 0..count {
    every i in 0..j { result[i].misses <= result[j].misses }
  }

  misses = if cheaper_sweep(trace, memory, first_seed, count) is some(plan) {
    plan.count_misses(trace, memory, first_seed, count)
  } else {
    count_in_lanes(trace, memory, first_seed, count)
  }

  var trials = List.filled_by(count, at => Trial { seed: first_seed + at, misses: misses[at] })
  trials.sort_by_int(trial => trial.misses)

  trials
}

// Returns the last `count` trials' seeds, with the worst first.
pub fn worst_seeds(trials: [Trial], count: Size) -> List<Int> {
  trials.last_items(count).reversed().map(trial => trial.seed)
}

// About how many instructions a lane takes for a step.
const lane_cost = 8.0

// Sheets take a while to make, and lose if each color has very many pages.
fn cheaper_sweep(trace: Trace, memory: Memory, first_seed: Int, count: Size) -> Sweep? {
  claim if result is some(plan) { plan.is_for(trace) }

  plan = try Sweep.plan(trace)
  var class_sizes = List.filled(trace.slot_count(), 0)
  slots = trace.slots_of(placements.draw_coloring(first_seed, trace, memory))
  for slot in slots { class_sizes[slot] += 1 }

  class_size = F64(slots.sum(slot => class_sizes[slot])) / F64(max(slots.size, 1))
  in_lanes = lane_cost * F64(count) * F64(trace.step_count())
  if plan.cost(count, class_size) < in_lanes { plan } else { none }
}

fn count_in_lanes(trace: Trace, memory: Memory, first_seed: Int, count: Size) -> List<Int> {
  claim replay.are_counts_for(first_seed, trace, memory, result) and result.size == count

  batches = parallel.filled_by(count.ceil_div(lane_count), batch => {
    done = batch * lane_count
    count_batch(trace, memory, first_seed + done, min(lane_count, count - done))
  })

  var misses = List<Int>()
  misses.reserve(count)
  for done, batch in batches {
    invariant misses.size == min(done * lane_count, count)

    misses.extend(batch)
  }

  misses
}

fn count_batch(trace: Trace, memory: Memory, first_seed: Int, count: Size) -> List<Int> {
  claim replay.are_counts_for(first_seed, trace, memory, result) and result.size == count

  var drawer = placements.Drawer.new(trace, memory), colorings = List<List<Color>>()
  for lane in 0..count {
    colorings.push(drawer.draw_coloring(first_seed + lane, trace, memory))
  }

  replay.count_side_by_side(trace, colorings)
}
