// Replays a trace under many random placements, on all cores.
import parallel
import ./frames { Frames }
import ./placements
import ./replay { lane_count }
import ./traces { Trace }

// A random placement, and how it did.
pub data Trial { seed: Int, misses: Int }

pub spec fn Trial.is_true_of(self, trace: Trace, available: Frames) -> Bool {
  @misses == replay.misses_under(trace, placements.draw_coloring(@seed, trace, available))
}

// Tries `count` seeds in a row. The result has the fewest misses first, and ties in seed order.
pub fn run(trace: Trace, available: Frames, first_seed: Int, count: Size) -> List<Trial> {
  require trace.page_count() <= available.count
  tested claim result.size == count
  tested claim every trial in result { trial.is_true_of(trace, available) }
  tested claim every trial in result { result[0].misses <= trial.misses }

  batches = parallel.filled_by(count.ceil_div(lane_count), batch => {
    done = batch * lane_count
    run_batch(trace, available, first_seed + done, min(lane_count, count - done))
  })

  var trials = List<Trial>()
  for at, batch in batches {
    invariant trials.size == min(at * lane_count, count)

    trials.extend(batch)
  }

  trials.sorted_by(trial => trial.misses)
}

fn run_batch(trace: Trace, available: Frames, first_seed: Int, count: Size) -> List<Trial> {
  tested claim result.size == count
  tested claim every trial in result { trial.is_true_of(trace, available) }

  colorings =
    List.filled_by(count, lane => placements.draw_coloring(first_seed + lane, trace, available))
  misses = replay.count_side_by_side(trace, colorings)
  List.filled_by(count, lane => Trial { seed: first_seed + lane, misses: misses[lane] })
}
