// Replays a trace under many random placements, on all cores.
import parallel
import ./frames { Frames }
import ./placements
import ./replay { lane_count }
import ./traces { Trace }

// A random placement, and how it did.
pub data Trial { seed: Int, misses: Int }

// Tries `count` seeds in a row. The result has the fewest misses first, and ties in seed order.
pub fn run(trace: Trace, available: Frames, first_seed: Int, count: Size) -> List<Trial> {
  require trace.page_count() <= available.count

  batches = parallel.filled_by(count.ceil_div(lane_count), batch => {
    done = batch * lane_count
    run_batch(trace, available, first_seed + done, min(lane_count, count - done))
  })

  batches.flatten().sorted_by(trial => trial.misses)
}

fn run_batch(trace: Trace, available: Frames, first_seed: Int, count: Size) -> List<Trial> {
  colorings =
    List.filled_by(count, lane => placements.draw_coloring(first_seed + lane, trace, available))
  misses = replay.count_side_by_side(trace, colorings)
  List.filled_by(count, lane => Trial { seed: first_seed + lane, misses: misses[lane] })
}
