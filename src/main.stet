// pagecolor shows how the luck of page placement makes a timing test flaky.
import cli
import io
import ./cache { Cache }
import ./frames { Frames, Run }
import ./inputs
import ./options { Options, Replay }
import ./placements
import ./replay
import ./report
import ./traces { Trace }

fn main() -> u8 {
  given = cli.read<Options>("pagecolor") catch e { return cli.report(e) }
  run(given) catch e {
    return match e {
      inputs.BadInput(bad) => io.report(1, "pagecolor: {bad.message}")
      cache.ShapeError(shape) => io.report(2, "pagecolor: {shape.message}")
      io.Error(reason) => io.report(2, "pagecolor: {reason}")
    }
  }

  0
}

fn run(given: Options) {
  shape = Cache.new(given.cache.bytes, given.page.bytes, given.line.bytes)
  available = available_frames(given)
  match given.command {
    :replay(file, request) =>
      run_replay(inputs.read_trace(file, shape, available), available, request)
  }
}

fn available_frames(given: Options) -> Frames {
  if given.frame_list is some(file) { return inputs.read_frames(file) }
  Frames.of([Run { first: 0, last: (given.frames else options.default_frame_count) - 1 }])
}

fn run_replay(trace: Trace, available: Frames, request: Replay) {
  placement = placements.draw(request.seed, trace.page_count(), available)
  misses = replay.count_misses(trace, placements.coloring_of(placement, trace.cache))
  io.write_stdout(report.setup(trace, available) + "\n" + report.misses(misses))
}
