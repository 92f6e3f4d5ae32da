// pagecolor shows how the luck of page placement makes a timing test flaky.
import cli
import io
import ./cache { Cache }
import ./frames { Frame, Frames, Run }
import ./graph
import ./inputs
import ./options { Find, Options, Replay }
import ./placements
import ./replay
import ./report
import ./suggest
import ./survey
import ./traces { Trace }

fn main() -> u8 {
  given = cli.read<Options>("pagecolor") catch e { return cli.report(e) }
  run(given) catch e {
    return match e {
      inputs.BadInput(bad) => io.report(1, "pagecolor: {bad.message}")
      cache.ShapeError(shape) => io.report(2, "pagecolor: {shape.message}")
      cli.Error(usage) => cli.report(usage)
      io.Error(reason) => io.report(2, "pagecolor: {reason}")
    }
  }

  0
}

fn run(given: Options) {
  trace_file = match given.command {
    :find(file, _) | :replay(file, _) => file
  }

  check_output(given.save, [trace_file.file(), given.frame_list])
  shape = Cache.new(given.cache.bytes, given.page.bytes, given.line.bytes)
  available = available_frames(given)
  trace = inputs.read_trace(trace_file, shape, available)
  outcome = match given.command {
    :find(_, request) => run_find(trace, available, request, given.save is not none)
    :replay(_, request) => run_replay(trace, available, request)
  }

  if given.save is some(file) {
    io.save_or_print(file.path(), add => add(report.placement_file(trace, outcome.placement)))
  }

  io.write_stdout(report.setup(trace, available) + "\n" + outcome.text)
}

// What a command prints, and the placement that `--save` writes.
data Outcome { text: Text, placement: List<Frame> }

fn check_output(output: cli.File?, sources: [cli.File?]) {
  saved = output else return
  for source in sources {
    if source is some(file) and io.is_same_file(saved.path(), file.path()) {
      fail cli.invalid("pagecolor", "--save would overwrite an input")
    }
  }
}

fn available_frames(given: Options) -> Frames {
  if given.frame_list is some(file) { return inputs.read_frames(file) }
  Frames.of([Run { first: 0, last: (given.frames else options.default_frame_count) - 1 }])
}

fn run_find(trace: Trace, available: Frames, request: Find, is_saving: Bool) -> Outcome {
  trials = survey.run(trace, available, request.seed, request.placements)
  worst_seeds = trials.last_items(request.blame).reversed().map(trial => trial.seed)
  edges = graph.build(trace, available, worst_seeds, max(request.top, graph.usual_conflict_limit))
  found = suggest.suggest(trace, available, trials, edges)

  var text = report.spread_of_misses(trials, request.budget)
  text += "\n" + report.worst_pairs(trace, edges, worst_seeds.size, request.top)
  text += "\n" + report.suggestion(found, trials[0])
  if not is_saving { text += report.placement_file(trace, found.placement) }
  Outcome { text, placement: found.placement }
}

fn run_replay(trace: Trace, available: Frames, request: Replay) -> Outcome {
  placement = if request.placement is some(file) {
    inputs.read_placement(file, trace, available)
  } else {
    seed = request.seed else panic("there's a seed or a placement")
    placements.draw(seed, trace.page_count(), available)
  }

  misses = replay.count_misses(trace, placements.coloring_of(placement, trace.cache))
  Outcome { text: report.misses(misses), placement }
}
