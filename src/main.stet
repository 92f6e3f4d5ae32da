// pagecolor shows how the luck of page placement makes a timing test flaky.
import cli
import io
import ./cache { Cache }
import ./frames { Frame, Frames, Run }
import ./graph
import ./inputs
import ./options { Find, Options, Replay }
import ./placements
import ./recordings { Recording }
import ./replay
import ./report
import ./suggest
import ./survey
import ./traces { Trace }

fn main() -> u8 {
  given = cli.read<Options>("pagecolor") catch e { return cli.report(e) }
  run(given) catch e {
    return match e {
      inputs.BadInput(bad) => io.report(1, "pagecolor: {bad.message}")
      cache.ShapeError(shape) => io.report(2, "pagecolor: {shape.message}")
      cli.Error(usage) => cli.report(usage)
      io.Error(reason) => io.report(2, "pagecolor: {reason}")
    }
  }

  0
}

fn run(given: Options) {
  trace_file = match given.command {
    :find(file, _) | :replay(file, _) => file
  }

  check_output(given.save, [trace_file.file(), given.frame_list])
  shape = Cache.new(given.cache.bytes, given.page.bytes, given.line.bytes)
  available = available_frames(given)
  recording = inputs.read_trace(trace_file, shape, available)
  setup = report.setup(recording, available)
  addresses = copy recording.addresses
  outcome = match given.command {
    :find(_, request) => run_find(Trace.of(recording), available, request, given.save is not none)
    :replay(_, request) => run_replay(recording, available, request)
  }

  if given.save is some(file) {
    io.save_or_print(
      file.path(),
      add => add(report.placement_file(addresses, shape, outcome.placement)),
    )
  }

  io.write_stdout(setup + report.cold_misses(outcome.cold_misses) + "\n" + outcome.text)
}

// What a command prints, and the placement that `--save` writes.
data Outcome { cold_misses: Size, text: Text, placement: List<Frame> }

fn check_output(output: cli.File?, sources: [cli.File?]) {
  saved = output else return
  for source in sources {
    if source is some(file) and io.is_same_file(saved.path(), file.path()) {
      fail cli.invalid("pagecolor", "--save would overwrite an input")
    }
  }
}

fn available_frames(given: Options) -> Frames {
  if given.frame_list is some(file) { return inputs.read_frames(file) }
  Frames.of([Run { first: 0, last: (given.frames else options.default_frame_count) - 1 }])
}

fn run_find(trace: Trace, available: Frames, request: Find, is_saving: Bool) -> Outcome {
  trials = survey.run(trace, available, request.seed, request.placements)
  worst_seeds = trials.last_items(request.blame).reversed().map(trial => trial.seed)
  edges = graph.build(trace, available, worst_seeds, max(request.top, graph.usual_conflict_limit))

  var text = report.spread_of_misses(trials, request.budget)
  text += "\n" + report.worst_pairs(trace.addresses, edges, worst_seeds.size, request.top)

  found = suggest.suggest(trace, available, trials, edges)
  text += "\n" + report.suggestion(found, trials[0])
  if not is_saving {
    text += report.placement_file(trace.addresses, trace.cache, found.placement)
  }

  Outcome { cold_misses: trace.cold_misses, text, placement: found.placement }
}

fn run_replay(recording: Recording, available: Frames, request: Replay) -> Outcome {
  placement = if request.placement is some(file) {
    inputs.read_placement(file, recording, available)
  } else {
    seed = request.seed else panic("there's a seed or a placement")
    placements.draw(seed, recording.page_count(), available)
  }

  misses = replay.count_recorded(recording, placements.coloring_of(placement, recording.cache))
  Outcome { cold_misses: misses.cold, text: report.misses(misses.all), placement }
}
