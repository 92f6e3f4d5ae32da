// pagecolor shows how the luck of page placement makes a timing test flaky.
import cli
import io
import system
import ./cache { Cache }
import ./choose { Choice, Goal }
import ./frames { Frame, Frames, Run }
import ./graph { Edge }
import ./inputs
import ./list_files
import ./options { Find, Options, Pin, Replay }
import ./physical { Machine }
import ./pins { Memory, Pins }
import ./placements
import ./questions { Question }
import ./readings { Reading }
import ./recordings { Recording }
import ./replay
import ./report
import ./saving
import ./suggest
import ./survey { Trial }
import ./trace_files
import ./traces { Trace }

fn main() -> u8 {
  given = cli.read<Options>("pagecolor") catch e { return cli.report(e) }
  run(given) catch e {
    return match e {
      inputs.BadInput(bad) => io.report(1, "pagecolor: {bad.message}")
      cache.ShapeError(shape) => io.report(2, "pagecolor: {shape.message}")
      choose.OutOfReach(failure) =>
        io.report(3, "pagecolor: {system.unquoted_line(report.out_of_reach(failure))}")
      cli.Error(usage) => cli.report(usage)
      io.Error(reason) => io.report(2, "pagecolor: {reason}")
    }
  }

  0
}

fn run(given: Options) {
  claim before run_find(recording, memory, _) {
    is_of_input(recording) and is_as_given(memory, recording)
  }

  claim before run_replay(recording, memory, _) {
    is_of_input(recording) and is_as_given(memory, recording)
  }

  claim before run_pin(recording, memory, _, _) {
    is_of_input(recording) and is_as_given(memory, recording)
  }

  // `pin` starts from the pin file's pins, or from none if there's no file.
  claim before run_pin(_, memory, listed, request) {
    if request.pins is some(file) {
      any list_files.read_pins(source, _, _) returned in_file {
        identical(source, file) and identical(in_file, listed)
      }
    } else {
      listed.is_empty() and every pin in memory.pins { pin is none }
    }
  }

  // No given pin is moved or lost in the list that `pin` prints or saves.
  claim before saving.page_list(addresses, _, placement) {
    every run_pin(_, _, listed, _) returned _ { lists_unmoved(addresses, placement, listed) }
  }

  named = NamedFiles.of(given)
  if named.target is some(target) { target.check() }

  Loaded { recording, memory, listed, summary } = load(given, named)
  shape = recording.cache
  outcome = match given.command {
    :find(_, request) => run_find(recording, memory, request)
    :replay(_, request) => run_replay(recording, memory, request)
    :pin(_, request) => run_pin(recording, memory, listed, request)
  }

  var text = summary + report.cold_misses(outcome.cold_misses) + "\n" + outcome.text
  if named.target is some(target) {
    target.save(outcome.page_list(shape))
  } else if outcome.prints_list {
    text += outcome.page_list(shape)
  }

  io.write_stdout(text)
}

// The files that differ from one command to another.
data NamedFiles { trace: cli.FileOrDash, pins: cli.File?, target: saving.Target? }

fn NamedFiles.of(given: Options) -> NamedFiles {
  (trace, pins, kind) = match given.command {
    :find(file, request) => (file, request.pins, saving.Kind.placement)
    :replay(file, request) => (file, request.pins, saving.Kind.placement)
    :pin(file, request) => (file, request.pins, saving.Kind.pins)
  }

  sources: List<Path?> = [trace.path() else "/dev/stdin", given.frame_list?.path(), pins?.path()]
  NamedFiles { trace, pins, target: given.save.map(file => saving.Target { file, kind, sources }) }
}

// What the inputs say, and the report's first lines, which sum them up.
data Loaded { recording: Recording, memory: Memory, listed: Pins, summary: Text }

fn load(given: Options, named: NamedFiles) -> Loaded {
  shape = Cache.new(given.cache.bytes, given.page.bytes, given.line.bytes)
  available = available_frames(given)
  listed: Pins = if named.pins is some(file) {
    list_files.read_pins(file, shape, available)
  } else {
    Map()
  }

  recording = trace_files.read_trace(named.trace, shape, available)
  memory = Memory.of(recording, available, listed) else fail inputs.BadInput {
    message: "the pins leave too few frames for the trace's other pages",
  }

  var summary = report.setup(recording, available)
  if named.pins is not none { summary += report.pinned(listed, memory) }
  Loaded { recording, memory, listed, summary }
}

fn available_frames(given: Options) -> Frames {
  if given.frame_list is some(file) { return list_files.read_frames(file) }
  Frames.of([Run { first: 0, last: (given.frames else options.default_frame_count) - 1 }])
}

// It has what the trace file says, if nothing changed that while it was read.
spec fn is_of_input(recording: Recording) -> Bool {
  every contents: List<u8> {
    if trace_files.is_input(contents) {
      recording.stands_for(readings.of_file(contents, recording.cache.line_bits))
    }
  }
}

// It only has available frames, and has the pins of any pin file that was read.
spec fn is_as_given(memory: Memory, recording: Recording) -> Bool {
  any available_frames(_) returned available {
    (every frame: Frame {
      if memory.frames.includes(frame) { available.includes(frame) }
    })
      and every list_files.read_pins(_, _, _) returned listed {
        memory.stands_for(recording.addresses, available, listed)
      }
  }
}

// What a command prints, and the pages and frames that `--save` writes.
data Outcome {
  cold_misses: Size,
  text: Text,
  addresses: List<u64>,
  placement: List<Frame>,
  prints_list: Bool = true,  // Whether the pages and frames are printed if they aren't saved.
}

fn Outcome.page_list(self, shape: Cache) -> Text { saving.page_list(@addresses, shape, @placement) }

// What `replay` counts for a placement.
spec fn misses_of(placement: [Frame], recording: Recording) -> Int {
  recording.misses_under(placements.colors_in(placement, recording.cache))
}

// That's what a real direct-mapped cache has for the text that was recorded.
pub proof fn misses_are_real(
  placement: [Frame],
  recording: Recording,
  reading: Reading,
  available: Frames,
) {
  require recording.stands_for(reading),
    placements.fits(placement, recording.page_count(), available)
  claim misses_of(placement, recording)
    == Machine { cache: recording.cache, addresses: recording.addresses, placement }.misses(
      reading.touched
    )

  physical.counts_are_real(recording, reading, placement)
}

// So `pin` is right that no placement can meet a budget below them.
pub proof fn cold_misses_are_unavoidable(placement: [Frame], recording: Recording) {
  claim misses_of(placement, recording) >= recording.cold_misses()

  question = Question { coloring: placements.colors_in(placement, recording.cache) }
  prove every bank in 0..recording.bank_count() { recording.cost_in(bank, question) >= 0 }
}

// What `replay --seed` prints.
spec fn is_replayed(trial: Trial, recording: Recording, memory: Memory) -> Bool {
  recording.page_count() == memory.page_count()
    and if memory.draw(trial.seed) returns placement {
      trial.misses == misses_of(placement, recording)
    }
}

// They're of seeds in a row, and each has the count that `replay` gives it.
spec fn are_replayed(
  trials: [Trial],
  first_seed: Int,
  recording: Recording,
  memory: Memory,
) -> Bool {
  (every at in 0..trials.size {
    any trial in trials { trial.seed == first_seed + at }
  }) and every trial in trials { is_replayed(trial, recording, memory) }
}

// In the placement that the edge names, both pages have its color, and just that many of the
// recording's misses are one's, by the other's fault.
spec fn is_fair(edge: Edge, recording: Recording, memory: Memory) -> Bool {
  (low, high) = (Int(edge.conflict.low), Int(edge.conflict.high))
  recording.page_count() == memory.page_count()
    and if memory.draw(edge.seed) returns placement {
      coloring = placements.colors_in(placement, recording.cache)
      low < high
        and coloring.get(low) == edge.color
        and coloring.get(high) == edge.color
        and edge.conflict.misses
          == recording.cost(Question { coloring, page: low, rival: high })
            + recording.cost(Question { coloring, page: high, rival: low })
    }
}

fn run_find(take recording: Recording, memory: Memory, request: Find) -> Outcome {
  // Every seed that was asked for is in the spread, with the count that `replay` gives it.
  claim before report.spread_of_misses(trials, _) {
    trials.size == request.placements and are_replayed(trials, request.seed, old recording, memory)
  }

  claim before report.worst_pairs(addresses, edges, _, _) {
    addresses == (old recording).addresses
      and every edge in edges { is_fair(edge, old recording, memory) }
  }

  // The suggestion has the count that's reported, and no seed that was tried has fewer misses.
  claim before report.suggestion(found, best) {
    found.misses == misses_of(found.placement, old recording)
      and is_replayed(best, old recording, memory)
      and found.misses <= best.misses
  }

  claim report.suggestion.calls.size <= 1
  claim any report.suggestion(found, _) returned _ { found.placement == result.placement }
  claim memory.allows(result.placement) and memory.page_count() == (old recording).page_count()
  claim every at in 0..request.placements {
    if memory.draw(request.seed + at) returns placement {
      misses_of(result.placement, old recording) <= misses_of(placement, old recording)
    }
  }

  claim result.cold_misses == (old recording).cold_misses()

  trace = Trace.of(recording)
  trials = survey.run(trace, memory, request.seed, request.placements)
  worst_seeds = survey.worst_seeds(trials, request.blame)
  edges = graph.build(trace, memory, worst_seeds, max(request.top, graph.usual_conflict_limit))

  var text = report.spread_of_misses(trials, request.budget)
  text += "\n" + report.worst_pairs(trace.addresses, edges, worst_seeds.size, request.top)

  found = suggest.suggest(trace, memory, trials, edges)
  text += "\n" + report.suggestion(found, trials[0])

  Outcome {
    cold_misses: trace.cold_misses,
    text,
    addresses: trace.addresses,
    placement: found.placement,
  }
}

fn run_replay(recording: Recording, memory: Memory, request: Replay) -> Outcome {
  claim if succeeds {
    placements.fits(result.placement, recording.page_count(), memory.frames)
      and result.cold_misses == recording.cold_misses()
      and (any report.misses(count) returned text {
        count == misses_of(result.placement, recording) and text == result.text
      })
      and if request.seed is some(seed) {
        recording.page_count() == memory.page_count()
          and if memory.draw(seed) returns drawn { result.placement == drawn }
      }
  }

  placement = if request.placement is some(file) {
    list_files.read_placement(file, recording, memory.frames)
  } else {
    seed = request.seed else panic("there's a seed or a placement")
    memory.draw(seed)
  }

  misses = replay.count_recorded(recording, placements.coloring_of(placement, recording.cache))
  Outcome {
    cold_misses: misses.cold,
    text: report.misses(misses.all),
    addresses: recording.addresses,
    placement,
    prints_list: false,
  }
}

// It has every listed page, even one outside the trace, and only with its listed frame.
spec fn lists_unmoved(addresses: [u64], placement: [Frame], listed: Pins) -> Bool {
  addresses.size == placement.size
    and (every address, _ in listed { addresses.has(address) })
    and every at, address in addresses {
      not listed.has(address) or listed.get(address) == placement[at]
    }
}

fn run_pin(take recording: Recording, memory: Memory, listed: Pins, request: Pin) -> Outcome {
  proved require memory.agrees_with(listed, recording.addresses)

  // Each count is the one that `find` and `replay` give that seed, with the given pins or these.
  claim before report.choice(budget, given, chosen, fresh, _) {
    budget == request.budget
      and given.trials.size == chosen.trials.size == fresh.size == request.placements
      and identical(given.memory, memory)
      and chosen.memory.keeps(memory)
      and are_replayed(given.trials, request.seed, old recording, memory)
      and are_replayed(chosen.trials, request.seed, old recording, chosen.memory)
      and are_replayed(fresh, request.seed + request.placements, old recording, chosen.memory)
  }

  // With the pins, no seed that was tried is over the budget.
  claim before report.choice(_, _, chosen, _, _) {
    every trial in chosen.trials { trial.misses <= chosen.most_misses() <= request.budget }
  }

  // No given pin is moved or lost.
  claim if succeeds { lists_unmoved(result.addresses, result.placement, listed) }
  claim if succeeds { result.cold_misses == (old recording).cold_misses() }

  trace = Trace.of(recording)
  goal = Goal { budget: request.budget, first_seed: request.seed, seed_count: request.placements }
  given = Choice.of(trace, memory, goal)
  chosen = choose.few_pins(trace, given, goal, request.blame)
  fresh = survey.run(trace, chosen.memory, request.seed + request.placements, request.placements)

  together = chosen.memory.pins_by_address(listed, trace.addresses)
  addresses = together.keys().sorted()
  placement = addresses.map(address => together[address])

  text = report.choice(request.budget, given, chosen, fresh, request.pins is not none)
  Outcome { cold_misses: trace.cold_misses, text, addresses, placement }
}
