// Reads the input files, and says where they're wrong.
import cli
import io
import ./cache { Cache }
import ./frames { Frame, Frames, Run }
import ./syntax { LineError }
import ./traces { Recorder, Trace }

pub data BadInput { message: LogLine }

pub fn read_trace(file: cli.FileOrDash, cache: Cache, available: Frames) -> Trace {
  name: LogLine = if file.file() is none { "standard input" } else { "{file.text()}" }
  var recorder = Recorder.new(cache, available.count)
  for_each_line(io.reader_or_stdin(file.path()), name, line => {
    if syntax.parse_access(line) is some(access) { recorder.add(access) }
  })

  trace = recorder.finish()
  if trace.access_count == 0 {
    fail BadInput { message: "{name}: the trace has no accesses" }
  }

  trace
}

pub fn read_frames(file: cli.File) -> Frames {
  name: LogLine = "{file.text()}"
  var runs = List<Run>()
  for_each_line(io.reader(file.path()), name, line => {
    if syntax.parse_run(line) is some(run) { runs.push(run) }
  })

  if runs.is_empty() { fail BadInput { message: "{name}: the list has no frames" } }
  Frames.of(runs)
}

pub fn read_placement(file: cli.File, trace: Trace, available: Frames) -> List<Frame> {
  name: LogLine = "{file.text()}"
  var placed = List<Frame?>.filled(trace.page_count(), none), taken = Set<Frame>()
  for_each_line(io.reader(file.path()), name, line => {
    mapping = syntax.parse_mapping(line) else return
    page = trace.page_at(mapping.address) else fail LineError.unknown_page
    if placed[page] is not none { fail LineError.repeated_page }
    if not available.has(mapping.frame) { fail LineError.unavailable_frame }
    if not taken.add(mapping.frame) { fail LineError.repeated_frame }
    placed[page] = mapping.frame
  })

  var placement = List<Frame>()
  for page, frame in placed {
    placement.push(frame
      else fail BadInput { message: "{name}: page 0x{trace.addresses[page].hex(1)} has no frame" })
  }

  placement
}

fn for_each_line(take input: io.Reader, name: LogLine, handle: fn([u8]) fails LineError) {
  var line_number = 0
  input.each_line(line => {
    line_number += 1
    handle(line) catch e {
      fail BadInput { message: "{name}: line {line_number}: {e.message}" }
    }
  })
}
