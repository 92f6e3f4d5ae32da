// Reads frame lists, placements and pin files, and says where they're wrong.
import cli
import io
import ./cache { Cache }
import ./frames { Frame, Frames, Run }
import ./inputs { BadInput, bad_line, without_order_mark }
import ./pins { Pins }
import ./placements
import ./recordings { Recording }
import ./saving
import ./syntax { LineError, Mapping }

pub fn read_frames(file: cli.File) -> Frames {
  name: LogLine = "{file.text()}"
  var runs = List<Run>()
  for_each_line(io.reader(file.path()), name, line => {
    if syntax.parse_run(line) is some(run) { runs.push(run) }
  })

  if runs.is_empty() { fail BadInput { message: "{name}: the list has no frames" } }
  Frames.of(runs)
}

pub fn read_placement(file: cli.File, recording: Recording, available: Frames) -> List<Frame> {
  claim if succeeds { placements.fits(result, recording.page_count(), available) }

  name: LogLine = "{file.text()}"
  var placed = List<Frame?>.filled(recording.page_count(), none), taken = Set<Frame>()
  for_each_mapping(io.reader(file.path()), name, mapping => {
    invariant every given in placed {
      if given is some(frame) { available.includes(frame) and taken.has(frame) }
    }

    invariant every j in 0..placed.size {
      every i in 0..j { placed[i] is none or placed[i] != placed[j] }
    }

    page = recording.page_at(mapping.address) else fail LineError.unknown_page
    if placed[page] is not none { fail LineError.repeated_page }
    if not available.has(mapping.frame) { fail LineError.unavailable_frame }
    if not taken.add(mapping.frame) { fail LineError.repeated_frame }
    placed[page] = mapping.frame
  })

  var placement = List<Frame>()
  for page, frame in placed {
    invariant placement.size == page and every i in 0..page { placed[i] == placement[i] }

    placement.push(frame else fail BadInput {
      message: "{name}: page 0x{recording.addresses[page].hex(1)} has no frame",
    })
  }

  placement
}

pub fn read_pins(file: cli.File, cache: Cache, available: Frames) -> Pins {
  var listed = Map<u64, Frame>(), taken = Set<Frame>()
  for_each_mapping(io.reader(file.path()), "{file.text()}", mapping => {
    if mapping.address.trailing_zeros() < cache.page_bits { fail LineError.inside_page }
    if listed.has(mapping.address) { fail LineError.repeated_page }
    if not available.has(mapping.frame) { fail LineError.unavailable_frame }
    if not taken.add(mapping.frame) { fail LineError.repeated_frame }
    listed[mapping.address] = mapping.frame
  })

  listed
}

// Reads a placement or a pin file. A saved one always ends in a line feed, so without that its last
// line can't be trusted, even if it reads as a mapping.
fn for_each_mapping(take input: io.Reader, name: LogLine, handle: fn(Mapping) fails LineError) {
  var line_number = 0, is_saved = false
  loop {
    start = input.position()
    text = input.read_until('\n') else return
    line_number += 1
    line = if line_number == 1 { without_order_mark(text) } else { text }
    if line_number == 1 { is_saved = saving.Kind.of_first_line(line) is not none }

    has_line_feed = input.position() > start + text.size
    {
      if is_saved and not has_line_feed { fail LineError.cut_file }
      if syntax.parse_mapping(line) is some(mapping) { handle(mapping) }
    } catch e {
      fail bad_line(name, line_number, e)
    }
  }
}

fn for_each_line(take input: io.Reader, name: LogLine, handle: fn([u8]) fails LineError) {
  var line_number = 0
  input.each_line(line => {
    line_number += 1
    handle(line) catch e { fail bad_line(name, line_number, e) }
  })
}
