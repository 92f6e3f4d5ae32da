// Reads frame lists, placements and pin files, and says where they're wrong.
import cli
import io
import ./cache { Cache }
import ./frames { Frame, Frames, Run }
import ./inputs { BadInput, bad_line, without_order_mark }
import ./pins { Pins }
import ./placements
import ./recordings { Recording }
import ./saving
import ./syntax { LineError, Mapping }

pub fn read_frames(file: cli.File) -> Frames {
  var runs = List<Run>()
  for_each_line(file, line => {
    if syntax.parse_run(line.text) is some(run) { runs.push(run) }
  })

  if runs.is_empty() {
    fail BadInput { message: "{file.text()}: the list has no frames" }
  }

  Frames.of(runs)
}

pub fn read_placement(file: cli.File, recording: Recording, available: Frames) -> List<Frame> {
  claim if succeeds { placements.fits(result, recording.page_count(), available) }

  var placed = List<Frame?>.filled(recording.page_count(), none), taken = Set<Frame>()
  for_each_mapping(file, mapping => {
    invariant every given in placed {
      if given is some(frame) { available.includes(frame) and taken.has(frame) }
    }

    invariant every j in 0..placed.size {
      every i in 0..j { placed[i] is none or placed[i] != placed[j] }
    }

    page = recording.page_at(mapping.address) else fail LineError.unknown_page
    if placed[page] is not none { fail LineError.repeated_page }
    take_frame(mapping.frame, available, edit taken)
    placed[page] = mapping.frame
  })

  var placement = List<Frame>()
  for page, frame in placed {
    invariant placement.size == page and every i in 0..page { placed[i] == placement[i] }

    placement.push(frame else fail BadInput {
      message: "{file.text()}: page 0x{recording.addresses[page].hex(1)} has no frame",
    })
  }

  placement
}

pub fn read_pins(file: cli.File, cache: Cache, available: Frames) -> Pins {
  var listed = Map<u64, Frame>(), taken = Set<Frame>()
  for_each_mapping(file, mapping => {
    if mapping.address.trailing_zeros() < cache.page_bits { fail LineError.inside_page }
    if listed.has(mapping.address) { fail LineError.repeated_page }
    take_frame(mapping.frame, available, edit taken)
    listed[mapping.address] = mapping.frame
  })

  listed
}

// A page's frame has to be available, and no other page may have it.
fn take_frame(frame: Frame, available: Frames, edit taken: Set<Frame>) {
  if not available.has(frame) { fail LineError.unavailable_frame }
  if not taken.add(frame) { fail LineError.repeated_frame }
}

// Reads a placement or a pin file. A saved one always ends in a line feed, so without that its last
// line can't be trusted, even if it reads as a mapping.
fn for_each_mapping(file: cli.File, handle: fn(Mapping) fails LineError) {
  var is_saved = false
  for_each_line(file, line => {
    if line.number == 1 { is_saved = saving.Kind.of_first_line(line.text) is not none }
    if is_saved and not line.has_line_feed { fail LineError.cut_saved_file }
    if syntax.parse_mapping(line.text) is some(mapping) { handle(mapping) }
  })
}

data Line { number: Int, text: [u8], has_line_feed: Bool }

// A frame list can have millions of lines, so they're read in place. `Reader.each_line` does that
// too, but can't say whether the last one has a line feed.
fn for_each_line(file: cli.File, handle: fn(Line) fails LineError) {
  var input = io.reader(file.path()), number = 0
  while buffer_line(edit input) is some(size) {
    number += 1
    (bytes, has_line_feed) = (input.buffered()[..size], size < input.buffered().size)
    text = if number == 1 { without_order_mark(bytes) } else { bytes }
    handle(Line { number, text, has_line_feed }) catch e {
      fail bad_line("{file.text()}", number, e)
    }

    input.skip(size + Int(has_line_feed))
  }
}

// Reads until all of the next line is buffered, and returns its size without its line feed. Returns
// none at the end of the input.
inline fn buffer_line(edit input: io.Reader) -> Size? {
  var size = 0
  loop {
    size += input.buffered()[size..].find_or_end('\n')
    if size < input.buffered().size { return size }
    if input.fill(size + 1) == size {
      return if size > 0 { size } else { none }
    }
  }
}
