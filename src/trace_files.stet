// Reads a trace from a file or a stream, in pieces, on all cores.
part proofs/trace_files

import cli
import cores
import io
import system
import ./cache { Cache }
import ./frames { Frames }
import ./inputs { BadInput, bad_line, without_order_mark }
import ./pieces { Piece, Scanner }
import ./readings { Reading }
import ./recordings { BadLine, Recorder, Recording }

// Each core takes this much of a trace at a time. Smaller pieces repeat more of each other's work,
// and larger ones leave cores idle at the end.
const file_piece_bytes = 8 << 20
const stream_piece_bytes = 1 << 20

// A piece of a file is read through a buffer that stays in the core's own cache.
const buffer_bytes = 256 << 10

// Every read of the file, or of standard input, has agreed with `contents`.
pub spec fn is_input(contents: [u8]) -> Bool {
  contents.size <= system.no_limit
    and every io.reader_or_stdin(_) returned input { io.holds(input.name, contents) }
}

pub fn read_trace(file: cli.FileOrDash, cache: Cache, available: Frames) -> Recording {
  claim never uses files except [files.read]
  claim before io.reader_or_stdin(path) { path == file.path() }
  claim if succeeds { result.cache == cache }
  claim every contents: List<u8> {
    if succeeds and is_input(contents) {
      result.stands_for(readings.of_file(contents, cache.line_bits))
    }
  }

  name: LogLine = if file.file() is none { "standard input" } else { "{file.text()}" }
  recorder = record(file.path(), cache, available.count) catch BadLine(bad) {
    fail bad_line(name, bad.number, bad.error)
  }

  recording = recorder.finish()
  if recording.access_count == 0 {
    fail BadInput { message: "{name}: the trace has no accesses" }
  }

  recording
}

fn record(path: Path?, cache: Cache, max_pages: Size) -> Recorder {
  claim if succeeds { result.cache == cache }
  claim every contents: List<u8> {
    if succeeds and is_input(contents) {
      result.stands_for(readings.of_file(contents, cache.line_bits))
    }
  }

  input = io.reader_or_stdin(path)
  if path is some(named) and (input.size() else 0) > stream_piece_bytes and input.position() == 0 {
    return record_file(io.open(named), file_piece_bytes, cache, max_pages)
  }

  record_stream(input, stream_piece_bytes, cache, max_pages)
}

// Each core reads its own pieces, since copying them from the system is half of the work.
fn record_file(file: io.File, piece_bytes: Size, cache: Cache, max_pages: Size) -> Recorder {
  require piece_bytes > 0
  claim never uses files except [files.read]
  claim if succeeds { result.cache == cache }
  claim every contents: List<u8> {
    if succeeds and io.holds(file.name, contents) {
      result.stands_for(readings.of_file(contents, cache.line_bits))
    }
  }

  size = file.size()
  starts: List<Size> = List.filled_by(size.ceil_div(piece_bytes), number => number * piece_bytes)
  prove every contents: List<u8> {
    contents.size != size
      or in_pieces(contents, starts, piece_bytes, cache)
        == readings.of_file(contents, cache.line_bits)
  } by {
    pieces_join(contents, starts, piece_bytes, cache)
  }

  record_pieces(file, starts, piece_bytes, size, cache, max_pages)
}

fn record_pieces(
  file: io.File,
  starts: [Size],
  piece_bytes: Size,
  size: Size,
  cache: Cache,
  max_pages: Size,
) -> Recorder {
  proved require every start in starts { start <= size }
  claim if succeeds { result.cache == cache }
  claim every contents: List<u8> {
    if succeeds and io.holds(file.name, contents) and contents.size == size {
      result.stands_for(in_pieces(contents, starts, piece_bytes, cache))
    }
  }

  cores.fold(
    starts,
    :in_order,
    Recorder.new(cache, max_pages),
    start => scan_piece(file, start, min(start + piece_bytes, size), size, cache, max_pages),
    (edit recorder, take piece) => recorder.add(piece),
  )
}

fn scan_piece(
  file: io.File,
  start: Size,
  end: Size,
  size: Size,
  cache: Cache,
  max_pages: Size,
) -> Piece {
  proved require start <= end <= size
  claim never uses files except [files.read]
  claim every contents: List<u8> {
    if succeeds
        and io.holds(file.name, contents)
        and contents.size == size
        and result.error is none {
      result.stands_for(lines_begun(contents, start, end, cache), cache)
    }
  }

  var scanner = Scanner.new(cache, max_pages)
  scan_range(
    file,
    next_line_start(file, start, size),
    next_line_start(file, end, size),
    edit scanner,
  )
  scanner.finish()
}

// Returns the first offset from `start` on where a line starts, or `size` if there's none.
fn next_line_start(file: io.File, start: Size, size: Size) -> Size {
  proved require start <= size
  claim every contents: List<u8> {
    if succeeds and io.holds(file.name, contents) and contents.size == size {
      result == cut_from(contents, start)
    }
  }

  if start == 0 { return 0 }
  var buffer = [u8(0); 4096]
  for at in start - 1..size by buffer.size {
    invariant every contents: List<u8> {
      if io.holds(file.name, contents) and contents.size == size {
        every i in start - 1..min(at, size) { contents[i] != '\n' }
      }
    }

    count = min(buffer.size, size - at)
    read_fully(file, at, edit buffer[..count])
    prove every contents: List<u8> {
      if io.holds(file.name, contents) and contents.size == size {
        every i in at..at + count { contents[i] == buffer[i - at] }
      }
    }

    if buffer[..count].find('\n') is some(found) { return at + found + 1 }
    prove every i in 0..count { buffer[..count][i] != '\n' }
  }

  size
}

// The range has to hold whole lines.
fn scan_range(file: io.File, start: Size, end: Size, edit scanner: Scanner) {
  proved require scanner.has_read(Reading {})
  spec bits = (old scanner).cache.line_bits
  claim scanner.cache == (old scanner).cache
  claim fails or scanner.has_failed() or scanner.has_read(scanner.reading())
  claim every contents: List<u8> {
    if succeeds
        and io.holds(file.name, contents)
        and start <= end <= contents.size
        and not scanner.has_failed() {
      scanner.reading() == readings.of_part(contents, start, end, bits)
    }
  }

  var buffer = List.filled(buffer_bytes, u8(0)), at = start
  while at < end and not scanner.has_failed() {
    invariant scanner.cache == (old scanner).cache and (at == start or start <= at <= end)
    invariant scanner.has_failed() or scanner.has_read(scanner.reading())
    invariant every contents: List<u8> {
      if io.holds(file.name, contents)
          and start <= end <= contents.size
          and not scanner.has_failed() {
        scanner.reading() == readings.of_part(contents, start, at, bits)
          and (at == start or at == end or readings.is_cut(contents, at))
      }
    }

    count = min(buffer.size, end - at)
    read_fully(file, at, edit buffer[..count])
    whole = if at + count == end { count } else { (buffer.find_last('\n') else -1) + 1 }
    if whole == 0 { buffer.grow_by(buffer.size, 0) }
    scanner.add_text(if at == 0 { without_order_mark(buffer[..whole]) } else { buffer[..whole] })
    prove every contents: List<u8> {
      if io.holds(file.name, contents) and end <= contents.size and not scanner.has_failed() {
        scanner.reading() == readings.of_part(contents, start, at + whole, bits)
      }
    } by {
      prove buffer[..whole] == contents[at..at + whole]
      unfold readings.of_part(contents, at, at + whole, bits)
      unfold readings.of_part(contents, start, start, bits)
      if at > start { readings.join_parts(contents, start, at, at + whole, bits) }
    }

    at += whole
  }
}

// Fails as an `io.Reader` does if the file has shrunk.
fn read_fully(file: io.File, at: Size, edit into: [u8]) {
  claim every contents: List<u8> {
    if succeeds and io.holds(file.name, contents) and into.size > 0 {
      at + into.size <= contents.size and into == contents[at..at + into.size]
    }
  }

  if file.read_at(at, edit into) < into.size { fail file.error(:busy) }
}

type Stream { input: io.Reader, piece_bytes: Size }

data Lines { text: List<u8>, is_first: Bool }

spec fn Lines.reading(self, line_bits: Int) -> Reading {
  readings.of_text(if @is_first { readings.unmarked(@text) } else { @text }, line_bits)
}

fn Stream.next(edit self) -> Lines? {
  require @piece_bytes > 0
  spec start = (old @input).position()
  claim @input.name == (old @input).name
    and @input.end == (old @input).end
    and @piece_bytes == old @piece_bytes
  claim every contents: List<u8> {
    if succeeds
        and io.holds(@input.name, contents)
        and contents.size <= @input.end
        and readings.is_cut(contents, start) {
      readings.is_cut(contents, @input.position()) and match result {
        none => start == contents.size and @input.position() == start
        some(lines) => start < @input.position()
          and lines == Lines { text: contents[start..@input.position()], is_first: start == 0 }
      }
    }
  }

  claim every contents: List<u8> {
    every bits: Int {
      if succeeds
          and io.holds(@input.name, contents)
          and contents.size <= @input.end
          and readings.is_cut(contents, start)
          and result is some(lines) {
        readings.of_part(contents, 0, @input.position(), bits)
          == readings.of_part(contents, 0, start, bits).then(lines.reading(bits))
      }
    }
  } by {
    readings.join_parts(contents, 0, start, @input.position(), bits)
    unfold readings.of_part(contents, start, @input.position(), bits)
  }

  is_first = @input.position() == 0
  var wanted = @piece_bytes, whole = 0
  while whole == 0 {
    invariant @input.position() == start and wanted > 0 and 0 <= whole <= @input.buffered().size

    count = @input.fill(wanted)
    if count == 0 { return none }
    whole = if count < wanted { count } else { (@input.buffered().find_last('\n') else -1) + 1 }
    wanted = 2 * count
  }

  text = copy @input.buffered()[..whole]
  @input.skip(whole)
  Lines { text, is_first }
}

fn scan_lines(lines: Lines, cache: Cache, max_pages: Size) -> Piece {
  claim result.error is not none or result.stands_for(lines.reading(cache.line_bits), cache)

  var scanner = Scanner.new(cache, max_pages)
  scanner.add_text(if lines.is_first { without_order_mark(lines.text) } else { lines.text })
  scanner.finish()
}

fn record_stream(
  take input: io.Reader,
  piece_bytes: Size,
  cache: Cache,
  max_pages: Size,
) -> Recorder {
  claim if succeeds { result.cache == cache }
  claim every contents: List<u8> {
    if succeeds and io.holds((old input).name, contents) and is_unread(old input, contents) {
      result.stands_for(readings.of_file(contents, cache.line_bits))
    }
  }

  (recorder, _) = Stream { input, piece_bytes }.record(cache, max_pages)
  recorder
}

// It starts at the start, and has no limit that stops it early.
spec fn is_unread(input: io.Reader, contents: [u8]) -> Bool {
  input.position() == 0 and contents.size <= input.end
}

fn Stream.record(take self, cache: Cache, max_pages: Size) -> (Recorder, Stream) {
  claim if succeeds { result.0.cache == cache }
  claim if succeeds {
    result.1.input.name == (old @input).name and result.1.input.end == (old @input).end
  }

  claim every contents: List<u8> {
    if succeeds and io.holds((old @input).name, contents) and is_unread(old @input, contents) {
      readings.is_cut(contents, result.1.input.position())
    }
  }

  claim every contents: List<u8> {
    if succeeds and io.holds((old @input).name, contents) and is_unread(old @input, contents) {
      result.0.stands_for(readings.of_part(contents, 0, result.1.input.position(), cache.line_bits))
    }
  }

  claim every contents: List<u8> {
    if succeeds and io.holds((old @input).name, contents) and is_unread(old @input, contents) {
      result.1.input.position() == contents.size
    }
  }

  cores.fold_stream(
    self,
    Stream.next,
    :in_order,
    Recorder.new(cache, max_pages),
    lines => scan_lines(lines, cache, max_pages),
    (edit joined, take piece) => joined.add(piece),
  )
}
