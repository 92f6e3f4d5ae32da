// What a trace's text says, if it's read a line at a time by the plain parser. Claims measure the
// fast ways of reading against this.
import ./syntax { Access }

// `touched` has the number of each cache line that's touched, in the order of time, and
// `processes` has an id for each message that names one.
pub spec data Reading {
  is_valid: Bool = true,
  line_count: Int = 0,
  access_count: Int = 0,
  touched: List<u64> = [],
  processes: List<List<u8>> = [],
  has_unended_access: Bool = false,  // Some access has no line feed after it.
}

pub spec fn Reading.names_two_processes(self) -> Bool {
  any id in @processes { id != @processes[0] }
}

pub spec fn Reading.is_cut_log(self) -> Bool { @has_unended_access and @processes.size > 0 }

pub spec fn Reading.then(self, next: Reading) -> Reading {
  Reading {
    is_valid: @is_valid and next.is_valid,
    line_count: @line_count + next.line_count,
    access_count: @access_count + next.access_count,
    touched: @touched + next.touched,
    processes: @processes + next.processes,
    has_unended_access: @has_unended_access or next.has_unended_access,
  }
}

pub spec fn lines_between(first: u64, last: Int) -> [u64] {
  decreases last - first + 1

  if last < first or last > u64.max_value() {
    []
  } else {
    lines_between(first, last - 1) + [u64(last)]
  }
}

pub spec fn of_access(access: Access, line_bits: Int) -> Reading {
  bits = line_bits.clamp(0, 63)
  Reading { access_count: 1, touched: lines_between(access.first >> bits, access.last >> bits) }
}

pub spec fn of_skipped(line: [u8]) -> Reading {
  if line.size <= 1 << 48 and syntax.process_of(line) is some(id) {
    Reading { processes: [id] }
  } else {
    Reading {}
  }
}

pub spec fn of_line(line: [u8], line_bits: Int) -> Reading {
  opaque

  if line.size <= 1 << 48 and syntax.parse_access(line) returns parsed {
    Reading {
      ..if parsed is some(access) { of_access(access, line_bits) } else { of_skipped(line) },
      line_count: 1,
    }
  } else {
    Reading { is_valid: false, line_count: 1 }
  }
}

// What a line says if it has no line feed after it.
pub spec fn Reading.unended(self) -> Reading {
  Reading { ..self, has_unended_access: @access_count > 0 }
}

pub spec fn of_text(text: [u8], line_bits: Int) -> Reading {
  decreases text.size

  if text.size == 0 { return Reading {} }
  end = text.find_or_end('\n')
  first = of_line(text[..end], line_bits)
  if end == text.size { first.unended() } else { first.then(of_text(text[end + 1..], line_bits)) }
}

// No line is cut in two at this offset.
pub spec fn is_cut(text: [u8], at: Int) -> Bool {
  0 <= at <= text.size and (at == 0 or at == text.size or text[at - 1] == '\n')
}

// Reading two parts loses no line, and repeats none.
pub proof fn split(text: [u8], at: Int, line_bits: Int) {
  require is_cut(text, at)
  decreases text.size
  claim of_text(text, line_bits)
    == of_text(text[..at], line_bits).then(of_text(text[at..], line_bits))

  if 0 < at < text.size {
    end = text.find_or_end('\n')
    split(text[end + 1..], at - end - 1, line_bits)
  }
}

// The part from `start` to `end` is read next.
pub proof fn read_on(text: [u8], start: Int, end: Int, line_bits: Int) {
  require is_cut(text, start), start <= end <= text.size
  claim of_text(text[..end], line_bits)
    == of_text(text[..start], line_bits).then(of_text(text[start..end], line_bits))

  split(text[..end], start, line_bits)
}

pub spec fn line_from(text: [u8], start: Int) -> [u8] {
  if 0 <= start <= text.size { text[start..start + text[start..].find_or_end('\n')] } else { [] }
}

pub proof fn read_line(text: [u8], start: Int, line_bits: Int) {
  require is_cut(text, start), start < text.size

  spec end = min(start + line_from(text, start).size + 1, text.size)
  spec line = of_line(line_from(text, start), line_bits)
  spec is_ended = start + line_from(text, start).size < text.size
  claim is_cut(text, end)
  claim of_text(text[..end], line_bits)
    == of_text(text[..start], line_bits).then(if is_ended { line } else { line.unended() })

  read_on(text, start, end, line_bits)
}

pub spec fn unmarked(text: [u8]) -> [u8] {
  if text.size >= 3 and text[0] == 0xef and text[1] == 0xbb and text[2] == 0xbf {
    text[3..]
  } else {
    text
  }
}

// A byte order mark only counts as one at the very start of a file.
pub spec fn of_part(contents: [u8], start: Int, end: Int, line_bits: Int) -> Reading {
  opaque

  if not 0 <= start <= end <= contents.size { return Reading {} }
  of_text(if start == 0 { unmarked(contents[..end]) } else { contents[start..end] }, line_bits)
}

pub spec fn of_file(contents: [u8], line_bits: Int) -> Reading {
  of_text(unmarked(contents), line_bits)
}

pub proof fn join_parts(contents: [u8], start: Int, at: Int, end: Int, line_bits: Int) {
  require 0 <= start <= at <= end <= contents.size, is_cut(contents, at)
  claim of_part(contents, start, end, line_bits)
    == of_part(contents, start, at, line_bits).then(of_part(contents, at, end, line_bits))

  if start < at < end {
    first = if start == 0 { end - unmarked(contents[..end]).size } else { start }
    split(contents[first..end], at - first, line_bits)
  }
}
