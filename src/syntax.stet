// Reads single lines of the input files.
import ./frames { Frame, Run }

// The addresses of the first and last bytes that an access touches.
pub data Access { first: u64, last: u64 }

// The address where a page starts, and the frame that it's in.
pub data Mapping { address: u64, frame: Frame }

pub table LineError | message: LogLine {
  bad_address       | "expected an address in hex, of at most 64 bits"
  bad_size          | "expected a size in bytes after the comma, of at least 1"
  past_the_end      | "the access runs past the end of the address space"
  too_many_pages    | "the trace has more pages than there are frames"
  second_process    | "this message is from a second process, so trace each one apart with --log-file=trace.%p"
  cut_log           | "the log was cut short, since its last access has no line feed after it"
  cut_saved_file    | "the file was cut short, since its last line has no line feed after it"
  bad_frame         | "expected a frame's number, below 2^56"
  backward_run      | "the run's last frame is below its first"
  bad_mapping       | "expected a page's address and a frame"
  unknown_page      | "no page of the trace starts at that address"
  inside_page       | "that address isn't the start of a page"
  repeated_page     | "that page already has a frame"
  unavailable_frame | "that frame isn't available"
  repeated_frame    | "that frame already has a page"
}

// These letters stand for read, write, load, store, modify and instruction. None is a hex digit.
const access_kinds = ascii_set("RWLSMI")

// Reads a line of a trace, such as `7ffc10` or `W 0x7ffc10,8`. Returns none if it has only a
// comment or one of Valgrind's messages.
pub fn parse_access(line: [u8]) -> Access? {
  claim never panics
  claim terminates
  claim if succeeds and result is some(access) { access.first <= access.last }

  var text = without_comment(line)
  if text.is_empty() or is_valgrinds(text) { return none }
  if text.size > 1 and access_kinds.has(text[0]) and text[1].is_space() {
    text = text[1..].trim_start()
  }

  (address, size_text) = text.cut(',')
  first = parse_address(address)
  digits = size_text else return Access { first, last: first }
  size = digits.trim_start().to_u64() else fail LineError.bad_size
  if size == 0 { fail LineError.bad_size }
  Access { first, last: first.checked_add(size - 1) else fail LineError.past_the_end }
}

const tag_bytes = ascii_set("0123456789:. ")

// Valgrind tags its messages as in `==123==`, and its warnings as in `--123--`. That's the
// process's id, which may follow a time.
fn is_valgrinds(text: [u8]) -> Bool {
  if text.starts_with("==") { return true }
  rest = text.strip_prefix("--") else return false
  end = rest.skip(0, tag_bytes)
  end > 0 and rest[end - 1].is_digit() and rest[end..].starts_with("--")
}

// Returns the id, as it's written, of the process that a line of a trace names.
pub fn process_of(line: [u8]) -> [u8]? {
  claim never panics
  claim terminates

  text = without_comment(line)
  if not is_valgrinds(text) { return none }
  (mark, rest) = (text[..2], text[2..])
  end = rest.skip(0, tag_bytes)
  if not rest[end..].starts_with(mark) { return none }
  match rest[..end].cut(' ') {
    (id, none) if is_number(id) => id
    (time, some(id)) if is_time_stamp(time) and is_number(id) => id
    else => none
  }
}

// As in `00:00:00:01.250`.
fn is_time_stamp(text: [u8]) -> Bool {
  (clock, fraction) = text.cut('.')
  clock.has(':') and clock.split(':').all(is_number) and is_number(fraction else "0")
}

fn is_number(text: [u8]) -> Bool { not text.is_empty() and text.all(byte => byte.is_digit()) }

// It has one of Lackey's prefixes, a short address in hex, a comma and a small size.
pub spec fn is_lackeys(line: [u8], comma: Int) -> Bool {
  5 <= comma < line.size - 1 < 16
    and ((line[0] == 'I' and line[1] == ' ') or (line[0] == ' ' and line[1] is 'L' | 'S' | 'M'))
    and line[2] == ' '
    and (every at in 3..comma { digit_of(line[at]) < 16 })
    and line[comma] == ','
    and (every at in comma + 1..line.size { digit_of(line[at]) < 10 })
    and value_of_digits(line[3..comma], 16) < 1 << 40
    and 1 <= value_of_digits(line[comma + 1..], 10) < 100
}

pub proof fn reads_lackeys(line: [u8], comma: Int) {
  require is_lackeys(line, comma)
  claim parse_access(line) returns some(access)
    and access.first == value_of_digits(line[3..comma], 16)
    and access.last == access.first + value_of_digits(line[comma + 1..], 10) - 1

  start = if line[0] == ' ' { 1 } else { 0 }
  prove line.find_or_end('#') == line.size
  prove without_comment(line) == line[start..]
  prove line[start..][1..].trim_start() == line[3..]
  prove line[3..].find(',') == comma - 3
  prove line[3..].cut(',') == (line[3..comma], some(line[comma + 1..]))
  prove hex_digits(line[3..comma]) is none
  prove line[comma + 1..].trim_start() == line[comma + 1..]
  unfold parse_access
}

// Reads a line of a frame list, such as `7` or `0x100-0x1ff`. Returns none if it has only a
// comment.
pub fn parse_run(line: [u8]) -> Run? {
  claim never panics

  text = without_comment(line)
  if text.is_empty() { return none }
  (first_text, last_text) = text.cut('-')
  first = parse_frame(first_text.trim())
  last = parse_frame((last_text else first_text).trim())
  if last < first { fail LineError.backward_run }
  Run { first, last }
}

// Reads a line of a placement, such as `0x7ffc0000 213`. Returns none if it has only a comment.
pub fn parse_mapping(line: [u8]) -> Mapping? {
  claim never panics

  match without_comment(line).words().list() {
    [] => none
    [address, frame] => Mapping { address: parse_address(address), frame: parse_frame(frame) }
    else => fail LineError.bad_mapping
  }
}

fn parse_frame(text: [u8]) -> Frame {
  number = if hex_digits(text) is some(digits) {
    digits.parse_digits(16)
  } else {
    text.parse_digits(10)
  }

  Frame.of(number else fail LineError.bad_frame) else fail LineError.bad_frame
}

fn parse_address(text: [u8]) -> u64 {
  (hex_digits(text) else text).parse_digits_u64(16) else fail LineError.bad_address
}

fn hex_digits(text: [u8]) -> [u8]? { text.strip_prefix("0x") else text.strip_prefix("0X") }

fn without_comment(line: [u8]) -> [u8] { line[..line.find_or_end('#')].trim() }
