part of lackey

spec fn line_start(text: [u8], number: Int) -> Int {
  claim result >= 0

  if number <= 0 { return 0 }
  start = line_start(text, number - 1)
  start + readings.line_from(text, start).size + 1
}

spec fn record(records: [u8], number: Int) -> [u8] {
  at = record_bytes * number
  if 0 <= at <= records.size - record_bytes { records[at..at + record_bytes] } else { [] }
}

// The lines up to this one start by `end`, and are copied. This one goes on at least to `end`.
spec fn are_copied(records: [u8], text: [u8], last: Int, end: Int) -> Bool {
  last >= 0
    and end <= text.size
    and (every number in 0..last + 1 {
      start = line_start(text, number)
      start <= end
        and start + record_bytes <= text.size
        and record(records, number) == text[start..start + record_bytes]
    })
    and every at in line_start(text, last)..end { text[at] != '\n' }
}

// The endings that aren't `left` have their lines copied, and the rest will bring it to `last`.
spec fn is_copying(records: [u8], text: [u8], at: Int, left: u64, last: Int, next: Int) -> Bool {
  copied = last - left.count_ones()
  0 <= at <= text.size - 64 - record_bytes - 1
    and copied < next
    and (left == 0 or copied + 1 == next)
    and are_copied(records, text, copied, at + left.trailing_zeros())
    and every k in left.trailing_zeros()..64 { has_bit(left, k) == (text[at + k] == '\n') }
}

proof fn start_copying(records: [u8], text: [u8], at: Int, endings: u64, count: Int) {
  require 0 <= at <= text.size - 64 - record_bytes - 1, are_copied(records, text, count, at)
  require every k in 0..64 { has_bit(endings, k) == (text[at + k] == '\n') }
  claim is_copying(records, text, at, endings, count + endings.count_ones(), count + 1)
}

proof fn copy_one(
  before: [u8],
  records: [u8],
  text: [u8],
  at: Int,
  left: u64,
  last: Int,
  next: Int,
) {
  require is_copying(before, text, at, left, last, next)

  spec from = at + left.trailing_zeros() + 1

  require record(records, next) == text[from..from + record_bytes]
  require every number in 0..next { record(records, number) == record(before, number) }

  claim is_copying(records, text, at, left & (left -% 1), last, next + 1)

  rest = left & (left -% 1)
  lowest_bits.take_one(left)
  lowest_bits.take_one(rest)
  if left != 0 {
    prove line_start(text, next) == from
    prove every i in from..at + rest.trailing_zeros() {
      not has_bit(rest, i - at) and text[i] != '\n'
    }
  }
}

spec fn byte_in(record: [u8], at: Int) -> u8 { record.get(at) else 0 }

spec fn comma_at(record: [u8]) -> Int {
  if byte_in(record, 11) == ',' { 11 } else { 13 }
}

// How long the line seems, without its ending.
spec fn seeming_size(record: [u8]) -> Int {
  claim 13 <= result <= 16

  comma_at(record) + if byte_in(record, comma_at(record) + 2) == '\n' { 2 } else { 3 }
}

spec fn hex_at(record: [u8], at: Int) -> Int { digit_of(byte_in(record, at)) }

spec fn four_digits(record: [u8], at: Int) -> Int {
  4096 * hex_at(record, at)
    + 256 * hex_at(record, at + 1)
    + 16 * hex_at(record, at + 2)
    + hex_at(record, at + 3)
}

spec fn address_in(record: [u8]) -> Int {
  eight = 65_536 * four_digits(record, 3) + four_digits(record, 7)
  if comma_at(record) == 11 {
    eight
  } else {
    256 * eight + 16 * hex_at(record, 11) + hex_at(record, 12)
  }
}

spec fn size_in(record: [u8]) -> Int {
  first = hex_at(record, comma_at(record) + 1)
  if seeming_size(record) == comma_at(record) + 2 {
    first
  } else {
    10 * first + hex_at(record, comma_at(record) + 2)
  }
}

spec fn has_prefix(record: [u8]) -> Bool {
  (first, second) = (byte_in(record, 0), byte_in(record, 1))
  byte_in(record, 2) == ' '
    and ((first == 'I' and second == ' ') or (first == ' ' and second is 'L' | 'S' | 'M'))
}

spec fn is_usual(record: [u8]) -> Bool {
  record.size == record_bytes
    and has_prefix(record)
    and (every at in 3..comma_at(record) { hex_at(record, at) < 16 })
    and record[comma_at(record)] == ','
    and (every at in comma_at(record) + 1..seeming_size(record) { hex_at(record, at) < 10 })
    and size_in(record) >= 1
}

spec fn is_decoded(record: [u8], first: u32, last: u32, line_bits: Int) -> Bool {
  opaque

  is_usual(record)
    and 1 <= line_bits <= 8
    and first == address_in(record) >> line_bits
    and last == (address_in(record) + size_in(record) - 1) >> line_bits
    and first <= last <= first + 1
    and last < u32.max_value()
}

spec fn Checks.are_clean(self, k: Int, line_bits: Int) -> Bool {
  0 <= k < lanes
    and 1 <= line_bits <= 8
    and @digit_codes[k] & 0xf0f0_f0f0 == 0
    and @misfits[k] == 0
    and @sizes[k] < 128
    and @crossings[k] < 2
    and @highest[k] < (1 << (24 + line_bits)) - 2
}

spec fn Lane.is_clean(self, line_bits: Int) -> Bool {
  1 <= line_bits <= 8
    and @digit_codes & 0xf0f0_f0f0 == 0
    and @misfits == 0
    and @size_less_one < 128
    and @crossings < 2
    and @above < (1 << (24 + line_bits)) - 2
}

// How much longer than the shortest the first lines seem.
spec fn extra_in(records: [u8], count: Int) -> Int {
  claim 0 <= result <= 3 * max(count, 0)

  if count <= 0 {
    0
  } else {
    extra_in(records, count - 1) + seeming_size(record(records, count - 1)) - 13
  }
}

spec fn sum_until(extra_bytes: [u32], end: Int) -> Int {
  claim result >= 0

  if end <= 0 {
    0
  } else {
    sum_until(extra_bytes, end - 1) + Int(extra_bytes.get(end - 1) else 0)
  }
}

proof fn add_extras(before: [u32], after: [u32], records: [u8], start: Int, end: Int) {
  require 0 <= end <= lanes, before.size == lanes, after.size == lanes, start >= 0
  require every k in 0..lanes {
    after[k] == before[k] + seeming_size(record(records, start + k)) - 13
  }

  claim sum_until(after, end) - sum_until(before, end)
    == extra_in(records, start + end) - extra_in(records, start)

  if end > 0 { add_extras(before, after, records, start, end - 1) }
}

proof fn fillers_add_nothing(records: [u8], count: Int, end: Int) {
  require 0 <= count <= end, every number in count..end { record(records, number) == filler }
  claim extra_in(records, end) == extra_in(records, count)

  if count < end { fillers_add_nothing(records, count, end - 1) }
}

spec fn byte_of(word: u32, at: Int) -> u8 { u8.wrap(word >> (8 * at.floor_mod(4))) }

spec fn is_code_of(code: u8, byte: u8) -> Bool { code >= 16 or code == digit_of(byte) }

spec fn are_codes_of(codes: u32, word: u32) -> Bool {
  every i in 0..4 { is_code_of(byte_of(codes, i), byte_of(word, i)) }
}

spec fn is_word_of(word: u32, record: [u8], number: Int) -> Bool {
  every i in 0..4 {
    byte_of(word, i) == byte_in(record, (4 * number + i + 3) % 16)
  }
}

spec fn digits_in(codes: u32) -> Int {
  4096 * byte_of(codes, 0) + 256 * byte_of(codes, 1) + 16 * byte_of(codes, 2) + byte_of(codes, 3)
}

spec fn is_joined(joined: u32, high: u32, low: u32) -> Bool {
  (high | low) & 0xf0f0_f0f0 != 0 or joined == 65_536 * digits_in(high) + digits_in(low)
}

proof fn flips_give_codes(byte: u8) { claim is_code_of(byte ^ flips[Int(byte & 63)], byte) }

proof fn pairs_join(joined: u32, high: u32, low: u32) {
  spec pairs = pair_digits(high, low)

  require byte_of(joined, 0) == byte_of(pairs, 2), byte_of(joined, 1) == byte_of(pairs, 0)
  require byte_of(joined, 2) == byte_of(pairs, 3), byte_of(joined, 3) == byte_of(pairs, 1)

  claim is_joined(joined, high, low)

  if (high | low) & 0xf0f0_f0f0 == 0 {
    prove byte_of(pairs, 0) == 16 * byte_of(low, 0) + byte_of(low, 1)
    prove byte_of(pairs, 2) == 16 * byte_of(low, 2) + byte_of(low, 3)
    prove byte_of(pairs, 1) == 16 * byte_of(high, 0) + byte_of(high, 1)
    prove byte_of(pairs, 3) == 16 * byte_of(high, 2) + byte_of(high, 3)
  }
}

spec fn Checks.lane_is_like(self, other: Checks, k: Int) -> Bool {
  0 <= k < lanes
    and @digit_codes[k] == other.digit_codes[k]
    and @misfits[k] == other.misfits[k]
    and @sizes[k] == other.sizes[k]
    and @crossings[k] == other.crossings[k]
    and @highest[k] == other.highest[k]
    and @extra_bytes[k] == other.extra_bytes[k]
}

// A lane is only still clean if it was before, and its new line is decoded.
spec fn has_decoded(
  before: Checks,
  after: Checks,
  k: Int,
  record: [u8],
  first: u32,
  last: u32,
  line_bits: Int,
) -> Bool {
  0 <= k < lanes
    and after.extra_bytes[k] == before.extra_bytes[k] + seeming_size(record) - 13
    and if after.are_clean(k, line_bits) {
      before.are_clean(k, line_bits) and is_decoded(record, first, last, line_bits)
    }
}

proof fn lane_has_prefix(middle: u32, end: u32, codes: u32, tail: u32, eight: u32, line_bits: Int) {
  require 1 <= line_bits <= 8, decode_lane(middle, end, codes, tail, eight, line_bits).misfits == 0
  claim has_prefix([byte_of(end, 1), byte_of(end, 2), byte_of(end, 3)])

  prove (end >> 8) == prefixes[Int((end >> 16) & 15)]
}

proof fn lane_has_size(middle: u32, end: u32, codes: u32, tail: u32, eight: u32, line_bits: Int) {
  require 1 <= line_bits <= 8

  spec lane = decode_lane(middle, end, codes, tail, eight, line_bits)
  spec is_long = byte_of(middle, 0) != ','
  spec first = if is_long { byte_of(middle, 3) } else { byte_of(middle, 1) }
  spec second = if is_long { byte_of(end, 0) } else { byte_of(middle, 2) }
  claim lane.extra_bytes == 2 * Int(is_long) + Int(second != '\n') and lane.digit_codes == codes
  claim if lane.misfits == 0 and is_long {
    byte_of(middle, 2) == ',' and byte_of(tail, 0) < 16 and byte_of(tail, 1) < 16
  }

  claim if lane.misfits == 0 and lane.size_less_one < 128 {
    '0' <= first <= '9'
      and (second == '\n' or '0' <= second <= '9')
      and lane.size_less_one + 1
        == if second == '\n' { first - 48 } else { 10 * (first - 48) + second - 48 }
  }

  prove if lane.misfits == 0 { first >> 4 == 3 and (second == '\n' or second >> 4 == 3) }
  prove lane.misfits != 0
    or lane.size_less_one
      == if second == '\n' {
        units[Int(first & 15)] +% tens[0]
      } else {
        tens[Int(first & 15)] +% units[Int(second & 15)]
      }
}

proof fn lane_has_lines(middle: u32, end: u32, codes: u32, tail: u32, eight: u32, line_bits: Int) {
  require 1 <= line_bits <= 8

  spec lane = decode_lane(middle, end, codes, tail, eight, line_bits)

  require lane.is_clean(line_bits)

  spec address = if byte_of(middle, 0) == ',' {
    Int(eight)
  } else {
    256 * Int(eight) + 16 * byte_of(tail, 0) + byte_of(tail, 1)
  }

  claim lane.first == address >> line_bits
    and lane.last == (address + lane.size_less_one) >> line_bits
  claim lane.first <= lane.last <= lane.first + 1 and lane.last < u32.max_value()

  is_long = byte_of(middle, 0) != ','
  low_byte = 0xff & (if is_long { (tail <<% 4) | (tail >> 8) } else { eight })
  lane_has_size(middle, end, codes, tail, eight, line_bits)
  prove not is_long or low_byte == 16 * byte_of(tail, 0) + byte_of(tail, 1)
  prove address == 256 * lane.above + low_byte
  split_address(lane.above, low_byte, lane.size_less_one, line_bits)
}

proof fn split_address(above: u32, low_byte: u32, more: u32, line_bits: Int) {
  require 1 <= line_bits <= 8, above < (1 << (24 + line_bits)) - 2, low_byte < 256, more < 128

  spec base = above <<% (8 - line_bits)
  spec (first, last) = (low_byte >> line_bits, (low_byte +% more) >> line_bits)
  claim base | first == (256 * Int(above) + low_byte) >> line_bits and base | first == base + first
  claim base +% last == (256 * Int(above) + low_byte + more) >> line_bits
    and base +% last == base + last
  claim first <= last and base + last < u32.max_value()
}

proof fn lane_is_decoded(
  lane: Lane,
  record: [u8],
  start: u32,
  second: u32,
  middle: u32,
  end: u32,
  high: u32,
  low: u32,
  tail: u32,
  eight: u32,
  line_bits: Int,
) {
  require 1 <= line_bits <= 8,
    record.size == record_bytes,
    lane == decode_lane(middle, end, high | low, tail, eight, line_bits)
  require is_word_of(start, record, 0),
    is_word_of(second, record, 1),
    is_word_of(middle, record, 2),
    is_word_of(end, record, 3)
  require are_codes_of(high, start),
    are_codes_of(low, second),
    are_codes_of(tail, middle),
    is_joined(eight, high, low)
  claim lane.extra_bytes == seeming_size(record) - 13
  claim if lane.is_clean(line_bits) { is_decoded(record, lane.first, lane.last, line_bits) }

  lane_has_size(middle, end, high | low, tail, eight, line_bits)
  if lane.is_clean(line_bits) {
    lane_has_prefix(middle, end, high | low, tail, eight, line_bits)
    lane_has_lines(middle, end, high | low, tail, eight, line_bits)
    prove every i in 0..4 { byte_of(high, i) < 16 and byte_of(low, i) < 16 }
    prove every at in 3..7 { hex_at(record, at) == byte_of(high, at - 3) }
    prove every at in 7..11 { hex_at(record, at) == byte_of(low, at - 7) }
    prove eight == 65_536 * four_digits(record, 3) + four_digits(record, 7)
    prove size_in(record) == lane.size_less_one + 1
    prove is_usual(record)
  }
}

proof fn usual_has_no_ending(record: [u8]) {
  require is_usual(record)
  claim every at in 0..seeming_size(record) { record[at] != '\n' and record[at] != '#' }
}

// The first lines all have their endings, and each one's start is in its record.
spec fn are_records(records: [u8], text: [u8], count: Int) -> Bool {
  every number in 0..count {
    start = line_start(text, number)
    max(start + record_bytes, line_start(text, number + 1)) <= text.size
      and record(records, number) == text[start..start + record_bytes]
  }
}

// No line is shorter than it seems.
proof fn slack_grows(records: [u8], text: [u8], count: Int, start: Int, end: Int) {
  require are_records(records, text, count), 0 <= start <= end <= count
  require every number in 0..count { is_usual(record(records, number)) }
  claim line_start(text, end) - line_start(text, start)
    >= shortest_line * (end - start) + extra_in(records, end) - extra_in(records, start)

  if start < end {
    slack_grows(records, text, count, start, end - 1)
    usual_has_no_ending(record(records, end - 1))
  }
}

proof fn digits_spell_address(record: [u8]) {
  require is_usual(record)
  claim value_of_digits(record[3..comma_at(record)], 16) == address_in(record)
  claim value_of_digits(record[comma_at(record) + 1..seeming_size(record)], 10) == size_in(record)
  claim 0 <= address_in(record) < 1 << 40 and size_in(record) < 100

  prove every end in 4..14 {
    value_of_digits(record[3..end], 16)
      == 16 * value_of_digits(record[3..end - 1], 16) + hex_at(record, end - 1)
  }
}

proof fn line_is_plain(record: [u8], first: u32, last: u32, line_bits: Int) {
  require is_decoded(record, first, last, line_bits)
  claim record.size == record_bytes
  claim readings.of_line(record[..seeming_size(record)], line_bits)
    == Reading { line_count: 1, access_count: 1, touched: touched_by(first, last) }

  (line, comma) = (record[..seeming_size(record)], comma_at(record))
  digits_spell_address(record)
  syntax.reads_lackeys(line, comma)
  unfold readings.lines_between(first, last) 3
}

proof fn block_is_plain(block: Block, text: [u8], line_bits: Int, end: Int) {
  spec count = block.line_count

  require are_records(block.records, text, count), 0 <= end <= count
  require every number in 0..count {
    is_decoded(
      record(block.records, number),
      block.firsts[margin + number],
      block.lasts[margin + number],
      line_bits,
    )
  }

  require line_start(text, count) == shortest_line * count + extra_in(block.records, count)

  claim line_start(text, end) <= text.size and readings.is_cut(text, line_start(text, end))
  claim readings.of_text(text[..line_start(text, end)], line_bits) == block.reading(end)

  if end > 0 {
    block_is_plain(block, text, line_bits, end - 1)
    (own, start) = (record(block.records, end - 1), line_start(text, end - 1))
    slack_grows(block.records, text, count, 0, end - 1)
    slack_grows(block.records, text, count, end, count)
    prove readings.line_from(text, start) == own[..seeming_size(own)]
    readings.read_line(text, start, line_bits)
    line_is_plain(own, block.firsts[margin + end - 1], block.lasts[margin + end - 1], line_bits)
  }
}
