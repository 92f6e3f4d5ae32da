// Decodes the lines that Valgrind's Lackey writes, sixteen at a time, in vector lanes.
//
// It only knows lines like `I  0401ab70,3` and ` S 1ffeffff68,16`: one of four prefixes, 8 or 10
// hex digits, a comma and 1 or 2 digits. It checks every byte, and if a block of text has any other
// line, it leaves that block to `syntax.parse_access`.
part proofs/lackey

import masks
import ./lowest_bits
import ./readings { Reading }
import ./syntax

pub const block_bytes = 8192

const lanes = 16
const record_bytes = 16
const shortest_line = 14

// There's room for the lines that could end in a block, and for rounding up to a whole mask.
pub const max_lines = 704

// Decoding fills the last lanes with this line.
const filler: [u8] = "I  00000000,1\n  "

// A line's `firsts` and `lasts` come after this many others, which it can be compared with.
pub const margin = 16

// The accesses of a block, as the numbers of the first and last cache lines that each one touches.
// No access touches more than two.
pub type Block {
  pub readonly line_count: Int where 0 <= it <= max_lines = 0,
  pub readonly byte_count: Size = 0,
  pub readonly firsts: [u32; margin + max_lines] = [u32.max_value(); margin + max_lines],
  pub readonly lasts: [u32; margin + max_lines] = [u32.max_value(); margin + max_lines],

  // The start of each line of text.
  records: [u8; record_bytes * max_lines] = [0; record_bytes * max_lines],
}
  claim every at in 0..margin {
    @firsts[at] == u32.max_value() and @lasts[at] == u32.max_value()
  }

pub fn Block.new() -> Block { Block {} }

pub spec fn touched_by(first: u32, last: u32) -> [u64] {
  if first == last { [u64(first)] } else { [u64(first), u64(last)] }
}

// The cache lines that the first accesses touch.
pub spec fn Block.touched(self, count: Int) -> [u64] {
  if count <= 0 or count > max_lines { return [] }
  @touched(count - 1) + touched_by(@firsts[margin + count - 1], @lasts[margin + count - 1])
}

pub spec fn Block.reading(self, count: Int) -> Reading {
  Reading { line_count: count, access_count: count, touched: @touched(count) }
}

// No access has the number that stands for none.
pub spec fn Block.is_in_range(self) -> Bool {
  every at in margin..margin + @line_count { @firsts[at] <= @lasts[at] < u32.max_value() }
}

// Decodes the whole lines in about the first `block_bytes` of the text. Returns false if it can't.
pub inline fn Block.decode(edit self, text: [u8], line_bits: Int) -> Bool {
  // It only accepts whole lines that the plain parser accepts, and gives them the same meaning.
  claim if result {
    readings.is_cut(text, @byte_count)
      and readings.of_text(text[..@byte_count], line_bits) == @reading(@line_count)
      and @is_in_range()
  }

  // Ten digits have to come to a 32-bit number of a cache line, and two of them hold the offset.
  if not (1 <= line_bits <= 8) or text.size < 64 + record_bytes + 1 { return false }

  span = min(block_bytes, (text.size - record_bytes - 1) & ~63)
  count = try_split(text, span, edit @records) else return false
  last_ending = text[..span].find_last('\n') else return false
  spec split = @records
  for lane in 0..lanes {
    invariant every number in 0..count + lane {
      record(@records, number) == if number < count { record(split, number) } else { filler }
    }

    at = record_bytes * (count + lane)
    @records[at..at + record_bytes].copy_from(filler)
  }

  checks = decode_all(@records, count, line_bits, edit @firsts[margin..], edit @lasts[margin..])
  @line_count = count
  @byte_count = last_ending + 1
  if not checks.have_passed(line_bits, @byte_count - shortest_line * count) { return false }

  proof fillers_add_nothing(@records, count, count.round_up(lanes))

  prove every at in margin..margin + count { @firsts[at] <= @lasts[at] < u32.max_value() }

  proof block_is_plain(self, text, line_bits, count)
  true
}

inline fn decode_all(
  records: [u8],
  count: Size,
  line_bits: Int,
  edit firsts: [u32],
  edit lasts: [u32],
) -> Checks {
  proved require count <= max_lines
  claim sum_until(result.extra_bytes, lanes) == extra_in(records, count.round_up(lanes))
  claim every number in 0..count {
    number < min(firsts.size, lasts.size)
      and if result.are_clean(number % lanes, line_bits) {
        is_decoded(record(records, number), firsts[number], lasts[number], line_bits)
      }
  }

  var checks = Checks {}, start = 0

  while start < count {
    invariant 0 <= start < count + lanes
      and start % lanes == 0
      and start <= min(firsts.size, lasts.size)
    invariant every extra in checks.extra_bytes { extra <= start }

    // A lane whose checks are still clean has decoded each of its lines as the plain parser would.
    invariant every number in 0..start {
      if checks.are_clean(number % lanes, line_bits) {
        is_decoded(record(records, number), firsts[number], lasts[number], line_bits)
      }
    }

    spec before = checks
    some_records = records[record_bytes * start..record_bytes * (start + lanes)]
    decode_lanes(
      some_records,
      line_bits,
      edit firsts[start..start + lanes],
      edit lasts[start..start + lanes],
      edit checks,
    )

    proof add_extras(before.extra_bytes, checks.extra_bytes, records, start, lanes)
    start += lanes
  }

  checks
}

// What each lane has seen in a block, from which we can tell if all its lines were well formed.
type Checks {
  digit_codes: [u32; lanes] = [0; lanes],  // The union of the codes that should be hex digits.
  misfits: [u32; lanes] = [0; lanes],      // The bits in which any other byte was wrong.
  sizes: [u32; lanes] = [0; lanes],        // The union of the sizes, each less 1.
  crossings: [u32; lanes] = [0; lanes],    // The union of how many more cache lines each touched.
  highest: [u32; lanes] = [0; lanes],      // The highest address, without its last two digits.
  extra_bytes: [u32; lanes] = [0; lanes],  // How much longer than the shortest the lines seemed.
}

inline fn Checks.have_passed(self, line_bits: Int, extra_bytes: Int) -> Bool {
  require 1 <= line_bits <= 8

  proved require sum_until(@extra_bytes, lanes) <= u32.max_value()
  claim if result {
    (every k in 0..lanes { @are_clean(k, line_bits) })
      and sum_until(@extra_bytes, lanes) == extra_bytes
  }

  // No cache line gets the largest 32-bit number, which stands for none.
  too_high = u32((1 << (24 + line_bits)) - 2)
  var flaws = u32(0), seeming_bytes = u32(0)
  for k in 0..lanes {
    invariant flaws != 0 or every done in 0..k { @are_clean(done, line_bits) }

    flaws |= (@digit_codes[k] & 0xf0f0_f0f0)
      | @misfits[k]
      | (@sizes[k] >> 7)
      | (@crossings[k] >> 1)
      | (if @highest[k] >= too_high { 1 } else { 0 })
  }

  // The longest lines' endings aren't in their records. But no line is shorter than it seemed, so
  // if the total is right, none is longer.
  for k in 0..lanes {
    invariant seeming_bytes == sum_until(@extra_bytes, k) % (1 << 32)

    seeming_bytes +%= @extra_bytes[k]
  }

  flaws == 0 and Int(seeming_bytes) == extra_bytes
}

// Copies the start of each line, and returns how many lines end within `span`. Returns none if they
// come too thickly to be Lackey's.
inline fn try_split(text: [u8], span: Int, edit records: [u8; record_bytes * max_lines]) -> Int? {
  require 0 <= span <= block_bytes, span % 64 == 0, span + record_bytes + 1 <= text.size

  claim if result is some(count) { are_copied(records, text, count, span) }

  records[..record_bytes].copy_from(text[..record_bytes])
  var count = 0
  for word in 0..span / 64 {
    invariant are_copied(records, text, count, 64 * word)

    at = 64 * word
    var endings = masks.bitmask_x64(k => text[at + k] == '\n')
    found = endings.count_ones()
    if found > 5 or count > max_lines - 64 { return none }

    // Always copying five saves a branch. Any that are too many get overwritten.
    proof start_copying(records, text, at, endings, count)
    for k in 1..6 {
      invariant is_copying(records, text, at, endings, count + found, count + k)

      spec before = records
      from = at + endings.trailing_zeros() + 1
      to = record_bytes * (count + k)
      records[to..to + record_bytes].copy_from(text[from..from + record_bytes])
      proof copy_one(before, records, text, at, endings, count + found, count + k)
      endings &= endings -% 1
    }

    prove endings == 0
    count += found
  }

  count
}

// A character's *code* is a hex digit's value, or else 16 or more. It's the character itself,
// flipped by the entry for its low six bits.
const flips: [u8; 64] = make_flips()

fn make_flips() -> [u8; 64] {
  var made = [u8(0); 64]
  for low in 0..64 { made[low] = u8(low ^ 0x30) }
  for value, digit in "0123456789abcdef".bytes { made[Int(digit & 63)] = digit ^ u8(value) }
  made
}

// The prefixes, as little-endian numbers, by the low four bits of their second characters.
const prefixes: [u32; 16] = [
  0x20_2049, 0, 0, 0x20_5320, 0, 0, 0, 0, 0, 0, 0, 0, 0x20_4c20, 0x20_4d20, 0, 0,
]

// What a size's two digits add to it, less 1 in all. What isn't a decimal digit makes it too large.
const tens: [u32; 16] = [0, 10, 20, 30, 40, 50, 60, 70, 80, 90, 256, 256, 256, 256, 256, 256]
const units: [u32; 16] = [0xffff_ffff, 0, 1, 2, 3, 4, 5, 6, 7, 8, 256, 256, 256, 256, 256, 256]

inline fn decode_lanes(
  records: [u8],
  line_bits: Int,
  edit firsts: [u32],
  edit lasts: [u32],
  edit checks: Checks,
) {
  require records.size == record_bytes * lanes, firsts.size == lanes, lasts.size == lanes
  require 1 <= line_bits <= 8
  proved require every extra in checks.extra_bytes { extra <= 2 * max_lines }
  claim every k in 0..lanes {
    has_decoded(old checks, checks, k, record(records, k), firsts[k], lasts[k], line_bits)
  }

  words = words_of(records)
  high = codes_of(words[0])
  low = codes_of(words[1])
  tail = codes_of(words[2])
  eight_digits = join_digits(high, low)
  for k in 0..lanes {
    invariant every i in k..lanes { checks.lane_is_like(old checks, i) }

    lane =
      decode_lane(words[2][k], words[3][k], high[k] | low[k], tail[k], eight_digits[k], line_bits)
    proof lane_is_decoded(
      lane,
      record(records, k),
      words[0][k],
      words[1][k],
      words[2][k],
      words[3][k],
      high[k],
      low[k],
      tail[k],
      eight_digits[k],
      line_bits,
    )
    (firsts[k], lasts[k]) = (lane.first, lane.last)
    checks.digit_codes[k] |= lane.digit_codes
    checks.misfits[k] |= lane.misfits
    checks.sizes[k] |= lane.size_less_one
    checks.crossings[k] |= lane.crossings
    checks.highest[k] = max(checks.highest[k], lane.above)
    checks.extra_bytes[k] +%= lane.extra_bytes
    prove if checks.are_clean(k, line_bits) {
      (old checks).are_clean(k, line_bits) and lane.is_clean(line_bits)
    }
  }
}

// Moving a record's prefix to its end leaves four words: two of digits, the next four characters,
// and one more character with the prefix.
inline fn words_of(records: [u8]) -> [[u32; lanes]; 4] {
  require records.size == record_bytes * lanes
  claim every word in 0..4 {
    every k in 0..lanes { is_word_of(result[word][k], record(records, k), word) }
  }

  var rows = [[u32(0); lanes]; 4], words = [[u32(0); lanes]; 4]
  for row in 0..4 {
    invariant every done in 0..row {
      every k in 0..lanes {
        is_word_of(rows[done][k], record(records, 4 * done + k / 4), k % 4)
      }
    }

    var loaded = [u8(0); 64], turned = [u8(0); 64]
    for k in 0..64 { loaded[k] = records[64 * row + k] }
    for k in 0..64 { turned[k] = loaded[k / 16 * 16 + (k + 3) % 16] }
    rows[row] = words_in(turned)
  }

  for word in 0..4 {
    for k in 0..lanes { words[word][k] = rows[k / 4][k % 4 * 4 + word] }
  }

  words
}

inline fn words_in(bytes: [u8; 4 * lanes]) -> [u32; lanes] {
  claim every k in 0..lanes {
    every i in 0..4 { byte_of(result[k], i) == bytes[4 * k + i] }
  }

  var words = [u32(0); lanes]
  for k in 0..lanes { words[k] = bytes.load_le32(4 * k) }

  words
}

inline fn bytes_in(words: [u32; lanes]) -> [u8; 4 * lanes] {
  claim every at, byte in result { byte == byte_of(words[at / 4], at % 4) }

  var bytes = [u8(0); 4 * lanes]
  for k in 0..lanes { bytes.store_le32(4 * k, words[k]) }

  bytes
}

// What one lane makes of its line. The fields after `last` go to its `Checks`.
data Lane {
  first: u32,
  last: u32,
  digit_codes: u32,
  misfits: u32,
  size_less_one: u32,
  crossings: u32,
  above: u32,
  extra_bytes: u32,
}

// `middle` and `end` are the line's last two words, and `tail` has the codes of the first of them.
inline fn decode_lane(
  middle: u32,
  end: u32,
  digit_codes: u32,
  tail: u32,
  eight_digits: u32,
  line_bits: Int,
) -> Lane {
  require 1 <= line_bits <= 8

  is_long = (middle & 0xff) != ','
  prefix_misfits = (end >> 8) ^ prefixes[Int((end >> 16) & 15)]
  long_misfits = if is_long { (tail & 0xf0f0) | ((middle ^ 0x2c_0000) & 0xff_0000) } else { 0 }

  // These are the comma, two digits and the ending, each flipped by what it should be or by '0'.
  // A lone digit moves up, and the comma's 0 takes its place.
  from_comma = 0x3030_302c
    ^ (if is_long { (middle >> 16) | ((end & 0xff) <<% 16) | 0x0a00_0000 } else { middle })
  is_wide = (from_comma & 0xff_0000) != 0x3a_0000
  padded = if is_wide { from_comma } else { from_comma <<% 8 }
  size_less_one = tens[Int((padded >> 8) & 15)] +% units[Int((padded >> 16) & 15)]

  low_byte = 0xff & (if is_long { (tail <<% 4) | (tail >> 8) } else { eight_digits })
  above = if is_long { eight_digits } else { eight_digits >> 8 }
  base = above <<% (8 - line_bits)
  (first, last) = (low_byte >> line_bits, (low_byte +% size_less_one) >> line_bits)
  Lane {
    first: base | first,
    last: base +% last,
    digit_codes,
    misfits: prefix_misfits | long_misfits | ((padded ^ 0x3a00_0000) & 0xfff0_f0ff),
    size_less_one,
    crossings: last -% first,
    above,
    extra_bytes: (if is_long { u32(2) } else { 0 }) +% u32(is_wide),
  }
}

inline fn codes_of(words: [u32; lanes]) -> [u32; lanes] {
  claim every k in 0..lanes { are_codes_of(result[k], words[k]) }

  var bytes = bytes_in(words)
  spec plain = bytes
  for k in 0..4 * lanes {
    invariant every at, byte in bytes {
      if at < k { is_code_of(byte, plain[at]) } else { byte == plain[at] }
    }

    proof flips_give_codes(bytes[k])
    bytes[k] ^= flips[Int(bytes[k] & 63)]
  }

  words_in(bytes)
}

// Each word has the values of four hex digits, with the highest in its lowest byte.
inline fn join_digits(high: [u32; lanes], low: [u32; lanes]) -> [u32; lanes] {
  claim every k in 0..lanes { is_joined(result[k], high[k], low[k]) }

  var pairs = [u32(0); lanes], sorted = [u8(0); 4 * lanes]
  for k in 0..lanes { pairs[k] = pair_digits(high[k], low[k]) }
  mixed = bytes_in(pairs)
  for k in 0..4 * lanes { sorted[k] = mixed[k / 4 * 4 + [2, 0, 3, 1][k % 4]] }
  joined = words_in(sorted)
  prove every k in 0..lanes { is_joined(joined[k], high[k], low[k]) } by {
    pairs_join(joined[k], high[k], low[k])
  }

  joined
}

inline fn pair_digits(high: u32, low: u32) -> u32 {
  ((high | (high <<% 12)) & 0xff00_ff00) | (((low >> 8) | (low <<% 4)) & 0x00ff_00ff)
}
