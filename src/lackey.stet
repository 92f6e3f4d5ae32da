// Decodes the lines that Valgrind's Lackey writes, sixteen at a time, in vector lanes.
//
// It only knows lines like `I  0401ab70,3` and ` S 1ffeffff68,16`: one of four prefixes, 8 or 10
// hex digits, a comma and 1 or 2 digits. It checks every byte, and if a block of text has any other
// line, it leaves that block to `syntax.parse_access`.
import masks

pub const block_bytes = 8192

const lanes = 16
const record_bytes = 16
const shortest_line = 14

// There's room for the lines that could end in a block, and for rounding up to a whole mask.
pub const max_lines = 704

// Decoding fills the last lanes with this line.
const filler: [u8] = "I  00000000,1\n  "

// A line's `firsts` and `lasts` come after this many others, which it can be compared with.
pub const margin = 16

// The accesses of a block, as the numbers of the first and last cache lines that each one touches.
// No access touches more than two.
pub type Block {
  pub readonly line_count: Int where 0 <= it <= max_lines = 0,
  pub readonly byte_count: Size = 0,
  pub readonly firsts: [u32; margin + max_lines] = [u32.max_value(); margin + max_lines],
  pub readonly lasts: [u32; margin + max_lines] = [u32.max_value(); margin + max_lines],

  // The start of each line of text.
  records: [u8; record_bytes * max_lines] = [0; record_bytes * max_lines],
}

pub fn Block.new() -> Block { Block {} }

// Decodes the whole lines in about the first `block_bytes` of the text. Returns false if it can't.
pub inline fn Block.decode(edit self, text: [u8], line_bits: Int) -> Bool {
  // Ten digits have to come to a 32-bit number of a cache line, and two of them hold the offset.
  if not (1 <= line_bits <= 8) or text.size < 64 + record_bytes + 1 { return false }

  span = min(block_bytes, (text.size - record_bytes - 1) & ~63)
  count = try_split(text, span, edit @records) else return false
  last_ending = text[..span].find_last('\n') else return false
  for lane in 0..lanes {
    at = record_bytes * (count + lane)
    @records[at..at + record_bytes].copy_from(filler)
  }

  var checks = Checks {}
  for start in 0..count by lanes {
    decode_lanes(
      @records[record_bytes * start..record_bytes * (start + lanes)],
      line_bits,
      edit @firsts[margin + start..margin + start + lanes],
      edit @lasts[margin + start..margin + start + lanes],
      edit checks,
    )
  }

  @line_count = count
  @byte_count = last_ending + 1
  checks.have_passed(line_bits, @byte_count - shortest_line * count)
}

// What each lane has seen in a block, from which we can tell if all its lines were well formed.
type Checks {
  digit_codes: [u32; lanes] = [0; lanes],  // The union of the codes that should be hex digits.
  misfits: [u32; lanes] = [0; lanes],      // The bits in which any other byte was wrong.
  sizes: [u32; lanes] = [0; lanes],        // The union of the sizes, each less 1.
  crossings: [u32; lanes] = [0; lanes],    // The union of how many more cache lines each touched.
  highest: [u32; lanes] = [0; lanes],      // The highest address, without its last two digits.
  extra_bytes: [u32; lanes] = [0; lanes],  // How much longer than the shortest the lines seemed.
}

inline fn Checks.have_passed(self, line_bits: Int, extra_bytes: Int) -> Bool {
  require 1 <= line_bits <= 8

  // No cache line gets the largest 32-bit number, which stands for none.
  too_high = u32((1 << (24 + line_bits)) - 2)
  var flaws = u32(0), seeming_bytes = u32(0)
  for k in 0..lanes {
    flaws |= (@digit_codes[k] & 0xf0f0_f0f0)
      | @misfits[k]
      | (@sizes[k] >> 7)
      | (@crossings[k] >> 1)
      | (if @highest[k] >= too_high { 1 } else { 0 })
  }

  // The longest lines' endings aren't in their records. But no line is shorter than it seemed, so
  // if the total is right, none is longer.
  for k in 0..lanes { seeming_bytes +%= @extra_bytes[k] }
  flaws == 0 and Int(seeming_bytes) == extra_bytes
}

// Copies the start of each line, and returns how many lines end within `span`. Returns none if they
// come too thickly to be Lackey's.
inline fn try_split(text: [u8], span: Int, edit records: [u8; record_bytes * max_lines]) -> Int? {
  require 0 <= span <= block_bytes, span % 64 == 0, span + record_bytes + 1 <= text.size

  records[..record_bytes].copy_from(text[..record_bytes])
  var count = 0
  for at in 0..span by 64 {
    var endings = masks.bitmask_x64(k => text[at + k] == '\n')
    found = endings.count_ones()
    if found > 5 or count > max_lines - 64 { return none }

    // Always copying five saves a branch. Any that are too many get overwritten.
    for k in 1..=5 {
      from = at + endings.trailing_zeros() + 1
      to = record_bytes * (count + k)
      records[to..to + record_bytes].copy_from(text[from..from + record_bytes])
      endings &= endings -% 1
    }

    count += found
  }

  count
}

// A character's *code* is a hex digit's value, or else 16 or more. It's the character itself,
// flipped by the entry for its low six bits.
const flips: [u8; 64] = make_flips()

fn make_flips() -> [u8; 64] {
  var made = [u8(0); 64]
  for low in 0..64 { made[low] = u8(low ^ 0x30) }
  for value, digit in "0123456789abcdef".bytes { made[Int(digit & 63)] = digit ^ u8(value) }
  made
}

// The prefixes, as little-endian numbers, by the low four bits of their second characters.
const prefixes: [u32; 16] = [
  0x20_2049, 0, 0, 0x20_5320, 0, 0, 0, 0, 0, 0, 0, 0, 0x20_4c20, 0x20_4d20, 0, 0,
]

// What a size's two digits add to it, less 1 in all. What isn't a decimal digit makes it too large.
const tens: [u32; 16] = [0, 10, 20, 30, 40, 50, 60, 70, 80, 90, 256, 256, 256, 256, 256, 256]
const units: [u32; 16] = [0xffff_ffff, 0, 1, 2, 3, 4, 5, 6, 7, 8, 256, 256, 256, 256, 256, 256]

inline fn decode_lanes(
  records: [u8],
  line_bits: Int,
  edit firsts: [u32],
  edit lasts: [u32],
  edit checks: Checks,
) {
  require records.size == record_bytes * lanes, firsts.size == lanes, lasts.size == lanes
  require 1 <= line_bits <= 8

  // Moving the prefix to the end leaves four words: two of digits, the next four characters, and
  // one more character with the prefix.
  var turned = [[u8(0); 64]; 4], rows = [[u32(0); lanes]; 4], words = [[u32(0); lanes]; 4]
  for row in 0..4 {
    var loaded = [u8(0); 64]
    for k in 0..64 { loaded[k] = records[64 * row + k] }
    for k in 0..64 { turned[row][k] = loaded[k / 16 * 16 + (k + 3) % 16] }
    for k in 0..lanes { rows[row][k] = turned[row].load_le32(4 * k) }
  }

  for word in 0..4 {
    for k in 0..lanes { words[word][k] = rows[k / 4][k % 4 * 4 + word] }
  }

  high = codes_of(words[0])
  low = codes_of(words[1])
  tail = codes_of(words[2])
  eight_digits = join_digits(high, low)
  for k in 0..lanes {
    prefix = words[3][k] >> 8
    is_long = (words[2][k] & 0xff) != ','
    checks.digit_codes[k] |= high[k] | low[k]
    checks.misfits[k] |= prefix ^ prefixes[Int((words[3][k] >> 16) & 15)]
    checks.misfits[k] |= if is_long {
      (tail[k] & 0xf0f0) | ((words[2][k] ^ 0x2c_0000) & 0xff_0000)
    } else {
      0
    }

    // These are the comma, two digits and the ending, each flipped by what it should be or by '0'.
    // A lone digit moves up, and the comma's 0 takes its place.
    from_comma = 0x3030_302c
      ^ (if is_long {
        (words[2][k] >> 16) | ((words[3][k] & 0xff) <<% 16) | 0x0a00_0000
      } else {
        words[2][k]
      })

    is_wide = (from_comma & 0xff_0000) != 0x3a_0000
    padded = if is_wide { from_comma } else { from_comma <<% 8 }
    checks.misfits[k] |= (padded ^ 0x3a00_0000) & 0xfff0_f0ff
    size_less_one = tens[Int((padded >> 8) & 15)] +% units[Int((padded >> 16) & 15)]
    checks.sizes[k] |= size_less_one

    low_byte = 0xff & (if is_long { (tail[k] <<% 4) | (tail[k] >> 8) } else { eight_digits[k] })
    above = if is_long { eight_digits[k] } else { eight_digits[k] >> 8 }
    base = above <<% (8 - line_bits)
    (first, last) = (low_byte >> line_bits, (low_byte +% size_less_one) >> line_bits)
    firsts[k] = base | first
    lasts[k] = base +% last
    checks.crossings[k] |= last -% first
    checks.highest[k] = max(checks.highest[k], above)
    checks.extra_bytes[k] = if is_long { checks.extra_bytes[k] +% 2 } else { checks.extra_bytes[k] }
    checks.extra_bytes[k] = if is_wide { checks.extra_bytes[k] +% 1 } else { checks.extra_bytes[k] }
  }
}

inline fn codes_of(words: [u32; lanes]) -> [u32; lanes] {
  var bytes = [u8(0); 4 * lanes], codes = [u32(0); lanes]
  for k in 0..lanes { bytes.store_le32(4 * k, words[k]) }
  for k in 0..4 * lanes { bytes[k] ^= flips[Int(bytes[k] & 63)] }
  for k in 0..lanes { codes[k] = bytes.load_le32(4 * k) }
  codes
}

// Each word has the values of four hex digits, with the highest in its lowest byte.
inline fn join_digits(high: [u32; lanes], low: [u32; lanes]) -> [u32; lanes] {
  var mixed = [u8(0); 4 * lanes], sorted = [u8(0); 4 * lanes], joined = [u32(0); lanes]
  for k in 0..lanes {
    high_pairs = high[k] | (high[k] <<% 12)
    low_pairs = (low[k] >> 8) | (low[k] <<% 4)
    mixed.store_le32(4 * k, (high_pairs & 0xff00_ff00) | (low_pairs & 0x00ff_00ff))
  }

  for k in 0..4 * lanes { sorted[k] = mixed[k / 4 * 4 + [2, 0, 3, 1][k % 4]] }
  for k in 0..lanes { joined[k] = sorted.load_le32(4 * k) }
  joined
}
