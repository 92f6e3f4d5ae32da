// Reads one piece of a trace's text. Pieces know nothing of each other, so each core can read one.
//
// Wherever two pages land, their lines only compete if they're at the same place in their pages. So
// a trace falls apart into a *column* for each such place, in which a page stands for one line. An
// access that follows another to the same page in its column always hits, and can be dropped.
import hint
import masks
import ./cache { Cache }
import ./lackey { Block }
import ./syntax { Access, LineError }

const max_bank_bits = 6
const max_keys = 1 << 16
const memo_size = 1 << 13
const filter_size = 256

// A page can have millions of columns, so neighboring ones are kept together, in up to 64 *banks*.
// A cache line is known by its bank and its *key*, which has its page and its column in that bank.
pub type Banks {
  pub readonly bank_bits: Int where 0 <= it <= max_bank_bits,
  pub readonly column_bits: Int where 0 <= it <= 24,
}

pub fn Banks.of(cache: Cache) -> Banks {
  bits = cache.lines_per_page.trailing_zeros()
  Banks { bank_bits: min(bits, max_bank_bits), column_bits: max(bits - max_bank_bits, 0) }
}

pub fn Banks.count(self) -> Size { 1 << @bank_bits }

pub fn Banks.page_of(self, key: u64) -> u64 { key >> @column_bits }

pub fn Banks.column_of(self, key: u64) -> u32 { u32(key & ((u64(1) << @column_bits) - 1)) }

fn Banks.bank_of(self, line: u64) -> Size { Int((line >> @column_bits) & u64(@count() - 1)) }

fn Banks.key_of(self, line: u64) -> u64 {
  (line >> @column_bits >> @bank_bits <<% @column_bits) | u64(@column_of(line))
}

// A stretch of accesses with few enough keys that each access takes two bytes.
pub type Segment {
  pub readonly keys: List<u64>,
  codes: List<u16>,    // Each access's position in `keys`, for one bank after another.
  bounds: List<Size>,  // Where each bank starts in `codes`, and where the last one ends.
}

pub fn Segment.codes_in(self, bank: Size) -> [u16] { @codes[@bounds[bank]..@bounds[bank + 1]] }

pub data Piece {
  line_count: Size = 0,
  access_count: Size = 0,
  first_lines: Map<u64, Size> = Map(),  // The line of text on which each page is first seen.
  segments: List<Segment> = [],
  error: LineError? = none,  // What's wrong with the last line that was counted.
}

pub type Scanner {
  cache: Cache,
  banks: Banks,
  max_pages: Size,
  piece: Piece = Piece {},

  // The cache line that each column last had. If there are more columns than this has room for,
  // some share an entry, which only lets more accesses through.
  latest: [u64; filter_size] = [no_line; filter_size],

  // The rest is the unfinished segment. `memo` has guesses at keys' codes, which spare most
  // lookups.
  keys: List<u64> = [],
  codes_by_key: Map<u64, u16> = Map(),
  memo: List<u16> = List.filled(memo_size, 0),
  codes_by_bank: List<List<u16>>,
}

const no_line = u64.max_value()

pub fn Scanner.new(cache: Cache, max_pages: Size) -> Scanner {
  banks = Banks.of(cache)
  Scanner { cache, banks, max_pages, codes_by_bank: List.filled(banks.count(), List<u16>()) }
}

pub fn Scanner.has_failed(self) -> Bool { @piece.error is not none }

// Reads whole lines, up to the first that's wrong. Only the trace's last line may lack its ending.
pub fn Scanner.add_text(edit self, text: [u8]) {
  require not @has_failed()

  @add_lines(text) catch e { @piece.error = e }
}

fn Scanner.add_lines(edit self, text: [u8]) {
  var at = 0
  while at < text.size {
    at += @add_blocks(text[at..])
    end = min(at + lackey.block_bytes, text.size)
    while at < end {
      line = text[at..at + text[at..].find_or_end('\n')]
      @piece.line_count += 1
      if syntax.parse_access(line) is some(access) { @add(access) }
      at += line.size + 1
    }
  }
}

// Reads blocks for as long as they have only Lackey's usual lines, and returns their size.
simd fn Scanner.add_blocks(edit self, text: [u8]) -> Size {
  var block = Block.new(), touches = [Touch { line: 0, access: 0 }; 2 * lackey.max_lines], at = 0
  while block.decode(text[at..], @cache.line_bits) {
    count = sift(block, @filter_mask(), edit @latest, edit touches)
    @record_touches(touches[..count])
    @piece.line_count += block.line_count
    @piece.access_count += block.line_count
    at += block.byte_count
  }

  at
}

// A cache line, and the position in a block of the access that touches it.
data Touch { line: u32, access: u32 }

// Lists the block's touches that get through the filter, and returns how many there are.
inline fn sift(
  block: Block,
  mask: u8,
  edit latest: [u64; filter_size],
  edit touches: [Touch; 2 * lackey.max_lines],
) -> Size {
  var count = 0
  for start in 0..block.line_count by 64 {
    var new_firsts = u64(0), crossers = u64(0)
    for part in 0..4 {
      at = lackey.margin + start + 16 * part
      new_firsts |= u64(masks.bitmask_x16(k => not is_repeat(block, at + k, mask))) << (16 * part)
      crossers |= u64(masks.bitmask_x16(k => block.firsts[at + k] != block.lasts[at + k]))
        << (16 * part)
    }

    // An access that crosses into a second line nearly always repeats its first.
    doubles = new_firsts & crossers
    var left = (new_firsts | crossers) & (u64.max_value() >> max(start + 64 - block.line_count, 0))
    while left != 0 {
      bit = masks.first_set_bit(left)
      left = masks.clear_first_set_bit(left)
      access = start + bit
      if (doubles >> bit) & 1 == 1 {
        first = block.firsts[lackey.margin + access]
        touches[count] = Touch { line: first, access: u32(access) }
        count += Int(replace(edit latest[u8.wrap(first) & mask], u64(first)) != u64(first))
      }

      last = block.lasts[lackey.margin + access]
      touches[count] = Touch { line: last, access: u32(access) }
      count += Int(replace(edit latest[u8.wrap(last) & mask], u64(last)) != u64(last))
    }
  }

  count
}

// Whether an access starts in a line that one of the two before it left in its column. That's so of
// three in four, and vector lanes can tell without the filter's table.
inline fn is_repeat(block: Block, at: Int, mask: u8) -> Bool {
  require 2 <= at < block.firsts.size

  line = block.firsts[at]
  is_undisturbed = ((line ^ block.firsts[at - 1]) & u32(mask) != 0)
    & ((line ^ block.lasts[at - 1]) & u32(mask) != 0)
  (line == block.lasts[at - 1]) | ((line == block.lasts[at - 2]) & is_undisturbed)
}

fn Scanner.record_touches(edit self, touches: [Touch]) {
  hint.no_inline()
  for touch in touches {
    @record(u64(touch.line), @piece.line_count + Int(touch.access) + 1)
  }
}

fn Scanner.filter_mask(self) -> u8 { u8.wrap(@cache.lines_per_page - 1) }

pub fn Scanner.add(edit self, access: Access) {
  @piece.access_count += 1
  for line in (access.first >> @cache.line_bits)..=(access.last >> @cache.line_bits) {
    edit latest = @latest[u8.wrap(line) & @filter_mask()]
    if latest == line and line != no_line { continue }
    latest = line
    @record(line, @piece.line_count)
  }
}

inline fn Scanner.record(edit self, line: u64, line_number: Size) {
  key = @banks.key_of(line)
  slot = Int((key +% (key >> 13) *% 2533) & (memo_size - 1))
  if @keys.get(@memo[slot]) != key { @memo[slot] = @code_for(key, line_number) }
  @codes_by_bank[@banks.bank_of(line)].push(@memo[slot])
}

fn Scanner.code_for(edit self, key: u64, line_number: Size) -> u16 {
  hint.no_inline()
  if @codes_by_key.get(key) is some(code) { return code }

  _ = @piece.first_lines.get_or_insert(@banks.page_of(key), line_number)
  if @piece.first_lines.size > @max_pages { fail LineError.too_many_pages }
  if @keys.size == max_keys { @end_segment() }
  code = u16(@keys.size)
  @keys.push(key)
  @codes_by_key[key] = code
  code
}

fn Scanner.end_segment(edit self) {
  var codes = List<u16>(), bounds: List<Size> = [0]
  codes.reserve(@codes_by_bank.sum(bank => bank.size))
  for edit bank in @codes_by_bank {
    codes.extend(bank)
    bounds.push(codes.size)
    bank.clear()
  }

  @piece.segments.push(Segment { keys: @keys, codes, bounds })
  @keys.clear()
  @codes_by_key.clear()
}

pub fn Scanner.finish(take self) -> Piece {
  var scanner = self
  scanner.end_segment()
  take scanner.piece
}
