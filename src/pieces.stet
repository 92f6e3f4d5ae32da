// Reads one piece of a trace's text. Pieces know nothing of each other, so each core can read one.
//
// Wherever two pages land, their lines only compete if they're at the same place in their pages. So
// a trace falls apart into a *column* for each such place, in which a page stands for one line. An
// access that follows another to the same page in its column always hits, and can be dropped.
import masks
import ./cache { Cache }
import ./lackey { Block }
import ./syntax { Access, LineError }

const max_bank_bits = 6
const max_keys = 1 << 16
const memo_bits = 13
const filter_size = 256

// A page can have millions of columns, so neighboring ones are kept together, in up to 64 *banks*.
// A cache line is known by its bank and its *key*, which has its page and its column in that bank.
pub type Banks {
  pub readonly bank_bits: Int where 0 <= it <= max_bank_bits,
  pub readonly column_bits: Int where 0 <= it <= 24,
  mask: u64,  // The bits of a cache line's number that give its bank. The rest are its key.
}

pub fn Banks.of(cache: Cache) -> Banks {
  bits = cache.lines_per_page.trailing_zeros()
  (bank_bits, column_bits) = (min(bits, max_bank_bits), max(bits - max_bank_bits, 0))
  Banks { bank_bits, column_bits, mask: u64((1 << bits) - (1 << column_bits)) }
}

pub fn Banks.count(self) -> Size { 1 << @bank_bits }

pub fn Banks.page_of(self, key: u64) -> u64 { key >> (@column_bits + @bank_bits) }

pub fn Banks.column_of(self, key: u64) -> u32 { u32(key & ((u64(1) << @column_bits) - 1)) }

inline fn Banks.bank_of(self, line: u64) -> Size { Int((line & @mask) >> @column_bits) }

inline fn Banks.key_of(self, line: u64) -> u64 { line & ~@mask }

// A stretch of accesses with few enough keys that each access takes two bytes.
pub type Segment {
  pub readonly keys: List<u64>,
  codes: List<u16>,    // Each access's position in `keys`, for one bank after another.
  bounds: List<Size>,  // Where each bank starts in `codes`, and where the last one ends.
}

pub fn Segment.codes_in(self, bank: Size) -> [u16] {
  claim @keys_in(bank) == keys_for(result, @keys)

  @codes[@bounds[bank]..@bounds[bank + 1]]
}

// The key of each of a bank's accesses.
pub spec fn Segment.keys_in(self, bank: Int) -> [u64] {
  (start, end) = (@bounds.get(bank) else 0, @bounds.get(bank + 1) else 0)
  if start <= end <= @codes.size { keys_for(@codes[start..end], @keys) } else { [] }
}

pub spec fn keys_for(codes: [u16], keys: [u64]) -> [u64] {
  codes.map(code => keys.get(code) else 0)
}

pub spec fn bank_keys(segments: [Segment], bank: Int) -> [u64] {
  segments.flat_map(segment => segment.keys_in(bank))
}

pub data Piece {
  line_count: Size = 0,
  access_count: Size = 0,
  first_lines: Map<u64, Size> = Map(),  // The line of text on which each page is first seen.
  segments: List<Segment> = [],
  error: LineError? = none,  // What's wrong with the last line that was counted.
}

pub type Scanner {
  cache: Cache,
  banks: Banks,
  max_pages: Size,
  piece: Piece = Piece {},

  // The cache line that each column last had. If there are more columns than this has room for,
  // some share an entry, which only lets more accesses through.
  latest: [u64; filter_size] = [no_line; filter_size],

  // The rest is the unfinished segment. `memo` has guesses at keys' codes, which spare most
  // lookups.
  keys: List<u64> = [],
  codes_by_key: Map<u64, u16> = Map(),
  memo: [u16; 1 << memo_bits] = [0; 1 << memo_bits],
  codes_by_bank: List<List<u16>>,
}

const no_line = u64.max_value()

pub fn Scanner.new(cache: Cache, max_pages: Size) -> Scanner {
  banks = Banks.of(cache)
  Scanner { cache, banks, max_pages, codes_by_bank: List.filled(banks.count(), List<u16>()) }
}

pub fn Scanner.has_failed(self) -> Bool { @piece.error is not none }

// Reads whole lines, up to the first that's wrong. Only the trace's last line may lack its ending.
pub fn Scanner.add_text(edit self, text: [u8]) {
  require not @has_failed()

  @add_lines(text) catch e { @piece.error = e }
}

fn Scanner.add_lines(edit self, text: [u8]) {
  var at = 0
  while at < text.size {
    at += @add_blocks(text[at..])
    end = min(at + lackey.block_bytes, text.size)
    while at < end {
      line = text[at..at + text[at..].find_or_end('\n')]
      @piece.line_count += 1
      if syntax.parse_access(line) is some(access) { @add(access) }
      at += line.size + 1
    }
  }
}

// Reads blocks for as long as they have only Lackey's usual lines, and returns their size.
simd fn Scanner.add_blocks(edit self, text: [u8]) -> Size {
  var block = Block.new(), lines = [u32(0); 2 * lackey.max_lines], at = 0
  while block.decode(text[at..], @cache.line_bits) {
    known_pages = @piece.first_lines.size
    var done = 0, count = sift(block, @filter_mask(), edit @latest, edit lines)
    loop {
      done += record_known(lines[done..count], @banks, @memo, @keys, edit @codes_by_bank)
      if done == count { break }
      @record(u64(lines[done]))
      done += 1
    }

    if @piece.first_lines.size > known_pages { @find_first_lines(block, known_pages) }
    @piece.line_count += block.line_count
    @piece.access_count += block.line_count
    at += block.byte_count
    if @piece.first_lines.size > @max_pages { fail LineError.too_many_pages }
  }

  at
}

// Corrects the first lines of the pages that this block has added, which are in the order they
// came.
fn Scanner.find_first_lines(edit self, block: Block, known_pages: Size) {
  var at = lackey.margin
  for position in known_pages..@piece.first_lines.size {
    page = @piece.first_lines.key_at(position)
    while @banks.page_of(block.firsts[at]) != page and @banks.page_of(block.lasts[at]) != page {
      at += 1
    }

    @piece.first_lines.value_at(position) = @piece.line_count + at - lackey.margin + 1
  }
}

// Lists the block's cache lines that get through the filter, and returns how many there are.
inline fn sift(
  block: Block,
  mask: u8,
  edit latest: [u64; filter_size],
  edit lines: [u32; 2 * lackey.max_lines],
) -> Size {
  var count = 0
  for start in 0..block.line_count by 64 {
    firsts = block.firsts[lackey.margin + start..lackey.margin + start + 64]
    lasts = block.lasts[lackey.margin + start..lackey.margin + start + 64]
    var new_firsts = u64(0), crossers = u64(0)
    for part in 0..64 by 16 {
      at = lackey.margin + start + part
      new_firsts |= u64(masks.bitmask_x16(k => not is_repeat(block, at + k, mask))) << part
      crossers |= u64(masks.bitmask_x16(k => firsts[part + k] != lasts[part + k])) << part
    }

    var left = (new_firsts | crossers) & (u64.max_value() >> max(start + 64 - block.line_count, 0))

    // An access that crosses into a second line nearly always repeats its first.
    while left & new_firsts & crossers != 0 {
      at = masks.first_set_bit(left)
      if ((new_firsts & crossers) >> at) & 1 == 1 {
        pass(firsts[at], mask, edit latest, edit lines, edit count)
      }

      pass(lasts[at], mask, edit latest, edit lines, edit count)
      left = masks.clear_first_set_bit(left)
    }

    while left != 0 {
      pass(lasts[masks.first_set_bit(left)], mask, edit latest, edit lines, edit count)
      left = masks.clear_first_set_bit(left)
    }
  }

  count
}

// Adds a cache line to the first `count` of `lines`, unless it's the latest in its column.
inline fn pass(
  line: u32,
  mask: u8,
  edit latest: [u64; filter_size],
  edit lines: [u32],
  edit count: Int,
) {
  lines[count] = line
  count +%= Int(replace(edit latest[Int(line & u32(mask))], u64(line)) != u64(line))
}

// Whether an access starts in a line that one of the two before it left in its column. That's so of
// three in four, and vector lanes can tell without the filter's table.
inline fn is_repeat(block: Block, at: Int, mask: u8) -> Bool {
  require 2 <= at < block.firsts.size

  line = block.firsts[at]
  is_undisturbed = ((line ^ block.firsts[at - 1]) & u32(mask) != 0)
    & ((line ^ block.lasts[at - 1]) & u32(mask) != 0)
  (line == block.lasts[at - 1]) | ((line == block.lasts[at - 2]) & is_undisturbed)
}

// Records cache lines up to the first whose key the memo doesn't have, and returns how many.
simd fn record_known(
  lines: [u32],
  banks: Banks,
  memo: [u16; 1 << memo_bits],
  keys: [u64],
  edit codes_by_bank: [List<u16>],
) -> Size {
  for at, line in lines {
    key = banks.key_of(line)
    code = memo[memo_slot(key)]
    if keys.get(code) != key { return at }
    codes_by_bank[banks.bank_of(line)].push(code)
  }

  lines.size
}

// The factor is 2^58 over the golden ratio, since keys are usually 64 apart.
inline fn memo_slot(key: u64) -> Int { Int((key *% 0x0278_dde6_e5fd_29f1) >> (64 - memo_bits)) }

fn Scanner.filter_mask(self) -> u8 { u8.wrap(@cache.lines_per_page - 1) }

pub fn Scanner.add(edit self, access: Access) {
  @piece.access_count += 1
  for line in (access.first >> @cache.line_bits)..=(access.last >> @cache.line_bits) {
    edit latest = @latest[u8.wrap(line) & @filter_mask()]
    if latest == line and line != no_line { continue }
    latest = line
    @record(line)
    if @piece.first_lines.size > @max_pages { fail LineError.too_many_pages }
  }
}

fn Scanner.record(edit self, line: u64) {
  key = @banks.key_of(line)
  if @keys.get(@memo[memo_slot(key)]) != key { @memo[memo_slot(key)] = @code_for(key) }
  @codes_by_bank[@banks.bank_of(line)].push(@memo[memo_slot(key)])
}

fn Scanner.code_for(edit self, key: u64) -> u16 {
  if @codes_by_key.get(key) is some(code) { return code }

  _ = @piece.first_lines.get_or_insert(@banks.page_of(key), @piece.line_count)
  if @keys.size == max_keys { @end_segment() }
  code = u16(@keys.size)
  @keys.push(key)
  @codes_by_key[key] = code
  code
}

fn Scanner.end_segment(edit self) {
  var codes = List<u16>(), bounds: List<Size> = [0]
  codes.reserve(@codes_by_bank.sum(bank => bank.size))
  for edit bank in @codes_by_bank {
    codes.extend(bank)
    bounds.push(codes.size)
    bank.clear()
  }

  @piece.segments.push(Segment { keys: @keys, codes, bounds })
  @keys.clear()
  @codes_by_key.clear()
}

pub fn Scanner.finish(take self) -> Piece {
  var scanner = self
  scanner.end_segment()
  take scanner.piece
}
