// Reads one piece of a trace's text. Pieces know nothing of each other, so each core can read one.
//
// Wherever two pages land, their lines only compete if they're at the same place in their pages. So
// a trace falls apart into a *column* for each such place, in which a page stands for one line. An
// access that follows another to the same page in its column always hits, and can be dropped.
import hint
import ./cache { Cache }
import ./syntax { Access, LineError }

const max_bank_bits = 6
const max_keys = 1 << 16
const memo_size = 1 << 13
const filter_size = 256

// A page can have millions of columns, so neighboring ones are kept together, in up to 64 *banks*.
// A cache line is known by its bank and its *key*, which has its page and its column in that bank.
pub type Banks {
  pub readonly bank_bits: Int where 0 <= it <= max_bank_bits,
  pub readonly column_bits: Int where 0 <= it <= 24,
}

pub fn Banks.of(cache: Cache) -> Banks {
  bits = cache.lines_per_page.trailing_zeros()
  Banks { bank_bits: min(bits, max_bank_bits), column_bits: max(bits - max_bank_bits, 0) }
}

pub fn Banks.count(self) -> Size { 1 << @bank_bits }

pub fn Banks.page_of(self, key: u64) -> u64 { key >> @column_bits }

pub fn Banks.column_of(self, key: u64) -> u32 { u32(key & ((u64(1) << @column_bits) - 1)) }

fn Banks.bank_of(self, line: u64) -> Size { Int((line >> @column_bits) & u64(@count() - 1)) }

fn Banks.key_of(self, line: u64) -> u64 {
  (line >> @column_bits >> @bank_bits <<% @column_bits) | u64(@column_of(line))
}

// A stretch of accesses with few enough keys that each access takes two bytes.
pub type Segment {
  pub readonly keys: List<u64>,
  codes: List<u16>,    // Each access's position in `keys`, for one bank after another.
  bounds: List<Size>,  // Where each bank starts in `codes`, and where the last one ends.
}

pub fn Segment.codes_in(self, bank: Size) -> [u16] { @codes[@bounds[bank]..@bounds[bank + 1]] }

pub data Piece {
  line_count: Size = 0,
  access_count: Size = 0,
  first_lines: Map<u64, Size> = Map(),  // The line of text on which each page is first seen.
  segments: List<Segment> = [],
  error: LineError? = none,  // What's wrong with the last line that was counted.
}

pub type Scanner {
  cache: Cache,
  banks: Banks,
  max_pages: Size,
  piece: Piece = Piece {},

  // The cache line that each column last had. If there are more columns than this has room for,
  // some share an entry, which only lets more accesses through.
  latest: [u64; filter_size] = [no_line; filter_size],

  // The rest is the unfinished segment. `memo` has guesses at keys' codes, which spare most
  // lookups.
  keys: List<u64> = [],
  codes_by_key: Map<u64, u16> = Map(),
  memo: List<u16> = List.filled(memo_size, 0),
  codes_by_bank: List<List<u16>>,
}

const no_line = u64.max_value()

pub fn Scanner.new(cache: Cache, max_pages: Size) -> Scanner {
  banks = Banks.of(cache)
  Scanner { cache, banks, max_pages, codes_by_bank: List.filled(banks.count(), List<u16>()) }
}

pub fn Scanner.has_failed(self) -> Bool { @piece.error is not none }

// Reads whole lines, up to the first that's wrong. Only the trace's last line may lack its ending.
pub fn Scanner.add_text(edit self, text: [u8]) {
  require not @has_failed()

  @add_lines(text) catch e { @piece.error = e }
}

fn Scanner.add_lines(edit self, text: [u8]) {
  var at = 0
  while at < text.size {
    line = text[at..at + text[at..].find_or_end('\n')]
    @piece.line_count += 1
    if syntax.parse_access(line) is some(access) { @add(access) }
    at += line.size + 1
  }
}

pub fn Scanner.add(edit self, access: Access) {
  @piece.access_count += 1
  for line in (access.first >> @cache.line_bits)..=(access.last >> @cache.line_bits) {
    edit latest = @latest[Int(line & u64(@cache.lines_per_page - 1) & (filter_size - 1))]
    if latest == line and line != no_line { continue }
    latest = line
    @record(line, @piece.line_count)
  }
}

inline fn Scanner.record(edit self, line: u64, line_number: Size) {
  key = @banks.key_of(line)
  slot = Int((key +% (key >> 13) *% 2533) & (memo_size - 1))
  if @keys.get(@memo[slot]) != key { @memo[slot] = @code_for(key, line_number) }
  @codes_by_bank[@banks.bank_of(line)].push(@memo[slot])
}

fn Scanner.code_for(edit self, key: u64, line_number: Size) -> u16 {
  hint.no_inline()
  if @codes_by_key.get(key) is some(code) { return code }

  _ = @piece.first_lines.get_or_insert(@banks.page_of(key), line_number)
  if @piece.first_lines.size > @max_pages { fail LineError.too_many_pages }
  if @keys.size == max_keys { @end_segment() }
  code = u16(@keys.size)
  @keys.push(key)
  @codes_by_key[key] = code
  code
}

fn Scanner.end_segment(edit self) {
  var codes = List<u16>(), bounds: List<Size> = [0]
  codes.reserve(@codes_by_bank.sum(bank => bank.size))
  for edit bank in @codes_by_bank {
    codes.extend(bank)
    bounds.push(codes.size)
    bank.clear()
  }

  @piece.segments.push(Segment { keys: @keys, codes, bounds })
  @keys.clear()
  @codes_by_key.clear()
}

pub fn Scanner.finish(take self) -> Piece {
  var scanner = self
  scanner.end_segment()
  take scanner.piece
}
