// Joins a trace's pieces, and hands out its columns.
part proofs/recordings

import parallel
import ./cache { Cache, Color }
import ./columns
import ./pieces { Banks, Piece, Segment }
import ./questions { Question }
import ./readings { Reading }
import ./syntax { LineError }

// A page's position in `Recording.addresses`.
pub type Page = u32

pub type Recording {
  pub readonly cache: Cache,
  pub readonly addresses: List<u64>,  // Each page's virtual address, in rising order.
  pub readonly access_count: Size,
  segments: List<Segment>,
  pages: List<List<Page>>,  // For each segment, the page of each of its keys.
}
  claim @pages.size == @segments.size and @addresses.size <= 1 << 32
  claim every segment in @segments {
    every key in segment.keys { @addresses.has(start_of(key, @cache)) }
  }
  claim every at, segment in @segments { @pages[at] == pages_for(segment.keys, @addresses, @cache) }

// It has all that the text says, and the text has no bad line, second process or cut access.
pub spec fn Recording.stands_for(self, reading: Reading) -> Bool {
  reading.is_valid
    and not reading.names_two_processes()
    and not reading.is_cut_log()
    and @access_count == reading.access_count
    and pieces.are_recorded(@segments, reading.touched, @cache)
}

// Where each key's page is among the addresses.
pub spec fn pages_for(keys: [u64], addresses: [u64], cache: Cache) -> [Page] {
  keys.map(key => page_for(key, addresses, cache))
}

pub spec fn page_for(key: u64, addresses: [u64], cache: Cache) -> Page {
  opaque

  start = start_of(key, cache)
  Page((addresses.find_where(address => address == start) else 0) % (1 << 32))
}

// The pages that one column visits, in the order of time.
pub spec fn Recording.column(self, bank: Int, column: Int) -> [Page] {
  @column_among(pieces.bank_keys(@segments, bank), column)
}

spec fn Recording.column_among(self, keys: [u64], column: Int) -> [Page] {
  pages_for(keys.filter(key => Banks.of(@cache).column_of(key) == column), @addresses, @cache)
}

pub spec fn Recording.columns_per_bank(self) -> Int { 1 << Banks.of(@cache).column_bits }

pub spec fn Recording.cold_in(self, bank: Int) -> Int {
  range_list(0, @columns_per_bank()).sum(column => columns.cold_misses(@column(bank, column)))
}

pub spec fn Recording.cost_in(self, bank: Int, question: Question) -> Int {
  range_list(0, @columns_per_bank()).sum(column => columns.cost(@column(bank, column), question))
}

pub spec fn Recording.cold_misses(self) -> Int {
  range_list(0, @bank_count()).sum(bank => @cold_in(bank))
}

pub spec fn Recording.cost(self, question: Question) -> Int {
  range_list(0, @bank_count()).sum(bank => @cost_in(bank, question))
}

// The misses that a coloring has, if each column is replayed in full.
pub spec fn Recording.misses_under(self, coloring: [Color]) -> Int {
  @cold_misses() + @cost(Question { coloring })
}

pub fn Recording.page_count(self) -> Size { @addresses.size }

pub fn Recording.bank_count(self) -> Size { Banks.of(@cache).count() }

// Returns the page that starts at this address.
pub fn Recording.page_at(self, address: u64) -> Size? {
  page = @addresses.partition_point(start => start < address)
  if @addresses.get(page) == address { page } else { none }
}

// Hands out the pages that each of a bank's columns visits, in parts. A page may come twice in a
// row.
pub type Bank {
  recording: read Recording,
  number: Size,

  // A bank that's all one column is read a segment at a time. Any other is sorted out here first.
  columns: List<List<Page>>?,
}
  claim @columns is not none or @recording.columns_per_bank() == 1

pub fn Recording.bank(self, number: Size) -> Bank {
  claim result.cold_until(result.column_count()) == @cold_in(number)
  claim every question: Question {
    result.cost_until(result.column_count(), question) == @cost_in(number, question)
  }

  banks = Banks.of(@cache)
  sorted = if banks.column_bits == 0 { none } else { @columns_in(number, banks) }
  bank = Bank { recording: self, number, columns: sorted }
  prove every question: Question {
    bank.cost_until(bank.column_count(), question) == @cost_in(number, question)
  } by {
    bank_is_whole(bank, question)
  }

  bank
}

pub fn Bank.column_count(self) -> Size {
  if @columns is some(sorted) { sorted.size } else { 1 }
}

pub fn Bank.part_count(self) -> Size {
  if @columns is none { @recording.segments.size } else { 1 }
}

// The pages in a column's first `count` parts.
pub spec fn Bank.so_far(self, column: Int, count: Int) -> [Page] {
  claim count > 0 or result.size == 0

  if count <= 0 { return [] }
  if @columns is some(sorted) {
    return if 0 <= column < sorted.size { sorted[column] } else { [] }
  }

  segments = @recording.segments[..min(count, @recording.segments.size)]
  pages_for(pieces.bank_keys(segments, @number), @recording.addresses, @recording.cache)
}

pub spec fn Bank.cold_until(self, end: Int) -> Int {
  if end <= 0 { return 0 }
  @cold_until(end - 1) + columns.cold_misses(@so_far(end - 1, @part_count()))
}

pub spec fn Bank.cost_until(self, end: Int, question: Question) -> Int {
  if end <= 0 { return 0 }
  @cost_until(end - 1, question) + columns.cost(@so_far(end - 1, @part_count()), question)
}

pub fn Bank.load(self, column: Size, part: Size, edit pages: List<Page>) {
  proved require column < @column_count(), part < @part_count()
  claim @so_far(column, part + 1) == @so_far(column, part) + pages

  pages.clear()
  if @columns is some(sorted) { return pages.extend(sorted[column]) }
  look_up(@recording.segments[part].codes_in(@number), @recording.pages[part], edit pages)
}

fn look_up(codes: [u16], pages: [Page], edit found: List<Page>) {
  proved require found.is_empty()
  claim found.size == codes.size
    and every at, code in codes { code < pages.size and found[at] == pages[code] }

  for code in codes { found.push(pages[code]) }
}

fn Recording.columns_in(self, bank: Size, banks: Banks) -> List<List<Page>> {
  proved require banks == Banks.of(@cache)
  claim @are_sorted_out(result, pieces.bank_keys(@segments, bank))

  var sorted = List<List<Page>>()
  for at, segment in @segments {
    spec earlier = pieces.bank_keys(@segments[..at], bank)

    spec keys = segment.keys_in(bank)
    for done, code in segment.codes_in(bank) {
      spec before = sorted
      column = banks.column_of(segment.keys[code])
      if sorted.size <= column { sorted.grow_to(column + 1, []) }
      page = @pages[at][code]
      if sorted[column].last() != page { sorted[column].push(page) }
      proof sort_out_key(self, before, sorted, earlier + keys[..done], keys[done])
    }

    proof one_more_segment(@segments, at, bank)
  }

  sorted
}

pub type Recorder {
  pub readonly cache: Cache,
  max_pages: Size,
  line_count: Size = 0,
  access_count: Size = 0,
  pages: Map<u64, Page> = Map(),  // Only `finish` knows the pages' positions.
  segments: List<Segment> = [],
  process: List<u8>? = none,
  has_unended_access: Bool = false,
}

pub data BadLine { number: Size, error: LineError }

pub spec fn Recorder.stands_for(self, reading: Reading) -> Bool {
  not reading.is_cut_log()
    and Piece {
      line_count: @line_count,
      access_count: @access_count,
      segments: @segments,
      process: @process,
      has_unended_access: @has_unended_access,
    }.stands_for(reading, @cache)
}

pub fn Recorder.new(cache: Cache, max_pages: Size) -> Recorder {
  claim result.cache == cache and result.stands_for(Reading {})

  Recorder { cache, max_pages: min(max_pages, Int(Page.max_value()) + 1) }
}

// Adds the next piece, or fails with the trace's first mistake.
pub fn Recorder.add(edit self, take piece: Piece) {
  claim @cache == old @cache and (fails or (old piece).error is none)
  claim every before: Reading {
    every next: Reading {
      if succeeds and (old self).stands_for(before) and (old piece).stands_for(next, @cache) {
        @stands_for(before.then(next))
      }
    }
  } by {
    join_recorded(old @segments, before.touched, (old piece).segments, next.touched, @cache)
  }

  mistake = @mistake_in(piece)
  for number, line in piece.first_lines {
    if mistake is some(bad) and bad.number <= @line_count + line { break }
    @pages[number] = 0
    if @pages.size > @max_pages {
      fail BadLine { number: @line_count + line, error: :too_many_pages }
    }
  }

  if mistake is some(bad) { fail bad }
  if @process is none { @process = piece.process }
  if piece.has_unended_access { @has_unended_access = true }
  @line_count += piece.line_count
  @access_count += piece.access_count
  @segments.append(take piece.segments)
}

// Returns the next piece's first mistake, unless its pages prove to be too many before that.
fn Recorder.mistake_in(self, piece: Piece) -> BadLine? {
  if @process is some(known) and piece.process is some(named) and named != known {
    return BadLine { number: @line_count + piece.process_line, error: :second_process }
  }

  last_line = @line_count + piece.line_count
  names_process = @process is not none or piece.process is not none
  if names_process and (@has_unended_access or piece.has_unended_access) {
    return BadLine { number: last_line, error: :cut_log }
  }

  BadLine { number: last_line, error: try piece.error }
}

pub fn Recorder.finish(take self) -> Recording {
  claim result.cache == old @cache
  claim every reading: Reading {
    if (old self).stands_for(reading) { result.stands_for(reading) }
  }

  Recorder { cache, access_count, pages: unnumbered, segments, .. } = take self
  numbers = unnumbered.keys().sorted()
  addresses = numbers.map(number => number << cache.page_bits)
  var positions = Map<u64, Page>()
  for position, number in numbers {
    invariant position <= 1 << 32
    invariant every known, page in positions { page < position and numbers[page] == known }

    positions[number] = Page(position)
  }

  prove every j in 0..numbers.size {
    every i in 0..j { numbers[i] != numbers[j] }
  }

  page_starts: ProofOnly<List<u64>> = proof_only(addresses)
  Recording {
    cache,
    access_count,
    pages: parallel.map(segments, segment => pages_of(segment.keys, positions, page_starts, cache)),
    addresses,
    segments,
  }
}

fn pages_of(
  keys: [u64],
  positions: Map<u64, Page>,
  addresses: ProofOnly<List<u64>>,
  cache: Cache,
) -> List<Page> {
  proved require every j in 0..addresses.size {
    every i in 0..j { addresses[i] != addresses[j] }
  }

  proved require every number, page in positions {
    addresses.get(page) is some(address) and address == number << cache.page_bits
  }

  claim result == pages_for(keys, addresses, cache)
  claim every key in keys { addresses.has(start_of(key, cache)) }

  banks = Banks.of(cache)
  keys.map(key => positions[banks.page_of(key)])
}
