// Joins a trace's pieces, and hands out its columns.
import parallel
import ./cache { Cache }
import ./pieces { Banks, Piece, Segment }
import ./syntax { LineError }

// A page's position in `Recording.addresses`.
pub type Page = u32

pub type Recording {
  pub readonly cache: Cache,
  pub readonly addresses: List<u64>,  // Each page's virtual address, in rising order.
  pub readonly access_count: Size,
  segments: List<Segment>,
  pages: List<List<Page>>,  // For each segment, the page of each of its keys.
}

pub fn Recording.page_count(self) -> Size { @addresses.size }

pub fn Recording.bank_count(self) -> Size { Banks.of(@cache).count() }

// Returns the page that starts at this address.
pub fn Recording.page_at(self, address: u64) -> Size? {
  page = @addresses.partition_point(start => start < address)
  if @addresses.get(page) == address { page } else { none }
}

// Passes on the pages that each of a bank's columns visits, in one or more parts. A part comes with
// a number that's above 0, and that rises with each column. A page may come twice in a row.
pub inline fn Recording.visit_bank(self, bank: Size, visit: fn(u32, [Page])) {
  banks = Banks.of(@cache)
  if banks.column_bits == 0 {
    var part = List<Page>()
    for at, segment in @segments {
      look_up(segment.codes_in(bank), @pages[at], edit part)
      visit(1, part)
    }
  } else {
    for at, column in @columns_in(bank, banks) { visit(u32(at + 1), column) }
  }
}

fn look_up(codes: [u16], pages: [Page], edit found: List<Page>) {
  found.clear()
  for code in codes { found.push(pages[code]) }
}

fn Recording.columns_in(self, bank: Size, banks: Banks) -> List<List<Page>> {
  var columns = List<List<Page>>()
  for at, segment in @segments {
    for code in segment.codes_in(bank) {
      column = banks.column_of(segment.keys[code])
      if columns.size <= column { columns.grow_to(column + 1, []) }
      page = @pages[at][code]
      if columns[column].last() != page { columns[column].push(page) }
    }
  }

  columns
}

pub type Recorder {
  cache: Cache,
  max_pages: Size,
  line_count: Size = 0,
  access_count: Size = 0,
  pages: Map<u64, Page> = Map(),  // Only `finish` knows the pages' positions.
  segments: List<Segment> = [],
}

pub data BadLine { number: Size, error: LineError }

pub fn Recorder.new(cache: Cache, max_pages: Size) -> Recorder {
  Recorder { cache, max_pages: min(max_pages, Int(Page.max_value()) + 1) }
}

// Adds the next piece, or fails with the trace's first mistake.
pub fn Recorder.add(edit self, take piece: Piece) {
  for number, line in piece.first_lines {
    @pages[number] = 0
    if @pages.size > @max_pages {
      fail BadLine { number: @line_count + line, error: :too_many_pages }
    }
  }

  @line_count += piece.line_count
  if piece.error is some(error) { fail BadLine { number: @line_count, error } }
  @access_count += piece.access_count
  @segments.append(take piece.segments)
}

pub fn Recorder.finish(take self) -> Recording {
  Recorder { cache, access_count, pages: unnumbered, segments, .. } = take self
  var pages = unnumbered
  numbers = pages.keys().sorted()
  for position, number in numbers { pages[number] = Page(position) }

  banks = Banks.of(cache)
  Recording {
    cache,
    addresses: numbers.map(number => number << cache.page_bits),
    access_count,
    pages: parallel.map(segments, segment => segment.keys.map(key => pages[banks.page_of(key)])),
    segments,
  }
}
