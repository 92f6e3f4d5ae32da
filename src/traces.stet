// Reduces a trace to the accesses that a placement can affect, so that each replay is short.
//
// Each column (see pieces.stet) can be replayed by itself. The first access to a line always
// misses, and is counted once, here. Loops are folded, and columns that are alike are only kept
// once.
import parallel
import ./cache { Cache }
import ./loops
import ./pieces { Banks, Piece, Segment }
import ./syntax { LineError }

// A page's position in `Trace.addresses`.
pub type Page = u32

// An access to a page's line in some column, which costs `weight` misses if the line isn't cached.
pub data Step { page: Page, weight: u32 }

pub type Trace {
  pub readonly cache: Cache,
  pub readonly addresses: List<u64>,  // Each page's virtual address, in rising order.
  pub readonly access_count: Size,
  pub readonly cold_misses: Size,

  // The columns, one after another. A page's first step in a column has no weight, so it doesn't
  // matter what the column before left in the cache, and a replay needn't know where one ends.
  pub readonly steps: List<Step>,
  pub readonly total_weight: Size,
}
  // So a replay can add up weights without checking for overflow.
  claim @total_weight == @steps.sum(step => Int(step.weight))

pub fn Trace.page_count(self) -> Size { @addresses.size }

// Returns the page that starts at this address.
pub fn Trace.page_at(self, address: u64) -> Size? {
  page = @addresses.partition_point(start => start < address)
  if @addresses.get(page) == address { page } else { none }
}

// Joins a trace's pieces.
pub type Recorder {
  cache: Cache,
  max_pages: Size,
  line_count: Size = 0,
  access_count: Size = 0,
  page_numbers: Set<u64> = Set(),
  segments: List<Segment> = [],
}

pub data BadLine { number: Size, error: LineError }

pub fn Recorder.new(cache: Cache, max_pages: Size) -> Recorder {
  Recorder { cache, max_pages: min(max_pages, Int(Page.max_value()) + 1) }
}

// Adds the next piece, or fails with the trace's first mistake.
pub fn Recorder.add(edit self, take piece: Piece) {
  for page, line in piece.first_lines {
    if @page_numbers.add(page) and @page_numbers.size > @max_pages {
      fail BadLine { number: @line_count + line, error: :too_many_pages }
    }
  }

  @line_count += piece.line_count
  if piece.error is some(error) { fail BadLine { number: @line_count, error } }
  @access_count += piece.access_count
  @segments.append(take piece.segments)
}

pub fn Recorder.finish(take self) -> Trace {
  numbers = @page_numbers.keys().sorted()
  banks = Banks.of(@cache)
  places = parallel.map(@segments, segment => segment.keys.map(key => Place {
    page: Page(numbers.partition_point(number => number < banks.page_of(key))),
    column: banks.column_of(key),
  }))

  var copies = Map<List<Page>, Int>()
  for bank in parallel.filled_by(banks.count(), bank => columns_in(bank, @segments, places)) {
    for column in bank { copies.get_or_insert(column, 0) += 1 }
  }

  var steps = List<Step>(), cold_misses = 0
  for reduced in parallel.map(
    copies.entry_list(),
    each_column => reduce(each_column.key, u32(each_column.value)),
  ) {
    steps.extend(reduced.steps)
    cold_misses += reduced.cold_misses
  }

  Trace {
    cache: @cache,
    addresses: numbers.map(number => number << @cache.page_bits),
    access_count: @access_count,
    cold_misses,
    total_weight: steps.sum(step => Int(step.weight)),
    steps,
  }
}

// What a segment's key stands for.
data Place { page: Page, column: u32 }

// Returns the pages that each of a bank's columns visits, without repeats in a row.
fn columns_in(bank: Size, segments: [Segment], places: [List<Place>]) -> List<List<Page>> {
  var columns = List<List<Page>>()
  for at, segment in segments {
    for code in segment.codes_in(bank) {
      place = places[at][code]
      if columns.size <= place.column { columns.grow_to(place.column + 1, []) }
      edit column = columns[place.column]
      if column.last() != place.page { column.push(place.page) }
    }
  }

  columns
}

data Reduced { steps: List<Step>, cold_misses: Size }

fn reduce(column: [Page], copies: u32) -> Reduced {
  var seen = Set<Page>(), steps = List<Step>()
  for page in column {
    steps.push(Step { page, weight: if seen.add(page) { 0 } else { copies } })
  }

  Reduced { steps: loops.fold(steps), cold_misses: seen.size * copies }
}
