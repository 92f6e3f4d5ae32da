// Reduces a trace to the accesses that a placement can affect, so that each replay is short.
//
// Wherever two pages land, their lines only compete if they're at the same place in their pages. So
// the trace falls apart into a *column* for each such place, which can be replayed by itself, and
// in which a page stands for one line. An access that follows another to the same page in its
// column always hits, and is dropped. The first access to a line always misses, and is counted
// once, here. Loops are folded, and columns that are alike are only kept once.
import parallel
import ./cache { Cache }
import ./loops
import ./syntax { Access, LineError }

// A page's position in `Trace.addresses`.
pub type Page = u32

// An access to a page's line in some column, which costs `weight` misses if the line isn't cached.
pub data Step { page: Page, weight: u32 }

pub type Trace {
  pub readonly cache: Cache,
  pub readonly addresses: List<u64>,  // Each page's virtual address, in rising order.
  pub readonly access_count: Size,
  pub readonly cold_misses: Size,

  // The columns, one after another. A page's first step in a column has no weight, so it doesn't
  // matter what the column before left in the cache, and a replay needn't know where one ends.
  pub readonly steps: List<Step>,
  pub readonly total_weight: Size,
}
  // So a replay can add up weights without checking for overflow.
  claim @total_weight == @steps.sum(step => Int(step.weight))

pub fn Trace.page_count(self) -> Size { @addresses.size }

// Returns the page that starts at this address.
pub fn Trace.page_at(self, address: u64) -> Size? {
  page = @addresses.partition_point(start => start < address)
  if @addresses.get(page) == address { page } else { none }
}

pub type Recorder {
  cache: Cache,
  max_pages: Size,
  access_count: Size = 0,

  // Until `finish`, pages are numbered in the order that they were first seen.
  pages: Map<u64, Page> = Map(),
  columns: List<List<Page>>,
}

pub fn Recorder.new(cache: Cache, max_pages: Size) -> Recorder {
  Recorder { cache, max_pages, columns: List.filled(cache.lines_per_page, List<Page>()) }
}

pub fn Recorder.add(edit self, access: Access) {
  @access_count += 1
  for line in (access.first >> @cache.line_bits)..=(access.last >> @cache.line_bits) {
    page = @pages.get_or_insert(
      line >> (@cache.page_bits - @cache.line_bits),
      Page.of(@pages.size) else fail LineError.too_many_pages,
    )
    edit column = @columns[Int(line & u64(@cache.lines_per_page - 1))]
    if column.last() != page { column.push(page) }
    if @pages.size > @max_pages { fail LineError.too_many_pages }
  }
}

pub fn Recorder.finish(take self) -> Trace {
  numbers = @pages.keys().sorted()
  var renumbered = List.filled(numbers.size, Page(0))
  for position, number in numbers {
    renumbered[@pages.get(number) else panic("each number is a key")] = Page(position)
  }

  var copies = Map<List<Page>, Int>()
  for column in take @columns { copies.get_or_insert(column, 0) += 1 }

  var steps = List<Step>(), cold_misses = 0
  for reduced in parallel.map(
    copies.entry_list(),
    each_column => reduce(each_column.key, u32(each_column.value), renumbered),
  ) {
    steps.extend(reduced.steps)
    cold_misses += reduced.cold_misses
  }

  Trace {
    cache: @cache,
    addresses: numbers.map(number => number << @cache.page_bits),
    access_count: @access_count,
    cold_misses,
    total_weight: steps.sum(step => Int(step.weight)),
    steps,
  }
}

data Reduced { steps: List<Step>, cold_misses: Size }

fn reduce(column: [Page], copies: u32, renumbered: [Page]) -> Reduced {
  var seen = Set<Page>(), steps = List<Step>()
  for page in column {
    steps.push(Step { page: renumbered[page], weight: if seen.add(page) { 0 } else { copies } })
  }

  Reduced { steps: loops.fold(steps), cold_misses: seen.size * copies }
}
