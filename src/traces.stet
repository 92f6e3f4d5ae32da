// Reduces a trace to the accesses that a placement can affect, so that each replay is short.
//
// Each column (see pieces.stet) can be replayed by itself. The first access to a line always
// misses, and is counted once, here. Loops are folded, and columns that are alike are only kept
// once.
import parallel
import ./cache { Cache }
import ./loops
import ./recordings { Page, Recording }

// An access to a page's line in some column, which costs `weight` misses if the line isn't cached.
pub data Step { page: Page, weight: u32 }

pub type Trace {
  pub readonly cache: Cache,
  pub readonly addresses: List<u64>,  // Each page's virtual address, in rising order.
  pub readonly cold_misses: Size,

  // The columns, one after another. A page's first step in a column has no weight, so it doesn't
  // matter what the column before left in the cache, and a replay needn't know where one ends.
  pub readonly steps: List<Step>,
  pub readonly total_weight: Size,
}
  // So a replay can add up weights without checking for overflow.
  claim @total_weight == @steps.sum(step => Int(step.weight))

pub fn Trace.page_count(self) -> Size { @addresses.size }

pub fn Trace.of(take recording: Recording) -> Trace {
  var copies = Map<List<Page>, Int>()
  for bank in parallel.filled_by(recording.bank_count(), bank => columns_in(recording, bank)) {
    for column in bank { copies.get_or_insert(column, 0) += 1 }
  }

  var steps = List<Step>(), cold_misses = 0
  for reduced in parallel.map(
    copies.entry_list(),
    each_column => reduce(each_column.key, u32(each_column.value)),
  ) {
    steps.extend(reduced.steps)
    cold_misses += reduced.cold_misses
  }

  Trace {
    cache: recording.cache,
    addresses: recording.addresses,
    cold_misses,
    total_weight: steps.sum(step => Int(step.weight)),
    steps,
  }
}

// Returns the pages that each of a bank's columns visits, without repeats in a row.
fn columns_in(recording: Recording, bank: Size) -> List<List<Page>> {
  var columns = List<List<Page>>()
  recording.visit_bank(bank, (number, pages) => {
    if columns.size < number { columns.grow_to(number, []) }
    edit column = columns[number - 1]
    for page in pages {
      if column.last() != page { column.push(page) }
    }
  })

  columns
}

data Reduced { steps: List<Step>, cold_misses: Size }

fn reduce(column: [Page], copies: u32) -> Reduced {
  var seen = Set<Page>(), steps = List<Step>()
  for page in column {
    steps.push(Step { page, weight: if seen.add(page) { 0 } else { copies } })
  }

  Reduced { steps: loops.fold(steps), cold_misses: seen.size * copies }
}
