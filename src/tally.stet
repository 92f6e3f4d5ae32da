// Adds up the misses that each pair of pages costs under one coloring, in a table of all the pairs
// that share a color.
import parallel
import ./cache { Color }
import ./recordings { Page }
import ./residents { Seat, lane_count }
import ./traces { Trace }
import ./tracks { Track }

const max_cells = 1 << 23

// Two pages, and the misses that they cost each other under one coloring.
pub data Conflict { low: Page, high: Page, misses: Int }

// A page has a row of cells, with one for each page of its color, by `rank`. A step adds its weight
// to the cell of the page that it finds cached, which is its own if it hits.
pub type Seating {
  seats: List<Seat>,
  classes: List<List<Page>>,  // Each slot's pages, in rising order.
  cell_count: Size,
}

// Returns none if the table would be too large, or a cell could overflow.
pub fn Seating.of(trace: Trace, coloring: [Color]) -> Seating? {
  if not trace.is_narrow() or trace.total_weight() > u32.max_value() { return none }

  var classes = List.filled(trace.slot_count(), List<Page>())
  for page, slot in trace.slots_of(coloring) { classes[slot].push(Page(page)) }
  if classes.sum(class => class.size * class.size) > max_cells { return none }

  var seats = List.filled(coloring.size, Seat {}), cell_count = 0
  for slot, class in classes {
    for rank, page in class {
      seats[page] = Seat { row: u32(cell_count), slot: u16(slot), rank: u16(rank) }
      cell_count += class.size
    }
  }

  Seating { seats, classes, cell_count }
}

// Returns all the conflicts, in the order of their pages. Up to `part_count` cores share the work.
pub fn Seating.conflicts(self, trace: Trace, part_count: Size) -> List<Conflict> {
  require part_count >= 1

  var tables = parallel.map(trace.parts(part_count), part => {
    var table = List.filled(@cell_count, u32(0)), cached = [u16(0); 1 << 16]
    for track in part {
      track.for_each_run((pages, weights, factor) => {
        charge(pages, weights, factor, @seats, edit cached, edit table)
      })
    }

    table
  })

  var cells = tables.pop() else return []
  for other in take tables { add_cells(edit cells, other) }
  @conflicts_in(cells)
}

fn Seating.conflicts_in(self, cells: [u32]) -> List<Conflict> {
  var found = List<Conflict>()
  for low, seat in @seats {
    class = @classes[seat.slot]
    first_row = Int(seat.row) - Int(seat.rank) * class.size
    for rank in Int(seat.rank) + 1..class.size {
      misses = Int(cells[Int(seat.row) + rank]) + cells[first_row + rank * class.size + seat.rank]
      if misses > 0 {
        found.push(Conflict { low: Page(low), high: class[rank], misses })
      }
    }
  }

  found
}

// No sum here or below can wrap, since all the weights together fit in a cell.
simd fn add_cells(edit cells: [u32], other: [u32]) {
  require cells.size == other.size

  for at, misses in other { cells[at] +%= misses }
}

// Being `simd` keeps this from being inlined, which would leave its loop short of registers.
simd fn charge(
  pages: [u16],
  weights: [u8],
  factor: u32,
  seats: [Seat],
  edit cached: [u16; 1 << 16],
  edit cells: [u32],
) {
  require weights.size == pages.size

  for at, page in pages {
    seat = seats[page]
    other = replace(edit cached[seat.slot], seat.rank)
    cells[Int(seat.row) + other] +%= factor *% u32(weights[at])
  }
}

// Beyond this many cells, the lanes' tables take too much memory.
const max_shared_cells = 1 << 24

// Whether one pass for all these seatings is likely to be quicker than a pass for each.
pub fn is_worth_sharing(trace: Trace, seatings: [Seating]) -> Bool {
  if seatings.sum(seating => seating.cell_count) > max_shared_cells { return false }

  sample = (trace.tracks.first() else return false).lows
  seats = (seatings.first() else return false).seats
  var cached = List.filled(trace.slot_count(), u16(0)), misses = 0
  for page in sample {
    misses += Int(replace(edit cached[seats[page].slot], page) != page)
  }

  // In nanoseconds, a lone pass takes about 2 for a step, and a shared one 8, and 7 for a miss.
  8 * sample.size + 7 * misses * seatings.size < 2 * sample.size * seatings.size
}

// Returns each seating's conflicts, from one pass that `part_count` cores share.
pub fn conflicts_of_each(
  trace: Trace,
  seatings: [Seating],
  part_count: Size,
) -> List<List<Conflict>> {
  require 1 <= seatings.size <= lane_count

  var seats = List.filled(trace.page_count(), [Seat {}; lane_count]), starts = [0; lane_count + 1]
  for lane, seating in seatings {
    starts[lane + 1] = starts[lane] + seating.cell_count
    for page, seat in seating.seats {
      seats[page][lane] = Seat { ..seat, row: u32(starts[lane] + seat.row) }
    }
  }

  parts = parallel.map(trace.parts(part_count), part => {
    charge_lanes(part, seats, seatings.size, trace.slot_count(), starts[seatings.size])
  })

  parallel.filled_by(seatings.size, lane => {
    var cells = List.filled(seatings[lane].cell_count, u32(0))
    for part in parts {
      for at, low_byte in part.low_bytes[starts[lane]..starts[lane + 1]] {
        cells[at] +%= u32(low_byte)
      }

      for rest in part.carries[lane] { cells[rest.cell - starts[lane]] +%= rest.misses }
    }

    seatings[lane].conflicts_in(cells)
  })
}

// So that all the lanes' cells fit in a core's cache, each has one byte, and the rest is carried.
data Charges { low_bytes: List<u8>, carries: List<List<Carry>> }

data Carry { cell: u32, misses: u32 }

fn charge_lanes(
  part: [Track],
  seats: [[Seat; lane_count]],
  used_lanes: Size,
  slot_count: Size,
  cell_count: Size,
) -> Charges {
  var low_bytes = List.filled(cell_count, u8(0)), carries = List.filled(lane_count, List<Carry>())
  residents.follow(part, seats, used_lanes, slot_count, (lane, seat, rank, weight) => {
    cell = Int(seat.row) + rank
    misses = Int(low_bytes[cell]) + weight
    low_bytes[cell] = u8.wrap(misses)
    if misses > 255 {
      carries[lane].push(Carry { cell: u32(cell), misses: u32(misses & ~255) })
    }
  })

  Charges { low_bytes, carries }
}
