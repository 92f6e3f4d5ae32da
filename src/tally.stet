// Adds up the misses that each pair of pages costs under one coloring, in a table of all the pairs
// that share a color.
part proofs/tally

import parallel
import ./cache { Color }
import ./questions { Question }
import ./recordings { Page }
import ./residents { Charges, Lanes, Starts, blame_lanes }
import ./pairs { Progress, Seat, is_tally_of, slots_in }
import ./traces { Trace }
import ./tracks { Track }

const max_cells = 1 << 23

// Two pages, and the misses that they cost each other under one coloring.
pub data Conflict { low: Page, high: Page, misses: Int }

// The misses that either page has because the other evicted its line.
pub spec fn blame_between(part: [Track], coloring: [Color], low: Int, high: Int) -> Int {
  tracks.cost_in(part, Question { coloring, page: low, rival: high })
    + tracks.cost_in(part, Question { coloring, page: high, rival: low })
}

// They're two different pages that have one color, and they cost each other just that many misses.
pub spec fn Conflict.is_true_of(self, trace: Trace, coloring: [Color]) -> Bool {
  @low < @high < coloring.size
    and coloring[@low] == coloring[@high]
    and @misses == blame_between(trace.tracks, coloring, @low, @high) > 0
}

pub spec fn are_true_of(conflicts: [Conflict], trace: Trace, coloring: [Color]) -> Bool {
  every conflict in conflicts { conflict.is_true_of(trace, coloring) }
}

// A table of one coloring's pairs (see pairs.stet).
pub type Seating {
  seats: List<Seat>,
  classes: List<List<Page>>,  // Each slot's pages, in rising order.
  cell_count: Size,
}
  claim @seats.size <= 1 << 16 and pairs.have_own_cells(@seats, @cell_count)
  claim are_sorted_into(@classes, slots_in(@seats), @seats.size)
  claim every slot in 0..@classes.size {
    is_seated(@seats, @classes[slot], slot, @classes[slot].size)
  }

pub spec fn Seating.slots(self) -> [Color] { slots_in(@seats) }

pub spec fn Seating.is_for(self, trace: Trace, coloring: [Color]) -> Bool {
  coloring.size == trace.page_count()
    and questions.have_same_classes(coloring, slots_in(@seats))
    and tracks.weight_in(trace.tracks) < 1 << 32
}

// Returns none if the table would be too large, or a cell could overflow.
pub fn Seating.of(trace: Trace, coloring: [Color]) -> Seating? {
  proved require coloring.size == trace.page_count()
  claim if result is some(seating) { seating.is_for(trace, coloring) }

  if not trace.is_narrow() or trace.total_weight() > u32.max_value() { return none }

  slots = trace.slots_of(coloring)
  var classes = List.filled(trace.slot_count(), List<Page>())
  for page, slot in slots { classes[slot].push(Page(page)) }

  if classes.sum(class => class.size * class.size) > max_cells { return none }

  (seats, cell_count) = seat_pages(classes, slots)
  Seating { seats, classes, cell_count }
}

// Returns each page's seat, and how many cells their rows have.
fn seat_pages(classes: [List<Page>], slots: [Color]) -> (List<Seat>, Size) {
  proved require are_sorted_into(classes, slots, slots.size)
  claim slots_in(result.0) == slots and pairs.have_own_cells(result.0, result.1)
  claim every slot, class in classes { is_seated(result.0, class, slot, class.size) }

  var seats = List.filled(slots.size, Seat {}), cell_count = 0
  for slot, class in classes {
    for rank, page in class {
      invariant every done in 0..slot { is_seated(seats, classes[done], done, classes[done].size) }
      invariant cell_count == first_row(classes, slot) + rank * class.size
      invariant every i in 0..rank {
        seats[class[i]].row == first_row(classes, slot) + i * class.size
      }

      invariant every other in 0..slots.size {
        if slots[other] < slot { has_row(seats, classes, slots, other) }
      }

      seats[page] = Seat { row: u32(cell_count), slot: u16(slot), rank: u16(rank) }
      cell_count += class.size
    }
  }

  proof rows_are_apart(seats, classes, slots)
  (seats, cell_count)
}

// Returns all the conflicts, in the order of their pages. Up to `part_count` cores share the work.
pub fn Seating.conflicts(self, trace: Trace, part_count: Size) -> List<Conflict> {
  require part_count >= 1
  proved require @is_for(trace, @slots())
  claim are_true_of(result, trace, @slots())

  parts = trace.parts(part_count)
  var tables = parallel.map(parts, part => @tally(part))
  var cells = tables.pop() else return []
  while tables.pop() is some(other) {
    invariant is_tally_of(cells, @seats, parts[tables.size..].flat_map(part => part))

    add_cells(edit cells, other)
  }

  @conflicts_in(cells, proof_only(trace))
}

fn Seating.tally(self, part: [Track]) -> List<u32> {
  proved require tracks.all_start_cold(part, @seats.size)
  claim is_tally_of(result, @seats, part)

  var table = List.filled(@cell_count, u32(0)), cached = [u16(0); 1 << 16]
  for done, track in part {
    proof pairs.start_track(table, @seats, part[..done], track)
    for number in 0..track.run_count() {
      spec now = Progress { done: part[..done], track, at: track.run_start(number) }

      run = track.run(number)
      charge(run.pages, run.weights, run.factor, @seats, edit cached, edit table, proof_only(now))
    }

    proof pairs.end_track(table, @seats, part, done)
  }

  table
}

fn Seating.conflicts_in(self, cells: [u32], trace: ProofOnly<Trace>) -> List<Conflict> {
  proved require is_tally_of(cells, @seats, trace.tracks), tracks.weight_in(trace.tracks) < 1 << 32
  claim are_true_of(result, trace, slots_in(@seats))

  var found = List<Conflict>()
  for low, seat in @seats {
    invariant are_true_of(found, trace, slots_in(@seats))

    class = @classes[seat.slot]
    first_row = Int(seat.row) - Int(seat.rank) * class.size
    for rank in Int(seat.rank) + 1..class.size {
      proof cells_of_pair(self, cells, trace.tracks, low, rank)
      misses = Int(cells[Int(seat.row) + rank]) + cells[first_row + rank * class.size + seat.rank]
      if misses > 0 {
        found.push(Conflict { low: Page(low), high: class[rank], misses })
      }
    }
  }

  found
}

// No sum here or below can wrap, since all the weights together fit in a cell.
simd fn add_cells(edit cells: [u32], other: [u32]) {
  require cells.size == other.size
  claim every at, sum in cells { sum == ((old cells)[at] + other[at]) % (1 << 32) }

  for at, misses in other { cells[at] +%= misses }
}

// Being `simd` keeps this from being inlined, which would leave its loop short of registers.
simd fn charge(
  pages: [u16],
  weights: [u8],
  factor: u32,
  seats: [Seat],
  edit cached: [u16; 1 << 16],
  edit cells: [u32],
  start: ProofOnly<Progress>,
) {
  require weights.size == pages.size
  proved require start.track.starts_cold(seats.size),
    start.track.has_run(start.at, pages, weights, factor)
  proved require pairs.have_own_cells(seats, cells.size)
  proved require start.has_tallied(cells, seats), has_ranks(cached, seats, start)
  claim start.after(pages.size).has_tallied(cells, seats)
  claim has_ranks(cached, seats, start.after(pages.size))

  for at, page in pages {
    invariant start.after(at).has_tallied(cells, seats)
      and has_ranks(cached, seats, start.after(at))

    spec before = cells
    seat = seats[page]
    other = replace(edit cached[seat.slot], seat.rank)
    cells[Int(seat.row) + other] +%= factor *% u32(weights[at])
    proof pairs.charge_step(before, cells, seats, start.after(at), Int(seat.row) + other)
  }
}

// Beyond this many cells, the lanes' tables take too much memory.
const max_shared_cells = 1 << 24

// Whether one pass for all these seatings is likely to be quicker than a pass for each.
pub fn is_worth_sharing(trace: Trace, seatings: [Seating]) -> Bool {
  if seatings.sum(seating => seating.cell_count) > max_shared_cells { return false }

  sample = (trace.tracks.first() else return false).lows
  seats = (seatings.first() else return false).seats
  var cached = List.filled(trace.slot_count(), u16(0)), misses = 0
  for page in sample {
    misses += Int(replace(edit cached[seats[page].slot], page) != page)
  }

  // In nanoseconds, a lone pass takes about 2 for a step, and a shared one 8, and 7 for a miss.
  8 * sample.size + 7 * misses * seatings.size < 2 * sample.size * seatings.size
}

// Returns each seating's conflicts, from one pass that `part_count` cores share.
pub fn conflicts_of_each(
  trace: Trace,
  seatings: [Seating],
  part_count: Size,
) -> List<List<Conflict>> {
  require 1 <= seatings.size <= blame_lanes
  proved require every seating in seatings { seating.is_for(trace, seating.slots()) }
  claim result.size == seatings.size
  claim every lane, seating in seatings { are_true_of(result[lane], trace, seating.slots()) }

  (seats, starts) = join_seats(seatings, trace.page_count())
  lanes: ProofOnly<Lanes> = proof_only(lanes_of(seatings, starts))
  parts = trace.parts(part_count)
  by_part = parallel.map(parts, part => {
    residents.follow(part, seats, seatings.size, trace.slot_count(), starts[seatings.size], lanes)
  })

  whole: ProofOnly<Trace> = proof_only(trace)
  followed: ProofOnly<List<List<Track>>> = proof_only(parts)
  parallel.filled_by(seatings.size, lane => {
    cells = seatings[lane].add_up(lane, starts, by_part, followed)
    seatings[lane].conflicts_in(cells, whole)
  })
}

// Adds up what the parts charged to this seating's lane.
fn Seating.add_up(
  self,
  lane: Size,
  starts: Starts,
  by_part: [Charges],
  parts: ProofOnly<List<List<Track>>>,
) -> List<u32> {
  proved require lane < blame_lanes, starts[lane + 1] == starts[lane] + @cell_count
  proved require by_part.size == parts.size
  proved require every at, charges in by_part {
    is_tally_of(charges.table(starts, lane), @seats, parts[at])
  }

  claim is_tally_of(result, @seats, parts.flat_map(part => part))

  var cells = List.filled(@cell_count, u32(0))
  for at, charges in by_part {
    spec earlier = parts[..at].flat_map(part => part)

    invariant cells.size == @cell_count and is_tally_of(cells, @seats, earlier)

    charges.add_to(lane, starts, edit cells)
  }

  cells
}

// Lays the seatings' tables end to end.
fn join_seats(seatings: [Seating], page_count: Size) -> (List<[Seat; blame_lanes]>, Starts) {
  proved require 1 <= seatings.size <= blame_lanes
  proved require every seating in seatings { seating.seats.size == page_count }
  claim result.0.size == page_count and lanes_of(seatings, result.1).are_joined_in(result.0)
  claim every lane, seating in seatings {
    result.1[lane + 1] == result.1[lane] + seating.cell_count
  }

  var starts: Starts = [0; blame_lanes + 1]
  for lane, seating in seatings {
    invariant every j in 0..lane + 1 {
      every i in 0..j + 1 { 0 <= starts[i] <= starts[j] }
    }

    invariant every i in 0..lane { starts[i + 1] == starts[i] + seatings[i].cell_count }

    starts[lane + 1] = starts[lane] + seating.cell_count
  }

  (List.filled_by(page_count, page => seats_of(page, seatings, starts)), starts)
}

inline fn seats_of(page: Size, seatings: [Seating], starts: Starts) -> [Seat; blame_lanes] {
  proved require seatings.size <= blame_lanes,
    every seating in seatings { page < seating.seats.size }
  claim every lane, seating in seatings { result[lane].is_moved(seating.seats[page], starts[lane]) }

  var own = [Seat {}; blame_lanes]
  for lane, seating in seatings {
    own[lane] = Seat { ..seating.seats[page], row: u32(starts[lane] + seating.seats[page].row) }
  }

  own
}
