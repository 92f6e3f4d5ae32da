// Adds up the misses that each pair of pages costs under one coloring, in a table of all the pairs
// that share a color.
import masks
import parallel
import ./cache { Color }
import ./recordings { Page }
import ./traces { Trace }
import ./tracks { Track }

const max_cells = 1 << 23

// Two pages, and the misses that they cost each other under one coloring.
pub data Conflict { low: Page, high: Page, misses: Int }

// The pages sit in a row, by color and then in rising order. A pair's cell is at the lower one's
// seat times `width`, plus how far apart they sit.
pub type Seating {
  slots: List<u16>,  // Each page's color, as a slot.
  seats: List<u16>,  // Each page's seat.
  pages: List<u16>,  // Each seat's page.
  ends: List<Size>,  // Where each slot's seats end.
  width: Size,       // The most pages that a color has.
}

// Returns none if the table would be too large, or a cell could overflow.
pub fn Seating.of(trace: Trace, coloring: [Color]) -> Seating? {
  if not trace.is_narrow() or trace.page_weights.sum() > u32.max_value() { return none }

  slots = trace.slots_of(coloring).map(slot => u16(slot))
  var ends = List<Size>.filled(trace.slot_count(), 0), total = 0
  for slot in slots { ends[slot] += 1 }
  width = ends.max() else 0
  if slots.size * width > max_cells { return none }

  for edit end in ends { total += replace(edit end, total) }
  var seats = List.filled(slots.size, u16(0)), pages = List.filled(slots.size, u16(0))
  for page, slot in slots {
    seats[page] = u16(ends[slot])
    pages[ends[slot]] = u16(page)
    ends[slot] += 1
  }

  Seating { slots, seats, pages, ends, width }
}

// Returns all the conflicts, in the order of their pages. Up to `part_count` cores share the work.
pub fn Seating.conflicts(self, trace: Trace, part_count: Size) -> List<Conflict> {
  require part_count >= 1

  var tables = parallel.filled_by(part_count, part => {
    var table = List.filled(@seats.size * @width, u32(0))
    for at in part..trace.tracks.size by part_count { @charge(trace.tracks[at], edit table) }
    table
  })

  var cells = tables.pop() else panic("there's at least one part")
  for other in take tables { add_cells(edit cells, other) }

  var found = List<Conflict>()
  for low, seat in @seats {
    row = Int(seat) * @width
    for apart in 1..@ends[@slots[low]] - seat {
      misses = cells[row + apart]
      if misses > 0 {
        found.push(Conflict { low: Page(low), high: @pages[seat + apart], misses })
      }
    }
  }

  found
}

// No sum can wrap, since all the weights together fit in a cell.
simd fn add_cells(edit cells: [u32], other: [u32]) {
  require cells.size == other.size

  for at, misses in other { cells[at] +%= misses }
}

const stride = 64
const batch_size = 16 * stride

// Finding what's cached has a loop to itself. It's then never held up by a cell's address, and
// vector lanes can pick out the misses.
simd fn Seating.charge(self, track: Track, edit cells: [u32]) {
  // Each slot starts with one of its own pages, so that even a step with no weight has a cell.
  var cached = @ends.map(end => @pages[max(end - 1, 0)])
  var found = [u16(0); batch_size], own = [u16(0); batch_size]
  for start in 0..track.size() by batch_size {
    pages = track.lows[start..min(start + batch_size, track.size())]
    own[..pages.size].copy_from(pages)
    for at, page in pages { found[at] = replace(edit cached[@slots[page]], page) }
    for first in 0..pages.size by stride {
      var missed = masks.bitmask_x64(k => found[first + k] != own[first + k])
      missed &= u64.max_value() >> max(first + stride - pages.size, 0)
      while missed != 0 {
        at = first + masks.first_set_bit(missed)
        missed = masks.clear_first_set_bit(missed)
        (one, other) = (Int(@seats[own[at]]), Int(@seats[found[at]]))
        cells[min(one, other) * @width + (one - other).abs()] +%= track.weight_at(start + at)
      }
    }
  }
}
