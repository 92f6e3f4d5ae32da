// Where each page goes in a table of the pairs that share a color.
//
// A page has a row of cells, with one for each page of its color, by `rank`. A step adds its weight
// to the cell of the page that it finds cached, which is its own if it hits.
import ./cache { Color }
import ./questions { Question }
import ./tracks { Track }

pub data Seat { row: u32 = 0, slot: u16 = 0, rank: u16 = 0 }

pub spec fn Seat.is_moved(self, from: Seat, distance: Int) -> Bool {
  @slot == from.slot and @rank == from.rank and @row == from.row + distance
}

pub spec fn slots_in(seats: [Seat]) -> [Color] {
  opaque

  claim result.size == seats.size and every page, seat in seats { result[page] == seat.slot }

  seats.map(seat => Color(seat.slot))
}

pub spec fn share_slot(seats: [Seat], page: Int, rival: Int) -> Bool {
  0 <= page < seats.size and 0 <= rival < seats.size and seats[page].slot == seats[rival].slot
}

pub spec fn cell_of(seats: [Seat], page: Int, rival: Int) -> Int {
  Int(seats.get(page)?.row else 0) + Int(seats.get(rival)?.rank else 0)
}

// Each page has a cell to itself for each page of its slot.
pub spec fn have_own_cells(seats: [Seat], cell_count: Int) -> Bool {
  opaque

  every page in 0..seats.size {
    every rival in 0..seats.size {
      if share_slot(seats, page, rival) {
        cell_of(seats, page, rival) < cell_count and every other in 0..seats.size {
          every its_rival in 0..seats.size {
            if share_slot(seats, other, its_rival)
                and cell_of(seats, other, its_rival) == cell_of(seats, page, rival) {
              other == page and its_rival == rival
            }
          }
        }
      }
    }
  }
}

// Asks how many of a page's misses are the rival's fault.
pub spec fn about_pair(seats: [Seat], page: Int, rival: Int) -> Question {
  Question { coloring: slots_in(seats), page, rival }
}

// Each cell of two different pages has their misses in these tracks, in 32 bits.
pub spec fn is_tally_of(cells: [u32], seats: [Seat], part: [Track]) -> Bool {
  every page in 0..seats.size {
    every rival in 0..seats.size {
      if page != rival and share_slot(seats, page, rival) {
        Int(cells.get(cell_of(seats, page, rival)) else 0)
          == tracks.cost_in(part, about_pair(seats, page, rival)) % (1 << 32)
      }
    }
  }
}

// A pass has been through the tracks that are `done`, and the steps of one more before `at`.
pub spec data Progress { done: List<Track>, track: Track, at: Int }

pub spec fn Progress.after(self, count: Int) -> Progress { Progress { ..self, at: @at + count } }

pub spec fn Progress.cost(self, question: Question) -> Int {
  tracks.cost_in(@done, question) + @track.cost(question, @at)
}

pub spec fn Progress.page(self) -> Int { @track.page_of(@at) }

pub spec fn Progress.holder(self, seats: [Seat], slot: Int) -> Int {
  @track.holder(slots_in(seats), slot, @at)
}

pub spec fn Progress.has_tallied(self, cells: [u32], seats: [Seat]) -> Bool {
  opaque

  every page in 0..seats.size {
    every rival in 0..seats.size {
      if page != rival and share_slot(seats, page, rival) {
        Int(cells.get(cell_of(seats, page, rival)) else 0)
          == @cost(about_pair(seats, page, rival)) % (1 << 32)
      }
    }
  }
}

pub proof fn start_track(cells: [u32], seats: [Seat], done: [Track], track: Track) {
  require is_tally_of(cells, seats, done)
  claim Progress { done, track, at: 0 }.has_tallied(cells, seats)
}

pub proof fn end_track(cells: [u32], seats: [Seat], part: [Track], number: Int) {
  require 0 <= number < part.size
  require Progress {
    done: part[..number],
    track: part[number],
    at: part[number].lows.size,
  }.has_tallied(cells, seats)

  claim is_tally_of(cells, seats, part[..number + 1])
}

pub proof fn cell_is_inside(seats: [Seat], cell_count: Int, page: Int, rival: Int) {
  require have_own_cells(seats, cell_count), share_slot(seats, page, rival)
  claim cell_of(seats, page, rival) < cell_count
}

// A step adds its weight to the cell of the page that it finds. If it finds none, it has no weight.
pub proof fn charge_step(before: [u32], after: [u32], seats: [Seat], now: Progress, cell: Int) {
  spec found = now.track.found_at(slots_in(seats), now.at)

  require now.track.starts_cold(seats.size), 0 <= now.at < now.track.lows.size
  require have_own_cells(seats, before.size), now.has_tallied(before, seats)
  require 0 <= cell < before.size, found == -1 or cell == cell_of(seats, now.page(), found)
  require after
    == before.with_item_at(cell, u32((before[cell] + now.track.weight_of(now.at)) % (1 << 32)))

  claim now.after(1).has_tallied(after, seats)

  tracks.finds_a_page(now.track, seats.size, slots_in(seats), now.at)
  prove every page in 0..seats.size {
    every rival in 0..seats.size {
      if page != rival and share_slot(seats, page, rival) and found != -1 {
        (cell_of(seats, page, rival) == cell) == (page == now.page() and rival == found)
      }
    }
  }

  unfold now.has_tallied(before, seats)
}
