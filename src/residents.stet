// Follows up to 32 colorings in one pass, at a cost that goes by their misses.
//
// Each coloring has a *lane*. Each page has a bit for each lane, which says whether its line is in
// that lane's cache. A step that hits in every lane then takes just one test.
import masks
import ./tracks { Track }

pub const lane_count = 32

// Where a page goes in one lane. `row` and `rank` are only passed on (see tally.stet).
pub data Seat { row: u32 = 0, slot: u16 = 0, rank: u16 = 0 }

data Resident { page: u16, rank: u16 }

// Calls `on_miss` with the lane, the seat of the page that missed, the rank of the page that it
// found, and the step's weight. Pages have to fit in 16 bits.
pub inline fn follow(
  part: [Track],
  seats: [[Seat; lane_count]],
  used_lanes: Size,
  slot_count: Size,
  on_miss: fn(masks.Lane32, Seat, u16, u32),
) {
  require 1 <= used_lanes <= lane_count

  // Every slot starts with one of its own pages, whose line is absent all the same.
  all_lanes = u32.max_value() >> (lane_count - used_lanes)
  var absent = List.filled(1 << 16, u32(0))
  var cached = List.filled(slot_count * lane_count, Resident { page: 0, rank: 0 })
  for page, own in seats {
    absent[page] = all_lanes
    for lane in 0..used_lanes {
      cached[Int(own[lane].slot) * lane_count + lane] = Resident {
        page: u16(page),
        rank: own[lane].rank,
      }
    }
  }

  for track in part {
    track.for_each_run((pages, weights, factor) => {
      follow_run(pages, weights, factor, seats, edit absent[..1 << 16], edit cached, on_miss)
    })
  }
}

inline fn follow_run(
  pages: [u16],
  weights: [u8],
  factor: u32,
  seats: [[Seat; lane_count]],
  edit absent: [u32],
  edit cached: [Resident],
  on_miss: fn(masks.Lane32, Seat, u16, u32),
) {
  require weights.size == pages.size, absent.size == 1 << 16

  for at, page in pages {
    var missed = absent[page]
    if missed == 0 { continue }

    weight = u32(weights[at]) * factor
    own = seats[Int(page)..Int(page) + 1]
    while missed != 0 {
      lane = missed.trailing_zeros()
      seat = own[0][lane]
      victim =
        replace(edit cached[Int(seat.slot) * lane_count + lane], Resident { page, rank: seat.rank })
      absent[victim.page] |= missed & (0 -% missed)
      missed &= missed - 1
      on_miss(lane, seat, victim.rank, weight)
    }

    absent[page] = 0
  }
}
