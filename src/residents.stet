// Follows up to 32 colorings in one pass, at a cost that goes by their misses.
//
// Each coloring has a *lane*. Each page has a bit for each lane, which says whether its line is in
// that lane's cache. A step that hits in every lane then takes just one test.
part proofs/residents

import ./pairs { Progress, Seat }
import ./tracks { Track }

pub const blame_lanes = 32  // A page's bits for all the lanes fill a u32.

data Resident { page: u16, rank: u16 }

// Where each lane's cells start, and where the last one's end.
pub type Starts = [Size; blame_lanes + 1]

// Each lane's own seats, as a claim knows them.
pub spec data Lanes { seats: List<List<Seat>>, starts: Starts }

// So that all the lanes' cells fit in a core's cache, each has one byte, and the rest is carried.
pub type Charges { low_bytes: List<u8>, carries: List<List<Carry>> }

data Carry { cell: u32, misses: u32 }

// Returns the lanes' tables of pairs. Pages have to fit in 16 bits.
pub fn follow(
  part: [Track],
  seats: [[Seat; blame_lanes]],
  used_lanes: Size,
  slot_count: Size,
  cell_count: Size,
  lanes: ProofOnly<Lanes>,
) -> Charges {
  require 1 <= used_lanes <= blame_lanes
  proved require lanes.are_joined_in(seats), lanes.seats.size == used_lanes
  proved require tracks.all_start_cold(part, seats.size)
  claim result.are_tallies_of(lanes, part)

  var charges = Charges {
    low_bytes: List.filled(cell_count, u8(0)),
    carries: List.filled(blame_lanes, List<Carry>()),
  }

  // Every slot starts with one of its own pages, whose line is absent all the same.
  all_lanes = u32.max_value() >> (blame_lanes - used_lanes)
  var absent = List.filled(1 << 16, u32(0))
  var cached = List.filled(slot_count * blame_lanes, Resident { page: 0, rank: 0 })
  for page, own in seats {
    invariant absent.size == 1 << 16 and every done in 0..page { absent[done] == all_lanes }

    absent[page] = all_lanes
    for lane in 0..used_lanes {
      invariant every each_lane in 0..used_lanes {
        are_seated(cached, lanes.seats[each_lane], each_lane, page + Int(each_lane < lane))
      }

      spec before = cached
      cached[Int(own[lane].slot) * blame_lanes + lane] = Resident {
        page: u16(page),
        rank: own[lane].rank,
      }

      prove every other in 0..used_lanes {
        are_seated(cached, lanes.seats[other], other, page + Int(other <= lane))
      } by {
        seat_page(
          before,
          cached,
          lanes.seats[other],
          other,
          page + Int(other < lane),
          lanes.seats[lane],
          lane,
          page,
        )
      }
    }
  }

  prove every lane in 0..blame_lanes { has_lane(all_lanes, lane) == (lane < used_lanes) }

  for done, track in part {
    invariant absent.size == 1 << 16 and are_known(absent, cached, lanes)
    invariant charges.are_tallies_of(lanes, part[..done])

    prove every lane in 0..used_lanes {
      has_followed(charges, cached, lanes, lane, Progress { done: part[..done], track, at: 0 })
    } by {
      pairs.start_track(charges.table(lanes.starts, lane), lanes.seats[lane], part[..done], track)
    }

    for number in 0..track.run_count() {
      spec now = Progress { done: part[..done], track, at: track.run_start(number) }

      run = track.run(number)
      follow_run(run, seats, edit absent, edit cached, edit charges, lanes, proof_only(now))
    }

    prove every lane in 0..used_lanes {
      pairs.is_tally_of(charges.table(lanes.starts, lane), lanes.seats[lane], part[..done + 1])
    } by {
      pairs.end_track(charges.table(lanes.starts, lane), lanes.seats[lane], part, done)
    }
  }

  charges
}

inline fn follow_run(
  run: tracks.Run,
  seats: [[Seat; blame_lanes]],
  edit absent: [u32],
  edit cached: [Resident],
  edit charges: Charges,
  lanes: ProofOnly<Lanes>,
  start: ProofOnly<Progress>,
) {
  require run.weights.size == run.pages.size, absent.size == 1 << 16
  proved require lanes.are_joined_in(seats), start.track.starts_cold(seats.size)
  proved require start.track.has_run(start.at, run.pages, run.weights, run.factor)
  proved require are_known(absent, cached, lanes)
  proved require every lane in 0..lanes.seats.size {
    has_followed(charges, cached, lanes, lane, start)
  }

  claim are_known(absent, cached, lanes)
  claim every lane in 0..lanes.seats.size {
    has_followed(charges, cached, lanes, lane, start.after(run.pages.size))
  }

  for at, page in run.pages {
    spec now = start.after(at)

    invariant every lane in 0..lanes.seats.size { has_followed(charges, cached, lanes, lane, now) }

    var missed = absent[page]
    prove every lane in 0..lanes.seats.size {
      has_lane(missed, lane)
        or (has_followed(charges, cached, lanes, lane, now.after(1))
          and is_cached(cached, lanes.seats[lane], lane, page))
    } by {
      if not has_lane(missed, lane) { hit_step(absent, charges, cached, lanes, lane, now) }
    }

    if missed == 0 { continue }

    weight = u32(run.weights[at]) * run.factor
    own = seats[Int(page)..Int(page) + 1]
    while missed != 0 {
      invariant are_known(absent, cached, lanes)
      invariant every lane in lanes.seats.size..blame_lanes { not has_lane(missed, lane) }
      invariant every lane in 0..lanes.seats.size {
        has_followed(
          charges,
          cached,
          lanes,
          lane,
          if has_lane(missed, lane) { now } else { now.after(1) },
        )
      }

      invariant every lane in 0..lanes.seats.size {
        has_lane(missed, lane) or is_cached(cached, lanes.seats[lane], lane, page)
      }

      lane = missed.trailing_zeros()
      proof lowest_lane(missed)
      spec (old_absent, old_cached, old_charges, old_missed) = (absent, cached, charges, missed)
      seat = own[0][lane]
      victim = replace(edit cached[Int(seat.slot) * blame_lanes + lane], Resident {
        page,
        rank: seat.rank,
      })

      absent[victim.page] |= missed & (0 -% missed)
      missed &= missed - 1
      proof evict_step(old_absent, absent, old_cached, cached, lanes, lane, page)
      proof pairs.cell_is_inside(lanes.seats[lane], lanes.size_of(lane), page, victim.page)
      charges.add(lane, Int(seat.row) + victim.rank, weight, lanes)
      proof miss_step(old_charges, charges, old_cached, cached, lanes, lane, now)
      prove every other in 0..lanes.seats.size {
        other == lane
          or has_followed(
            charges,
            cached,
            lanes,
            other,
            if has_lane(missed, other) { now } else { now.after(1) },
          )
      } by {
        if other != lane {
          lane_is_untouched(
            old_charges,
            charges,
            old_cached,
            cached,
            lanes,
            other,
            if has_lane(old_missed, other) { now } else { now.after(1) },
          )
        }
      }
    }

    absent[page] = 0
  }
}

inline fn Charges.add(edit self, lane: Size, cell: Int, weight: u32, lanes: ProofOnly<Lanes>) {
  proved require lane < lanes.seats.size <= blame_lanes,
    lanes.starts[lane] <= cell < lanes.starts[lane + 1],
    lanes.are_in_order()
  spec before = (old self).table(lanes.starts, lane)
  spec at = cell - lanes.starts[lane]
  claim @table(lanes.starts, lane)
    == before.with_item_at(at, u32((before[at] + weight) % (1 << 32)))
  claim every other in 0..lanes.seats.size {
    other == lane or @table(lanes.starts, other) == (old self).table(lanes.starts, other)
  }

  misses = Int(@low_bytes[cell]) + weight
  @low_bytes[cell] = u8.wrap(misses)
  if misses > 255 {
    @carries[lane].push(Carry { cell: u32(cell), misses: u32(misses & ~255) })
  }

  prove every other in 0..blame_lanes {
    every place: Size {
      @total(other, place)
        == (old self).total(other, place)
          + if place != cell {
            0
          } else if other == lane {
            Int(weight)
          } else {
            @low_bytes[cell] - (old @low_bytes)[cell]
          }
    }
  }
}

// Adds a lane's table to `cells`.
pub fn Charges.add_to(self, lane: Size, starts: Starts, edit cells: [u32]) {
  proved require lane < blame_lanes, cells.size == starts[lane + 1] - starts[lane]
  claim every at, sum in cells {
    sum == ((old cells)[at] + @table(starts, lane)[at]) % (1 << 32)
  }

  start = starts[lane]
  for at, low_byte in @low_bytes[start..starts[lane + 1]] { cells[at] +%= u32(low_byte) }
  for done, rest in @carries[lane] {
    invariant every at, sum in cells {
      sum
        == ((old cells)[at] + @low_bytes[start + at] + carried(@carries[lane][..done], start + at))
          % (1 << 32)
    }

    cells[rest.cell - start] +%= rest.misses
  }
}
