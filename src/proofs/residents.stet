part of residents

pub spec fn Lanes.size_of(self, lane: Int) -> Int {
  (@starts.get(lane + 1) else 0) - (@starts.get(lane) else 0)
}

pub spec fn Lanes.are_in_order(self) -> Bool {
  @seats.size <= blame_lanes and every j in 0..@seats.size + 1 {
    every i in 0..j + 1 { 0 <= @starts[i] <= @starts[j] }
  }
}

// The joined seats are the lanes' own, with each lane's rows moved to its start.
pub spec fn Lanes.are_joined_in(self, joined: [[Seat; blame_lanes]]) -> Bool {
  @are_in_order()
    and @seats.size > 0
    and joined.size <= 1 << 16
    and (every own in @seats { own.size == joined.size })
    and (every lane, own in @seats { pairs.have_own_cells(own, @size_of(lane)) })
    and every lane, own in @seats {
      every page, seat in own { joined[page][lane].is_moved(seat, @starts[lane]) }
    }
}

spec fn carried(carries: [Carry], cell: Int) -> Int {
  carries.sum(rest => if rest.cell == cell { Int(rest.misses) } else { 0 })
}

spec fn Charges.total(self, lane: Int, cell: Int) -> Int {
  claim result >= 0

  Int(@low_bytes.get(cell) else 0)
    + if 0 <= lane < @carries.size { carried(@carries[lane], cell) } else { 0 }
}

// A lane's table, as a lone pass would have it.
pub spec fn Charges.table(self, starts: Starts, lane: Int) -> [u32] {
  opaque

  require 0 <= lane < blame_lanes
  claim result.size == max(starts[lane + 1] - starts[lane], 0)
  claim every at, cell in result { cell == @total(lane, starts[lane] + at) % (1 << 32) }

  range_list(0, starts[lane + 1] - starts[lane])
    .map(at => u32(@total(lane, starts[lane] + at) % (1 << 32)))
}

pub spec fn Charges.are_tallies_of(self, lanes: Lanes, part: [Track]) -> Bool {
  lanes.seats.size <= blame_lanes
    and every lane, own in lanes.seats { pairs.is_tally_of(@table(lanes.starts, lane), own, part) }
}

spec fn has_lane(bits: u32, lane: Int) -> Bool {
  0 <= lane < blame_lanes and (bits >> lane) & 1 == 1
}

proof fn lowest_lane(bits: u32) {
  require bits != 0
  claim has_lane(bits, bits.trailing_zeros())
  claim every lane in 0..blame_lanes {
    has_lane(bits & (bits - 1), lane) == (has_lane(bits, lane) and lane != bits.trailing_zeros())
  }

  claim every other: u32 {
    every lane in 0..blame_lanes {
      has_lane(other | (bits & (0 -% bits)), lane)
        == (has_lane(other, lane) or lane == bits.trailing_zeros())
    }
  }
}

spec fn resident_in(cached: [Resident], lane: Int, slot: Int) -> Resident {
  cached.get(slot * blame_lanes + lane) else Resident { page: 0, rank: 0 }
}

// The slots of the pages below `end` each have one of their own pages, with its rank.
spec fn are_seated(cached: [Resident], seats: [Seat], lane: Int, end: Int) -> Bool {
  end <= seats.size and every page in 0..end {
    resident = resident_in(cached, lane, seats[page].slot)
    pairs.share_slot(seats, page, resident.page) and seats[resident.page].rank == resident.rank
  }
}

spec fn is_cached(cached: [Resident], seats: [Seat], lane: Int, page: Int) -> Bool {
  0 <= page < seats.size and resident_in(cached, lane, seats[page].slot).page == page
}

// A page is cached in each lane where it isn't marked as absent.
spec fn are_known(absent: [u32], cached: [Resident], lanes: Lanes) -> Bool {
  every lane, own in lanes.seats {
    own.size <= absent.size
      and are_seated(cached, own, lane, own.size)
      and (every page in 0..own.size {
        has_lane(absent[page], lane) or is_cached(cached, own, lane, page)
      })
      and every page in 0..own.size {
        every unused in lanes.seats.size..blame_lanes { not has_lane(absent[page], unused) }
      }
  }
}

spec fn has_followed(
  charges: Charges,
  cached: [Resident],
  lanes: Lanes,
  lane: Int,
  now: Progress,
) -> Bool {
  0 <= lane < min(lanes.seats.size, blame_lanes)
    and now.has_tallied(charges.table(lanes.starts, lane), lanes.seats[lane])
    and every slot in 0..1 << 16 {
      holder = now.holder(lanes.seats[lane], slot)
      holder == -1 or holder == resident_in(cached, lane, slot).page
    }
}

spec fn is_put(before: [Resident], after: [Resident], seats: [Seat], lane: Int, page: Int) -> Bool {
  0 <= lane < blame_lanes
    and 0 <= page < min(seats.size, 1 << 16)
    and seats[page].slot * blame_lanes + lane < before.size
    and after == before.with_item_at(seats[page].slot * blame_lanes + lane, Resident {
      page: u16(page),
      rank: seats[page].rank,
    })
}

proof fn seat_page(
  before: [Resident],
  after: [Resident],
  seats: [Seat],
  lane: Int,
  end: Int,
  its_seats: [Seat],
  its_lane: Int,
  page: Int,
) {
  require are_seated(before, seats, lane, end), is_put(before, after, its_seats, its_lane, page)
  require 0 <= lane < blame_lanes, lane != its_lane or seats == its_seats
  claim are_seated(after, seats, lane, if lane == its_lane and end == page { end + 1 } else { end })
}

proof fn hit_step(
  absent: [u32],
  charges: Charges,
  cached: [Resident],
  lanes: Lanes,
  lane: Int,
  now: Progress,
) {
  require has_followed(charges, cached, lanes, lane, now), are_known(absent, cached, lanes)
  require now.track.starts_cold(lanes.seats[lane].size), 0 <= now.at < now.track.lows.size
  require now.page() < absent.size, not has_lane(absent[now.page()], lane)
  claim has_followed(charges, cached, lanes, lane, now.after(1))
  claim is_cached(cached, lanes.seats[lane], lane, now.page())
}

proof fn evict_step(
  old_absent: [u32],
  absent: [u32],
  before: [Resident],
  after: [Resident],
  lanes: Lanes,
  lane: Int,
  page: Int,
) {
  require 0 <= lane < lanes.seats.size <= blame_lanes,
    is_put(before, after, lanes.seats[lane], lane, page)
  require are_known(old_absent, before, lanes), absent.size == old_absent.size

  spec victim = resident_in(before, lane, lanes.seats[lane][page].slot).page

  require every other, bits in absent {
    every each_lane in 0..blame_lanes {
      has_lane(bits, each_lane)
        == (has_lane(old_absent[other], each_lane) or (other == victim and each_lane == lane))
    }
  }

  claim are_known(absent, after, lanes)
  claim pairs.share_slot(lanes.seats[lane], page, victim)
  claim lanes.seats[lane].get(victim)?.rank
    == resident_in(before, lane, lanes.seats[lane][page].slot).rank
}

proof fn miss_step(
  old_charges: Charges,
  charges: Charges,
  before: [Resident],
  after: [Resident],
  lanes: Lanes,
  lane: Int,
  now: Progress,
) {
  require has_followed(old_charges, before, lanes, lane, now)

  spec seats = lanes.seats[lane]
  spec table = old_charges.table(lanes.starts, lane)

  require now.track.starts_cold(seats.size), 0 <= now.at < now.track.lows.size
  require is_put(before, after, seats, lane, now.page()), pairs.have_own_cells(seats, table.size)

  spec cell =
    pairs.cell_of(seats, now.page(), resident_in(before, lane, seats[now.page()].slot).page)

  require cell < table.size
  require charges.table(lanes.starts, lane)
    == table.with_item_at(cell, u32((table[cell] + now.track.weight_of(now.at)) % (1 << 32)))

  claim has_followed(charges, after, lanes, lane, now.after(1))

  pairs.charge_step(table, charges.table(lanes.starts, lane), seats, now, cell)
}

proof fn lane_is_untouched(
  old_charges: Charges,
  charges: Charges,
  before: [Resident],
  after: [Resident],
  lanes: Lanes,
  lane: Int,
  now: Progress,
) {
  require has_followed(old_charges, before, lanes, lane, now)
  require charges.table(lanes.starts, lane) == old_charges.table(lanes.starts, lane)
  require every slot in 0..1 << 16 {
    resident_in(after, lane, slot) == resident_in(before, lane, slot)
  }

  claim has_followed(charges, after, lanes, lane, now)
}
