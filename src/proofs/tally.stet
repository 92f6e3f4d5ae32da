part of tally

// Each class has its slot's pages below `end`, in rising order.
spec fn are_sorted_into(classes: [List<Page>], slots: [Color], end: Int) -> Bool {
  0 <= end <= slots.size
    and (every slot, class in classes {
      every page in class { page < end and slots[page] == slot }
    })
    and (every class in classes {
      every j in 0..class.size {
        every i in 0..j { class[i] < class[j] }
      }
    })
    and (every page in 0..end {
      slots[page] < classes.size and any other in classes[slots[page]] { other == page }
    })
}

// The first `count` of the class have their seats.
spec fn is_seated(seats: [Seat], class: [Page], slot: Int, count: Int) -> Bool {
  count <= class.size and every rank in 0..count {
    class[rank] < seats.size
      and class[0] < seats.size
      and seats[class[rank]].slot == slot
      and seats[class[rank]].rank == rank
      and seats[class[rank]].row == seats[class[0]].row + rank * class.size
  }
}

spec fn first_row(classes: [List<Page>], slot: Int) -> Int {
  if slot <= 0 or slot > classes.size { return 0 }
  first_row(classes, slot - 1) + classes[slot - 1].size * classes[slot - 1].size
}

spec fn has_row(seats: [Seat], classes: [List<Page>], slots: [Color], page: Int) -> Bool {
  0 <= page < seats.size == slots.size
    and seats[page].slot == slots[page] < classes.size
    and seats[page].rank < classes[slots[page]].size
    and classes[slots[page]][seats[page].rank] == page
    and seats[page].row
      == first_row(classes, slots[page]) + seats[page].rank * classes[slots[page]].size
}

proof fn rows_are_apart(seats: [Seat], classes: [List<Page>], slots: [Color]) {
  require every page in 0..seats.size { has_row(seats, classes, slots, page) }
  claim pairs.have_own_cells(seats, first_row(classes, classes.size))

  prove every page in 0..seats.size {
    every rival in 0..seats.size {
      every other in 0..seats.size {
        every its_rival in 0..seats.size {
          if pairs.share_slot(seats, page, rival)
              and pairs.share_slot(seats, other, its_rival)
              and pairs.cell_of(seats, page, rival) == pairs.cell_of(seats, other, its_rival) {
            page == other and rival == its_rival
          }
        }
      }
    }
  }
}

// Each slot that the track has used has its page's rank.
spec fn has_ranks(cached: [u16], seats: [Seat], now: Progress) -> Bool {
  every slot, rank in cached {
    now.holder(seats, slot) == -1 or seats.get(now.holder(seats, slot))?.rank == rank
  }
}

proof fn cells_of_pair(seating: Seating, cells: [u32], part: [Track], low: Int, rank: Int) {
  require 0 <= low < seating.seats.size

  spec seat = seating.seats[low]

  require seat.slot < seating.classes.size

  spec class = seating.classes[seat.slot]

  require seat.rank < rank < class.size
  require is_tally_of(cells, seating.seats, part), tracks.weight_in(part) < 1 << 32

  claim low < class[rank] and pairs.share_slot(seating.seats, low, class[rank])
  claim Int(cells.get(seat.row + rank) else 0)
      + Int(cells.get(seat.row - seat.rank * class.size + rank * class.size + seat.rank) else 0)
    == blame_between(part, slots_in(seating.seats), low, class[rank])

  prove is_seated(seating.seats, class, seat.slot, class.size)
  prove class[seat.rank] == low
}

pub proof fn still_true(conflicts: [Conflict], trace: Trace, slots: [Color], coloring: [Color]) {
  require coloring.size == trace.page_count(), questions.have_same_classes(coloring, slots)
  require are_true_of(conflicts, trace, slots)
  claim are_true_of(conflicts, trace, coloring)

  prove every conflict in conflicts { conflict.is_true_of(trace, coloring) } by {
    tracks.only_classes_matter(
      trace.tracks,
      Question { coloring, page: conflict.low, rival: conflict.high },
      slots,
    )
  }
}

spec fn lanes_of(seatings: [Seating], starts: Starts) -> Lanes {
  Lanes { seats: seatings.map(seating => seating.seats), starts }
}
