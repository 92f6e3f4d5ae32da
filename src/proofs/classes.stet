part of classes

// A chunk of the items, or nothing if there's no such chunk.
spec fn piece<T: Exact>(items: [T], number: Int, size: Int) -> [T] {
  if 0 <= number * size <= number * size + size <= items.size {
    items[number * size..number * size + size]
  } else {
    []
  }
}

spec fn lane_of(starts: [[u16; tile_size]], lane: Int) -> [Color] {
  opaque

  claim result.size == starts.size
  claim every page, own in starts { result[page] == own[lane.floor_mod(tile_size)] }

  starts.map(own => Color(own[lane.floor_mod(tile_size)]))
}

spec fn are_classes(members: [u16], starts: [Color]) -> Bool {
  opaque

  every page, start in starts {
    start < members.size and is_class(members[start..], starts, page)
  }
}

// Its first lanes are filled in.
spec fn is_tile(members: [u16], starts: [[u16; tile_size]], lanes: Int) -> Bool {
  every lane in 0..lanes {
    are_classes(piece(members, lane, starts.size), lane_of(starts, lane))
  }
}

spec fn are_drawn(
  starts: [[u16; tile_size]],
  first_seed: Int,
  count: Int,
  trace: Trace,
  memory: Memory,
) -> Bool {
  every lane in 0..count {
    is_drawn(lane_of(starts, lane), first_seed + lane, trace, memory)
  }
}

// How many of the pages below `end` have this color.
spec fn pages_of(coloring: [Color], color: Int, end: Int) -> Int {
  claim result >= 0

  if end <= 0 { return 0 }
  pages_of(coloring, color, end - 1) + Int(questions.color_at(coloring, end - 1) == color)
}

spec fn start_of(coloring: [Color], color: Int) -> Int {
  claim result >= 0

  if color <= 0 {
    0
  } else {
    start_of(coloring, color - 1) + pages_of(coloring, color - 1, coloring.size)
  }
}

spec fn place_of(coloring: [Color], page: Int) -> Int {
  color = questions.color_at(coloring, page)
  start_of(coloring, color) + pages_of(coloring, color, page)
}

proof fn starts_rise(coloring: [Color], color: Int, later: Int) {
  require color <= later
  claim start_of(coloring, color) <= start_of(coloring, later)
}

proof fn pages_rise(coloring: [Color], color: Int, end: Int, later: Int) {
  require end <= later
  claim pages_of(coloring, color, end) <= pages_of(coloring, color, later)
}

proof fn place_is_in_class(coloring: [Color], page: Int) {
  require 0 <= page < coloring.size
  claim start_of(coloring, coloring[page])
    <= place_of(coloring, page)
    < start_of(coloring, coloring[page] + 1)
}

// The pages below `end` are in their places, and no others are among them.
spec fn are_placed(members: [u16], coloring: [Color], end: Int) -> Bool {
  (every page in 0..end {
    members.get(place_of(coloring, page)) is some(member) and member == page
  })
    and every color: Color {
      every at in start_of(coloring, color)
          ..start_of(coloring, color) + pages_of(coloring, color, end) {
        at < members.size and coloring.get(members[at]) == color
      }
    }
}

proof fn place_page(before: [u16], after: [u16], coloring: [Color], page: Int) {
  require 0 <= page < coloring.size <= last_mark, are_placed(before, coloring, page)

  spec at = place_of(coloring, page)

  require at < before.size, after == before.with_item_at(at, u16(page))

  claim are_placed(after, coloring, page + 1)

  place_is_in_class(coloring, page)
  prove every color: Color {
    not (start_of(coloring, color)
      <= at
      < start_of(coloring, color) + pages_of(coloring, color, page))
  } by {
    pages_rise(coloring, color, page, coloring.size)
    if color < coloring[page] { starts_rise(coloring, color + 1, coloring[page]) }
  }

  prove every earlier in 0..page { place_of(coloring, earlier) != at } by {
    pages_rise(coloring, coloring[earlier], earlier + 1, page)
  }
}

// The colors below `end` have had their last members marked.
spec fn are_marked(members: [u16], unmarked: [u16], coloring: [Color], end: Int) -> Bool {
  members.size == unmarked.size
    and (every at, member in members {
      member == unmarked[at] or member == unmarked[at] | last_mark
    })
    and (every at, member in members {
      member == unmarked[at] or any color in 0..end { start_of(coloring, color + 1) == at + 1 }
    })
    and every color in 0..end {
      start_of(coloring, color + 1) == 0
        or (members.get(start_of(coloring, color + 1) - 1) else 0) >= last_mark
    }
}

proof fn classes_are_whole(
  members: [u16],
  unmarked: [u16],
  coloring: [Color],
  color_count: Int,
  starts: [Color],
) {
  require are_placed(unmarked, coloring, coloring.size),
    are_marked(members, unmarked, coloring, color_count)
  require starts.size == coloring.size, coloring.size <= last_mark
  require every page, color in coloring {
    color < color_count and starts[page] == start_of(coloring, color)
  }

  claim have_same_classes(coloring, starts) and are_classes(members, starts)

  prove every i in 0..coloring.size {
    every j in 0..coloring.size { coloring[i] >= coloring[j] or starts[i] < starts[j] }
  } by {
    place_is_in_class(coloring, i)
    if coloring[i] < coloring[j] { starts_rise(coloring, coloring[i] + 1, coloring[j]) }
  }
}

pub proof fn class_is_listed(drawn: Classes, placement: Int, page: Int) {
  require 0 <= placement < drawn.tile_count * tile_size, 0 <= page < drawn.page_count
  claim drawn.coloring(placement).size == drawn.page_count
  claim is_class(drawn.class_at(placement, page), drawn.coloring(placement), page)

  (tile, lane, size) = (placement / tile_size, placement % tile_size, drawn.page_count)
  own = piece(piece(drawn.members, tile, tile_size * size), lane, size)
  prove own == drawn.members[placement * size..placement * size + size]
  prove are_classes(own, drawn.coloring(placement))
}
