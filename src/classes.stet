// Lists, for many placements, the *class* of pages that each color has.
part proofs/classes

import parallel
import ./cache { Color }
import ./pins { Memory }
import ./placements
import ./questions { have_same_classes }
import ./traces { Trace }

// The placements come in *tiles*, with each in a lane, so that a page's lanes fill a line of cache.
pub const tile_size = 32

// A class's last page has this bit set.
pub const last_mark: u16 = 1 << 15

// A vector of members can be read from wherever one starts.
const overhang = 32

// The tables are read all over, so each is one list, which is large enough to get huge pages.
pub type Classes {
  pub readonly tile_count: Size,
  pub readonly page_count: Size,
  members: List<u16>,              // Each placement's pages, a class at a time.
  starts: List<[u16; tile_size]>,  // For each tile, page and lane, where its class starts.
}
  claim @starts.size == @tile_count * @page_count and @page_count <= last_mark
  claim @members.size >= @tile_count * (tile_size * @page_count)
  claim every tile in 0..@tile_count {
    is_tile(
      piece(@members, tile, tile_size * @page_count),
      piece(@starts, tile, @page_count),
      tile_size,
    )
  }

// A placement's coloring, with each color named by where its class starts.
pub spec fn Classes.coloring(self, placement: Int) -> [Color] {
  lane_of(piece(@starts, placement / tile_size, @page_count), placement % tile_size)
}

// The members that follow the start of a page's class.
pub spec fn Classes.class_at(self, placement: Int, page: Int) -> [u16] {
  opaque

  start = placement * @page_count + Int(@coloring(placement).get(page) else 0)
  if 0 <= start <= @members.size { @members[start..] } else { [] }
}

// How many members there are, up to the first that's marked.
pub spec fn class_size(members: [u16]) -> Int {
  (members.find_where(member => member >= last_mark) else members.size) + 1
}

// The members start with a class that has just the pages of this one's color.
pub spec fn is_class(members: [u16], coloring: [Color], page: Int) -> Bool {
  0 <= page < coloring.size
    and class_size(members) <= members.size
    and (every at in 0..class_size(members) {
      coloring.get(members[at] % last_mark) == coloring[page]
    })
    and every other, color in coloring {
      color != coloring[page]
        or any at in 0..class_size(members) { members[at] % last_mark == other }
    }
}

pub spec fn is_drawn(coloring: [Color], seed: Int, trace: Trace, memory: Memory) -> Bool {
  opaque

  trace.page_count() == memory.page_count()
    and Int.min_value() <= seed <= Int.max_value()
    and if memory.draw(seed) returns placement {
      have_same_classes(placements.colors_in(placement, trace.cache), coloring)
    }
}

// Draws `count` seeds in a row. The last tile is filled up with the last seed.
pub fn Classes.draw(trace: Trace, memory: Memory, first_seed: Int, count: Size) -> Classes {
  require trace.page_count() <= last_mark
  claim result.page_count == trace.page_count() and result.tile_count == count.ceil_div(tile_size)
  claim every at in 0..count {
    is_drawn(result.coloring(at), first_seed + at, trace, memory)
  }

  (tile_count, page_count) = (count.ceil_div(tile_size), trace.page_count())
  tile_members = tile_size * page_count
  var members = List.filled(tile_count * tile_members + overhang, u16(0))
  var starts = List.filled(tile_count * page_count, [u16(0); tile_size])
  parallel.each_index(tile_count, tile => {
    invariant every done in 0..tile {
      is_tile(piece(members, done, tile_members), piece(starts, done, page_count), tile_size)
    }

    invariant every done in 0..tile {
      are_drawn(
        piece(starts, done, page_count),
        first_seed + done * tile_size,
        min(count - done * tile_size, tile_size),
        trace,
        memory,
      )
    }

    done = tile * tile_size
    draw_tile(
      first_seed + done,
      min(count - done, tile_size),
      trace,
      memory,
      edit members.chunk(tile, tile_members),
      edit starts.chunk(tile, page_count),
    )
  })

  Classes { tile_count, page_count, members, starts }
}

fn draw_tile(
  first_seed: Int,
  count: Size,
  trace: Trace,
  memory: Memory,
  edit members: [u16],
  edit starts: [[u16; tile_size]],
) {
  proved require starts.size == trace.page_count() and starts.size <= last_mark
  proved require members.size == tile_size * starts.size, count <= tile_size
  claim is_tile(members, starts, tile_size) and are_drawn(starts, first_seed, count, trace, memory)

  var drawer = placements.Drawer.new(trace, memory)
  for lane in 0..tile_size {
    invariant is_tile(members, starts, lane)
      and are_drawn(starts, first_seed, min(lane, count), trace, memory)

    seed = first_seed + min(lane, count - 1)
    coloring = drawer.draw_coloring(seed, trace, memory)
    slots = trace.slots_of(coloring)
    spec (old_members, old_starts) = (members, starts)
    sort_pages(slots, trace.slot_count(), lane, edit members.chunk(lane, starts.size), edit starts)
    prove every done in 0..lane { lane_of(starts, done) == lane_of(old_starts, done) }

    prove is_drawn(lane_of(starts, lane), seed, trace, memory)
  }
}

fn sort_pages(
  coloring: [Color],
  color_count: Size,
  lane: Size,
  edit members: [u16],
  edit starts: [[u16; tile_size]],
) {
  require lane < tile_size, starts.size == coloring.size
  proved require members.size == coloring.size and coloring.size <= last_mark
  claim are_classes(members, lane_of(starts, lane))
    and have_same_classes(coloring, lane_of(starts, lane))
  claim every page, own in starts {
    every other in 0..tile_size { other == lane or own[other] == (old starts)[page][other] }
  }

  var ends = List.filled(color_count, u16(0)), total = u16(0)
  for page, color in coloring {
    invariant every each_color, end in ends { end == pages_of(coloring, each_color, page) }

    ends[color] += 1
  }

  for edit end in ends { total += replace(edit end, total) }

  for page, color in coloring { starts[page][lane] = ends[color] }

  for page, color in coloring {
    invariant every i, end in ends { end == start_of(coloring, i) + pages_of(coloring, i, page) }

    spec before = members
    members[ends[color]] = u16(page)
    proof place_page(before, members, coloring, page)
    ends[color] += 1
  }

  spec unmarked = members
  for color, end in ends {
    invariant are_marked(members, unmarked, coloring, color)

    if end > 0 { members[end - 1] |= last_mark }
  }

  proof classes_are_whole(members, unmarked, coloring, color_count, lane_of(starts, lane))
}

// Where one page's class is in each of a tile's placements, and in the next tile's.
pub type Tile {
  members: [u16],
  page_count: Size,
  first: Size,
  starts: [u16; tile_size],
  next_starts: [u16; tile_size],
}

pub spec fn Tile.class_at(self, lane: Int) -> [u16] {
  start = @first + lane * @page_count + Int(@starts.get(lane) else 0)
  if 0 <= start <= @members.size { @members[start..] } else { [] }
}

pub inline fn Classes.tile(self, tile: Size, page: Size) -> Tile {
  proved require tile < @tile_count, page < @page_count
  claim every lane in 0..tile_size {
    result.class_at(lane) == @class_at(tile * tile_size + lane, page)
  }

  // The tables are far too large for a core's cache, so each class is fetched a tile ahead.
  @starts.prefetch((tile + 3) * @page_count + page)

  Tile {
    members: @members,
    page_count: @page_count,
    first: tile * tile_size * @page_count,
    starts: @starts[tile * @page_count + page],
    next_starts: @starts[min(tile + 1, @tile_count - 1) * @page_count + page],
  }
}

// Returns a slice that starts with a lane's class, and goes on for at least 32 members past its
// marked end.
pub inline fn Tile.class(self, lane: Size) -> [u16] {
  claim result == @class_at(lane)

  first = @first + lane * @page_count
  next = first +% tile_size *% @page_count +% Int(@next_starts[lane])
  @members.prefetch(next)
  @members.prefetch(next +% 31)
  @members[first + @starts[lane]..]
}
