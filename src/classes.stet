// Lists, for many placements, the *class* of pages that each color has.
import ./cache { Color }

pub const tile_size = 32

// A class's last page has this bit set.
pub const last_mark: u16 = 1 << 15

// A vector of members can be read from wherever one starts.
const overhang = 32

// The classes of 32 placements, with each one in a lane.
pub type Tile {
  members: List<u16>,              // Each lane's pages, a class at a time.
  starts: List<[u16; tile_size]>,  // For each page and lane, where its class starts in that lane.
}

// `coloring_in` returns a lane's coloring, whose colors are all below `color_count`.
pub fn Tile.of(page_count: Size, color_count: Size, coloring_in: fn(Size) -> List<Color>) -> Tile {
  require page_count <= last_mark

  var members = List.filled(page_count * tile_size + overhang, u16(0))
  var starts = List.filled(page_count, [u16(0); tile_size])
  for lane in 0..tile_size {
    coloring = coloring_in(lane)
    var ends = List.filled(color_count, u16(0)), total = u16(0)
    for color in coloring { ends[color] += 1 }
    for edit end in ends { total += replace(edit end, total) }

    firsts = copy ends
    edit own = members.chunk(lane, page_count)
    for page, color in coloring {
      starts[page][lane] = firsts[color]
      own[ends[color]] = u16(page)
      ends[color] += 1
    }

    for end in ends {
      if end > 0 { own[end - 1] |= last_mark }
    }
  }

  Tile { members, starts }
}

// Returns what `f` makes of the page's class in each lane of each tile. It's given a slice that
// starts with the class, and goes on for at least 32 members past its marked end.
pub inline fn map(tiles: [Tile], page: Size, f: fn([u16]) -> Int) -> List<Int> {
  var results = List.filled(tiles.size * tile_size, 0)
  for number, tile in tiles {
    // The tiles are far too large for a core's cache, so each class is fetched a tile ahead.
    if tiles.get(number + 3) is some(later) { later.starts.prefetch(page) }
    next = tiles[min(number + 1, tiles.size - 1)]
    (starts, members) = (tile.starts[page..page + 1], tile.members[..])
    (next_starts, next_members) = (next.starts[page..page + 1], next.members[..])
    edit own = results.chunk(number, tile_size)
    for lane in 0..tile_size {
      first = lane * tile.starts.size
      next_members.prefetch(first + next_starts[0][lane])
      next_members.prefetch(first + next_starts[0][lane] + 31)
      own[lane] = f(members[first + starts[0][lane]..])
    }
  }

  results
}
