// Lists, for many placements, the *class* of pages that each color has.
import ./cache { Color }
import ./recordings { Page }

pub const tile_size = 32

// A class's last page has this bit set.
pub const last_mark: u16 = 1 << 15

// The classes of 32 placements, with each one in a lane.
pub type Tile {
  members: List<u16>,              // Each lane's pages, a class at a time.
  starts: List<[u16; tile_size]>,  // For each page and lane, where its class starts in that lane.
}

// `coloring_in` returns a lane's coloring, whose colors are all below `color_count`.
pub fn Tile.of(page_count: Size, color_count: Size, coloring_in: fn(Size) -> List<Color>) -> Tile {
  require page_count <= last_mark

  var members = List.filled(page_count * tile_size, u16(0))
  var starts = List.filled(page_count, [u16(0); tile_size])
  for lane in 0..tile_size {
    coloring = coloring_in(lane)
    var ends = List.filled(color_count, u16(0)), total = u16(0)
    for color in coloring { ends[color] += 1 }
    for edit end in ends { total += replace(edit end, total) }

    firsts = copy ends
    edit own = members.chunk(lane, page_count)
    for page, color in coloring {
      starts[page][lane] = firsts[color]
      own[ends[color]] = u16(page)
      ends[color] += 1
    }

    for end in ends {
      if end > 0 { own[end - 1] |= last_mark }
    }
  }

  Tile { members, starts }
}

// The result starts with the page's class, and goes on past its marked end.
pub inline fn Tile.class_of(self, page: Page, lane: Size) -> [u16] {
  @members[lane * @starts.size + @starts[page][lane]..]
}

pub inline fn Tile.prefetch_starts(self, page: Page) { @starts.prefetch(page) }

pub inline fn Tile.prefetch_class(self, page: Page, lane: Size) {
  at = lane * @starts.size + @starts[page][lane]
  @members.prefetch(at)
  @members.prefetch(at + 24)
}
