// Lists, for many placements, the *class* of pages that each color has.
import parallel
import ./cache { Color }

// The placements come in *tiles*, with each in a lane, so that a page's lanes fill a line of cache.
pub const tile_size = 32

// A class's last page has this bit set.
pub const last_mark: u16 = 1 << 15

// A vector of members can be read from wherever one starts.
const overhang = 32

// The tables are read all over, so each is one list, which is large enough to get huge pages.
pub type Classes {
  pub readonly tile_count: Size,
  page_count: Size,
  members: List<u16>,              // Each placement's pages, a class at a time.
  starts: List<[u16; tile_size]>,  // For each tile, page and lane, where its class starts.
}

// `colorings_in` returns a tile's colorings, whose colors are all below `color_count`.
pub fn Classes.of(
  tile_count: Size,
  page_count: Size,
  color_count: Size,
  colorings_in: pure fn(Size) -> List<List<Color>>,
) -> Classes {
  require page_count <= last_mark

  tile_members = tile_size * page_count
  var members = List.filled(tile_count * tile_members + overhang, u16(0))
  var starts = List.filled(tile_count * page_count, [u16(0); tile_size])
  parallel.each_index(tile_count, tile => {
    edit own_members = members.chunk(tile, tile_members)
    edit own_starts = starts.chunk(tile, page_count)
    for lane, coloring in colorings_in(tile) {
      sort_pages(
        coloring,
        color_count,
        lane,
        edit own_members.chunk(lane, page_count),
        edit own_starts,
      )
    }
  })

  Classes { tile_count, page_count, members, starts }
}

fn sort_pages(
  coloring: [Color],
  color_count: Size,
  lane: Size,
  edit members: [u16],
  edit starts: [[u16; tile_size]],
) {
  require lane < tile_size, starts.size == coloring.size

  var ends = List.filled(color_count, u16(0)), total = u16(0)
  for color in coloring { ends[color] += 1 }
  for edit end in ends { total += replace(edit end, total) }
  for page, color in coloring { starts[page][lane] = ends[color] }
  for page, color in coloring {
    members[ends[color]] = u16(page)
    ends[color] += 1
  }

  for end in ends {
    if end > 0 { members[end - 1] |= last_mark }
  }
}

// Returns what `f` makes of the page's class in each placement. It's given a slice that starts with
// the class, and goes on for at least 32 members past its marked end.
pub inline fn Classes.map(self, page: Size, f: fn([u16]) -> Int) -> List<Int> {
  var results = List.filled(@tile_count * tile_size, 0)
  (members, tile_members) = (@members[..], tile_size * @page_count)
  for tile in 0..@tile_count {
    // The tables are far too large for a core's cache, so each class is fetched a tile ahead.
    @starts.prefetch((tile + 3) * @page_count + page)
    starts = @starts[tile * @page_count + page]
    next_starts = @starts[min(tile + 1, @tile_count - 1) * @page_count + page]
    var first = tile * tile_members
    for lane, edit result in results.chunk(tile, tile_size) {
      members.prefetch(first +% tile_members +% Int(next_starts[lane]))
      members.prefetch(first +% tile_members +% Int(next_starts[lane]) +% 31)
      result = f(members[first + starts[lane]..])
      first += @page_count
    }
  }

  results
}
