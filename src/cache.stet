// The shape of a direct-mapped cache that's indexed by physical address.
//
// The cache is as large as some whole number of pages, and each page-sized part of it is a color.
// A frame's number decides its color, and a line's place in its page decides where in that color
// it goes.

// Replays keep a table entry for each color, and traces keep one for each line of a page.
const max_parts = 1 << 24

pub type Color = u32
pub type PartCount = Int where 1 <= it <= max_parts
type Bits = Int where 0 <= it <= 62

pub type Cache {
  pub readonly color_count: PartCount,
  pub readonly lines_per_page: PartCount,
  pub readonly page_bits: Bits,
  pub readonly line_bits: Bits,
}
  claim @line_bits <= @page_bits and @lines_per_page == 1 << (@page_bits - @line_bits)

pub table ShapeError | message: LogLine {
  line_size          | "the line size has to be a power of two"
  page_size          | "the page size has to be a power of two, and at least the line size"
  cache_size         | "the cache size has to be a whole number of pages, and at least one"
  too_many_colors    | "the cache can be at most 16,777,216 pages"
  too_many_lines     | "a page can be at most 16,777,216 lines"
}

pub fn Cache.new(cache_bytes: Int, page_bytes: Int, line_bytes: Int) -> Cache {
  claim if succeeds {
    result.color_count * page_bytes == cache_bytes
      and result.lines_per_page * line_bytes == page_bytes
      and 1 << result.page_bits == page_bytes
      and 1 << result.line_bits == line_bytes
  }

  claim if line_bytes.is_power_of_two()
      and page_bytes.is_power_of_two()
      and line_bytes <= page_bytes <= cache_bytes
      and cache_bytes % page_bytes == 0
      and page_bytes <= 16_777_216 * line_bytes
      and cache_bytes <= 16_777_216 * page_bytes {
    succeeds
  }

  if not line_bytes.is_power_of_two() { fail ShapeError.line_size }
  if not page_bytes.is_power_of_two() or page_bytes < line_bytes { fail ShapeError.page_size }
  if cache_bytes < page_bytes or cache_bytes % page_bytes != 0 { fail ShapeError.cache_size }

  Cache {
    color_count: PartCount.of(cache_bytes / page_bytes) else fail ShapeError.too_many_colors,
    lines_per_page: PartCount.of(page_bytes / line_bytes) else fail ShapeError.too_many_lines,
    page_bits: page_bytes.trailing_zeros(),
    line_bits: line_bytes.trailing_zeros(),
  }
}

pub fn Cache.color_of(self, frame: Size) -> Color { Color(frame % @color_count) }

// Where a direct-mapped cache keeps one of a frame's lines, going by its physical address alone.
spec fn Cache.place_of(self, frame: Int, line: Int) -> Int {
  (frame * @lines_per_page + line) % (@color_count * @lines_per_page)
}

// Two lines compete just if they're at the same place in their pages, and their frames are given
// the same color.
pub proof fn colors_are_true(cache: Cache, frame: Size, line: Size, other: Size, its_line: Size) {
  require line < cache.lines_per_page, its_line < cache.lines_per_page
  claim (cache.place_of(frame, line) == cache.place_of(other, its_line))
    == (line == its_line and cache.color_of(frame) == cache.color_of(other))

  // Each place is its color's start, plus the line's place in its page.
  place_by_color(cache, frame, line)

  // And so is the other.
  place_by_color(cache, other, its_line)
}

proof fn place_by_color(cache: Cache, frame: Size, line: Size) {
  require line < cache.lines_per_page
  claim cache.place_of(frame, line) == frame % cache.color_count * cache.lines_per_page + line
}
