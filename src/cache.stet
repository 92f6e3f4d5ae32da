// The shape of a direct-mapped cache that's indexed by physical address.
//
// The cache is as large as some whole number of pages, and each page-sized part of it is a color.
// A frame's number decides its color, and a line's place in its page decides where in that color
// it goes.

// Replays keep a table entry for each color, and traces keep one for each line of a page.
const max_parts = 1 << 24

pub type Color = u32
pub type PartCount = Int where 1 <= it <= max_parts
type Bits = Int where 0 <= it <= 62

pub type Cache {
  pub readonly color_count: PartCount,
  pub readonly lines_per_page: PartCount,
  pub readonly page_bits: Bits,
  pub readonly line_bits: Bits,
}

pub table ShapeError | message: LogLine {
  line_size          | "the line size has to be a power of two"
  page_size          | "the page size has to be a power of two, and at least the line size"
  cache_size         | "the cache size has to be a whole number of pages, and at least one"
  too_many_colors    | "the cache can be at most 16,777,216 pages"
  too_many_lines     | "a page can be at most 16,777,216 lines"
}

pub fn Cache.new(cache_bytes: Int, page_bytes: Int, line_bytes: Int) -> Cache {
  if not line_bytes.is_power_of_two() { fail ShapeError.line_size }
  if not page_bytes.is_power_of_two() or page_bytes < line_bytes { fail ShapeError.page_size }
  if cache_bytes < page_bytes or cache_bytes % page_bytes != 0 { fail ShapeError.cache_size }

  Cache {
    color_count: PartCount.of(cache_bytes / page_bytes) else fail ShapeError.too_many_colors,
    lines_per_page: PartCount.of(page_bytes / line_bytes) else fail ShapeError.too_many_lines,
    page_bits: page_bytes.trailing_zeros(),
    line_bits: line_bytes.trailing_zeros(),
  }
}

pub fn Cache.color_of(self, frame: Size) -> Color { Color(frame % @color_count) }
