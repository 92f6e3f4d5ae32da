test "a cache has a color for each page that it could hold" {
  cache = Cache.new(256 * 1024, 4096, 64)
  expect cache.color_count == 64 and cache.lines_per_page == 64
  expect cache.color_of(63) == 63 and cache.color_of(64) == 0
}

test "the number of colors needn't be a power of two" {
  expect Cache.new(3 * 4096, 4096, 64).color_of(7) == 1
}

test "an impossible shape is refused" {
  expect Cache.new(8192, 4096, each(0, 48, -64)) fails :line_size
  expect Cache.new(8192, each(0, 32, 3000), 64) fails :page_size
  expect Cache.new(each(0, 2048, 6000), 4096, 64) fails :cache_size
  expect Cache.new(1 << 37, 4096, 64) fails :too_many_colors
  expect Cache.new(1 << 31, 1 << 31, 64) fails :too_many_lines
}
