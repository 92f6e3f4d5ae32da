// Counts the misses of many placements at once, from the windows of the trace's pages.
//
// A *sheet* has some thousands of one page's windows. It has a row for every page, with a bit for
// each window that the page is in. Under any placement, the windows that miss are then the union of
// the rows of that page's color, which takes one instruction for each 512 windows and each rival.
import ./classes { Tile, last_mark, tile_size }
import ./recordings { Page }
import ./traces { Trace }
import ./windows { Found, Vector, Window, vector_bits }

// This many vectors fit in registers, and for a few thousand pages, the sheet fits in a core's
// cache.
const max_width = 8
pub const max_windows = max_width * vector_bits

// The windows of one vector whose weight, less the one that all have, has this bit set.
data Plane { windows: Vector, vector: Size, bit: Int where 0 <= it < 32 }

// Returns what these windows of `page` cost under each of the tiles' placements. It's quickest if
// those that weigh more than 1 are together.
pub fn count_misses(
  trace: Trace,
  page: Page,
  own: [Window],
  found: [Found],
  tiles: [Tile],
) -> List<Int> {
  require 1 <= own.size <= max_windows

  match own.size.ceil_div(vector_bits) {
    1 => count_in<1>(trace, page, own, found, tiles)
    2 => count_in<2>(trace, page, own, found, tiles)
    3 => count_in<3>(trace, page, own, found, tiles)
    4 => count_in<4>(trace, page, own, found, tiles)
    5 => count_in<5>(trace, page, own, found, tiles)
    6 => count_in<6>(trace, page, own, found, tiles)
    7 => count_in<7>(trace, page, own, found, tiles)
    else => count_in<max_width>(trace, page, own, found, tiles)
  }
}

fn count_in<width>(
  trace: Trace,
  page: Page,
  own: [Window],
  found: [Found],
  tiles: [Tile],
) -> List<Int> {
  var rows = List.filled(trace.page_count(), [[u64(0); 8]; width]), planes = List<Plane>()
  var strip = List.filled(windows.vectors_per_set(rows.size) * vector_bits, [u64(0); 8])
  var is_used = List.filled(rows.size, false)
  for vector, some_windows in own.chunks(vector_bits).list() {
    fill_strip(trace, some_windows, found, edit strip)
    move_strip(edit strip, vector, edit rows, edit is_used)
    add_planes(some_windows, vector, edit planes)
  }

  count_rows(rows, is_used, planes, page, tiles)
}

// Sets each page's bits for these windows, in a strip that's clear. Window i has bit i / 8 of word
// i % 8.
simd fn fill_strip(trace: Trace, own: [Window], found: [Found], edit strip: [Vector]) {
  if own.any(window => window.is_long()) {
    for bit, eight in own.chunks(8).list() { spread_sets(eight, found, bit, edit strip) }
    for word in 0..trace.page_count().ceil_div(64) {
      transpose_bits(edit strip[64 * word..64 * word + 64])
    }
  }

  for at, window in own {
    if window.is_long() { continue }
    bit = u64(1) << (at / 8)
    for other in trace.tracks[window.track].lows[window.start..window.start + window.size] {
      strip[other][at % 8] |= bit
    }
  }
}

// Gives each of eight long windows a lane, and puts word w of their sets at `64 * w + bit`.
inline fn spread_sets(eight: [Window], found: [Found], bit: Size, edit strip: [Vector]) {
  vector_count = strip.size / vector_bits
  for vector in 0..vector_count {
    var loaded = [[u64(0); 8]; 8]
    for lane in 0..8 {
      if eight.get(lane) is some(window) and window.is_long() {
        at = 8 * (Int(window.start) * vector_count + vector)
        words = found[window.track].sets[at..at + 8]
        for word in 0..8 { loaded[lane][word] = words[word] }
      }
    }

    edit part = strip[vector * vector_bits + bit..vector * vector_bits + bit + 7 * 64 + 1]
    for word in 0..8 {
      for lane in 0..8 { part[64 * word][lane] = loaded[lane][word] }
    }
  }
}

// In each lane, swaps bit i of word j with bit j of word i.
inline fn transpose_bits(edit square: [Vector]) {
  require square.size == 64

  for first in 0..8 {
    var held = [[u64(0); 8]; 8]
    for at in 0..8 { held[at] = square[first + 8 * at] }
    swap_bits<4, 32>(edit held)
    swap_bits<2, 16>(edit held)
    swap_bits<1, 8>(edit held)
    for at in 0..8 { square[first + 8 * at] = held[at] }
  }

  for first in 0..64 by 8 {
    var held = [[u64(0); 8]; 8]
    for at in 0..8 { held[at] = square[first + at] }
    swap_bits<4, 4>(edit held)
    swap_bits<2, 2>(edit held)
    swap_bits<1, 1>(edit held)
    for at in 0..8 { square[first + at] = held[at] }
  }
}

// Pairs the vectors that are `apart`, and swaps the first's odd runs of bits with the second's
// even.
inline fn swap_bits<apart, run>(edit held: [Vector; 8]) {
  even = u64.max_value() / ((u64(1) << run) + 1)
  for pair in 0..4 {
    first = pair / apart * 2 * apart + pair % apart
    for lane in 0..8 {
      (a, b) = (held[first][lane], held[first + apart][lane])
      held[first][lane] = (a & even) | ((b <<% run) & ~even)
      held[first + apart][lane] = ((a >> run) & even) | (b & ~even)
    }
  }
}

// Moves the strip into the sheet, and leaves it clear.
simd fn move_strip<width>(
  edit strip: [Vector],
  vector: Size,
  edit rows: [[Vector; width]],
  edit is_used: [Bool],
) {
  require vector < width, is_used.size == rows.size, rows.size <= strip.size

  for page in 0..rows.size {
    bits = replace(edit strip[page], [0; 8])
    rows[page][vector] = bits
    var any_bits = false
    for lane in 0..8 { any_bits |= bits[lane] != 0 }
    is_used[page] |= any_bits
  }

  strip[rows.size..].fill([0; 8])
}

fn add_planes(own: [Window], vector: Size, edit planes: List<Plane>) {
  var all_bits = u32(0)
  for window in own { all_bits |= window.weight - 1 }
  for bit in 0..all_bits.bit_width() {
    var plane = Plane { windows: [0; 8], vector, bit }
    for at, window in own {
      plane.windows[at % 8] |= u64(((window.weight - 1) >> bit) & 1) << (at / 8)
    }

    planes.push(plane)
  }
}

simd fn count_rows<width>(
  rows: [[Vector; width]],
  is_used: [Bool],
  planes: [Plane],
  page: Page,
  tiles: [Tile],
) -> List<Int> {
  require is_used.size == rows.size

  // Picking out the rivals that have any bits is only worth it if that saves a few vectors for
  // each.
  is_sparse = (rows.size - is_used.count(used => used)) * width > 4 * rows.size
  var misses = List.filled(tiles.size * tile_size, 0), picked = List.filled(rows.size + 1, u16(0))
  for number, tile in tiles {
    if tiles.get(number + 2) is some(later) { later.prefetch_starts(page) }
    for lane in 0..tile_size {
      if tiles.get(number + 1) is some(next) { next.prefetch_class(page, lane) }

      var missed = [[u64(0); 8]; width]
      if is_sparse {
        count = pick(tile.class_of(page, lane), is_used, edit picked)
        for rival in picked[..count] { add_row(rows[rival], edit missed) }
      } else {
        for member in tile.class_of(page, lane) {
          add_row(rows[member & ~last_mark], edit missed)
          if member >= last_mark { break }
        }
      }

      misses[number * tile_size + lane] = weigh(missed, planes)
    }
  }

  misses
}

inline fn pick(class: [u16], is_used: [Bool], edit picked: [u16]) -> Size {
  var count = 0
  for member in class {
    picked[count] = member & ~last_mark
    count += Int(is_used[member & ~last_mark])
    if member >= last_mark { break }
  }

  count
}

inline fn add_row<width>(row: [Vector; width], edit missed: [Vector; width]) {
  for vector in 0..width {
    for lane in 0..8 { missed[vector][lane] |= row[vector][lane] }
  }
}

// A sheet's weights come to less than 2^44, so these sums can't wrap.
inline fn weigh<width>(missed: [Vector; width], planes: [Plane]) -> Int {
  var sums = [u64(0); 8], total = u64(0)
  for vector in 0..width {
    for lane in 0..8 { sums[lane] +%= u64(missed[vector][lane].count_ones()) }
  }

  if not planes.is_empty() {
    var stored = [[u64(0); 8]; width]
    for vector in 0..width { stored[vector] = missed[vector] }
    for plane in planes {
      bits = stored[plane.vector]
      for lane in 0..8 {
        sums[lane] +%= u64((bits[lane] & plane.windows[lane]).count_ones()) <<% plane.bit
      }
    }
  }

  for lane in 0..8 { total +%= sums[lane] }
  Int.wrap(total)
}
