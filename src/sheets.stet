// Counts the misses of many placements at once, from the windows of the trace's pages.
//
// A *sheet* has some thousands of one page's windows. It has a row for each page that's in any of
// them, with a bit for each one that it's in. Under any placement, the windows that miss are then
// the union of the rows of their own page's color, which takes one instruction for each 512 windows
// and each rival.
import masks
import ./classes { Classes, last_mark }
import ./recordings { Page }
import ./strips
import ./traces { Trace }
import ./windows { Found, Vector, Window, vector_bits }

// This many vectors fit in registers, and for a few thousand pages, the sheet fits in a core's
// cache.
const max_width = 8
pub const max_windows = max_width * vector_bits

// The windows of one vector whose weight, less the one that all have, has this bit set.
data Plane { windows: Vector, vector: Size, bit: Int where 0 <= it < 32 }

// Returns what these windows of `page` cost under each of the drawn placements. It's quickest if
// those that weigh more than 1 are together.
pub fn count_misses(
  trace: Trace,
  page: Page,
  own: [Window],
  found: [Found],
  drawn: Classes,
) -> List<Int> {
  require 1 <= own.size <= max_windows
  proved require found.size == trace.tracks.size

  match own.size.ceil_div(vector_bits) {
    1 => count_in<1>(trace, page, own, found, drawn)
    2 => count_in<2>(trace, page, own, found, drawn)
    3 => count_in<3>(trace, page, own, found, drawn)
    4 => count_in<4>(trace, page, own, found, drawn)
    5 => count_in<5>(trace, page, own, found, drawn)
    6 => count_in<6>(trace, page, own, found, drawn)
    7 => count_in<7>(trace, page, own, found, drawn)
    else => count_in<max_width>(trace, page, own, found, drawn)
  }
}

fn count_in<width>(
  trace: Trace,
  page: Page,
  own: [Window],
  found: [Found],
  drawn: Classes,
) -> List<Int> {
  proved require found.size == trace.tracks.size

  sheet = make_sheet<width>(trace, own, found)

  // Picking out the rivals that have rows only pays if that leaves out several of a page's class.
  class_size = trace.page_count() / trace.slot_count()
  if class_size * (trace.page_count() + 1 - sheet.rows.size) > 8 * trace.page_count() {
    count_sparse(sheet, page, drawn)
  } else {
    count_dense(sheet, page, drawn)
  }
}

type Sheet<width> {
  // The first is empty, and stands for the pages that are in no window.
  rows: List<[Vector; width]>,
  row_of: List<u16>,
  planes: List<Plane>,
}

fn make_sheet<width>(trace: Trace, own: [Window], found: [Found]) -> Sheet<width> {
  proved require found.size == trace.tracks.size

  strip_size = strips.size_for(trace.page_count())
  var all = List.filled(width * strip_size, [u64(0); 8]), is_used = List.filled(strip_size, false)
  var planes = List<Plane>()
  for vector in 0..width {
    invariant every at in vector * strip_size..all.size { strips.is_clear(all[at]) }

    some_windows = own.chunk_up_to(vector, vector_bits)
    strips.fill(trace, some_windows, found, edit all.chunk(vector, strip_size), edit is_used)
    add_planes(some_windows, vector, edit planes)
  }

  var row_of = List.filled(trace.page_count(), u16(0))
  rows = join_strips<width>(all, is_used[..row_of.size], edit row_of)
  Sheet { rows, row_of, planes }
}

simd fn join_strips<width>(
  all: [Vector],
  is_used: [Bool],
  edit row_of: [u16],
) -> List<[Vector; width]> {
  strip_size = all.size / width
  var rows = List<[Vector; width]>()
  rows.reserve(1 + is_used.count(used => used))
  rows.push([[0; 8]; width])
  for page, used in is_used {
    if not used { continue }
    var row = [[u64(0); 8]; width]
    for vector in 0..width {
      bits = all[vector * strip_size + page]
      for lane in 0..8 { row[vector][lane] = bits[lane] }
    }

    row_of[page] = u16(rows.size)
    rows.push(row)
  }

  rows
}

fn add_planes(own: [Window], vector: Size, edit planes: List<Plane>) {
  var all_bits = u32(0)
  for window in own { all_bits |= window.weight - 1 }
  for bit in 0..all_bits.bit_width() {
    var plane = Plane { windows: [0; 8], vector, bit }
    for at, window in own {
      plane.windows[at % 8] |= u64(((window.weight - 1) >> bit) & 1) << (at / 8)
    }

    planes.push(plane)
  }
}

simd fn count_dense<width>(sheet: Sheet<width>, page: Page, drawn: Classes) -> List<Int> {
  (rows, planes) = (sheet.rows[..], sheet.planes[..])

  // Members are taken four at a time. Any past the class's end count as the class's own page, which
  // is in none of its windows.
  var row_of = [u16(0); 1 << 16]
  row_of[..sheet.row_of.size].copy_from(sheet.row_of)
  row_of[last_mark..last_mark + sheet.row_of.size].copy_from(sheet.row_of)
  fillers = u64(page) * each_member
  drawn.map(page, class => {
    var missed = [[u64(0); 8]; width], start = 0
    loop {
      four = class[start..start + 4]
      members = u64(four[0]) | (u64(four[1]) << 16) | (u64(four[2]) << 32) | (u64(four[3]) << 48)
      lasts = members & (u64(last_mark) * each_member)
      inside = lasts ^ (lasts -% 1)
      rivals = (members & inside) | (fillers & ~inside)
      for k in 0..4 {
        add_row(rows[row_of[u16.wrap(rivals >> (16 * k))]], edit missed)
      }

      if lasts != 0 { break }
      start += 4
    }

    weigh(missed, planes)
  })
}

const each_member = u64(0x0001_0001_0001_0001)

simd fn count_sparse<width>(sheet: Sheet<width>, page: Page, drawn: Classes) -> List<Int> {
  (rows, row_of, planes) = (sheet.rows[..], sheet.row_of[..], sheet.planes[..])
  var has_row = List.filled(row_of.size.ceil_div(512), [u16(0); 32])
  for member, row in row_of {
    has_row[member / 512][member / 16 % 32] |= u16(row > 0) << (member % 16)
  }

  drawn.map(page, class => {
    var missed = [[u64(0); 8]; width], start = 0
    loop {
      members = class[start..start + 32]
      lasts = masks.bitmask_x32(k => members[k] >= last_mark)
      var picked = pick(members, has_row) & (lasts ^ (lasts -% 1))
      while picked != 0 {
        add_row(rows[row_of[members[picked.trailing_zeros()] & ~last_mark]], edit missed)
        picked &= picked - 1
      }

      if lasts != 0 { break }
      start += 32
    }

    weigh(missed, planes)
  })
}

// Returns which of 32 members are in a set. Each of its parts is small enough for a shuffle to
// read.
inline fn pick(members: [u16], set: [[u16; 32]]) -> u32 {
  require members.size == 32

  var words = [u16(0); 32], part_number = u16(0)
  for part in set {
    var table = [u16(0); 32]
    for k in 0..32 { table[k] = part[k] }
    for k in 0..32 {
      word = table[Int((members[k] >> 4) & 31)]
      words[k] = if (members[k] >> 9) & 63 == part_number { word } else { words[k] }
    }

    part_number +%= 1
  }

  masks.bitmask_x32(k => (words[k] >> Int(members[k] & 15)) & 1 != 0)
}

inline fn add_row<width>(row: [Vector; width], edit missed: [Vector; width]) {
  for vector in 0..width {
    for lane in 0..8 { missed[vector][lane] |= row[vector][lane] }
  }
}

// A sheet's weights come to less than 2^44, so these sums can't wrap.
inline fn weigh<width>(missed: [Vector; width], planes: [Plane]) -> Int {
  var sums = [u64(0); 8], total = u64(0)
  for vector in 0..width {
    for lane in 0..8 { sums[lane] +%= u64(missed[vector][lane].count_ones()) }
  }

  if not planes.is_empty() {
    var stored = [[u64(0); 8]; width]
    for vector in 0..width { stored[vector] = missed[vector] }
    for plane in planes {
      bits = stored[plane.vector]
      for lane in 0..8 {
        sums[lane] +%= u64((bits[lane] & plane.windows[lane]).count_ones()) <<% plane.bit
      }
    }
  }

  for lane in 0..8 { total +%= sums[lane] }
  Int.wrap(total)
}
