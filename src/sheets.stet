// Counts the misses of many placements at once, from the windows of the trace's pages.
//
// A *sheet* has some thousands of one page's windows. It has a row for each page that's in any of
// them, with a bit for each one that it's in. Under any placement, the windows that miss are then
// the union of the rows of their own page's color, which takes one instruction for each 512 windows
// and each rival.
part proofs/sheets

import masks
import ./cache { Color }
import ./classes { Classes, class_size, last_mark, tile_size }
import ./recordings { Page }
import ./strips { has_window, is_clear }
import ./traces { Trace }
import ./windows { Found, Vector, Window, vector_bits }

// This many vectors fit in registers, and for a few thousand pages, the sheet fits in a core's
// cache.
const max_width = 8
pub const max_windows = max_width * vector_bits

// The windows of one vector whose weight, less the one that all have, has this bit set.
data Plane { windows: Vector, vector: Size, bit: Int where 0 <= it < 32 }

pub spec fn can_count(
  trace: Trace,
  page: Int,
  own: [Window],
  found: [Found],
  drawn: Classes,
) -> Bool {
  0 <= page < trace.page_count()
    and drawn.page_count == trace.page_count()
    and found.size == trace.tracks.size
    and every window in own { not window.is_around(trace, found, page) }
}

pub spec fn are_costs(
  costs: [Int],
  trace: Trace,
  page: Int,
  own: [Window],
  found: [Found],
  drawn: Classes,
) -> Bool {
  costs.size == drawn.tile_count * tile_size and every placement, cost in costs {
    cost == windows.cost_of(own, trace, found, drawn.coloring(placement), page)
  }
}

// Returns what these windows of `page` cost under each of the drawn placements. It's quickest if
// those that weigh more than 1 are together.
pub fn count_misses(
  trace: Trace,
  page: Page,
  own: [Window],
  found: [Found],
  drawn: Classes,
) -> List<Int> {
  require 1 <= own.size <= max_windows
  proved require can_count(trace, page, own, found, drawn)
  claim are_costs(result, trace, page, own, found, drawn)

  match own.size.ceil_div(vector_bits) {
    1 => count_in<1>(trace, page, own, found, drawn)
    2 => count_in<2>(trace, page, own, found, drawn)
    3 => count_in<3>(trace, page, own, found, drawn)
    4 => count_in<4>(trace, page, own, found, drawn)
    5 => count_in<5>(trace, page, own, found, drawn)
    6 => count_in<6>(trace, page, own, found, drawn)
    7 => count_in<7>(trace, page, own, found, drawn)
    else => count_in<max_width>(trace, page, own, found, drawn)
  }
}

fn count_in<width>(
  trace: Trace,
  page: Page,
  own: [Window],
  found: [Found],
  drawn: Classes,
) -> List<Int> {
  proved require can_count(trace, page, own, found, drawn), own.size <= width * vector_bits
  claim are_costs(result, trace, page, own, found, drawn)

  sheet = make_sheet<width>(trace, own, found)
  proof own_row_is_clear(sheet, own, trace, found, page)

  // Picking out the rivals that have rows only pays if that leaves out several of a page's class.
  usual_size = trace.page_count() / trace.slot_count()
  costs = if usual_size * (trace.page_count() + 1 - sheet.rows.size) > 8 * trace.page_count() {
    count_sparse(sheet, page, drawn)
  } else {
    count_dense(sheet, page, drawn)
  }

  prove every placement, cost in costs {
    cost == windows.cost_of(own, trace, found, drawn.coloring(placement), page)
  } by {
    classes.class_is_listed(drawn, placement, page)
    class_costs_its_windows(
      sheet,
      own,
      trace,
      found,
      drawn.class_at(placement, page),
      drawn.coloring(placement),
      page,
    )
  }

  costs
}

type Sheet<width> {
  // The first is empty, and stands for the pages that are in no window.
  rows: List<[Vector; width]>,
  row_of: List<u16>,
  planes: List<Plane>,
}
  claim @rows.size > 0 and is_blank(@rows[0]) and @planes.size <= 32 * width

fn make_sheet<width>(trace: Trace, own: [Window], found: [Found]) -> Sheet<width> {
  proved require found.size == trace.tracks.size
  claim is_sheet_of(result, own, trace, found)

  strip_size = strips.size_for(trace.page_count())
  var all = List.filled(width * strip_size, [u64(0); 8]), is_used = List.filled(strip_size, false)
  var planes = List<Plane>()
  for vector in 0..width {
    invariant every at in vector * strip_size..all.size { is_clear(all[at]) }
    invariant every done in 0..vector {
      strips.is_strip_of(strip_in(all, done, strip_size), windows_in(own, done), trace, found)
    }

    invariant every done in 0..vector {
      every page, bits in strip_in(all, done, strip_size) { is_used[page] or is_clear(bits) }
    }

    invariant planes.size <= 32 * vector and are_planes(planes, own, vector)

    some_windows = own.chunk_up_to(vector, vector_bits)
    strips.fill(trace, some_windows, found, edit all.chunk(vector, strip_size), edit is_used)

    add_planes(some_windows, vector, edit planes)
  }

  var row_of = List.filled(trace.page_count(), u16(0))
  rows = join_strips<width>(all, is_used[..row_of.size], edit row_of)
  Sheet { rows, row_of, planes }
}

simd fn join_strips<width>(
  all: [Vector],
  is_used: [Bool],
  edit row_of: [u16],
) -> List<[Vector; width]> {
  spec size = all.size / width
  proved require row_of.size == is_used.size and is_used.size <= size,
    every row in row_of { row == 0 }
  claim result.size > 0 and is_blank(result[0])
  claim are_joined(result, row_of, all, is_used, is_used.size)

  strip_size = all.size / width
  var rows = List<[Vector; width]>()
  rows.reserve(1 + is_used.count(used => used))
  rows.push([[0; 8]; width])
  for page, used in is_used {
    if not used { continue }
    var row = [[u64(0); 8]; width]
    for vector in 0..width {
      invariant every done in 0..vector { strip_in(all, done, size).get(page) == row[done] }

      bits = all[vector * strip_size + page]
      for lane in 0..8 { row[vector][lane] = bits[lane] }
      prove row[vector] == bits
    }

    row_of[page] = u16(rows.size)
    rows.push(row)
  }

  rows
}

fn add_planes(own: [Window], vector: Size, edit planes: List<Plane>) {
  proved require own.size <= vector_bits
  claim planes.size <= old planes.size + 32
  claim every missed: List<Vector> {
    weight_of_planes(missed, planes)
      == weight_of_planes(missed, old planes)
        + extra(vector_in(missed, vector), own, 32, vector_bits)
  }

  var all_bits = u32(0)
  for at, window in own {
    invariant every i in 0..at { 0 <= own[i].weight - 1 <= all_bits }

    all_bits |= window.weight - 1
  }

  prove every missed: List<Vector> {
    extra(vector_in(missed, vector), own, 0, vector_bits) == 0
  } by {
    no_bits_add_nothing(vector_in(missed, vector), own, vector_bits)
  }

  for bit in 0..all_bits.bit_width() {
    invariant planes.size == old planes.size + bit
    invariant every missed: List<Vector> {
      weight_of_planes(missed, planes)
        == weight_of_planes(missed, old planes)
          + extra(vector_in(missed, vector), own, bit, vector_bits)
    }

    var plane = Plane { windows: [0; 8], vector, bit }
    for at, window in own {
      invariant plane.vector == vector
        and plane.bit == bit
        and is_plane_of(plane.windows, own[..at], bit)

      spec before = plane.windows
      plane.windows[at % 8] |= u64(((window.weight - 1) >> bit) & 1) << (at / 8)
      proof add_to_plane(before, plane.windows, own, at, bit)
    }

    prove every missed: List<Vector> {
      plane.weight(missed)
        == extra(vector_in(missed, vector), own, bit + 1, vector_bits)
          - extra(vector_in(missed, vector), own, bit, vector_bits)
    } by {
      plane_adds_its_bit(vector_in(missed, vector), plane.windows, own, bit, vector_bits)
      ones_are_windows(common(vector_in(missed, vector), plane.windows))
    }

    planes.push(plane)
  }

  prove every missed: List<Vector> {
    extra(vector_in(missed, vector), own, all_bits.bit_width(), vector_bits)
      == extra(vector_in(missed, vector), own, 32, vector_bits)
  } by {
    high_bits_add_nothing(vector_in(missed, vector), own, all_bits.bit_width(), vector_bits)
  }
}

simd fn count_dense<width>(sheet: Sheet<width>, page: Page, drawn: Classes) -> List<Int> {
  proved require page < drawn.page_count, sheet.row_of.size == drawn.page_count
  proved require is_blank(row_for(sheet.rows, sheet.row_of, page))
  claim result.size == drawn.tile_count * tile_size
    and are_weighed(result, sheet, page, drawn, result.size)

  (rows, planes) = (sheet.rows[..], sheet.planes[..])

  // A page's row is found whether or not it's marked.
  var row_of = [u16(0); 1 << 16]
  row_of[..sheet.row_of.size].copy_from(sheet.row_of)
  row_of[last_mark..last_mark + sheet.row_of.size].copy_from(sheet.row_of)
  var costs = List.filled(drawn.tile_count * tile_size, 0)
  for number in 0..drawn.tile_count {
    tile = drawn.tile(number, page)
    for lane in 0..tile_size {
      costs[number * tile_size + lane] =
        weigh(unite_all(tile.class(lane), page, rows, row_of, proof_only(sheet)), planes)
    }
  }

  costs
}

// Members are taken four at a time. Any past the class's end count as the class's own page, which
// is in none of its windows.
inline fn unite_all<width>(
  class: [u16],
  page: Page,
  rows: [[Vector; width]],
  row_of: [u16; 1 << 16],
  sheet: ProofOnly<Sheet<width>>,
) -> [Vector; width] {
  proved require rows == sheet.rows, page < last_mark, is_blank(row_for(rows, sheet.row_of, page))
  proved require every member, row in row_of {
    row == (sheet.row_of.get(member % last_mark) else 0)
  }

  claim is_union(result, rows, sheet.row_of, class, class_size(class))

  var missed = [[u64(0); 8]; width], start = 0
  loop {
    invariant 0 <= start < class_size(class) and is_union(missed, rows, sheet.row_of, class, start)

    (rivals, is_last) = four_rivals(class[start..start + 4], page)
    for k in 0..4 {
      invariant is_union(missed, rows, sheet.row_of, class, min(start + k, class_size(class)))

      rival = u16.wrap(rivals >> (16 * k))
      prove rival == if start + k < class_size(class) { class[start + k] } else { u16(page) }
      add_row(rows[row_of[rival]], edit missed)
    }

    if is_last { break }
    start += 4
  }

  missed
}

// Returns the members in one word, with `page` for any past a marked one, and whether there's one.
inline fn four_rivals(four: [u16], page: Page) -> (u64, Bool) {
  require four.size == 4
  proved require page < last_mark
  claim result.1 == (class_size(four) <= 4)
  claim every k in 0..4 {
    u16.wrap(result.0 >> (16 * k)) == if k < class_size(four) { four[k] } else { u16(page) }
  }

  prove class_size(four)
    == if four[0] >= last_mark {
      1
    } else if four[1] >= last_mark {
      2
    } else if four[2] >= last_mark {
      3
    } else if four[3] >= last_mark {
      4
    } else {
      5
    }

  members = u64(four[0]) | (u64(four[1]) << 16) | (u64(four[2]) << 32) | (u64(four[3]) << 48)
  lasts = members & (u64(last_mark) * each_member)
  inside = lasts ^ (lasts -% 1)
  ((members & inside) | ((u64(page) * each_member) & ~inside), lasts != 0)
}

const each_member = u64(0x0001_0001_0001_0001)

simd fn count_sparse<width>(sheet: Sheet<width>, page: Page, drawn: Classes) -> List<Int> {
  proved require page < drawn.page_count, sheet.row_of.size == drawn.page_count
  claim result.size == drawn.tile_count * tile_size
    and are_weighed(result, sheet, page, drawn, result.size)

  (rows, row_of, planes) = (sheet.rows[..], sheet.row_of[..], sheet.planes[..])
  var has_row = List.filled(row_of.size.ceil_div(512), [u16(0); 32])
  for member, row in row_of {
    has_row[member / 512][member / 16 % 32] |= u16(row > 0) << (member % 16)
  }

  var costs = List.filled(drawn.tile_count * tile_size, 0)
  for number in 0..drawn.tile_count {
    tile = drawn.tile(number, page)
    for lane in 0..tile_size {
      invariant costs.size == drawn.tile_count * tile_size
        and are_weighed(costs, sheet, page, drawn, number * tile_size + lane)

      costs[number * tile_size + lane] =
        weigh(unite_picked(tile.class(lane), has_row, rows, row_of), planes)
    }
  }

  costs
}

inline fn unite_picked<width>(
  class: [u16],
  has_row: [[u16; 32]],
  rows: [[Vector; width]],
  row_of: [u16],
) -> [Vector; width] {
  proved require rows.size > 0 and is_blank(rows[0]), has_row.size <= 64
  proved require every member, row in row_of { row == 0 or is_in(has_row, member) }
  claim is_union(result, rows, row_of, class, class_size(class))

  var missed = [[u64(0); 8]; width], start = 0
  loop {
    invariant 0 <= start < class_size(class) and is_union(missed, rows, row_of, class, start)

    members = class[start..start + 32]
    lasts = masks.bitmask_x32(k => members[k] >= last_mark)
    proof class_from(class, start, 32)
    proof first_marked(members, lasts)
    spec end = min(start + 32, class_size(class))
    var picked = pick(members, has_row) & (lasts ^ (lasts -% 1))
    spec var done = start
    while picked != 0 {
      invariant start <= done <= end and is_union(missed, rows, row_of, class, done)
      invariant every k in 0..32 {
        has_bit32(picked, k) == (done <= start + k < end and is_in(has_row, members[k] % last_mark))
      }

      spec next = start + picked.trailing_zeros()
      proof lowest_pick(picked)
      prove every at in done..next { not is_in(has_row, members[at - start] % last_mark) }
      proof pass_blanks(missed, rows, row_of, class, done, next)
      add_row(rows[row_of[members[picked.trailing_zeros()] & ~last_mark]], edit missed)
      picked &= picked - 1
      spec done = next + 1
    }

    prove every at in done..end {
      not has_bit32(picked, at - start) and not is_in(has_row, members[at - start] % last_mark)
    }

    proof pass_blanks(missed, rows, row_of, class, done, end)
    if lasts != 0 { break }
    start += 32
  }

  missed
}

// Returns which of 32 members are in a set. Each of its parts is small enough for a shuffle to
// read.
inline fn pick(members: [u16], set: [[u16; 32]]) -> u32 {
  require members.size == 32
  proved require set.size <= 64
  claim every k in 0..32 { has_bit32(result, k) == is_in(set, members[k] % last_mark) }

  var words = [u16(0); 32], part_number = u16(0)
  for done, part in set {
    invariant part_number == done
    invariant every k in 0..32 { words[k] == word_for(set[..done], members[k] % last_mark) }

    var table = [u16(0); 32]
    for k in 0..32 { table[k] = part[k] }
    for k in 0..32 {
      word = table[Int((members[k] >> 4) & 31)]
      words[k] = if (members[k] >> 9) & 63 == part_number { word } else { words[k] }
    }

    part_number +%= 1
  }

  masks.bitmask_x32(k => (words[k] >> Int(members[k] & 15)) & 1 != 0)
}

inline fn add_row<width>(row: [Vector; width], edit missed: [Vector; width]) {
  claim every vector in 0..width {
    every lane in 0..8 {
      missed[vector][lane] == (old missed)[vector][lane] | row[vector][lane]
    }
  }

  for vector in 0..width {
    for lane in 0..8 { missed[vector][lane] |= row[vector][lane] }
  }
}

// A sheet's weights come to less than 2^44, so these sums can't wrap.
inline fn weigh<width>(missed: [Vector; width], planes: [Plane]) -> Int {
  proved require planes.size <= 32 * width
  claim result == weight_of(missed, planes)

  var sums = [u64(0); 8], total = u64(0)
  for vector in 0..width {
    for lane in 0..8 { sums[lane] +%= u64(missed[vector][lane].count_ones()) }
  }

  if not planes.is_empty() {
    var stored = [[u64(0); 8]; width]
    for vector in 0..width { stored[vector] = missed[vector] }
    for done, plane in planes {
      invariant total_of(sums) == weight_of(missed, planes[..done])
      invariant every sum in sums { sum <= (done + 1) << 37 }

      spec before = sums
      bits = stored[plane.vector]
      for lane in 0..8 {
        invariant every i in 0..lane {
          sums[i] == before[i] + ((bits[i] & plane.windows[i]).count_ones() << plane.bit)
            and sums[i] <= (done + 2) << 37
        }

        sums[lane] +%= u64((bits[lane] & plane.windows[lane]).count_ones()) <<% plane.bit
      }

      prove total_of(sums) == total_of(before) + plane.weight(missed)
    }
  }

  for lane in 0..8 { total +%= sums[lane] }
  Int.wrap(total)
}
