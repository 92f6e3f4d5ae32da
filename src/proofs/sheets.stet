part of sheets

spec fn is_blank(row: [Vector]) -> Bool {
  every bits in row { is_clear(bits) }
}

spec fn vector_in(row: [Vector], vector: Int) -> Vector { row.get(vector) else [0; 8] }

spec fn strip_in(all: [Vector], vector: Int, size: Int) -> [Vector] {
  start = vector * size
  if 0 <= start <= start + size <= all.size { all[start..start + size] } else { [] }
}

spec fn windows_in(own: [Window], vector: Int) -> [Window] {
  start = (vector * vector_bits).clamp(0, own.size)
  own[start..min(start + vector_bits, own.size)]
}

spec fn row_for<width>(rows: [[Vector; width]], row_of: [u16], member: Int) -> [Vector; width] {
  rows.get(row_of.get(member % last_mark) else 0) else [[0; 8]; width]
}

spec fn are_joined<width>(
  rows: [[Vector; width]],
  row_of: [u16],
  all: [Vector],
  is_used: [Bool],
  end: Int,
) -> Bool {
  row_of.size == is_used.size and every page, row in row_of {
    if page < end and is_used[page] {
      row < rows.size and every vector in 0..width {
        strip_in(all, vector, all.size / width).get(page) == rows[row][vector]
      }
    } else {
      row == 0
    }
  }
}

spec fn is_sheet_of<width>(
  sheet: Sheet<width>,
  own: [Window],
  trace: Trace,
  found: [Found],
) -> Bool {
  sheet.row_of.size == trace.page_count()
    and are_planes(sheet.planes, own, width)
    and every page, row in sheet.row_of {
      row < sheet.rows.size and every vector in 0..width {
        every at in 0..vector_bits {
          has_window(sheet.rows[row][vector], at)
            == (at < windows_in(own, vector).size
              and windows_in(own, vector)[at].is_around(trace, found, page))
        }
      }
    }
}

proof fn own_row_is_clear<width>(
  sheet: Sheet<width>,
  own: [Window],
  trace: Trace,
  found: [Found],
  page: Int,
) {
  require is_sheet_of(sheet, own, trace, found), 0 <= page < min(trace.page_count(), Int(last_mark))
  require every window in own { not window.is_around(trace, found, page) }
  claim is_blank(row_for(sheet.rows, sheet.row_of, page))

  row = row_for(sheet.rows, sheet.row_of, page)
  prove every vector in 0..width {
    every lane in 0..8 { row[vector][lane] == 0 }
  } by {
    prove every k in 0..64 {
      not has_window(row[vector], 8 * k + lane) and not has_bit(row[vector][lane], k)
    }
  }
}

spec fn ones(bits: Vector) -> Int { ones_past(bits, 0) }

spec fn ones_past(bits: Vector, low: Int) -> Int {
  ones_from(bits[0], low)
    + ones_from(bits[1], low)
    + ones_from(bits[2], low)
    + ones_from(bits[3], low)
    + ones_from(bits[4], low)
    + ones_from(bits[5], low)
    + ones_from(bits[6], low)
    + ones_from(bits[7], low)
}

spec fn ones_from(word: u64, low: Int) -> Int {
  if 0 <= low < 64 { (word >> low).count_ones() } else { 0 }
}

spec fn total_of(sums: [u64; 8]) -> Int {
  sums[0] + sums[1] + sums[2] + sums[3] + sums[4] + sums[5] + sums[6] + sums[7]
}

spec fn common(first: Vector, second: Vector) -> Vector {
  claim every lane in 0..8 { result[lane] == first[lane] & second[lane] }

  [
    first[0] & second[0],
    first[1] & second[1],
    first[2] & second[2],
    first[3] & second[3],
    first[4] & second[4],
    first[5] & second[5],
    first[6] & second[6],
    first[7] & second[7],
  ]
}

spec fn Plane.weight(self, missed: [Vector]) -> Int {
  ones(common(vector_in(missed, @vector), @windows)) << @bit
}

spec fn weight_of_planes(missed: [Vector], planes: [Plane]) -> Int {
  planes.sum(plane => plane.weight(missed))
}

spec fn ones_until(missed: [Vector], end: Int) -> Int {
  if end <= 0 {
    0
  } else {
    ones_until(missed, end - 1) + ones(vector_in(missed, end - 1))
  }
}

spec fn weight_of(missed: [Vector], planes: [Plane]) -> Int {
  ones_until(missed, missed.size) + weight_of_planes(missed, planes)
}

spec fn count_windows(bits: Vector, end: Int) -> Int {
  if end <= 0 {
    0
  } else {
    count_windows(bits, end - 1) + Int(has_window(bits, end - 1))
  }
}

proof fn one_more_bit(word: u64, low: Int) {
  require 0 <= low < 64
  claim ones_from(word, low) == Int(has_bit(word, low)) + ones_from(word, low + 1)
}

proof fn count_by_rows(bits: Vector, low: Int) {
  require 0 <= low <= 64
  claim count_windows(bits, 8 * low) + ones_past(bits, low) == ones(bits)

  if low > 0 {
    count_by_rows(bits, low - 1)
    prove every lane in 0..8 {
      ones_from(bits[lane], low - 1)
        == Int(has_window(bits, 8 * (low - 1) + lane)) + ones_from(bits[lane], low)
    } by {
      one_more_bit(bits[lane], low - 1)
    }
  }
}

proof fn ones_are_windows(bits: Vector) {
  claim ones(bits) == count_windows(bits, vector_bits)

  count_by_rows(bits, 64)
}

// A window's weight beyond the one that all have.
spec fn beyond_one(own: [Window], at: Int) -> Int { Int(own.get(at)?.weight else 1) - 1 }

spec fn low_bits(number: Int, count: Int) -> Int {
  if 0 <= count < 32 { number % (1 << count) } else { number }
}

// What the low bits of that come to, for the missed windows before `end`.
spec fn extra(missed: Vector, own: [Window], bit_count: Int, end: Int) -> Int {
  if end <= 0 { return 0 }
  extra(missed, own, bit_count, end - 1)
    + if has_window(missed, end - 1) { low_bits(beyond_one(own, end - 1), bit_count) } else { 0 }
}

spec fn extra_until(missed: [Vector], own: [Window], end: Int) -> Int {
  if end <= 0 { return 0 }
  extra_until(missed, own, end - 1)
    + extra(vector_in(missed, end - 1), windows_in(own, end - 1), 32, vector_bits)
}

spec fn are_planes(planes: [Plane], own: [Window], vectors: Int) -> Bool {
  every missed: List<Vector> {
    weight_of_planes(missed, planes) == extra_until(missed, own, vectors)
  }
}

spec fn is_plane_of(plane: Vector, own: [Window], bit: Int) -> Bool {
  0 <= bit < 32 and (every window in own { window.weight >= 1 }) and every at in 0..vector_bits {
    has_window(plane, at) == ((beyond_one(own, at) >> bit) % 2 == 1)
  }
}

proof fn add_to_plane(before: Vector, plane: Vector, own: [Window], at: Int, bit: Int) {
  require 0 <= at < min(own.size, vector_bits),
    is_plane_of(before, own[..at], bit),
    own[at].weight >= 1

  spec is_set = (beyond_one(own, at) >> bit) % 2 == 1

  require every lane in 0..8 {
    plane[lane]
      == if lane == at % 8 and is_set { before[lane] | (u64(1) << (at / 8)) } else { before[lane] }
  }

  claim is_plane_of(plane, own[..at + 1], bit)
}

proof fn no_bits_add_nothing(missed: Vector, own: [Window], end: Int) {
  claim extra(missed, own, 0, end) == 0
}

proof fn high_bits_add_nothing(missed: Vector, own: [Window], bit_count: Int, end: Int) {
  require 0 <= bit_count <= 32, every window in own { 0 <= window.weight - 1 < 1 << bit_count }
  claim extra(missed, own, bit_count, end) == extra(missed, own, 32, end)

  if end > 0 { high_bits_add_nothing(missed, own, bit_count, end - 1) }
}

proof fn next_bit(number: Int, bit: Int) {
  require 0 <= number < 1 << 32, 0 <= bit < 32
  claim low_bits(number, bit + 1)
    == low_bits(number, bit) + if (number >> bit) % 2 == 1 { 1 << bit } else { 0 }
}

proof fn plane_adds_its_bit(missed: Vector, plane: Vector, own: [Window], bit: Int, end: Int) {
  require is_plane_of(plane, own, bit), 0 <= end <= vector_bits
  claim extra(missed, own, bit + 1, end)
    == extra(missed, own, bit, end) + (count_windows(common(missed, plane), end) << bit)

  if end > 0 {
    plane_adds_its_bit(missed, plane, own, bit, end - 1)
    next_bit(beyond_one(own, end - 1), bit)
    prove has_window(common(missed, plane), end - 1)
      == (has_window(missed, end - 1) and has_window(plane, end - 1))
  }
}

// One word of the union of the first members' rows.
spec fn union_word<width>(
  rows: [[Vector; width]],
  row_of: [u16],
  class: [u16],
  count: Int,
  vector: Int,
  lane: Int,
) -> u64 {
  if count <= 0 or not (0 <= vector < width and 0 <= lane < 8) { return 0 }
  union_word(rows, row_of, class, count - 1, vector, lane)
    | row_for(rows, row_of, class.get(count - 1) else 0)[vector][lane]
}

spec fn is_union<width>(
  missed: [Vector; width],
  rows: [[Vector; width]],
  row_of: [u16],
  class: [u16],
  count: Int,
) -> Bool {
  every vector in 0..width {
    every lane in 0..8 {
      missed[vector][lane] == union_word(rows, row_of, class, count, vector, lane)
    }
  }
}

spec fn is_weight_for<width>(cost: Int, sheet: Sheet<width>, class: [u16]) -> Bool {
  any missed: [Vector; width] {
    is_union(missed, sheet.rows, sheet.row_of, class, class_size(class))
      and cost == weight_of(missed, sheet.planes)
  }
}

spec fn are_weighed<width>(
  costs: [Int],
  sheet: Sheet<width>,
  page: Int,
  drawn: Classes,
  end: Int,
) -> Bool {
  end <= costs.size and every placement in 0..end {
    is_weight_for(costs[placement], sheet, drawn.class_at(placement, page))
  }
}

proof fn class_from(class: [u16], start: Int, count: Int) {
  require 0 <= start < class_size(class), 0 <= count <= class.size - start
  claim min(class_size(class) - start, count + 1) == class_size(class[start..start + count])
}

proof fn first_marked(members: [u16], lasts: u32) {
  require members.size == 32, every k in 0..32 { has_bit32(lasts, k) == (members[k] >= last_mark) }
  claim (lasts != 0) == (class_size(members) <= 32)
  claim every k in 0..32 {
    has_bit32(lasts ^ (lasts -% 1), k) == (k < class_size(members))
  }

  lowest_pick(lasts)
}

proof fn lowest_pick(bits: u32) {
  claim (bits == 0) == (bits.trailing_zeros() == 32) and bits.trailing_zeros() <= 32
  claim bits == 0 or has_bit32(bits, bits.trailing_zeros())
  claim every k in 0..bits.trailing_zeros() { not has_bit32(bits, k) }
  claim every k in 0..32 {
    has_bit32(bits & (bits -% 1), k) == (has_bit32(bits, k) and k != bits.trailing_zeros())
  }

  claim every k in 0..32 {
    has_bit32(bits ^ (bits -% 1), k) == (k <= bits.trailing_zeros())
  }
}

spec fn word_for(set: [[u16; 32]], page: Int) -> u16 {
  if 0 <= page < 512 * set.size { set[page / 512][page / 16 % 32] } else { 0 }
}

spec fn is_in(set: [[u16; 32]], page: Int) -> Bool {
  page >= 0 and (word_for(set, page) >> (page % 16)) & 1 == 1
}

proof fn pass_blanks<width>(
  missed: [Vector; width],
  rows: [[Vector; width]],
  row_of: [u16],
  class: [u16],
  start: Int,
  end: Int,
) {
  require is_union(missed, rows, row_of, class, start), 0 <= start <= end <= class.size
  require rows.size > 0 and is_blank(rows[0])
  require every at in start..end { (row_of.get(class[at] % last_mark) else 0) == 0 }
  claim is_union(missed, rows, row_of, class, end)

  if start < end { pass_blanks(missed, rows, row_of, class, start, end - 1) }
}

proof fn bit_of_union<width>(
  rows: [[Vector; width]],
  row_of: [u16],
  class: [u16],
  count: Int,
  vector: Int,
  at: Int,
) {
  require 0 <= vector < width, 0 <= at < vector_bits, 0 <= count <= class.size
  claim has_bit(union_word(rows, row_of, class, count, vector, at % 8), at / 8)
    == any i in 0..count { has_window(row_for(rows, row_of, class[i])[vector], at) }

  if count > 0 { bit_of_union(rows, row_of, class, count - 1, vector, at) }
}

// The vector has just the windows that miss.
spec fn are_missed(
  missed: Vector,
  own: [Window],
  trace: Trace,
  found: [Found],
  coloring: [Color],
  page: Int,
) -> Bool {
  every at in 0..vector_bits {
    has_window(missed, at) == (at < own.size and own[at].is_missed(trace, found, coloring, page))
  }
}

proof fn vector_costs_its_windows(
  missed: Vector,
  own: [Window],
  trace: Trace,
  found: [Found],
  coloring: [Color],
  page: Int,
  end: Int,
) {
  require are_missed(missed, own, trace, found, coloring, page), 0 <= end <= vector_bits
  claim count_windows(missed, end) + extra(missed, own, 32, end)
    == windows.cost_of(own[..min(end, own.size)], trace, found, coloring, page)

  if end > 0 {
    vector_costs_its_windows(missed, own, trace, found, coloring, page, end - 1)
  }
}

proof fn row_costs_its_windows(
  missed: [Vector],
  own: [Window],
  trace: Trace,
  found: [Found],
  coloring: [Color],
  page: Int,
  end: Int,
) {
  require 0 <= end <= missed.size
  require every vector, bits in missed {
    are_missed(bits, windows_in(own, vector), trace, found, coloring, page)
  }

  claim ones_until(missed, end) + extra_until(missed, own, end)
    == windows.cost_of(own[..min(end * vector_bits, own.size)], trace, found, coloring, page)

  if end > 0 {
    row_costs_its_windows(missed, own, trace, found, coloring, page, end - 1)
    vector_costs_its_windows(
      missed[end - 1],
      windows_in(own, end - 1),
      trace,
      found,
      coloring,
      page,
      vector_bits,
    )
    ones_are_windows(missed[end - 1])
  }
}

proof fn union_is_missed<width>(
  missed: [Vector; width],
  sheet: Sheet<width>,
  own: [Window],
  trace: Trace,
  found: [Found],
  class: [u16],
  coloring: [Color],
  page: Int,
  vector: Int,
) {
  require is_sheet_of(sheet, own, trace, found), classes.is_class(class, coloring, page)
  require coloring.size == trace.page_count(), 0 <= vector < width
  require is_union(missed, sheet.rows, sheet.row_of, class, class_size(class))
  claim are_missed(missed[vector], windows_in(own, vector), trace, found, coloring, page)

  some_windows = windows_in(own, vector)
  prove every at in 0..vector_bits {
    has_window(missed[vector], at)
      == (at < some_windows.size and some_windows[at].is_missed(trace, found, coloring, page))
  } by {
    bit_of_union(sheet.rows, sheet.row_of, class, class_size(class), vector, at)
  }
}

proof fn class_costs_its_windows<width>(
  sheet: Sheet<width>,
  own: [Window],
  trace: Trace,
  found: [Found],
  class: [u16],
  coloring: [Color],
  page: Int,
) {
  require is_sheet_of(sheet, own, trace, found), classes.is_class(class, coloring, page)
  require coloring.size == trace.page_count(), own.size <= width * vector_bits
  claim every missed: [Vector; width] {
    if is_union(missed, sheet.rows, sheet.row_of, class, class_size(class)) {
      weight_of(missed, sheet.planes) == windows.cost_of(own, trace, found, coloring, page)
    }
  } by {
    prove every vector in 0..width {
      are_missed(missed[vector], windows_in(own, vector), trace, found, coloring, page)
    } by {
      union_is_missed(missed, sheet, own, trace, found, class, coloring, page, vector)
    }

    row_costs_its_windows(missed, own, trace, found, coloring, page, width)
  }
}
