// Why `positions_of` lists just a group's steps.
part of windows

spec fn in_group(pages: [u16], first: Int, count: Int) -> [Bool] {
  opaque

  claim result.size == pages.size
    and every at, page in pages { result[at] == (first <= page < first + count) }

  pages.map(page => first <= page < first + count)
}

// Where the steps after one of the positions start.
spec fn after(positions: [u32], number: Int) -> Int {
  if 1 <= number < positions.size { positions[number] + 1 } else { 0 }
}

spec fn are_clear(flags: [Bool], start: Int, end: Int) -> Bool {
  0 <= start <= end <= flags.size and every at in start..end { not flags[at] }
}

// After a 0, they're just the flagged places below `end`, in order.
spec fn are_positions(positions: [u32], flags: [Bool], end: Int) -> Bool {
  positions.first() == 0
    and are_clear(flags, after(positions, positions.size - 1), end)
    and every number in 1..positions.size {
      positions[number] < end
        and flags[positions[number]]
        and are_clear(flags, after(positions, number - 1), positions[number])
    }
}

// The word's bits that aren't `left` are listed, and the rest will fill the list up to `size`.
spec fn is_listing(
  positions: [u32],
  at: Int,
  size: Int,
  left: u64,
  flags: [Bool],
  word: Int,
) -> Bool {
  listed = size - left.count_ones()
  1 <= listed <= at <= positions.size
    and word >= 0
    and 64 * word + 64 <= min(flags.size, max_steps)
    and (left == 0 or listed == at)
    and are_positions(positions[..listed], flags, 64 * word + left.trailing_zeros())
    and every k in left.trailing_zeros()..64 { has_bit(left, k) == flags[64 * word + k] }
}

proof fn pass_clear(positions: [u32], flags: [Bool], start: Int, end: Int) {
  require are_positions(positions, flags, start), are_clear(flags, start, end)
  claim are_positions(positions, flags, end)
}

proof fn start_word(positions: [u32], at: Int, bits: u64, flags: [Bool], word: Int) {
  require 1 <= at <= positions.size, word >= 0, 64 * word + 64 <= min(flags.size, max_steps)
  require are_positions(positions[..at], flags, 64 * word)
  require every k in 0..64 { has_bit(bits, k) == flags[64 * word + k] }
  claim is_listing(positions, at, at + bits.count_ones(), bits, flags, word)
}

proof fn list_one(
  before: [u32],
  positions: [u32],
  at: Int,
  size: Int,
  left: u64,
  flags: [Bool],
  word: Int,
) {
  require is_listing(before, at, size, left, flags, word), at < before.size

  spec place = 64 * word + left.trailing_zeros()

  require positions == before.with_item_at(at, u32(place % (1 << 32)))

  claim is_listing(positions, at + 1, size, left & (left -% 1), flags, word)

  rest = left & (left -% 1)
  lowest_bits.take_one(left)
  lowest_bits.take_one(rest)
  if left != 0 {
    prove positions[..at + 1] == before[..at] + [u32(place)]

    pass_clear(positions[..at + 1], flags, place + 1, 64 * word + rest.trailing_zeros())
  }
}
