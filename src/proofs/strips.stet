part of strips

// The strip has all the long windows, the short ones before `at`, and some steps of that one.
spec fn has_windows(
  strip: [Vector],
  own: [Window],
  trace: Trace,
  found: [Found],
  at: Int,
  steps: Int,
) -> Bool {
  trace.page_count() <= strip.size and every page in 0..trace.page_count() {
    every i in 0..vector_bits {
      has_window(strip[page], i)
        == (i < own.size
          and if i < at or own[i].is_long() {
            own[i].is_around(trace, found, page)
          } else {
            i == at
              and own[i].track < trace.tracks.size
              and any step in own[i].start..own[i].start + steps {
                trace.tracks[own[i].track].lows.get(step) is some(other) and other == page
              }
          })
    }
  }
}

// One word of a long window's set, or else 0.
spec fn set_word(own: [Window], found: [Found], set_bytes: Int, at: Int, word: Int) -> u64 {
  opaque

  claim (0 <= at < own.size and own[at].is_long()) or result == 0

  if not (0 <= at < own.size and own[at].is_long() and own[at].track < found.size) { return 0 }
  word_at(found[own[at].track].sets, own[at].start * set_bytes + 8 * word)
}

spec fn word_at(sets: [u8], at: Int) -> u64 {
  u64(sets.get(at) else 0)
    | (u64(sets.get(at + 1) else 0) << 8)
    | (u64(sets.get(at + 2) else 0) << 16)
    | (u64(sets.get(at + 3) else 0) << 24)
    | (u64(sets.get(at + 4) else 0) << 32)
    | (u64(sets.get(at + 5) else 0) << 40)
    | (u64(sets.get(at + 6) else 0) << 48)
    | (u64(sets.get(at + 7) else 0) << 56)
}

// The lanes below this one are staged, and so are its first vectors.
spec fn are_staged(
  staged: [Vector],
  own: [Window],
  found: [Found],
  bit: Int,
  lane: Int,
  vectors: Int,
) -> Bool {
  every at, words in staged {
    if at % 8 < lane or (at % 8 == lane and at / 8 < vectors) {
      every word in 0..8 {
        words[word] == set_word(own, found, 8 * staged.size, 8 * bit + at % 8, at / 8 * 8 + word)
      }
    }
  }
}

// The vectors for the bits below this one are filled in, and so are its first words.
spec fn is_spread(strip: [Vector], own: [Window], found: [Found], bit: Int, words: Int) -> Bool {
  every at, bits in strip {
    every lane in 0..8 {
      bits[lane]
        == if at % 64 < bit or (at % 64 == bit and at / 64 < words) {
          set_word(own, found, windows.set_size(strip.size), 8 * (at % 64) + lane, at / 64)
        } else {
          0
        }
    }
  }
}

spec fn is_transposed(before: [Vector], after: [Vector], at: Int) -> Bool {
  at >= 0 and at / 64 * 64 + 64 <= min(before.size, after.size) and every lane in 0..8 {
    every bit in 0..64 {
      has_bit(after[at][lane], bit) == has_bit(before[at / 64 * 64 + bit][lane], at % 64)
    }
  }
}

proof fn has_long_windows(
  spread: [Vector],
  strip: [Vector],
  own: [Window],
  trace: Trace,
  found: [Found],
) {
  require strip.size == spread.size,
    strip.size == (trace.page_count() + 63) / 64 * 64,
    found.size == trace.tracks.size
  require is_spread(spread, own, found, 64, 0),
    every at in 0..strip.size { is_transposed(spread, strip, at) }
  claim has_windows(strip, own, trace, found, 0, 0)

  size = windows.set_size(trace.page_count())
  prove every page in 0..trace.page_count() {
    every i in 0..vector_bits {
      has_window(strip[page], i)
        == (i < own.size and own[i].is_long() and own[i].is_around(trace, found, page))
    }
  } by {
    prove spread[page / 64 * 64 + i / 8][i % 8] == set_word(own, found, size, i, page / 64)
  }
}

// A row's number and each bit's have traded their three bits that are worth `step` and up.
spec fn is_swapped(before: [Vector], after: [Vector], step: Int, row: Int) -> Bool {
  before.size == 64 and after.size == 64 and 0 <= row < 64 and every lane in 0..8 {
    every bit in 0..64 {
      has_bit(after[row][lane], bit)
        == if step == 8 {
          has_bit(before[bit / 8 * 8 + row % 8][lane], row / 8 * 8 + bit % 8)
        } else {
          has_bit(before[row / 8 * 8 + bit % 8][lane], bit / 8 * 8 + row % 8)
        }
    }
  }
}

proof fn two_swaps_transpose(whole: [Vector], halfway: [Vector], square: [Vector]) {
  require every row in 0..64 { is_swapped(whole, halfway, 8, row) }
  require every row in 0..64 { is_swapped(halfway, square, 1, row) }
  claim whole.size == 64 and square.size == 64
  claim every row in 0..64 {
    every lane in 0..8 {
      every bit in 0..64 {
        has_bit(square[row][lane], bit) == has_bit(whole[bit][lane], row)
      }
    }
  }
}

spec fn even_runs(run: Int) -> u64 { u64.max_value() / ((u64(1) << run.clamp(1, 32)) + 1) }

spec fn low_runs(first: u64, second: u64, run: Int) -> u64 {
  opaque

  (first & even_runs(run)) | ((second <<% run.clamp(1, 32)) & ~even_runs(run))
}

spec fn high_runs(first: u64, second: u64, run: Int) -> u64 {
  opaque

  ((first >> run.clamp(1, 32)) & even_runs(run)) | (second & ~even_runs(run))
}

spec fn runs(first: u64, second: u64, run: Int, is_high: Bool) -> u64 {
  if is_high { high_runs(first, second, run) } else { low_runs(first, second, run) }
}

proof fn bit_of_runs(first: u64, second: u64, run: Int, is_high: Bool, bit: Int) {
  require run == 1 or run == 2 or run == 4 or run == 8 or run == 16 or run == 32, 0 <= bit < 64
  claim has_bit(runs(first, second, run, is_high), bit)
    == if bit & run == 0 {
      has_bit(first, bit + if is_high { run } else { 0 })
    } else {
      has_bit(second, bit - if is_high { 0 } else { run })
    }

  even = even_runs(run)
  prove has_bit(even, bit) == (bit & run == 0) by { cases run }
}

spec fn word_in(square: [Vector], row: Int, lane: Int) -> u64 {
  if 0 <= row < square.size and 0 <= lane < 8 { square[row][lane] } else { 0 }
}

// What one lane of the eight's vector `i` has after one, two and three rounds.
spec fn first_round(square: [Vector], first: Int, step: Int, i: Int, lane: Int) -> u64 {
  runs(
    word_in(square, first + i % 4 * step, lane),
    word_in(square, first + (i % 4 + 4) * step, lane),
    4 * step,
    i >= 4,
  )
}

spec fn second_round(square: [Vector], first: Int, step: Int, i: Int, lane: Int) -> u64 {
  low = i / 4 * 4 + i % 2
  runs(
    first_round(square, first, step, low, lane),
    first_round(square, first, step, low + 2, lane),
    2 * step,
    i % 4 >= 2,
  )
}

spec fn swapped_word(square: [Vector], first: Int, step: Int, i: Int, lane: Int) -> u64 {
  low = i / 2 * 2
  runs(
    second_round(square, first, step, low, lane),
    second_round(square, first, step, low + 1, lane),
    step,
    i % 2 == 1,
  )
}

// A bit's number is made of `j` steps, and a rest that no round changes.
spec fn is_rest(rest: Int, step: Int) -> Bool {
  (step == 8 and 0 <= rest < 8) or (step == 1 and 0 <= rest < 64 and rest % 8 == 0)
}

proof fn bit_of_round(
  first: u64,
  second: u64,
  step: Int,
  round: Int,
  is_high: Bool,
  j: Int,
  rest: Int,
) {
  require is_rest(rest, step), round == 1 or round == 2 or round == 4, 0 <= j < 8
  claim has_bit(runs(first, second, round * step, is_high), rest + j * step)
    == if j / round % 2 == 0 {
      has_bit(first, rest + (j + if is_high { round } else { 0 }) * step)
    } else {
      has_bit(second, rest + (j - if is_high { 0 } else { round }) * step)
    }

  prove ((rest + j * step) & (round * step) == 0) == (j / round % 2 == 0) by { cases step, round }

  bit_of_runs(first, second, round * step, is_high, rest + j * step)
}

proof fn after_first_round(
  square: [Vector],
  first: Int,
  step: Int,
  i: Int,
  lane: Int,
  j: Int,
  rest: Int,
) {
  require is_rest(rest, step), 0 <= i < 8, 0 <= j < 8
  claim has_bit(first_round(square, first, step, i, lane), rest + j * step) == has_bit(
    word_in(square, first + (j / 4 * 4 + i % 4) * step, lane),
    rest + (i / 4 * 4 + j % 4) * step,
  )

  bit_of_round(
    word_in(square, first + i % 4 * step, lane),
    word_in(square, first + (i % 4 + 4) * step, lane),
    step,
    4,
    i >= 4,
    j,
    rest,
  )
}

proof fn after_second_round(
  square: [Vector],
  first: Int,
  step: Int,
  i: Int,
  lane: Int,
  j: Int,
  rest: Int,
) {
  require is_rest(rest, step), 0 <= i < 8, 0 <= j < 8
  claim has_bit(second_round(square, first, step, i, lane), rest + j * step) == has_bit(
    word_in(square, first + (j / 2 * 2 + i % 2) * step, lane),
    rest + (i / 2 * 2 + j % 2) * step,
  )

  low = i / 4 * 4 + i % 2
  bit_of_round(
    first_round(square, first, step, low, lane),
    first_round(square, first, step, low + 2, lane),
    step,
    2,
    i % 4 >= 2,
    j,
    rest,
  )
  after_first_round(
    square,
    first,
    step,
    low + j / 2 % 2 * 2,
    lane,
    j / 4 * 4 + i / 2 % 2 * 2 + j % 2,
    rest,
  )
}

proof fn bit_of_swapped(
  square: [Vector],
  first: Int,
  step: Int,
  i: Int,
  lane: Int,
  j: Int,
  rest: Int,
) {
  require is_rest(rest, step), 0 <= i < 8, 0 <= j < 8
  claim has_bit(swapped_word(square, first, step, i, lane), rest + j * step)
    == has_bit(word_in(square, first + j * step, lane), rest + i * step)

  low = i / 2 * 2
  bit_of_round(
    second_round(square, first, step, low, lane),
    second_round(square, first, step, low + 1, lane),
    step,
    1,
    i % 2 == 1,
    j,
    rest,
  )
  after_second_round(square, first, step, low + j % 2, lane, j / 2 * 2 + i % 2, rest)
}

proof fn row_is_swapped(before: [Vector], after: [Vector], first: Int, step: Int, row: Int) {
  require step == 1 or step == 8, before.size == 64, after.size == 64, 0 <= row < 64

  spec i = row / step % 8

  require row == first + i * step
  require every lane in 0..8 {
    after[row][lane] == swapped_word(before, first, step, i, lane)
  }

  claim is_swapped(before, after, step, row)

  prove every lane in 0..8 {
    every bit in 0..64 {
      has_bit(after[row][lane], bit) == has_bit(
        word_in(before, first + bit / step % 8 * step, lane),
        bit + (i - bit / step % 8) * step,
      )
    }
  } by {
    bit_of_swapped(before, first, step, i, lane, bit / step % 8, bit - bit / step % 8 * step)
  }
}
