// Turns up to 512 windows into a *strip*, which has a vector for each page, with a bit for each
// window that the page is in. Window i has bit i / 8 of word i % 8.
part proofs/strips

import ./traces { Trace }
import ./windows { Found, Vector, Window, vector_bits }

// A strip has whole squares of 64 vectors.
pub fn size_for(page_count: Size) -> Size { page_count.round_up(64) }

pub spec fn has_window(bits: Vector, window: Int) -> Bool {
  0 <= window < vector_bits and has_bit(bits[window % 8], window / 8)
}

// Each page's vector has just the windows that the page is in.
pub spec fn is_strip_of(strip: [Vector], own: [Window], trace: Trace, found: [Found]) -> Bool {
  trace.page_count() <= strip.size and every page in 0..trace.page_count() {
    every at in 0..vector_bits {
      has_window(strip[page], at) == (at < own.size and own[at].is_around(trace, found, page))
    }
  }
}

pub spec fn is_clear(bits: Vector) -> Bool {
  every word in bits { word == 0 }
}

// Each page that gets a bit is marked as used, and others may be too.
pub fn fill(
  trace: Trace,
  own: [Window],
  found: [Found],
  edit strip: [Vector],
  edit is_used: [Bool],
) {
  require own.size <= vector_bits, is_used.size == strip.size
  proved require strip.size == size_for(trace.page_count()), found.size == trace.tracks.size
  proved require every bits in strip { is_clear(bits) }
  claim is_strip_of(strip, own, trace, found)
  claim every page, used in is_used { used or (is_clear(strip[page]) and not (old is_used)[page]) }

  if own.any(window => window.is_long()) {
    spread_sets(own, found, edit strip)
    spec spread = strip
    transpose_squares(edit strip)
    proof has_long_windows(spread, strip, own, trace, found)
    is_used.fill(true)
  }

  for at, window in own {
    if own.get(at + 16) is some(later) and not later.is_long() {
      trace.tracks[later.track].lows.prefetch(later.start)
    }

    if window.is_long() { continue }
    bit = u64(1) << (at / 8)
    for done, other in trace.tracks[window.track].lows[window.start..window.start + window.size] {
      invariant has_windows(strip, own, trace, found, at, done)

      strip[other][at % 8] |= bit
      is_used[other] = true
    }
  }
}

// Puts word w of window i's set in lane i % 8 of the strip's vector `64 * w + i / 8`.
simd fn spread_sets(own: [Window], found: [Found], edit strip: [Vector]) {
  proved require own.size <= vector_bits,
    strip.size % 64 == 0,
    every bits in strip { is_clear(bits) }
  claim is_spread(strip, own, found, 64, 0)

  word_count = strip.size / 64
  set_bytes = windows.set_bytes(strip.size)
  var staged = List.filled(8 * set_bytes / 64, [u64(0); 8])
  for bit in 0..own.size.ceil_div(8) {
    stage(own, found, bit, set_bytes, edit staged)
    var first = 0
    while first < word_count {
      invariant first >= 0 and first % 8 == 0 and is_spread(strip, own, found, bit, first)

      turned = turn(staged[first..first + 8])
      for word in 0..8 {
        invariant is_spread(strip, own, found, bit, first + word)

        if first + word < word_count { strip[64 * (first + word) + bit] = turned[word] }
      }

      first += 8
    }
  }
}

// Copies the sets of eight windows, a vector of each in turn.
inline fn stage(own: [Window], found: [Found], bit: Size, set_bytes: Size, edit staged: [Vector]) {
  proved require set_bytes % 64 == 0, staged.size == set_bytes / 8
  claim are_staged(staged, own, found, bit, 8, 0)

  for lane in 0..8 {
    invariant are_staged(staged, own, found, bit, lane, 0)

    if own.get(8 * (bit + 2) + lane) is some(later) and later.is_long() {
      for at in 0..set_bytes by 64 {
        found[later.track].sets.prefetch(Int(later.start) * set_bytes + at)
      }
    }

    if own.get(8 * bit + lane) is some(window) and window.is_long() {
      set = found[window.track].sets.chunk(window.start, set_bytes)
      for vector in 0..set_bytes / 64 {
        invariant are_staged(staged, own, found, bit, lane, vector)

        bytes = set[64 * vector..64 * vector + 64]
        edit words = staged[8 * vector + lane]
        for word in 0..8 { words[word] = bytes.load_le64(8 * word) }
        prove every word in 0..8 {
          words[word] == set_word(own, found, set_bytes, 8 * bit + lane, 8 * vector + word)
        } by {
          unfold set_word(own, found, set_bytes, 8 * bit + lane, 8 * vector + word)
        }
      }
    } else {
      for vector in 0..set_bytes / 64 { staged[8 * vector + lane] = [0; 8] }
    }
  }
}

inline fn turn(eight: [Vector]) -> [Vector; 8] {
  require eight.size == 8
  claim every word in 0..8 {
    every lane in 0..8 { result[word][lane] == eight[lane][word] }
  }

  var loaded = [[u64(0); 8]; 8], turned = [[u64(0); 8]; 8]
  for lane in 0..8 {
    for word in 0..8 { loaded[lane][word] = eight[lane][word] }
  }

  for word in 0..8 {
    for lane in 0..8 { turned[word][lane] = loaded[lane][word] }
  }

  turned
}

// In each lane of each square, swaps bit i of vector j with bit j of vector i.
simd fn transpose_squares(edit strip: [Vector]) {
  proved require strip.size % 64 == 0
  claim every at in 0..strip.size { is_transposed(old strip, strip, at) }

  for number in 0..strip.size / 64 {
    invariant every at in 64 * number..strip.size { strip[at] == (old strip)[at] }

    edit square = strip[64 * number..64 * number + 64]
    spec whole = square
    for first in 0..8 {
      invariant every row in 0..64 {
        if row % 8 < first { is_swapped(whole, square, 8, row) } else { square[row] == whole[row] }
      }

      swap_among<8>(edit square, first)
    }

    spec halfway = square
    for first in 0..8 {
      invariant every row in 0..64 {
        if row / 8 < first {
          is_swapped(halfway, square, 1, row)
        } else {
          square[row] == halfway[row]
        }
      }

      swap_among<1>(edit square, 8 * first)
    }

    proof two_swaps_transpose(whole, halfway, square)
  }
}

// Does three of the six rounds, for the eight vectors from `first` that are `step` apart.
inline fn swap_among<step>(edit square: [Vector], first: Size) {
  require square.size == 64, first + 7 * step < 64
  proved require (step == 8 and first < 8) or (step == 1 and first % 8 == 0)
  claim every row in 0..64 {
    if row - row / step % 8 * step == first {
      is_swapped(old square, square, step, row)
    } else {
      square[row] == (old square)[row]
    }
  }

  edit held = square[first..=first + 7 * step]
  (a0, a4) = swap_runs(held[0], held[4 * step], 4 * step)
  (a1, a5) = swap_runs(held[step], held[5 * step], 4 * step)
  (a2, a6) = swap_runs(held[2 * step], held[6 * step], 4 * step)
  (a3, a7) = swap_runs(held[3 * step], held[7 * step], 4 * step)
  (b0, b2) = swap_runs(a0, a2, 2 * step)
  (b1, b3) = swap_runs(a1, a3, 2 * step)
  (b4, b6) = swap_runs(a4, a6, 2 * step)
  (b5, b7) = swap_runs(a5, a7, 2 * step)
  (held[0], held[step]) = swap_runs(b0, b1, step)
  (held[2 * step], held[3 * step]) = swap_runs(b2, b3, step)
  (held[4 * step], held[5 * step]) = swap_runs(b4, b5, step)
  (held[6 * step], held[7 * step]) = swap_runs(b6, b7, step)
  prove every i in 0..8 {
    every lane in 0..8 {
      square[first + i * step][lane] == swapped_word(old square, first, step, i, lane)
    }
  }

  prove every row in 0..64 {
    row - row / step % 8 * step != first or is_swapped(old square, square, step, row)
  } by {
    if row - row / step % 8 * step == first { row_is_swapped(old square, square, first, step, row) }
  }
}

// Swaps the first vector's odd runs of bits for the second's even ones.
inline fn swap_runs(first: Vector, second: Vector, run: Int) -> (Vector, Vector) {
  require 1 <= run <= 32
  claim every lane in 0..8 { result.0[lane] == low_runs(first[lane], second[lane], run) }
  claim every lane in 0..8 { result.1[lane] == high_runs(first[lane], second[lane], run) }

  even = u64.max_value() / ((u64(1) << run) + 1)
  var lows = [u64(0); 8], highs = [u64(0); 8]
  for lane in 0..8 {
    lows[lane] = (first[lane] & even) | ((second[lane] <<% run) & ~even)
  }

  for lane in 0..8 {
    highs[lane] = ((first[lane] >> run) & even) | (second[lane] & ~even)
  }

  (lows, highs)
}
