// Turns up to 512 windows into a *strip*, which has a vector for each page, with a bit for each
// window that the page is in. Window i has bit i / 8 of word i % 8.
import ./traces { Trace }
import ./windows { Found, Vector, Window, vector_bits }

// A strip has whole squares of 64 vectors.
pub fn size_for(page_count: Size) -> Size { page_count.round_up(64) }

// The strip has to be clear. Each page that gets a bit is marked as used, and others may be too.
pub fn fill(
  trace: Trace,
  own: [Window],
  found: [Found],
  edit strip: [Vector],
  edit is_used: [Bool],
) {
  require own.size <= vector_bits, is_used.size == strip.size

  if own.any(window => window.is_long()) {
    spread_sets(own, found, edit strip)
    transpose_squares(edit strip)
    is_used.fill(true)
  }

  for at, window in own {
    if own.get(at + 16) is some(later) and not later.is_long() {
      trace.tracks[later.track].lows.prefetch(later.start)
    }

    if window.is_long() { continue }
    bit = u64(1) << (at / 8)
    for other in trace.tracks[window.track].lows[window.start..window.start + window.size] {
      strip[other][at % 8] |= bit
      is_used[other] = true
    }
  }
}

// Puts word w of window i's set in lane i % 8 of the strip's vector `64 * w + i / 8`.
simd fn spread_sets(own: [Window], found: [Found], edit strip: [Vector]) {
  word_count = strip.size / 64
  set_bytes = windows.set_bytes(strip.size)
  var staged = List.filled(8 * set_bytes / 64, [u64(0); 8])
  for bit in 0..own.size.ceil_div(8) {
    for lane in 0..8 {
      if own.get(8 * (bit + 2) + lane) is some(later) and later.is_long() {
        for at in 0..set_bytes by 64 {
          found[later.track].sets.prefetch(Int(later.start) * set_bytes + at)
        }
      }

      if own.get(8 * bit + lane) is some(window) and window.is_long() {
        set = found[window.track].sets.chunk(window.start, set_bytes)
        for vector in 0..set_bytes / 64 {
          bytes = set[64 * vector..64 * vector + 64]
          edit words = staged[8 * vector + lane]
          for word in 0..8 { words[word] = bytes.load_le64(8 * word) }
        }
      } else {
        for vector in 0..set_bytes / 64 { staged[8 * vector + lane] = [0; 8] }
      }
    }

    for first in 0..word_count by 8 {
      eight = staged[first..first + 8]
      var loaded = [[u64(0); 8]; 8], turned = [[u64(0); 8]; 8]
      for lane in 0..8 {
        for word in 0..8 { loaded[lane][word] = eight[lane][word] }
      }

      for word in 0..8 {
        for lane in 0..8 { turned[word][lane] = loaded[lane][word] }
      }

      for word in 0..8 {
        if first + word < word_count { strip[64 * (first + word) + bit] = turned[word] }
      }
    }
  }
}

// In each lane of each square, swaps bit i of vector j with bit j of vector i.
simd fn transpose_squares(edit strip: [Vector]) {
  for start in 0..strip.size by 64 {
    edit square = strip[start..start + 64]
    for first in 0..8 { swap_among<8>(edit square, first) }
    for first in 0..8 { swap_among<1>(edit square, 8 * first) }
  }
}

// Does three of the six rounds, for the eight vectors from `first` that are `step` apart.
inline fn swap_among<step>(edit square: [Vector], first: Size) {
  require square.size == 64, first + 7 * step < 64

  edit held = square[first..=first + 7 * step]
  (a0, a4) = swap_runs(held[0], held[4 * step], 4 * step)
  (a1, a5) = swap_runs(held[step], held[5 * step], 4 * step)
  (a2, a6) = swap_runs(held[2 * step], held[6 * step], 4 * step)
  (a3, a7) = swap_runs(held[3 * step], held[7 * step], 4 * step)
  (b0, b2) = swap_runs(a0, a2, 2 * step)
  (b1, b3) = swap_runs(a1, a3, 2 * step)
  (b4, b6) = swap_runs(a4, a6, 2 * step)
  (b5, b7) = swap_runs(a5, a7, 2 * step)
  (held[0], held[step]) = swap_runs(b0, b1, step)
  (held[2 * step], held[3 * step]) = swap_runs(b2, b3, step)
  (held[4 * step], held[5 * step]) = swap_runs(b4, b5, step)
  (held[6 * step], held[7 * step]) = swap_runs(b6, b7, step)
}

// Swaps the first vector's odd runs of bits for the second's even ones.
inline fn swap_runs(first: Vector, second: Vector, run: Int) -> (Vector, Vector) {
  require 1 <= run <= 32

  even = u64.max_value() / ((u64(1) << run) + 1)
  var lows = [u64(0); 8], highs = [u64(0); 8]
  for lane in 0..8 {
    lows[lane] = (first[lane] & even) | ((second[lane] <<% run) & ~even)
  }

  for lane in 0..8 {
    highs[lane] = ((first[lane] >> run) & even) | (second[lane] & ~even)
  }

  (lows, highs)
}
