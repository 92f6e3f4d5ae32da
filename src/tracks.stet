// Keeps steps in about three bytes each, and hands them out in batches.
part proofs/tracks

import ./cache { Color }
import ./questions { Question, color_at }
import ./recordings { Page }

pub const batch_size = 2048
const heavy_mark = 255

// An access to a page's line in some column, which costs `weight` misses if the line isn't cached.
pub data Step { page: Page, weight: u32 }

// Whether it has room for this much more weight. Where it hasn't, steps are left unfolded.
pub inline fn Step.can_take(self, more: u32) -> Bool { Int(@weight) + more <= u32.max_value() }

pub type Track {
  pub readonly lows: List<u16>,  // The low half of each step's page.
  highs: List<u16>,              // The high halves, or nothing if they're all 0.
  weights: List<u8>,             // Where this has `heavy_mark`, the weight is in `heavy`.
  heavy: List<Heavy>,
  copies: u32 = 1,  // The track stands for this many that are alike.
}
  where weights.size == lows.size and (highs.is_empty() or highs.size == lows.size),
    every i in 1..heavy.size { heavy[i - 1].at < heavy[i].at }
  claim lists_heavy(@heavy, @weights, @weights.size)

  // Each step's weight fits in 32 bits, with all of its copies.
  claim heavy_mark * Int(@copies) <= u32.max_value()
  claim every step in @heavy { Int(step.weight) * @copies <= u32.max_value() }

data Heavy { at: Size, weight: u32 }

// It lists just the marked steps before `end`, in order.
spec fn lists_heavy(heavy: [Heavy], weights: [u8], end: Int) -> Bool {
  0 <= end <= weights.size
    and (every step in heavy { step.at < end and weights[step.at] == heavy_mark })
    and (every j in 0..heavy.size {
      every i in 0..j { heavy[i].at < heavy[j].at }
    })
    and (every at in 0..end {
      weights[at] < heavy_mark or any step in heavy { step.at == at }
    })
}

// Claims read a track's steps through these two.
pub spec fn Track.page_of(self, at: Int) -> Int {
  claim result >= 0

  Int(@lows.get(at) else 0) + 65_536 * Int(@highs.get(at) else 0)
}

pub spec fn Track.weight_of(self, at: Int) -> Int {
  opaque

  claim result >= 0

  own_weight(@heavy, @weights, at) * @copies
}

spec fn own_weight(heavy: [Heavy], weights: [u8], at: Int) -> Int {
  opaque

  claim result >= 0

  number = heavy.find_where(step => step.at == at) else return weights.get(at) else 0
  heavy[number].weight
}

// It has only the trace's pages, and each page's first step has no weight.
pub spec fn Track.starts_cold(self, page_count: Int) -> Bool {
  (every at in 0..@lows.size { @page_of(at) < page_count })
    and (every at in 0..@lows.size { @weight_of(at) == 0 or @has_page(@page_of(at), at) })
}

pub spec fn all_start_cold(tracks: [Track], page_count: Int) -> Bool {
  every track in tracks { track.starts_cold(page_count) }
}

// One of the first `end` steps is this page's.
pub spec fn Track.has_page(self, page: Int, end: Int) -> Bool {
  any at in 0..end { @page_of(at) == page }
}

// The weight of the first `end` steps.
pub spec fn Track.weight(self, end: Int) -> Int {
  claim result >= 0

  if end <= 0 { 0 } else { @weight(end - 1) + @weight_of(end - 1) }
}

pub spec fn weight_in(tracks: [Track]) -> Int { tracks.sum(track => track.weight(track.lows.size)) }

// The page that a color has in the cache after `end` steps, or -1 if it has none.
pub spec fn Track.holder(self, coloring: [Color], color: Int, end: Int) -> Int {
  claim result == -1 or (@has_page(result, end) and color_at(coloring, result) == color)

  if end <= 0 { return -1 }
  page = @page_of(end - 1)
  if color_at(coloring, page) == color { page } else { @holder(coloring, color, end - 1) }
}

// After `end` steps, the table has the page of each color that the track has used.
pub spec fn Track.leaves(self, cached: [Page], coloring: [Color], end: Int) -> Bool {
  every color, page in cached {
    @holder(coloring, color, end) == -1 or @holder(coloring, color, end) == page
  }
}

// The page that a step finds where its line should be.
pub spec fn Track.found_at(self, coloring: [Color], at: Int) -> Int {
  @holder(coloring, color_at(coloring, @page_of(at)), at)
}

// What the first `end` steps add to a question's answer.
pub spec fn Track.cost(self, question: Question, end: Int) -> Int {
  claim 0 <= result <= @weight(end)

  if end <= 0 { return 0 }
  is_counted = question.counts(@page_of(end - 1), @found_at(question.coloring, end - 1))
  @cost(question, end - 1) + if is_counted { @weight_of(end - 1) } else { 0 }
}

pub spec fn cost_in(tracks: [Track], question: Question) -> Int {
  tracks.sum(track => track.cost(question, track.lows.size))
}

pub spec fn Track.holds(self, steps: [Step]) -> Bool {
  @lows.size == steps.size
    and (every at, step in steps { @page_of(at) == step.page })
    and (every at, step in steps { @weight_of(at) == step.weight })
}

pub simd fn Track.of(steps: [Step]) -> Track {
  claim result.holds(steps)

  var all_pages = u32(0), all_weights = u32(0), heavy = List<Heavy>()
  for at, step in steps {
    invariant every i in 0..at {
      steps[i].page <= all_pages and steps[i].weight <= all_weights
    }

    all_pages |= step.page
    all_weights |= step.weight
  }

  weights = steps.map(step => u8(min(step.weight, heavy_mark)))
  if all_weights >= heavy_mark {
    for at, step in steps {
      invariant lists_heavy(heavy, weights, at)
      invariant every listed in heavy { listed.weight == steps[listed.at].weight }

      if step.weight >= heavy_mark { heavy.push(Heavy { at, weight: step.weight }) }
    }
  }

  Track {
    lows: steps.map(step => u16.wrap(step.page)),
    highs: if all_pages >> 16 == 0 { [] } else { steps.map(step => u16(step.page >> 16)) },
    weights,
    heavy,
  }
}

pub fn Track.size(self) -> Size { @lows.size }

pub inline fn Track.weight_at(self, at: Size) -> u32 {
  claim result == @weight_of(at)

  if @weights[at] < heavy_mark { return u32(@weights[at]) * @copies }
  @heavy_weight(at) * @copies
}

fn Track.heavy_weight(self, at: Size) -> u32 {
  proved require at < @weights.size and @weights[at] == heavy_mark
  claim result * @copies == @weight_of(at)

  @heavy[@heavy.partition_point(step => step.at < at)].weight
}

// Some consecutive steps of a track whose pages all fit in 16 bits. Each weight is to be multiplied
// by `factor`.
pub data Run { pages: [u16], weights: [u8], factor: u32 }

// A track is read in runs of light steps, with a run for each heavy step between them.
pub fn Track.run_count(self) -> Size { 2 * @heavy.size + 1 }

pub spec fn Track.run_start(self, number: Int) -> Int {
  claim 0 <= result <= @lows.size

  if number <= 0 { return 0 }
  step = @heavy.get((number - 1) / 2) else return @lows.size
  step.at + (number - 1) % 2
}

pub spec fn Track.has_run(self, start: Int, pages: [u16], weights: [u8], factor: Int) -> Bool {
  0 <= start <= @lows.size - pages.size
    and weights.size == pages.size
    and (every at, page in pages { page == @page_of(start + at) })
    and (every at, weight in weights { weight * factor == @weight_of(start + at) })
}

pub inline fn Track.run(self, number: Size) -> Run {
  proved require number < @run_count(), @starts_cold(1 << 16)
  claim @has_run(@run_start(number), result.pages, result.weights, result.factor)
  claim @run_start(number + 1) == @run_start(number) + result.pages.size

  if number % 2 == 1 {
    step = @heavy[number / 2]
    return Run { pages: @lows[step.at..step.at + 1], weights: once, factor: step.weight * @copies }
  }

  start = if number == 0 { 0 } else { @heavy[number / 2 - 1].at + 1 }
  end = @heavy.get(number / 2)?.at else @size()
  Run { pages: @lows[start..end], weights: @weights[start..end], factor: @copies }
}

const once: [u8] = [1]

// A step of some track, for a helper's claims to name.
pub spec data Position { track: Track, at: Int }

// Leaves out the steps of some pages, and any step that then follows another of its own page. The
// track's pages have to fit in 16 bits.
pub fn Track.without(self, is_dropped: [Bool]) -> Track {
  proved require @starts_cold(is_dropped.size), is_dropped.size <= 1 << 16
  claim result.starts_cold(is_dropped.size)
  claim result.weight(result.lows.size) <= @weight(@lows.size)

  var lows = List.filled(@size(), u16(0)), weights = List.filled(@size(), u8(0))
  var heavy = List<Heavy>(), size = 0, previous = -1
  spec var sources = List<Int>()
  for at, page in @lows {
    invariant lows.size == @lows.size and weights.size == @lows.size and size == sources.size <= at

    // `sources` says where each step that's been kept came from.
    invariant is_selection(self, sources, is_dropped, at)
    invariant previous == if size == 0 { -1 } else { @page_of(sources[size - 1]) }
    invariant every i in 0..size {
      lows[i] == @lows[sources[i]] and weights[i] == @weights[sources[i]]
    }

    invariant every step in heavy { step.weight * @copies == @weight_of(sources[step.at]) }

    is_kept = (not is_dropped[page]) & (page != previous)
    (lows[size], weights[size]) = (page, @weights[at])
    if @weights[at] == heavy_mark and is_kept {
      heavy.push(Heavy { at: size, weight: @heavy_weight(at) })
    }

    spec sources = if is_kept { sources + [at] } else { sources }
    previous += (page - previous) * Int(is_kept)
    size += Int(is_kept)
  }

  shorter = Track {
    lows: lows[..size],
    highs: [],
    weights: weights[..size],
    heavy,
    copies: @copies,
  }

  proof selection_is_sound(self, sources, is_dropped, shorter)
  shorter
}

// Keeps only the first of tracks that are alike, and has it stand for as many as it can.
pub fn merge(take tracks: List<Track>) -> List<Track> {
  claim every page_count: Size {
    if all_start_cold(old tracks, page_count) { all_start_cold(result, page_count) }
  }

  claim weight_in(result) == weight_in(old tracks)
  claim every question: Question { cost_in(result, question) == cost_in(old tracks, question) }

  var merged = List<Track>()
  for at, track in take tracks {
    invariant weight_in(merged) == weight_in((old tracks)[..at])

    if merged.find_where(earlier => earlier.is_like(track) and earlier.can_take(track.copies))
        is some(twin) {
      spec before = merged[twin]
      merged[twin].copies += track.copies
      proof add_copies(before, track, merged[twin])
    } else if track.size() > 0 {
      merged.push(track)
    }
  }

  merged
}

fn Track.is_like(self, other: Track) -> Bool {
  @lows == other.lows
    and @highs == other.highs
    and @weights == other.weights
    and @heavy == other.heavy
}

// Whether its weights would still fit with this many more copies.
fn Track.can_take(self, more: u32) -> Bool {
  copies = Int(@copies) + more
  heavy_mark * copies <= u32.max_value()
    and @heavy.all(step => step.weight * copies <= u32.max_value())
}

// Some consecutive steps of a track.
pub type Batch {
  pub readonly size: Int where 0 <= it <= batch_size = 0,
  pub readonly pages: [Page; batch_size] = [0; batch_size],
  pub readonly weights: [u32; batch_size] = [0; batch_size],
}

pub fn Batch.new() -> Batch { Batch {} }

pub spec fn Batch.is_from(self, track: Track, start: Int) -> Bool {
  0 <= start <= track.lows.size - @size
    and (every at in 0..@size { @pages[at] == track.page_of(start + at) })
    and (every at in 0..@size { @weights[at] == track.weight_of(start + at) })
}

// Loads as many steps as fit, from `start` on.
pub simd fn Batch.load(edit self, track: Track, start: Size) {
  claim @size == min(batch_size, track.size() - start)
  claim @is_from(track, start)

  size = min(batch_size, track.size() - start)
  @size = size
  load_pages(track, start, edit @pages[..size])
  load_weights(track, start, edit @weights[..size])
}

inline fn load_pages(track: Track, start: Size, edit pages: [Page]) {
  claim every at, page in pages { page == track.page_of(start + at) }

  for at, low in track.lows[start..start + pages.size] { pages[at] = low }
  if not track.highs.is_empty() {
    for at, high in track.highs[start..start + pages.size] { pages[at] |= u32(high) << 16 }
  }
}

inline fn load_weights(track: Track, start: Size, edit weights: [u32]) {
  claim every at, weight in weights { weight == track.weight_of(start + at) }

  end = start + weights.size
  for at, weight in track.weights[start..end] { weights[at] = weight }
  var number = track.heavy.partition_point(step => step.at < start)
  while number < track.heavy.size and track.heavy[number].at < end {
    invariant every at, weight in weights {
      if track.weights[start + at] < heavy_mark
          or number == track.heavy.size
          or start + at < track.heavy[number].at {
        weight == own_weight(track.heavy, track.weights, start + at)
      }
    }

    weights[track.heavy[number].at - start] = track.heavy[number].weight
    number += 1
  }

  if track.copies != 1 {
    for edit weight in weights { weight *= track.copies }
  }
}
