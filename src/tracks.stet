// Keeps steps in about three bytes each, and hands them out in batches.
import ./recordings { Page }

pub const batch_size = 2048
const heavy_mark = 255

// An access to a page's line in some column, which costs `weight` misses if the line isn't cached.
pub data Step { page: Page, weight: u32 }

pub type Track {
  pub readonly lows: List<u16>,  // The low half of each step's page.
  highs: List<u16>,              // The high halves, or nothing if they're all 0.
  weights: List<u8>,             // Where this has `heavy_mark`, the weight is in `heavy`.
  heavy: List<Heavy>,
  copies: u32 = 1,  // The track stands for this many that are alike.
}
  where weights.size == lows.size and (highs.is_empty() or highs.size == lows.size),
    every i in 1..heavy.size { heavy[i - 1].at < heavy[i].at }

data Heavy { at: Size, weight: u32 }

pub simd fn Track.of(steps: [Step]) -> Track {
  var all_pages = u32(0), all_weights = u32(0), heavy = List<Heavy>()
  for step in steps {
    all_pages |= step.page
    all_weights |= step.weight
  }

  if all_weights >= heavy_mark {
    for at, step in steps {
      if step.weight >= heavy_mark { heavy.push(Heavy { at, weight: step.weight }) }
    }
  }

  Track {
    lows: steps.map(step => u16.wrap(step.page)),
    highs: if all_pages >> 16 == 0 { [] } else { steps.map(step => u16(step.page >> 16)) },
    weights: steps.map(step => u8(min(step.weight, heavy_mark))),
    heavy,
  }
}

pub fn Track.size(self) -> Size { @lows.size }

pub fn Track.has_weight(self, at: Size) -> Bool { @weights[at] > 0 }

pub inline fn Track.weight_at(self, at: Size) -> u32 {
  if @weights[at] < heavy_mark { return u32(@weights[at]) * @copies }
  @heavy_weight(at) * @copies
}

fn Track.heavy_weight(self, at: Size) -> u32 {
  @heavy[@heavy.partition_point(step => step.at < at)].weight
}

// For a track whose pages all fit in 16 bits, passes on the pages and weights of a run of steps at
// a time, and a factor for those weights.
pub inline fn Track.for_each_run(self, visit: fn([u16], [u8], u32)) {
  var start = 0
  for step in @heavy {
    if start < step.at {
      visit(@lows[start..step.at], @weights[start..step.at], @copies)
    }

    visit(@lows[step.at..step.at + 1], [1], step.weight * @copies)
    start = step.at + 1
  }

  visit(@lows[start..], @weights[start..], @copies)
}

// Leaves out the steps of some pages, and any step that then follows another of its own page. The
// track's pages have to fit in 16 bits.
pub fn Track.without(self, is_dropped: [Bool]) -> Track {
  var lows = List.filled(@size(), u16(0)), weights = List.filled(@size(), u8(0))
  var heavy = List<Heavy>(), size = 0, previous = -1
  for at, page in @lows {
    is_kept = (not is_dropped[page]) & (page != previous)
    (lows[size], weights[size]) = (page, @weights[at])
    if @weights[at] == heavy_mark and is_kept {
      heavy.push(Heavy { at: size, weight: @heavy_weight(at) })
    }

    previous += (page - previous) * Int(is_kept)
    size += Int(is_kept)
  }

  Track { lows: lows[..size], highs: [], weights: weights[..size], heavy, copies: @copies }
}

// Keeps only the first of tracks that are alike, and has it stand for the rest.
pub fn merge(take tracks: List<Track>) -> List<Track> {
  var merged = List<Track>()
  for track in take tracks {
    if edit merged.first_where(earlier => earlier.is_like(track)) is some(twin) {
      twin.copies += track.copies
    } else if track.size() > 0 {
      merged.push(track)
    }
  }

  merged
}

fn Track.is_like(self, other: Track) -> Bool {
  @lows == other.lows
    and @highs == other.highs
    and @weights == other.weights
    and @heavy == other.heavy
}

// Some consecutive steps of a track.
pub type Batch {
  pub readonly size: Int where 0 <= it <= batch_size = 0,
  pub readonly pages: [Page; batch_size] = [0; batch_size],
  pub readonly weights: [u32; batch_size] = [0; batch_size],
}

pub fn Batch.new() -> Batch { Batch {} }

// Loads as many steps as fit, from `start` on.
pub simd fn Batch.load(edit self, track: Track, start: Size) {
  size = min(batch_size, track.size() - start)
  @size = size
  for at, low in track.lows[start..start + size] { @pages[at] = low }
  if not track.highs.is_empty() {
    for at, high in track.highs[start..start + size] { @pages[at] |= u32(high) << 16 }
  }

  for at, weight in track.weights[start..start + size] { @weights[at] = weight }
  for step in track.heavy[track.heavy.partition_point(step => step.at < start)..] {
    if step.at >= start + size { break }
    @weights[step.at - start] = step.weight
  }

  if track.copies > 1 {
    for edit weight in @weights[..size] { weight *= track.copies }
  }
}

pub inline fn for_each_batch(tracks: [Track], visit: fn(Batch)) {
  var batch = Batch.new()
  for track in tracks {
    for start in 0..track.size() by batch_size {
      batch.load(track, start)
      visit(batch)
    }
  }
}

// Unpacks the steps, which only claims and tests have a use for.
pub fn steps_of(tracks: [Track]) -> List<Step> {
  var steps = List<Step>()
  for_each_batch(tracks, batch => {
    for at in 0..batch.size {
      steps.push(Step { page: batch.pages[at], weight: batch.weights[at] })
    }
  })

  steps
}
