// Finds each page's *windows*, the stretches of a column between two of its steps. The second of
// those misses just if some page in the window has the same color.
import masks
import parallel
import ./traces { Trace }

// Pages are numbered in 15 bits here, and steps in 32.
pub const max_pages = 1 << 15
const max_steps = (1 << 32) - 1

pub fn can_find(trace: Trace) -> Bool {
  trace.page_count() <= max_pages and trace.tracks.all(track => track.size() <= max_steps)
}

// A longer window is kept as a set of pages, and a shorter one is read from its track.
pub const max_short = 96

// A set has a bit for each page, in whole vectors.
pub const vector_bits = 512
pub type Vector = [u64; 8]

pub fn vectors_per_set(page_count: Size) -> Size { page_count.ceil_div(vector_bits) }

// A short window has the `size` steps from `start`. A long one has the set that's at `start`.
pub data Window { start: u32, size: u16, track: u16, weight: u32 }

pub fn Window.is_long(self) -> Bool { @size > max_short }

// How many windows a page has.
pub data Census { short_count: Size = 0, long_count: Size = 0 }

pub fn Census.count(self) -> Size { @short_count + @long_count }

pub fn Census.bytes(self, page_count: Size) -> Size {
  24 * @count() + @long_count * vectors_per_set(page_count) * vector_bits / 8
}

// Returns the census of each page in each track.
pub fn take_census(trace: Trace) -> List<List<Census>> {
  parallel.map(trace.tracks, track => {
    var census = List.filled(trace.page_count(), Census {})
    var starts = List.filled(trace.page_count(), 0)
    for at, page in track.lows {
      size = at - replace(edit starts[page], at + 1)
      is_kept = track.has_weight(at)
      census[page].short_count += Int(is_kept & (size <= max_short))
      census[page].long_count += Int(is_kept & (size > max_short))
    }

    census
  })
}

// The windows that some pages have in one track.
pub type Found {
  windows: List<Window>,  // They're in the order of their pages.
  bounds: List<Size>,     // Where each page's start, and where the last one's end.
  pub readonly sets: List<u64>,
}

pub fn Found.windows_of(self, member: Size) -> [Window] {
  @windows[@bounds[member]..@bounds[member + 1]]
}

// Finds the windows of the pages from `first` on, of which `census` is the census in this track.
pub simd fn find(trace: Trace, track_number: Size, first: u16, census: [Census]) -> Found {
  track = trace.tracks[track_number]
  set_bits = vectors_per_set(trace.page_count()) * vector_bits
  var bounds: List<Size> = [0]
  for own in census { bounds.push(bounds[bounds.size - 1] + own.count()) }

  var windows = List.filled(bounds[census.size], Window { start: 0, size: 0, track: 0, weight: 0 })
  var ends = copy bounds, starts = List.filled(census.size, u32(0))
  var sets = List<u64>(), set_count = 0
  sets.reserve(census.sum(own => own.long_count) * set_bits / 64)

  // The clock ticks at each step of these pages, and each page is stamped with its latest time. So
  // a window has the pages whose stamps are later than its own page's.
  var stamps = [u16(0); 1 << 16], clock = u16(1), at = 0
  loop {
    at = stamp_others(track.lows, at, first, u16(census.size), clock, edit stamps)
    page = track.lows.get(at) else break
    member = Int(page - first)
    start = replace(edit starts[member], u32(at + 1))
    if track.has_weight(at) {
      size = u16(min(at - start, max_short + 1))
      var window = Window { start, size, track: u16(track_number), weight: track.weight_at(at) }
      if window.is_long() {
        window.start = u32(set_count)
        set_count += 1
        add_set(stamps[..set_bits], stamps[page], edit sets)
      }

      windows[ends[member]] = window
      ends[member] += 1
    }

    stamps[page] = clock
    clock = if clock < u16.max_value() {
      clock + 1
    } else {
      rewind(edit stamps[..set_bits], first, census.size)
    }

    at += 1
  }

  Found { windows, bounds, sets }
}

// Stamps the steps from `start` up to the next one of the `count` pages from `first`, and returns
// where that is.
inline fn stamp_others(
  pages: [u16],
  start: Size,
  first: u16,
  count: u16,
  clock: u16,
  edit stamps: [u16; 1 << 16],
) -> Size {
  for at in start..pages.size {
    if pages[at] -% first < count { return at }
    stamps[pages[at]] = clock
  }

  pages.size
}

inline fn add_set(stamps: [u16], since: u16, edit sets: List<u64>) {
  for part in stamps.chunks(vector_bits) {
    whole = part[..vector_bits]
    var vector = [u64(0); 8]
    for word in 0..8 {
      vector[word] = masks.bitmask_x64(k => whole[64 * word + k] > since)
    }

    sets.extend(vector)
  }
}

// Makes the stamps small, but keeps how each compares with those of the `count` pages from `first`.
// Returns a time that's later than all of them.
fn rewind(edit stamps: [u16], first: u16, count: Size) -> u16 {
  marks = stamps[first..first + count].sorted()
  for edit stamp in stamps { stamp = u16(marks.partition_point(mark => mark < stamp)) }
  u16(count + 1)
}
