// Finds each page's *windows*, the stretches of a column between two of its steps. The second of
// those misses just if some page in the window has the same color.
import masks
import parallel
import ./traces { Trace }

// Pages are numbered in 15 bits here, and steps in 32.
pub const max_pages = 1 << 15
const max_steps = (1 << 32) - 1

pub fn can_find(trace: Trace) -> Bool {
  trace.page_count() <= max_pages and trace.tracks.all(track => track.size() <= max_steps)
}

// A longer window is kept as a set of pages, and a shorter one is read from its track.
pub const max_short = 96

// A set has a bit for each page, in whole vectors.
pub const vector_bits = 512
pub type Vector = [u64; 8]

pub fn set_bytes(page_count: Size) -> Size { page_count.round_up(vector_bits) / 8 }

// A short window has the `size` steps from `start`. A long one has the set that's at `start`.
pub data Window { start: u32, size: u16, track: u16, weight: u32 }

pub fn Window.is_long(self) -> Bool { @size > max_short }

// A page's windows are kept in this order of *kinds*: heavy and short, heavy and long, light and
// short, and light and long. A light window has a weight of 1. The fifth kind has none, and isn't
// kept.
const kind_count = 5
const weightless = 4

inline fn kind_of(weight: u32, size: Int) -> Int {
  is_kept = Int(weight > 0)
  is_kept * (2 * Int(weight == 1) + Int(size > max_short)) + (1 - is_kept) * weightless
}

// How many windows of each kind a page has.
pub type Census { counts: [u32; kind_count] = [0; kind_count] }

pub fn Census.count(self) -> Size { @counts[..weightless].sum(count => Int(count)) }

pub fn Census.long_count(self) -> Size { Int(@counts[1]) + @counts[3] }

// Returns the census of each page in each track.
pub fn take_census(trace: Trace) -> List<List<Census>> {
  parallel.map(trace.tracks, track => {
    var census = List.filled(trace.page_count(), Census {})
    var starts = List.filled(trace.page_count(), 0)
    for at, page in track.lows {
      size = at - replace(edit starts[page], at + 1)
      census[page].counts[kind_of(track.weight_at(at), size)] += 1
    }

    census
  })
}

// The windows that a group of pages has in one track.
pub type Found {
  windows: List<Window>,  // They're in the order of their pages, and then of their kinds.
  bounds: List<Size>,     // Where each page's of each kind start.
  pub readonly sets: List<u8>,
}

// Returns one page's windows from all the tracks: the heavy ones with about the heaviest first,
// then the short and the long.
pub fn gather(found: [Found], member: Size) -> List<Window> {
  first = member * kind_count
  var all = List<Window>()
  all.reserve(found.sum(own => own.bounds[first + weightless] - own.bounds[first]))
  for (from, to) in [(0, 2), (2, 3), (3, 4)] {
    for own in found {
      all.extend(own.windows[own.bounds[first + from]..own.bounds[first + to]])
    }

    if from == 0 { all.sort_by_int(window => -window.weight.bit_width()) }
  }

  all
}

// Finds the windows of the pages from `first` on, of which `census` is the census in this track.
pub fn find(trace: Trace, track_number: Size, first: u16, census: [Census]) -> Found {
  var bounds = List<Size>(), total = 0
  for own in census {
    for kind, count in own.counts {
      bounds.push(total)
      if kind != weightless { total += count }
    }
  }

  // The weightless windows all go to one spare place at the end.
  var windows = List.filled(total + 1, Window { start: 0, size: 0, track: 0, weight: 0 })
  var ends = copy bounds
  for member in 0..census.size { ends[member * kind_count + weightless] = total }

  // Each page's latest step, counted from 1 among `positions`.
  track = trace.tracks[track_number]
  positions = positions_of(track.lows, first, u16(census.size))
  var latest = List.filled(census.size, 0)
  var roles = List.filled(positions.size, u8(0))
  var set_count = 0
  for number in 1..positions.size {
    at = Int(positions[number])
    member = Int(track.lows[at] - first)
    previous = replace(edit latest[member], number)
    start = Int(positions[previous]) + 1
    (weight, size) = (track.weight_at(at), min(at - start, max_short + 1))
    is_long = Int((weight > 0) & (size > max_short))
    edit end = ends[member * kind_count + kind_of(weight, size)]
    windows[end] = Window {
      start: u32(start + (set_count - start) * is_long),
      size: u16.wrap(size),
      track: u16(track_number),
      weight,
    }

    end += Int(weight > 0)
    set_count += is_long
    roles[previous] |= opens * u8(is_long)
    roles[number] = closes * u8(is_long)
  }

  var stops = List.filled(2 * set_count + 1, Stop { at: 0, is_closing: false }), stop_count = 0
  for number, role in roles {
    stops[stop_count] = Stop { at: positions[number], is_closing: role & closes != 0 }
    stop_count += Int(role != 0)
  }

  sets =
    make_sets(track.lows, stops[..stop_count], set_count, trace.page_count(), first, census.size)
  Found { windows, bounds, sets }
}

// What a step does to long windows.
const opens: u8 = 1
const closes: u8 = 2

// A step that opens or closes a long window.
data Stop { at: u32, is_closing: Bool }

// Returns a 0, and then where the steps of the `count` pages from `first` are.
fn positions_of(pages: [u16], first: u16, count: u16) -> List<u32> {
  var marks = List.filled(pages.size / 64, u64(0))
  total = mark_group(pages[..64 * marks.size], first, count, edit marks)
  var positions = list_marks(marks, total)
  for at in 64 * marks.size..pages.size {
    if pages[at] -% first < count { positions.push(u32(at)) }
  }

  positions
}

// Returns a 0, and then where each of the `total` set bits is.
simd fn list_marks(marks: [u64], total: Size) -> List<u32> {
  var positions = List.filled(1 + total + 4, u32(0)), size = 1
  for word, bits in marks {
    var left = bits, at = size
    size += bits.count_ones()

    // Taking four at a time, and ignoring any too many, mostly saves an unpredictable branch.
    loop {
      edit four = positions[at..at + 4]
      for k in 0..4 {
        four[k] = u32.wrap(64 * word + left.trailing_zeros())
        left &= left -% 1
      }

      at += 4
      if left == 0 { break }
    }
  }

  positions.truncate(size)
  positions
}

// Sets a bit for each step of the `count` pages from `first`, and returns how many there are.
simd fn mark_group(pages: [u16], first: u16, count: u16, edit marks: [u64]) -> Size {
  require pages.size == 64 * marks.size

  var total = 0
  for word in 0..marks.size {
    marks[word] = masks.bitmask_x64(k => pages[64 * word + k] -% first < count)
    total += marks[word].count_ones()
  }

  total
}

// A clock ticks at each stop, and each page is stamped with its latest time. So a long window has
// the pages whose stamps are later than its own page's.
fn make_sets(
  pages: [u16],
  stops: [Stop],
  set_count: Size,
  page_count: Size,
  first: u16,
  count: Size,
) -> List<u8> {
  var sets = List<u8>(), made = 0
  if set_count == 0 { return sets }

  set_bits = 8 * set_bytes(page_count)
  sets.reserve(set_count.round_up(sets_per_growth) * set_bits / 8)
  var stamps = [u16(0); 1 << 16], clock = u16(1), start = 0
  for stop in stops {
    stamp(pages[start..stop.at], clock, edit stamps)
    page = pages[stop.at]
    if stop.is_closing {
      put_set(stamps[..set_bits], stamps[page], made, edit sets)
      made += 1
    }

    stamps[page] = clock
    clock = if clock < u16.max_value() {
      clock + 1
    } else {
      rewind(edit stamps[..set_bits], first, count)
    }

    start = Int(stop.at) + 1
  }

  sets
}

// Stamping a page twice does no harm, so the last eight may overlap the ones before.
inline fn stamp(pages: [u16], clock: u16, edit stamps: [u16; 1 << 16]) {
  if pages.size < 8 {
    for page in pages { stamps[page] = clock }
    return
  }

  for at in 0..pages.size - 8 by 8 {
    for k in 0..8 { stamps[pages[at + k]] = clock }
  }

  for k in 0..8 { stamps[pages[pages.size - 8 + k]] = clock }
}

// The list grows a little at a time, so that its zeros are still cached when they're replaced.
inline fn put_set(stamps: [u16], since: u16, number: Size, edit sets: List<u8>) {
  size = stamps.size / 8
  if sets.size == number * size { sets.grow_by(sets_per_growth * size, 0) }
  mark_later(stamps, since, edit sets.chunk(number, size))
}

simd fn mark_later(stamps: [u16], since: u16, edit set: [u8]) {
  require stamps.size == 8 * set.size

  for at in 0..set.size / 4 {
    set.store_le32(4 * at, masks.bitmask_x32(k => stamps[32 * at + k] > since))
  }
}

const sets_per_growth = 16

// Makes the stamps small, but keeps how each compares with those of the `count` pages from `first`.
// Returns a time that's later than all of them.
fn rewind(edit stamps: [u16], first: u16, count: Size) -> u16 {
  marks = stamps[first..first + count].sorted()
  for edit stamp in stamps { stamp = u16(marks.partition_point(mark => mark < stamp)) }
  u16(count + 1)
}
