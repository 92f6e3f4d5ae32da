// Finds each page's *windows*, the stretches of a column between two of its steps. The second of
// those misses just if some page in the window has the same color.
part proofs/positions, proofs/sets, proofs/windows

import masks
import parallel
import ./cache { Color }
import ./lowest_bits
import ./questions { Question, color_at }
import ./traces { Trace }
import ./tracks { Track }

// Pages are numbered in 15 bits here, tracks in 16, and steps in 32.
pub const max_pages = 1 << 15
const max_steps = (1 << 32) - 1

pub fn can_find(trace: Trace) -> Bool {
  trace.page_count() <= max_pages
    and trace.tracks.size <= 1 << 16
    and trace.tracks.all(track => track.size() <= max_steps)
}

// A longer window is kept as a set of pages, and a shorter one is read from its track.
pub const max_short = 96

// A set has a bit for each page, in whole vectors.
pub const vector_bits = 512
pub type Vector = [u64; 8]

pub fn set_bytes(page_count: Size) -> Size {
  claim result == set_size(page_count)

  page_count.round_up(vector_bits) / 8
}

// A short window has the `size` steps from `start`. A long one has the set that's at `start`.
pub data Window { start: u32, size: u16, track: u16, weight: u32 }

pub fn Window.is_long(self) -> Bool { @size > max_short }

// Whether the set that's at this byte has a page.
pub spec fn set_has(sets: [u8], start: Int, page: Int) -> Bool {
  page >= 0 and ((sets.get(start + page / 8) else 0) >> (page % 8)) & 1 == 1
}

pub spec fn set_size(page_count: Int) -> Int { (page_count + vector_bits - 1) / vector_bits * 64 }

// A short window's pages are read from its track's `lows`, and a long one's from its `sets`.
pub spec fn Window.has(self, lows: [u16], sets: [u8], page_count: Int, page: Int) -> Bool {
  if @is_long() { return set_has(sets, @start * set_size(page_count), page) }
  any at in @start..@start + @size { lows.get(at) is some(other) and other == page }
}

// A page's windows are kept in this order of *kinds*: heavy and short, heavy and long, light and
// short, and light and long. A light window has a weight of 1. The fifth kind has none, and isn't
// kept.
const kind_count = 5
const weightless = 4

inline fn kind_of(weight: u32, size: Int) -> Int {
  claim result
    == if weight == 0 { weightless } else { 2 * Int(weight == 1) + Int(size > max_short) }

  is_kept = Int(weight > 0)
  is_kept * (2 * Int(weight == 1) + Int(size > max_short)) + (1 - is_kept) * weightless
}

// How many windows of each kind a page has.
pub type Census { counts: [u32; kind_count] = [0; kind_count] }

pub fn Census.count(self) -> Size { @counts[..weightless].sum(count => Int(count)) }

pub fn Census.long_count(self) -> Size { Int(@counts[1]) + @counts[3] }

// Returns the census of each page in each track.
pub fn take_census(trace: Trace) -> List<List<Census>> {
  proved require can_find(trace)
  claim result.size == trace.tracks.size
  claim every number, census in result {
    census.size == trace.page_count() and is_census(census, trace.tracks[number], 0)
  }

  parallel.map(trace.tracks, track => census_of(track, trace.page_count()))
}

// It's the census of the track's pages from `first` on.
pub spec fn is_census(census: [Census], track: Track, first: Int) -> Bool {
  every member, own in census {
    every kind in 0..kind_count {
      own.counts[kind] == count_kind(track, first + member, kind, track.lows.size)
    }
  }
}

fn census_of(track: Track, page_count: Size) -> List<Census> {
  claim result.size == page_count and is_census(result, track, 0)

  var census = List.filled(page_count, Census {}), starts = List.filled(page_count, 0)
  for at, page in track.lows {
    invariant every other, start in starts { start == last_seen(track.lows, other, at) }
    invariant every other, own in census {
      every kind in 0..kind_count { own.counts[kind] == count_kind(track, other, kind, at) }
    }

    size = at - replace(edit starts[page], at + 1)
    census[page].counts[kind_of(track.weight_at(at), size)] += 1
  }

  census
}

// The windows that a group of pages has in one track.
pub type Found {
  windows: List<Window>,  // They're in the order of their pages, and then of their kinds.
  bounds: List<Size>,     // Where each page's of each kind start.
  pub readonly sets: List<u8>,
}

// The windows between two of the bounds.
spec fn Found.between(self, from: Int, to: Int) -> [Window] {
  (start, end) = (@bounds.get(from) else 0, @bounds.get(to) else 0)
  if start <= end <= @windows.size { @windows[start..end] } else { [] }
}

spec fn Found.of_page(self, member: Int) -> [Window] {
  @between(member * kind_count, member * kind_count + weightless)
}

// A window misses if any of its pages has its own page's color.
pub spec fn Window.cost(self, lows: [u16], sets: [u8], coloring: [Color], page: Int) -> Int {
  is_missed = any other, color in coloring {
    color == color_at(coloring, page) and @has(lows, sets, coloring.size, other)
  }

  if is_missed { @weight } else { 0 }
}

// One page's windows cost what its steps do, under any coloring. None has the page itself.
pub spec fn Found.is_true_of(
  self,
  trace: Trace,
  track_number: Int,
  member: Int,
  page: Int,
) -> Bool {
  opaque

  if not (0 <= track_number < trace.tracks.size) { return false }
  (track, own) = (trace.tracks[track_number], @of_page(member))
  own
      == @between(member * kind_count, member * kind_count + 2)
        + @between(member * kind_count + 2, member * kind_count + 3)
        + @between(member * kind_count + 3, member * kind_count + 4)
    and (every window in own {
      window.track == track_number and not window.has(track.lows, @sets, trace.page_count(), page)
    })
    and every coloring: List<Color> {
      coloring.size != trace.page_count()
        or own.sum(window => window.cost(track.lows, @sets, coloring, page))
          == track.cost(Question { coloring, page }, track.lows.size)
    }
}

// Whether a page is in the window, given what was found in each of the trace's tracks.
pub spec fn Window.is_around(self, trace: Trace, found: [Found], page: Int) -> Bool {
  @track < min(trace.tracks.size, found.size)
    and @has(trace.tracks[@track].lows, found[@track].sets, trace.page_count(), page)
}

pub spec fn Window.is_missed(
  self,
  trace: Trace,
  found: [Found],
  coloring: [Color],
  page: Int,
) -> Bool {
  any other, color in coloring {
    color == color_at(coloring, page) and @is_around(trace, found, other)
  }
}

pub spec fn cost_of(
  own: [Window],
  trace: Trace,
  found: [Found],
  coloring: [Color],
  page: Int,
) -> Int {
  own.sum(window => if window.is_missed(trace, found, coloring, page) {
    Int(window.weight)
  } else {
    0
  })
}

// They're all of one page's windows.
pub spec fn are_all_of(own: [Window], trace: Trace, found: [Found], page: Int) -> Bool {
  (every window in own { not window.is_around(trace, found, page) })
    and every coloring: List<Color> {
      coloring.size != trace.page_count()
        or cost_of(own, trace, found, coloring, page)
          == tracks.cost_in(trace.tracks, Question { coloring, page })
    }
}

// Returns one page's windows from all the tracks: the heavy ones with about the heaviest first,
// then the short and the long.
pub fn gather(
  found: [Found],
  member: Size,
  trace: ProofOnly<Trace>,
  first_page: ProofOnly<Size>,
) -> List<Window> {
  spec page = first_page + member
  proved require found.size == trace.tracks.size
  proved require every number, own in found { own.is_true_of(trace, number, member, page) }
  claim are_all_of(result, trace, found, page)

  first = member * kind_count
  var all = List<Window>()
  all.reserve(found.sum(own => own.bounds[first + weightless] - own.bounds[first]))
  add_between(found, first, first + 2, edit all)
  all.sort_by_int(window => -window.weight.bit_width())
  spec heavy = all
  add_between(found, first + 2, first + 3, edit all)
  add_between(found, first + 3, first + 4, edit all)
  proof all_are_gathered(found, member, trace, page, heavy, all)
  all
}

fn add_between(found: [Found], from: Size, to: Size, edit all: List<Window>) {
  claim all == old all + all_between(found, from, to)

  for own in found { all.extend(own.windows[own.bounds[from]..own.bounds[to]]) }
}

// Finds the windows of the pages from `first` on, of which `census` is the census in this track.
pub fn find(trace: Trace, track_number: Size, first: u16, census: [Census]) -> Found {
  proved require can_find(trace), first + census.size <= trace.page_count()
  proved require track_number < trace.tracks.size
    and is_census(census, trace.tracks[track_number], first)
  claim every member in 0..census.size {
    result.is_true_of(trace, track_number, member, first + member)
  }

  track = trace.tracks[track_number]
  spec group = Group { track, number: track_number, first, count: census.size }
  (bounds, total) = bounds_of(census, proof_only(group))
  positions = positions_of(track.lows, first, u16(census.size))

  // The weightless windows all go to one spare place at the end.
  var windows = List.filled(total + 1, Window { start: 0, size: 0, track: 0, weight: 0 })
  var ends = copy bounds
  for member in 0..census.size {
    invariant every bucket, end in ends {
      end
        == if bucket % kind_count == weightless and bucket < member * kind_count {
          total
        } else {
          bounds[bucket]
        }
    }

    ends[member * kind_count + weightless] = total
  }

  // Each page's latest step, counted from 1 among `positions`.
  var latest = List.filled(census.size, 0)
  var roles = List.filled(positions.size, u8(0))
  var set_count = 0

  for number in 1..positions.size {
    spec done = after(positions, number - 1)

    invariant group.are_kept(windows, ends, done) and set_count == group.long_count(done)
    invariant group.are_latest(latest, positions, number)
      and group.are_roles(roles, positions, number)

    at = Int(positions[number])
    proof skip_others(group, done, at)
    proof weighted_has_previous(track, trace.page_count(), at)
    spec (old_windows, old_ends, old_roles, old_latest) = (windows, ends, roles, latest)
    member = Int(track.lows[at] - first)
    previous = replace(edit latest[member], number)
    start = Int(positions[previous]) + 1
    (weight, size) = (track.weight_at(at), min(at - start, max_short + 1))
    prove weight == 0 or start == last_seen(track.lows, track.lows[at], at)
    is_long = Int((weight > 0) & (size > max_short))
    edit end = ends[member * kind_count + kind_of(weight, size)]
    windows[end] = Window {
      start: u32(start + (set_count - start) * is_long),
      size: u16.wrap(size),
      track: u16(track_number),
      weight,
    }

    end += Int(weight > 0)
    set_count += is_long
    roles[previous] |= opens * u8(is_long)
    roles[number] = closes * u8(is_long)
    proof keep_window(group, old_windows, windows, old_ends, ends, at)
    proof give_roles(group, old_roles, roles, positions, number, previous)
  }

  proof skip_others(group, after(positions, positions.size - 1), track.lows.size)
  stops = stops_of(roles, positions, set_count, proof_only(group))
  sets = make_sets(
    track.lows,
    stops,
    set_count,
    trace.page_count(),
    first,
    census.size,
    proof_only(group),
  )
  found = Found { windows, bounds, sets }
  prove every member in 0..census.size {
    found.is_true_of(trace, track_number, member, first + member)
  } by {
    found_is_true(found, group, ends, trace, member)
  }

  found
}

// Returns where each page's windows of each kind start, and how many there are in all.
fn bounds_of(census: [Census], group: ProofOnly<Group>) -> (List<Size>, Size) {
  proved require is_census(census, group.track, group.first)
  claim result.0.size == census.size * kind_count and result.1 == group.bound(result.0.size)
  claim every bucket, bound in result.0 { bound == group.bound(bucket) }

  var bounds = List<Size>(), total = 0
  for member, own in census {
    for kind, count in own.counts {
      invariant bounds.size == member * kind_count + kind and total == group.bound(bounds.size)

      bounds.push(total)
      if kind != weightless { total += count }
    }
  }

  (bounds, total)
}

fn stops_of(roles: [u8], positions: [u32], set_count: Size, group: ProofOnly<Group>) -> List<Stop> {
  spec size = group.track.lows.size
  proved require are_positions(positions, group.flags(), size),
    group.are_roles(roles, positions, positions.size)
  claim group.are_stops(result, size)

  var stops = List.filled(2 * set_count + 1, Stop { at: 0, is_closing: false }), count = 0
  for number, role in roles {
    spec before = stops[..count]
    stops[count] = Stop { at: positions[number], is_closing: role & closes != 0 }
    proof if number > 0 {
      add_stop(group, before, stops[count], roles, positions, number)
    }

    count += Int(role != 0)
  }

  proof skip_others(group, after(positions, positions.size - 1), size)
  stops.truncate(count)
  stops
}

// What a step does to long windows.
const opens: u8 = 1
const closes: u8 = 2

// A step that opens or closes a long window.
data Stop { at: u32, is_closing: Bool }

// Returns a 0, and then where the steps of the `count` pages from `first` are.
fn positions_of(pages: [u16], first: u16, count: u16) -> List<u32> {
  proved require pages.size <= max_steps, first + count <= max_pages
  claim are_positions(result, in_group(pages, first, count), pages.size)

  spec flags = in_group(pages, first, count)
  var marks = List.filled(pages.size / 64, u64(0))
  total = mark_group(pages[..64 * marks.size], first, count, edit marks)
  var positions = list_marks(marks, total, proof_only(flags))
  for at in 64 * marks.size..pages.size {
    invariant are_positions(positions, flags, at)

    if pages[at] -% first < count { positions.push(u32(at)) }
  }

  positions
}

// Returns a 0, and then where each of the `total` set bits is.
simd fn list_marks(marks: [u64], total: Size, flags: ProofOnly<List<Bool>>) -> List<u32> {
  proved require 64 * marks.size <= min(flags.size, max_steps)
  proved require every word, bits in marks {
    every k in 0..64 { has_bit(bits, k) == flags[64 * word + k] }
  }

  claim are_positions(result, flags, 64 * marks.size)

  var positions = List.filled(1 + total + 4, u32(0)), size = 1
  for word, bits in marks {
    invariant 1 <= size <= positions.size and are_positions(positions[..size], flags, 64 * word)

    var left = bits, at = size
    size += bits.count_ones()
    proof start_word(positions, at, bits, flags, word)

    // Taking four at a time, and ignoring any too many, mostly saves an unpredictable branch.
    loop {
      spec start = positions
      edit four = positions[at..at + 4]
      for k in 0..4 {
        invariant is_listing(start[..at] + four + start[at + 4..], at + k, size, left, flags, word)

        spec before = start[..at] + four + start[at + 4..]
        four[k] = u32.wrap(64 * word + left.trailing_zeros())
        proof list_one(
          before,
          start[..at] + four + start[at + 4..],
          at + k,
          size,
          left,
          flags,
          word,
        )
        left &= left -% 1
      }

      prove positions == start[..at] + positions[at..at + 4] + start[at + 4..]
      at += 4
      if left == 0 { break }
    }
  }

  positions.truncate(size)
  positions
}

// Sets a bit for each step of the `count` pages from `first`, and returns how many there are.
simd fn mark_group(pages: [u16], first: u16, count: u16, edit marks: [u64]) -> Size {
  require pages.size == 64 * marks.size
  claim every word, bits in marks {
    every k in 0..64 { has_bit(bits, k) == (pages[64 * word + k] -% first < count) }
  }

  var total = 0
  for word in 0..marks.size {
    marks[word] = masks.bitmask_x64(k => pages[64 * word + k] -% first < count)
    total += marks[word].count_ones()
  }

  total
}

// A clock ticks at each stop, and each page is stamped with its latest time. So a long window has
// the pages whose stamps are later than its own page's.
fn make_sets(
  pages: [u16],
  stops: [Stop],
  set_count: Size,
  page_count: Size,
  first: u16,
  count: Size,
  group: ProofOnly<Group>,
) -> List<u8> {
  proved require group.is_of(pages, page_count) and group.first == first and group.count == count
  proved require group.are_stops(stops, pages.size), set_count == group.long_count(pages.size)
  claim group.are_sets(result, page_count, pages.size)

  var sets = List<u8>(), made = 0

  if set_count == 0 { return sets }

  set_bits = 8 * set_bytes(page_count)
  sets.reserve(set_count.round_up(sets_per_growth) * set_bits / 8)
  var stamps = [u16(0); 1 << 16], clock = u16(1), start = 0
  for number, stop in stops {
    invariant start == end_of(stops, number) and made == group.long_count(start)
    invariant group.are_sets(sets, page_count, start)

    spec (unstamped, old_sets) = (stamps, sets)
    stamp(pages[start..stop.at], clock, edit stamps)
    proof stamp_run(unstamped, stamps, clock, set_bits, pages, stops[..number], start, stop.at)
    proof skip_short(group, sets, page_count, start, stop.at)
    page = pages[stop.at]
    if stop.is_closing {
      put_set(stamps[..set_bits], stamps[page], made, edit sets)

      proof add_set(group, old_sets, sets, page_count, stop.at)
      made += 1
    }

    spec before_tick = stamps
    stamps[page] = clock
    proof tick(before_tick, stamps, clock, set_bits, pages, stops[..number], stop)
    if clock < u16.max_value() {
      clock += 1
    } else {
      clock = rewind(edit stamps[..set_bits], first, count)
    }

    start = Int(stop.at) + 1
  }

  sets
}

// Stamping a page twice does no harm, so the last eight may overlap the ones before.
inline fn stamp(pages: [u16], clock: u16, edit stamps: [u16; 1 << 16]) {
  claim are_stamped_until(old stamps, stamps, clock, pages, pages.size)

  if pages.size < 8 {
    for page in pages { stamps[page] = clock }

    return
  }

  var at = 0
  while at < pages.size - 8 {
    for k in 0..8 { stamps[pages[at + k]] = clock }

    at += 8
  }

  for k in 0..8 { stamps[pages[pages.size - 8 + k]] = clock }
}

// The list grows a little at a time, so that its zeros are still cached when they're replaced.
inline fn put_set(stamps: [u16], since: u16, number: Size, edit sets: List<u8>) {
  spec start = number * (stamps.size / 8)
  proved require stamps.size % 32 == 0
  claim sets.size >= old sets.size
    and every at in 0..min(start, old sets.size) { sets[at] == (old sets)[at] }
  claim start + stamps.size / 8 <= sets.size
  claim every page, time in stamps { set_has(sets, start, page) == (time > since) }

  size = stamps.size / 8
  if sets.size == number * size { sets.grow_by(sets_per_growth * size, 0) }
  mark_later(stamps, since, edit sets.chunk(number, size))
}

simd fn mark_later(stamps: [u16], since: u16, edit set: [u8]) {
  require stamps.size == 8 * set.size
  proved require set.size % 4 == 0
  claim every page, time in stamps { set_has(set, 0, page) == (time > since) }

  for at in 0..set.size / 4 {
    invariant every page in 0..32 * at { set_has(set, 0, page) == (stamps[page] > since) }

    later = masks.bitmask_x32(k => stamps[32 * at + k] > since)
    set.store_le32(4 * at, later)
  }
}

const sets_per_growth = 16

// Makes the stamps small, but keeps how each compares with those of the `count` pages from `first`.
// Returns a time that's later than all of them.
fn rewind(edit stamps: [u16], first: u16, count: Size) -> u16 {
  claim every time in stamps { time < result }
  claim every page in first..first + count {
    every other, time in stamps {
      (time > stamps[page]) == ((old stamps)[other] > (old stamps)[page])
    }
  }

  marks = stamps[first..first + count].sorted()
  for at, edit stamp in stamps {
    invariant every i in 0..at { is_rank(marks, (old stamps)[i], stamps[i]) }

    stamp = u16(marks.partition_point(mark => mark < stamp))
  }

  u16(count + 1)
}
