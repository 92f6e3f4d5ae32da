// Reduces a trace to the accesses that a placement can affect, so that each replay is short.
//
// Each column (see pieces.stet) can be replayed by itself. The first access to a line always
// misses, and is counted once, here. Loops are folded, and banks that are alike are only kept once.
//
// The steps are then turned around, to run from the column's end to its start. A line is evicted
// between two accesses whichever way that's read, so the misses are the same. But read backward,
// the page that a miss finds in the cache is the one that was first to evict it, and is to blame.
part proofs/traces

import parallel
import ./cache { Cache, Color }
import ./loops
import ./questions { Question }
import ./recordings { Page, Recording }
import ./tracks { Step, Track }

pub type Trace {
  pub readonly cache: Cache,
  pub readonly addresses: List<u64>,  // Each page's virtual address, in rising order.
  pub readonly cold_misses: Size,

  // A track has a bank's columns, from the last to the first. A page's first step in a track has no
  // weight, so it doesn't matter what the cache held before.
  pub readonly tracks: List<Track>,
  pub readonly page_weights: List<Int>,  // The weight of each page's steps, before `without`.
}
  claim tracks.all_start_cold(@tracks, @addresses.size)
  claim @page_weights.size == @addresses.size
  claim @page_weights.sum() >= tracks.weight_in(@tracks)

pub fn Trace.page_count(self) -> Size { @addresses.size }

pub fn Trace.total_weight(self) -> Int { @page_weights.sum() }

pub fn Trace.step_count(self) -> Size { @tracks.sum(track => track.size()) }

// Divides the tracks into at most `count` parts, with about as many steps in each.
pub fn Trace.parts(self, count: Size) -> List<[Track]> {
  require count >= 1
  claim result.flat_map(part => part) == @tracks
  claim every part in result { tracks.all_start_cold(part, @page_count()) }
  claim every question: Question {
    result.sum(part => tracks.cost_in(part, question)) == tracks.cost_in(@tracks, question)
  }

  share = @step_count() / count + 1
  var parts = List<[Track]>(), start = 0, done = 0
  for at, track in @tracks {
    invariant 0 <= start <= at and (at < @tracks.size or start == at)
    invariant parts.flat_map(part => part) == @tracks[..start]
    invariant every part in parts { tracks.all_start_cold(part, @page_count()) }
    invariant every question: Question {
      parts.sum(part => tracks.cost_in(part, question))
        == tracks.cost_in(@tracks[..start], question)
    }

    done += track.size()
    if done >= share * (parts.size + 1) or at + 1 == @tracks.size {
      parts.push(@tracks[start..=at])
      start = at + 1
    }
  }

  parts
}

// Whether a track's `lows` are the whole of its pages.
pub fn Trace.is_narrow(self) -> Bool { @page_count() <= 1 << 16 }

// Returns a shorter trace, which has the same misses and blame under any coloring that gives each
// of these pages a color to itself.
pub fn Trace.without(self, pages: [Size]) -> Trace {
  require @is_narrow()

  var is_dropped = List.filled(@page_count(), false)
  for page in pages { is_dropped[page] = true }
  shorter = parallel.map(@tracks, track => track.without(is_dropped))
  proof no_heavier(shorter, @tracks)
  Trace {
    cache: @cache,
    addresses: @addresses,
    cold_misses: @cold_misses,
    tracks: shorter,
    page_weights: @page_weights,
  }
}

// A cache can have far more colors than the trace has pages, so tables go by *slots*, of which
// there are no more than either.
pub fn Trace.slot_count(self) -> Size { min(@cache.color_count, @page_count()) }

// Renumbers a coloring's colors as slots.
pub fn Trace.slots_of(self, take coloring: List<Color>) -> List<Color> {
  claim questions.have_same_classes(coloring, result)

  if @cache.color_count <= @page_count() { return coloring }

  var slots = Map<Color, Color>()
  var renumbered = List<Color>()
  renumbered.reserve(coloring.size)
  for page, color in coloring {
    invariant renumbered.size == page
    invariant every i in 0..page { slots.get(coloring[i]) == renumbered[i] }
    invariant every _, slot in slots { slot < slots.size }
    invariant every first, slot in slots {
      every second, other in slots { slot != other or first == second }
    }

    renumbered.push(slots.get_or_insert(color, Color(slots.size)))
  }

  renumbered
}

pub fn Trace.of(take recording: Recording) -> Trace {
  bank_count = recording.bank_count()
  parts = parallel.filled_by(bank_count.ceil_div(banks_per_part), part => {
    reduce(recording, part * banks_per_part, min((part + 1) * banks_per_part, bank_count))
  })

  var whole = Reduced.new(recording.page_count())
  for part in take parts { whole.add(part) }

  Trace {
    cache: recording.cache,
    addresses: recording.addresses,
    cold_misses: whole.cold_misses,
    tracks: tracks.merge(take whole.tracks),
    page_weights: take whole.page_weights,
  }
}

// Some banks share one reducer, which saves setting up its tables for each.
const banks_per_part = 2

fn reduce(recording: Recording, first_bank: Size, end_bank: Size) -> Reduced {
  claim result.page_weights.size == recording.page_count()

  var reducer = Reducer.new(recording.page_count())
  var pages = List<Page>()
  for number in first_bank..end_bank {
    bank = recording.bank(number)
    for column in 0..bank.column_count() {
      for part in 0..bank.part_count() {
        bank.load(column, part, edit pages)
        reducer.add(u32(column + 1), pages)
      }
    }

    reducer.end_bank()
  }

  take reducer.reduced
}

type Reduced { tracks: List<Track> = [], cold_misses: Size = 0, page_weights: List<Int> }
  claim tracks.all_start_cold(@tracks, @page_weights.size)
  claim @page_weights.sum() >= tracks.weight_in(@tracks)

fn Reduced.add(edit self, take other: Reduced) {
  proved require other.page_weights.size == @page_weights.size
  claim @page_weights.size == old @page_weights.size

  @cold_misses += other.cold_misses
  for page, weight in other.page_weights {
    invariant @page_weights.sum() == (old @page_weights).sum() + other.page_weights[..page].sum()

    @page_weights[page] += weight
  }

  @tracks.append(take other.tracks)
}

// Adds a bank, whose steps are in the order of time. It leaves them turned around.
fn Reduced.add_bank(edit self, edit steps: [Step]) {
  claim @page_weights.size == old @page_weights.size

  // Each weight moves to the other end of the stretch that it's about.
  steps.reverse()
  spec reversed = steps
  var moving = List.filled(@page_weights.size, u32(0))
  for at, edit step in steps {
    invariant @page_weights.size == moving.size == old @page_weights.size
    invariant every i in at..steps.size { steps[i] == reversed[i] }
    invariant every i in 0..at {
      reversed[i].page < moving.size and steps[i].page == reversed[i].page
    }

    invariant every i in 0..at {
      steps[i].weight == latest_weight(reversed, reversed[i].page, i)
    }

    invariant every page, weight in moving { weight == latest_weight(reversed, page, at) }
    invariant @page_weights.sum()
      == (old @page_weights).sum()
        + steps[..at].sum(each_step => Int(each_step.weight))
        + moving.sum()

    @page_weights[step.page] += step.weight
    swap(edit step.weight, edit moving[step.page])
  }

  track = Track.of(steps)
  proof turned_is_sound(reversed, steps, track, moving.size)
  @tracks.push(track)
}

fn Reduced.new(page_count: Size) -> Reduced { Reduced { page_weights: List.filled(page_count, 0) } }

const rally_table_size = 1 << 13

type Reducer {
  reduced: Reduced,

  // The bank so far, in the order of time.
  steps: List<Step> = [],
  column: u32 = 0,
  column_start: Size = 0,
  latest_columns: List<u32>,  // The last of the bank's columns that each page was in.

  // A *rally* is two pages that take turns, as in A B A B. For each, this has a guess at where in
  // `steps` its second turn was kept.
  rallies: List<Size> = List.filled(rally_table_size, 0),
}

fn Reducer.new(page_count: Size) -> Reducer {
  Reducer { reduced: Reduced.new(page_count), latest_columns: List.filled(page_count, 0) }
}

fn Reducer.add(edit self, column: u32, pages: [Page]) {
  if column != @column {
    @end_column()
    @column = column
  }

  // These are the pages of the column's last three steps, or -1 where it has none.
  var third = @recent_page(3), second = @recent_page(2), last = @recent_page(1)
  for page in pages {
    if page == last { continue }
    if (page == second) & (last == third) and @fold_rally(page) {
      (third, second, last) = (@recent_page(3), last, page)
      continue
    }

    is_cold = replace(edit @latest_columns[page], column) != column
    @reduced.cold_misses += Int(is_cold)
    @steps.push(Step { page, weight: u32(not is_cold) })
    (third, second, last) = (second, last, page)
  }
}

inline fn Reducer.recent_page(self, back: Int) -> Int {
  if @steps.size - back < @column_start { -1 } else { @steps[@steps.size - back].page }
}

// The last step and this page are a rally's second turn. If the column has had the same one before,
// that one gets their weight. Rallies are a third of a real trace, and mostly too short for `fold`.
inline fn Reducer.fold_rally(edit self, page: Page) -> Bool {
  at = @steps.size - 1
  last = @steps[at]
  edit earlier = @rallies[(Int(last.page) * 181 + page) & (rally_table_size - 1)]
  if @column_start + 2 <= earlier and earlier + 2 <= at {
    edit turns = @steps[earlier - 2..earlier + 2]
    if (turns[0].page, turns[1].page, turns[2].page, turns[3].page)
        == (last.page, page, last.page, page) {
      turns[2].weight += last.weight
      turns[3].weight += 1
      @steps.truncate(at)
      return true
    }
  }

  earlier = at
  false
}

fn Reducer.end_column(edit self) {
  folded_size = loops.fold(edit @steps[@column_start..])
  @steps.truncate(@column_start + folded_size)
  @column_start = @steps.size
}

fn Reducer.end_bank(edit self) {
  @end_column()

  if @latest_columns.size <= 1 << 16 { gather_weights(edit @steps, @latest_columns.size) }

  @reduced.add_bank(edit @steps)
  @steps.clear()
  @latest_columns.fill(0)
  @column = 0
  @column_start = 0
}

// A step's page, the pages since that page's previous step, and where the step is.
data Sighting { page: Page, between: u64, at: Size }

const max_between = 4

// If a step has the same few pages before it as an earlier step of its page, that one gets its
// weight. The step itself has to stay, since it may evict others, but a survey can pass over a step
// with no weight. Pages have to fit in 16 bits.
fn gather_weights(edit steps: [Step], page_count: Size) {
  // Listing these steps first saves a branch that can't be predicted.
  var close = [Sighting { page: 0, between: 0, at: 0 }; 256]
  var earlier = List.filled(1 << 13, Sighting { page: Page.max_value(), between: 0, at: 0 })
  var previous = List.filled(page_count, 0), recent = u64(0)
  for start in 0..steps.size by close.size {
    var count = 0
    for at in start..min(start + close.size, steps.size) {
      Step { page, weight } = steps[at]
      size = at - replace(edit previous[page], at + 1)

      // The page itself fills the unused places, since it can't be between its own steps.
      unused = unused_places[size & 7]
      between = (recent & ~unused) | ((u64(page) *% 0x0001_0001_0001_0001) & unused)
      close[count] = Sighting { page, between, at }
      count += Int((weight > 0) & (size <= max_between))
      recent = (recent <<% 16) | u64(page)
    }

    for step in close[..count] {
      edit seen = earlier[Int(((step.between +% u64(step.page)) *% loops.hash_factor) >> 51)]
      is_repeat = (seen.between == step.between) & (seen.page == step.page)
      target = step.at + (seen.at - step.at) * Int(is_repeat)
      weight = replace(edit steps[step.at].weight, 0)
      steps[target].weight += weight
      seen = Sighting { ..step, at: target }
    }
  }
}

const unused_places: [u64; 8] = [
  0xffff_ffff_ffff_ffff, 0xffff_ffff_ffff_0000, 0xffff_ffff_0000_0000, 0xffff_0000_0000_0000, 0, 0,
  0, 0,
]
