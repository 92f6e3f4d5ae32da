// Reduces a trace to the accesses that a placement can affect, so that each replay is short.
//
// Each column (see pieces.stet) can be replayed by itself. The first access to a line always
// misses, and is counted once, here. Loops are folded, and banks that are alike are only kept once.
//
// The steps are then turned around, to run from the column's end to its start. A line is evicted
// between two accesses whichever way that's read, so the misses are the same. But read backward,
// the page that a miss finds in the cache is the one that was first to evict it, and is to blame.
part proofs/traces

import parallel
import ./cache { Cache, Color }
import ./columns { next_evictor, unseen }
import ./histories { Probe, are_alike }
import ./loops
import ./questions { Question }
import ./recordings { Bank, Page, Recording }
import ./tracks { Step, Track }

pub type Trace {
  pub readonly cache: Cache,
  pub readonly addresses: List<u64>,  // Each page's virtual address, in rising order.
  pub readonly cold_misses: Size,

  // A track has a bank's columns, from the last to the first. A page's first step in a track has no
  // weight, so it doesn't matter what the cache held before.
  pub readonly tracks: List<Track>,
  pub readonly page_weights: List<Int>,  // The weight of each page's steps, before `without`.
}
  claim tracks.all_start_cold(@tracks, @addresses.size)
  claim @page_weights.size == @addresses.size
  claim @page_weights.sum() >= tracks.weight_in(@tracks)

pub fn Trace.page_count(self) -> Size { @addresses.size }

pub fn Trace.total_weight(self) -> Int { @page_weights.sum() }

pub fn Trace.busiest_first(self) -> List<Size> {
  List<Size>.filled_by(@page_count(), page => page).sorted_by(page => -@page_weights[page])
}

pub fn Trace.step_count(self) -> Size { @tracks.sum(track => track.size()) }

// Divides the tracks into at most `count` parts, with about as many steps in each.
pub fn Trace.parts(self, count: Size) -> List<[Track]> {
  require count >= 1
  claim result.flat_map(part => part) == @tracks
  claim every part in result { tracks.all_start_cold(part, @page_count()) }
  claim every question: Question {
    result.sum(part => tracks.cost_in(part, question)) == tracks.cost_in(@tracks, question)
  }

  share = @step_count() / count + 1
  var parts = List<[Track]>(), start = 0, done = 0
  for at, track in @tracks {
    invariant 0 <= start <= at and (at < @tracks.size or start == at)
    invariant parts.flat_map(part => part) == @tracks[..start]
    invariant every question: Question {
      parts.sum(part => tracks.cost_in(part, question))
        == tracks.cost_in(@tracks[..start], question)
    }

    done += track.size()
    if done >= share * (parts.size + 1) or at + 1 == @tracks.size {
      parts.push(@tracks[start..=at])
      start = at + 1
    }
  }

  parts
}

// A *narrow* trace's pages can be numbered in 16 bits.
const max_narrow_pages = 1 << 16

// Whether a track's `lows` are the whole of its pages.
pub fn Trace.is_narrow(self) -> Bool { @page_count() <= max_narrow_pages }

// Returns a shorter trace, which has the same misses and blame under any coloring that gives each
// of these pages a color to itself.
pub fn Trace.without(self, pages: [Size]) -> Trace {
  require @is_narrow()

  var is_dropped = List.filled(@page_count(), false)
  for page in pages { is_dropped[page] = true }
  shorter = parallel.map(@tracks, track => track.without(is_dropped))
  Trace {
    cache: @cache,
    addresses: @addresses,
    cold_misses: @cold_misses,
    tracks: shorter,
    page_weights: @page_weights,
  }
}

// A cache can have far more colors than the trace has pages, so tables go by *slots*, of which
// there are no more than either.
pub fn Trace.slot_count(self) -> Size { min(@cache.color_count, @page_count()) }

// Renumbers a coloring's colors as slots.
pub fn Trace.slots_of(self, take coloring: List<Color>) -> List<Color> {
  claim questions.have_same_classes(coloring, result)

  if @cache.color_count <= @page_count() { return coloring }

  var slots = Map<Color, Color>()
  var renumbered = List<Color>()
  renumbered.reserve(coloring.size)
  for page, color in coloring {
    invariant renumbered.size == page
    invariant every i in 0..page { slots.get(coloring[i]) == renumbered[i] }
    invariant every _, slot in slots { slot < slots.size }
    invariant every first, slot in slots {
      every second, other in slots { slot != other or first == second }
    }

    renumbered.push(slots.get_or_insert(color, Color(slots.size)))
  }

  renumbered
}

// Reducing has changed no count, and no blame.
pub spec fn Trace.stands_for(self, recording: Recording) -> Bool {
  @cache == recording.cache
    and @addresses == recording.addresses
    and @cold_misses == recording.cold_misses()
    and every question: Question {
      tracks.cost_in(@tracks, question) == recording.cost(question)
    }
}

pub fn Trace.of(take recording: Recording) -> Trace {
  claim result.stands_for(old recording)

  bank_count = recording.bank_count()
  parts = parallel.filled_by(bank_count.ceil_div(banks_per_part), part => {
    reduce(recording, part * banks_per_part, min((part + 1) * banks_per_part, bank_count))
  })

  var whole = Reduced.new(recording.page_count())
  for at, part in take parts {
    invariant whole.has_banks(recording, 0, min(at * banks_per_part, bank_count))

    spec before = whole
    spec added = part
    whole.add(part)
    proof join_banks(
      before,
      added,
      whole,
      recording,
      at * banks_per_part,
      min((at + 1) * banks_per_part, bank_count),
    )
  }

  Trace {
    cache: recording.cache,
    addresses: recording.addresses,
    cold_misses: whole.cold_misses,
    tracks: tracks.merge(take whole.tracks),
    page_weights: take whole.page_weights,
  }
}

// Some banks share one reducer, which saves setting up its tables for each.
const banks_per_part = 2

fn reduce(recording: Recording, first_bank: Size, end_bank: Size) -> Reduced {
  proved require first_bank <= end_bank
  claim result.has_banks(recording, first_bank, end_bank)

  var reduced = Reduced.new(recording.page_count()), reducer = Reducer.new(recording.page_count())
  for number in first_bank..end_bank {
    invariant reduced.has_banks(recording, first_bank, number)
    invariant reducer.latest_columns.size == recording.page_count()

    bank = recording.bank(number)
    reduced.cold_misses += reducer.read(bank)
    reduced.add_bank(edit reducer.steps, proof_only(bank))
  }

  reduced
}

type Reduced { tracks: List<Track> = [], cold_misses: Size = 0, page_weights: List<Int> }
  claim tracks.all_start_cold(@tracks, @page_weights.size)
  claim @page_weights.sum() >= tracks.weight_in(@tracks)

fn Reduced.add(edit self, take other: Reduced) {
  proved require other.page_weights.size == @page_weights.size
  claim @cold_misses == old @cold_misses + old other.cold_misses
    and @tracks == old @tracks + old other.tracks
  claim @page_weights.size == old @page_weights.size

  @cold_misses += other.cold_misses
  for page, weight in other.page_weights { @page_weights[page] += weight }

  @tracks.append(take other.tracks)
}

// Adds a bank, whose steps are in the order of time. It leaves them turned around.
fn Reduced.add_bank(edit self, edit steps: [Step], bank: ProofOnly<Bank>) {
  proved require have_columns(steps, bank, bank.column_count())
  claim @page_weights.size == old @page_weights.size and @cold_misses == old @cold_misses
  claim every question: Question {
    tracks.cost_in(@tracks, question)
      == tracks.cost_in(old @tracks, question) + bank.cost_until(bank.column_count(), question)
  }

  // Each weight moves to the other end of the stretch that it's about.
  steps.reverse()
  spec reversed = steps
  var moving = List.filled(@page_weights.size, u32(0))
  for at, edit step in steps {
    invariant every page, weight in moving { weight == latest_weight(reversed, page, at) }
    invariant @page_weights.sum()
      == (old @page_weights).sum()
        + steps[..at].sum(each_step => Int(each_step.weight))
        + moving.sum()

    @page_weights[step.page] += step.weight
    swap(edit step.weight, edit moving[step.page])
  }

  track = Track.of(steps)
  proof turned_is_sound(reversed, steps, track, moving.size)
  prove every question: Question {
    track.cost(question, track.lows.size) == bank.cost_until(bank.column_count(), question)
  } by {
    turning_changes_nothing(old steps, reversed, track, bank, question)
  }

  @tracks.push(track)
}

fn Reduced.new(page_count: Size) -> Reduced { Reduced { page_weights: List.filled(page_count, 0) } }

const rally_table_size = 1 << 13

type Reducer {
  // The bank so far, in the order of time.
  steps: List<Step> = [],
  column_start: Size = 0,
  cold_misses: Size = 0,
  latest_columns: List<u32>,  // The last of the bank's columns that each page was in, from 1.

  // A *rally* is two pages that take turns, as in A B A B. For each, this has a guess at where in
  // `steps` its second turn was kept.
  rallies: List<Size> = List.filled(rally_table_size, 0),
}

fn Reducer.new(page_count: Size) -> Reducer {
  Reducer { latest_columns: List.filled(page_count, 0) }
}

// Leaves the bank's folded steps in `steps`, and returns its cold misses.
fn Reducer.read(edit self, bank: Bank) -> Size {
  claim @latest_columns.size == old @latest_columns.size
  claim result == bank.cold_until(bank.column_count())
  claim have_columns(@steps, bank, bank.column_count())

  @steps.clear()
  @latest_columns.fill(0)
  @cold_misses = 0
  var pages = List<Page>()
  for column in 0..bank.column_count() {
    // The steps and the cold misses stand for the columns that are done.
    invariant have_columns(@steps, bank, column) and @cold_misses == bank.cold_until(column)

    @column_start = @steps.size
    spec earlier = @steps
    for part in 0..bank.part_count() {
      spec seen = bank.so_far(column, part)

      invariant @cold_misses == bank.cold_until(column) + columns.cold_misses(seen)

      bank.load(column, part, edit pages)
      @add(u32(column + 1), pages, proof_only(earlier), proof_only(seen))
    }

    spec own = @steps[@column_start..]
    folded_size = loops.fold(edit @steps[@column_start..])
    @steps.truncate(@column_start + folded_size)
    proof one_more_column(earlier, own, @steps[@column_start..], bank, column)
  }

  if @latest_columns.size <= max_narrow_pages {
    proof columns_start_cold(@steps, bank, bank.column_count())
    gather_weights(edit @steps, @latest_columns.size)
  }

  @cold_misses
}

// The bank had the `earlier` steps before this column, which has visited the pages in `seen`.
fn Reducer.add(
  edit self,
  column: u32,
  pages: [Page],
  earlier: ProofOnly<List<Step>>,
  seen: ProofOnly<List<Page>>,
) {
  proved require @has_seen(earlier, column, seen)
  claim @has_seen(earlier, column, seen + pages)
    and @latest_columns.size == old @latest_columns.size
  claim @cold_misses
    == old @cold_misses + columns.cold_misses(seen + pages) - columns.cold_misses(seen)

  // These are the pages of the column's last three steps, or -1 where it has none.
  var third = @recent_page(3), second = @recent_page(2), last = @recent_page(1)
  for at, page in pages {
    spec visited = seen + pages[..at]

    invariant @has_seen(earlier, column, visited)
      and @latest_columns.size == old @latest_columns.size
    invariant third == @recent_page(3) and second == @recent_page(2) and last == @recent_page(1)
    invariant @cold_misses
      == old @cold_misses + columns.cold_misses(visited) - columns.cold_misses(seen)

    spec own = @steps[@column_start..]
    proof one_more_visit(own, visited, page)
    if page == last {
      proof drop_repeat(own, visited, page)
      continue
    }

    if (page == second) & (last == third) and @fold_rally(page) {
      proof histories.chain(
        @steps[@column_start..],
        own + [Step { page, weight: 1 }],
        plain_steps(visited + [page]),
      )
      (third, second, last) = (@recent_page(3), last, page)
      continue
    }

    is_cold = replace(edit @latest_columns[page], column) != column
    @cold_misses += Int(is_cold)
    @steps.push(Step { page, weight: u32(not is_cold) })
    (third, second, last) = (second, last, page)
  }
}

inline fn Reducer.recent_page(self, back: Int) -> Int {
  if @steps.size - back < @column_start { -1 } else { @steps[@steps.size - back].page }
}

// The last step and this page are a rally's second turn. If the column has had the same one before,
// that one gets their weight. Rallies are a third of a real trace, and mostly too short for `fold`.
inline fn Reducer.fold_rally(edit self, page: Page) -> Bool {
  proved require @column_start + 3 <= @steps.size
  proved require @recent_page(2) == page, @recent_page(3) == @recent_page(1)
  claim identical(self, Reducer { ..old self, steps: @steps, rallies: @rallies })
  claim result or @steps == old @steps
  claim if result {
    @steps.size == old @steps.size - 1
      and @steps[..@column_start] == (old @steps)[..@column_start]
      and histories.have_same_pages(@steps, (old @steps)[..@steps.size])
      and are_alike(
        @steps[@column_start..],
        (old @steps)[@column_start..] + [Step { page, weight: 1 }],
      )
  }

  at = @steps.size - 1
  last = @steps[at]
  edit earlier = @rallies[(Int(last.page) * 181 + page) & (rally_table_size - 1)]
  if @column_start + 2 <= earlier and earlier + 2 <= at {
    edit turns = @steps[earlier - 2..earlier + 2]
    if (turns[0].page, turns[1].page, turns[2].page, turns[3].page)
          == (last.page, page, last.page, page)
        and turns[2].can_take(last.weight)
        and turns[3].can_take(1) {
      turns[2].weight += last.weight
      turns[3].weight += 1
      @steps.truncate(at)
      proof rally_is_alike(
        (old @steps)[@column_start..],
        @steps[@column_start..],
        earlier - @column_start,
      )
      return true
    }
  }

  earlier = at
  false
}

// A step's page, the pages since that page's previous step, and where the step is.
data Sighting { page: Page, between: u64, at: Size }

const max_between = 4

// The table of earlier sightings is indexed by this many of a 64-bit hash's highest bits.
const sighting_bits = 13

// If a step has the same few pages before it as an earlier step of its page, that one gets its
// weight. The step itself has to stay, since it may evict others, but a survey can pass over a step
// with no weight. Pages have to fit in 16 bits.
fn gather_weights(edit steps: [Step], page_count: Size) {
  proved require page_count <= max_narrow_pages, starts_cold(steps)
  claim are_alike(steps, old steps)

  // Listing these steps first saves a branch that can't be predicted.
  var close = [Sighting { page: 0, between: 0, at: 0 }; 256]
  var earlier =
    List.filled(1 << sighting_bits, Sighting { page: Page.max_value(), between: 0, at: 0 })
  var previous = List.filled(page_count, 0), recent = u64(0), start = 0
  while start < steps.size {
    invariant are_previous(previous, old steps, start) and are_recent(recent, old steps, start)

    end = min(start + close.size, steps.size)
    var count = 0
    for at in start..end {
      invariant are_previous(previous, old steps, at) and are_recent(recent, old steps, at)
      invariant every i in 0..count { close[i].is_in(old steps) }

      Step { page, weight } = steps[at]
      proof if weight > 0 { weighted_is_seen(steps, old steps, at) }
      size = at - replace(edit previous[page], at + 1)
      close[count] = Sighting { page, between: pages_between(recent, size, page), at }
      proof if weight > 0 and size <= max_between {
        sighting_is_in(old steps, close[count], size, recent)
      }

      count += Int((weight > 0) & (size <= max_between))
      proof remember_page(recent, old steps, at)
      recent = (recent <<% 16) | u64(page)
    }

    for step in close[..count] {
      invariant are_alike(steps, old steps) and histories.have_same_pages(steps, old steps)
      invariant every seen in earlier { seen.page == Page.max_value() or seen.is_in(old steps) }

      hash = (step.between +% u64(step.page)) *% loops.hash_factor
      edit seen = earlier[Int(hash >> (64 - sighting_bits))]
      is_repeat = (seen.between == step.between) & (seen.page == step.page)
      var target = step.at + (seen.at - step.at) * Int(is_repeat)
      spec before = steps
      weight = replace(edit steps[step.at].weight, 0)
      if not steps[target].can_take(weight) { target = step.at }
      steps[target].weight += weight
      seen = Sighting { ..step, at: target }
      proof move_weight(old steps, before, steps, step, seen)
    }

    start = end
  }
}

// Keeps the last `size` of the recent pages. The page itself fills the unused places, since it
// can't be between its own steps.
inline fn pages_between(recent: u64, size: Int, page: Page) -> u64 {
  claim if 0 <= size <= max_between and page < max_narrow_pages {
    every k in 0..4 {
      place(result, k) == if k < size { place(recent, k) } else { Int(page) }
    }
  }

  unused = unused_places[size & 7]
  (recent & ~unused) | ((u64(page) *% 0x0001_0001_0001_0001) & unused)
}

const unused_places: [u64; 8] = [
  0xffff_ffff_ffff_ffff, 0xffff_ffff_ffff_0000, 0xffff_ffff_0000_0000, 0xffff_0000_0000_0000, 0, 0,
  0, 0,
]
