// The physical frames that pages may be put in. They're kept as runs, so a large memory costs no
// more than a small one.
import ./cache { Cache, Color }

pub type Frame = Int where 0 <= it < 1 << 56

// The frames from `first` to `last`, including both.
pub data Run { first: Frame, last: Frame } where first <= last

pub fn Run.size(self) -> Int { @last - @first + 1 }

// A frame's *rank* is how many available frames are below it. A real machine's list has millions of
// runs, so copies share them.
pub type Frames {
  pub readonly runs: Frozen<List<Run>>,
  pub readonly count: Size,
  ranks: Frozen<List<Size>>,  // For each run, how many frames come before it.

  // There's a signpost for every 2^step_bits ranks, which makes a few for each run.
  signposts: Frozen<List<Signpost>>,
  step_bits: StepBits,
}
  claim @ranks.size == @runs.size and (@ranks.first() else @count) == 0
  claim every at, run in @runs { @ranks[at] + run.size() == (@ranks.get(at + 1) else @count) }

  // The runs are in rising order, with gaps between them, so there's one way to keep any frames.
  claim every j in 0..@runs.size {
    every i in 0..j { @runs[i].last + 1 < @runs[j].first }
  }
  claim every j in 0..@runs.size {
    every i in 0..j { @ranks[i] + @runs[i].size() <= @ranks[j] }
  }
  claim @count <= @signposts.size << @step_bits
  claim every at, post in @signposts { post.stands_at(at << @step_bits, @runs, @ranks) }

type StepBits = Int where 0 <= it <= 56

// The run that has some rank. Its ranks stop before `end`, and its frames are `offset` above them.
data Signpost { run: Size, end: Size, offset: Int }

spec fn Signpost.stands_at(self, rank: Int, runs: [Run], ranks: [Size]) -> Bool {
  @run < runs.size == ranks.size
    and ranks[@run] <= rank
    and @end == ranks[@run] + runs[@run].size()
    and @offset == runs[@run].first - ranks[@run]
}

spec fn is_listed(runs: [Run], frame: Int) -> Bool {
  any run in runs { run.first <= frame <= run.last }
}

// The runs may overlap, and be in any order.
pub fn Frames.of(listed: [Run]) -> Frames {
  claim every frame: Frame { result.includes(frame) == is_listed(listed, frame) }

  var runs = List<Run>(), ranks = List<Size>(), count = 0, first_unlisted = 0
  in_order = listed.sorted_by(run => run.first)
  for at, run in in_order {
    invariant every frame: Frame { is_listed(runs, frame) == is_listed(in_order[..at], frame) }
    invariant first_unlisted == 0 or (any i in 0..at { in_order[i].last + 1 == first_unlisted })
    invariant if runs.last() is some(previous) { previous.last + 1 == first_unlisted }

    if run.last < first_unlisted { continue }
    fresh = Run { first: max(run.first, first_unlisted), last: run.last }
    if runs.last() is some(previous) and fresh.first == first_unlisted {
      runs[runs.size - 1] = Run { first: previous.first, last: fresh.last }
    } else {
      runs.push(fresh)
      ranks.push(count)
    }

    count += fresh.size()
    first_unlisted = run.last + 1
  }

  step_bits = max((count / max(runs.size, 1)).bit_width() - 3, 0)
  signposts = signposts_for(runs, ranks, step_bits)
  Frames {
    runs: Frozen.of(runs),
    count,
    ranks: Frozen.of(ranks),
    signposts: Frozen.of(signposts),
    step_bits,
  }
}

fn signposts_for(runs: [Run], ranks: [Size], step_bits: StepBits) -> List<Signpost> {
  proved require ranks.size == runs.size and (ranks.first() else 0) == 0
  proved require every at in 1..runs.size { ranks[at] == ranks[at - 1] + runs[at - 1].size() }
  claim every at, run in runs { ranks[at] + run.size() <= result.size << step_bits }
  claim every at, post in result { post.stands_at(at << step_bits, runs, ranks) }

  var signposts = List<Signpost>()
  for at, run in runs {
    post = Signpost { run: at, end: ranks[at] + run.size(), offset: run.first - ranks[at] }
    while signposts.size << step_bits < post.end { signposts.push(post) }
  }

  signposts
}

pub spec fn Frames.includes(self, frame: Int) -> Bool { is_listed(@runs, frame) }

pub fn Frames.has(self, frame: Frame) -> Bool {
  claim result == @includes(frame)

  at = @runs.partition_point(run => run.last < frame)
  at < @runs.size and @runs[at].first <= frame
}

pub fn Frames.without(self, taken: [Frame]) -> Frames {
  claim every frame: Frame {
    result.includes(frame) == (@includes(frame) and not taken.has(frame))
  }

  if taken.is_empty() { return self }

  gaps = taken.sorted()
  var runs = List<Run>()
  for at, run in @runs {
    invariant every frame: Frame {
      is_listed(runs, frame) == (is_listed(@runs[..at], frame) and not gaps.has(frame))
    }

    runs.append(run.without(gaps))
  }

  Frames.of(runs)
}

fn Run.without(self, gaps: [Frame]) -> List<Run> {
  proved require gaps.is_sorted()
  claim every frame: Frame {
    is_listed(result, frame) == (@first <= frame <= @last and not gaps.has(frame))
  }

  var runs = List<Run>(), first: Int = @first
  for at in gaps.partition_point(frame => frame < @first)..gaps.size {
    invariant @first <= first <= @last + 1 and every i in 0..at { gaps[i] < first }
    invariant every frame: Frame {
      is_listed(runs, frame) == (@first <= frame < first and not gaps.has(frame))
    }

    invariant every i in at..gaps.size { first <= gaps[i] + 1 }

    gap = gaps[at]
    if gap > @last { break }
    if first < gap { runs.push(Run { first, last: gap - 1 }) }
    first = gap + 1
  }

  if first <= @last { runs.push(Run { first, last: @last }) }
  runs
}

// Returns the frame that has this rank. `pin` looks up hundreds of millions at random, so most take
// just one read from memory.
pub fn Frames.at(self, rank: Size) -> Frame {
  require rank < @count
  claim never panics
  claim terminates
  claim any at, run in @runs {
    result == run.first + rank - @ranks[at] and run.first <= result <= run.last
  }

  claim @includes(result)

  post = @signposts[rank >> @step_bits]
  if rank < post.end { return rank + post.offset }

  var at = post.run + 1
  while rank >= @ranks[at] + @runs[at].size() { at += 1 }
  @runs[at].first + rank - @ranks[at]
}

// Makes a later call of `at` quicker.
pub inline fn Frames.prefetch(self, rank: Size) { @signposts.prefetch(rank >> @step_bits) }

// No two ranks have the same frame.
pub proof fn frames_rise(available: Frames, lower: Size, higher: Size) {
  require lower < higher < available.count
  claim available.at(lower) < available.at(higher)
}

// Returns how many frames each color has.
pub fn Frames.room_by_color(self, cache: Cache) -> List<Int> {
  claim result.size == cache.color_count and result.sum() == @count
  claim every frames in result { frames >= 0 }

  var room = List.filled(cache.color_count, 0)
  for at, run in @runs {
    invariant room.sum() == (@ranks.get(at) else @count)

    spec laps = run.size() / cache.color_count
    spec rest = run.size() % cache.color_count
    for first in run.first..run.end_of_first_lap(cache) {
      invariant room.sum() == @ranks[at] + (first - run.first) * laps + min(first - run.first, rest)

      prove (run.last - first) / cache.color_count + 1 == laps + Int(first - run.first < rest)
      room[cache.color_of(first)] += (run.last - first) / cache.color_count + 1
    }
  }

  room
}

// Gives each page the lowest frame of its color that's left. Returns none if a color runs out.
pub fn Frames.assign(self, coloring: [Color], cache: Cache) -> List<Frame>? {
  if coloring.any(color => color >= cache.color_count) { return none }

  var waiting = List.filled(cache.color_count, List<Size>())
  for page, color in reverse coloring { waiting[color].push(page) }

  var placement = List<Frame>.filled(coloring.size, 0)
  for run in @runs {
    for first in run.first..run.end_of_first_lap(cache) {
      edit pages = waiting[cache.color_of(first)]
      for frame in first..=run.last by cache.color_count {
        page = pages.pop() else break
        placement[page] = frame
      }
    }
  }

  if waiting.all(pages => pages.is_empty()) { placement } else { none }
}

// The run's frames below this have each of its colors once.
fn Run.end_of_first_lap(self, cache: Cache) -> Int { @first + min(@size(), cache.color_count) }
