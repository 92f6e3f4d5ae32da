// The physical frames that pages may be put in. They're kept as runs, so a large memory costs no
// more than a small one.

pub type Frame = Int where 0 <= it < 1 << 56

// The frames from `first` to `last`, including both.
pub data Run { first: Frame, last: Frame } where first <= last

pub fn Run.size(self) -> Int { @last - @first + 1 }

pub type Frames {
  pub readonly runs: List<Run>,  // They're in rising order, and don't overlap.
  pub readonly count: Size,
  ranks: List<Size>,  // For each run, how many frames come before it.
}
  claim @ranks.size == @runs.size and (@ranks.first() else @count) == 0
  claim every at, run in @runs { @ranks[at] + run.size() == (@ranks.get(at + 1) else @count) }

// The runs may overlap, and be in any order.
pub fn Frames.of(listed: [Run]) -> Frames {
  var runs = List<Run>(), ranks = List<Size>(), count = 0, first_unlisted = 0
  for run in listed.sorted_by(each_run => each_run.first) {
    if run.last < first_unlisted { continue }
    fresh = Run { first: max(run.first, first_unlisted), last: run.last }
    runs.push(fresh)
    ranks.push(count)
    count += fresh.size()
    first_unlisted = run.last + 1
  }

  Frames { runs, count, ranks }
}

pub spec fn Frames.includes(self, frame: Int) -> Bool {
  any run in @runs { run.first <= frame <= run.last }
}

pub fn Frames.has(self, frame: Frame) -> Bool {
  claim if result { @includes(frame) }

  at = @runs.partition_point(run => run.last < frame)
  at < @runs.size and @runs[at].first <= frame
}

// Returns the frame that has `rank` available frames below it.
pub fn Frames.at(self, rank: Size) -> Frame {
  require rank < @count
  claim @includes(result)

  at = @ranks.partition_point(before => before <= rank) - 1
  @runs[at].first + rank - @ranks[at]
}
