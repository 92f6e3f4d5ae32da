// Folds the loops in a column's steps, without changing what any coloring costs.
//
// Whether a step misses, and which page is to blame, depends only on the steps since its page's
// previous one. In a loop, those are the same in every pass after the first. So two passes are
// enough, if the second also carries the weight of all the later ones.
import ./histories { are_alike }
import ./tracks { Step }

// A loop is found by looking for where the last few pages were seen before. A short memory finds
// inner loops, and a long one finds the outer loops in which those recur.
const memories = [4, 32]

// That's looked up only this often, since most lookups find nothing.
const stride = 16

pub const hash_factor = u64(0x9e37_79b9_7f4a_7c15)  // This is 2^64 over the golden ratio.
const max_table_bits = 16

// Leaves the folded steps at the start of `steps`, and returns how many there are.
pub fn fold(edit steps: [Step]) -> Size {
  claim result <= steps.size and are_alike(steps[..result], old steps)

  var size = steps.size
  for memory in memories {
    // What's left after each round can stand in for all that there was.
    invariant size <= steps.size and are_alike(steps[..size], old steps)

    size = fold_once(edit steps[..size], memory)
  }

  size
}

// The hash only suggests a period, and the pages themselves confirm it. So a collision can leave a
// loop unfolded, but it can't change a count.
fn fold_once(edit steps: [Step], memory: Int) -> Size {
  require 2 <= memory <= 64
  claim result <= steps.size and are_alike(steps[..result], old steps)

  table_bits = (steps.size.bit_width() + 1).clamp(1, max_table_bits)
  shift = 64 / memory  // A page is shifted out of the hash after `memory` steps.
  var last_seen = List.filled(1 << table_bits, u32(0)), hash = u64(0)

  // The first `kept` steps now stand for the first `covered` that there were.
  var kept = 0, covered = 0, at = 0
  while at + stride <= steps.size {
    invariant 0 <= kept <= covered <= at <= steps.size

    // The kept steps and those that remain have the same misses and blame as the original ones.
    invariant are_alike(steps[..kept] + steps[covered..], old steps)

    var seen_at = u32(0)
    for offset, step in steps[at..at + stride] {
      hash = (hash <<% shift) +% (u64(step.page) + 1) *% hash_factor
      seen_at = replace(edit last_seen[Int(hash >> (64 - table_bits))], u32.wrap(at + offset))
    }

    at += stride
    period = Int(u32.wrap(at - 1) -% seen_at)
    if period == 0 or at - period < covered { continue }

    var first = at - period
    while at < steps.size and steps[at].page == steps[at - period].page { at += 1 }

    if at - first < 2 * period { continue }

    // It took some steps to notice the loop, so it may have begun earlier.
    while first > covered and steps[first - 1].page == steps[first - 1 + period].page { first -= 1 }

    if at - first < 3 * period { continue }

    spec before = steps
    end = fold_passes(edit steps, first, period, at)
    spec folded = steps
    count = first + 2 * period - covered
    steps.copy_items(covered, kept, count)
    proof {
      lead = before[..kept] + before[covered..first]
      histories.replace_within(
        lead,
        folded[first..first + 2 * period],
        before[first..end],
        before[end..],
      )
      prove steps[end..] == before[end..]
    }

    kept += count
    covered = end
  }

  steps.copy_items(covered, kept, steps.size - covered)
  kept + steps.size - covered
}

// From `first` to `end`, the pages go round with this period.
spec fn repeats(steps: [Step], first: Int, period: Int, end: Int) -> Bool {
  first >= 0
    and period > 0
    and end <= steps.size
    and every at in first + period..end { steps[at].page == steps[at - period].page }
}

// Adds the weights of a loop's later whole passes to its second, for as long as they fit, and
// returns where those passes end.
inline fn fold_passes(edit steps: [Step], first: Int, period: Int, end: Int) -> Int {
  proved require repeats(steps, first, period, end), first + 2 * period <= end
  spec third = first + 2 * period
  claim third <= result <= end and are_alike(steps[first..third], (old steps)[first..result])
  claim steps[..first] == (old steps)[..first] and steps[third..] == (old steps)[third..]

  second = first + period
  var pass = second + period
  while pass + period <= end {
    invariant third <= pass <= end and histories.have_same_pages(steps, old steps)
    invariant every at, step in steps { second <= at < third or step == (old steps)[at] }
    invariant every offset in 0..period {
      (old steps)[pass - period + offset].page == (old steps)[first + offset].page
    }

    // The two passes that are kept stand in for all the passes so far.
    invariant are_alike(steps[first..third], (old steps)[first..pass])

    if not can_take(steps[second..second + period], steps[pass..pass + period]) { break }

    spec before = steps
    for offset in 0..period { steps[second + offset].weight += steps[pass + offset].weight }

    proof {
      later = (old steps)[pass..pass + period]
      histories.fold_pass(before[first..second], before[second..third], later, steps[second..third])
      histories.replace_within([], before[first..third], (old steps)[first..pass], later)
    }

    pass += period
  }

  pass
}

inline fn can_take(kept: [Step], later: [Step]) -> Bool {
  require kept.size == later.size

  for at, step in kept {
    if not step.can_take(later[at].weight) { return false }
  }

  true
}
