// Folds the loops in a column's steps, without changing what any coloring costs.
//
// Whether a step misses, and which page is to blame, depends only on the steps since its page's
// previous one. In a loop, those are the same in every pass after the first. So two passes are
// enough, if the second also carries the weight of all the later ones.
import ./traces { Step }

// A loop is found by looking for where the last few pages were seen before. A short memory finds
// inner loops, and a long one finds the outer loops in which those recur.
const memories = [4, 16, 64]

const hash_factor = u64(0x9e37_79b9_7f4a_7c15)  // This is 2^64 over the golden ratio.
const max_table_bits = 16

pub fn fold(take steps: List<Step>) -> List<Step> {
  var folded = steps
  for memory in memories { folded = fold_once(folded, memory) }
  folded
}

// The hash only suggests a period, and the pages themselves confirm it. So a collision can leave a
// loop unfolded, but it can't change a count.
fn fold_once(steps: [Step], memory: Int) -> List<Step> {
  require 2 <= memory <= 64

  table_bits = (steps.size.bit_width() + 1).clamp(1, max_table_bits)
  shift = 64 / memory  // A page is shifted out of the hash after `memory` steps.
  var last_seen = List.filled(1 << table_bits, 0), hash = u64(0)
  var output = Output {}, period = 0, start = 0
  for at, step in steps {
    hash = (hash <<% shift) +% (u64(step.page) + 1) *% hash_factor
    edit seen_at = last_seen[Int((hash *% hash_factor) >> (64 - table_bits))]
    if period == 0 or steps[at - period].page != step.page {
      output.add_loop(steps[..at], start, period)
      period = at - seen_at
      start = seen_at + 1
    }

    seen_at = at
  }

  output.add_loop(steps, start, period)
  output.steps.extend(steps[output.covered..])
  output.steps
}

// `steps` stands for the input's first `covered` steps.
type Output { steps: List<Step> = [], covered: Size = 0 }

// The pages of `input[start..]` repeat with this period. Folds them if there's anything to gain.
inline fn Output.add_loop(edit self, input: [Step], start: Int, period: Int) {
  var first = max(start, @covered)
  if period == 0 or input.size - first < 3 * period { return }

  // It took some steps to notice the loop, so it may have begun earlier.
  while first > @covered and input[first - 1].page == input[first - 1 + period].page { first -= 1 }

  end = input.size - (input.size - first) % period
  @steps.extend(input[@covered..first + 2 * period])
  second_pass = @steps.size - period
  for later_pass in input[first + 2 * period..end].chunks(period) {
    for offset, step in later_pass { @steps[second_pass + offset].weight += step.weight }
  }

  @covered = end
}
