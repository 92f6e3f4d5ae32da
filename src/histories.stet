// Says when two lists of steps are *alike*: they cost the same, with the same pages to blame, under
// any coloring and whatever comes before or after. Each way of folding a trace keeps it alike.
import ./cache { Color }
import ./columns { next_evictor, unseen }
import ./questions { Question }
import ./recordings { Page }
import ./tracks { Step }

// Follows one page's line, which starts with this evictor, through steps in the order of time.
pub spec data Probe { coloring: List<Color>, page: Page, rival: Int?, evictor: Int }

pub spec fn Probe.question(self) -> Question {
  Question { coloring: @coloring, page: Int(@page), rival: @rival }
}

pub spec fn Probe.evictor_after(self, steps: [Step]) -> Int {
  last = steps.last() else return @evictor
  next_evictor(@coloring, @page, @evictor_after(steps[..steps.size - 1]), last.page)
}

pub spec fn Probe.after(self, steps: [Step]) -> Probe {
  Probe { ..self, evictor: @evictor_after(steps) }
}

// Whether it counts the weight of a step of this page that comes after these steps.
pub spec fn Probe.counts(self, steps: [Step], page: Page) -> Bool {
  @question().counts(page, @evictor_after(steps))
}

pub spec fn Probe.cost(self, steps: [Step]) -> Int {
  claim result >= 0

  last = steps.last() else return 0
  earlier = steps[..steps.size - 1]
  @cost(earlier) + if @counts(earlier, last.page) { Int(last.weight) } else { 0 }
}

pub spec fn Probe.confuses(self, first: [Step], second: [Step]) -> Bool {
  @evictor_after(first) == @evictor_after(second) and @cost(first) == @cost(second)
}

pub spec fn are_alike(first: [Step], second: [Step]) -> Bool {
  opaque

  every probe: Probe { probe.confuses(first, second) }
}

pub spec fn have_same_pages(first: [Step], second: [Step]) -> Bool {
  first.size == second.size and every at, step in first { step.page == second[at].page }
}

pub proof fn use_likeness(first: [Step], second: [Step], probe: Probe) {
  require are_alike(first, second)
  claim probe.confuses(first, second)
}

pub proof fn chain(first: [Step], second: [Step], third: [Step]) {
  require are_alike(first, second), are_alike(second, third)
  claim are_alike(first, third)
}

pub proof fn split(first: [Step], second: [Step], probe: Probe) {
  claim probe.evictor_after(first + second) == probe.after(first).evictor_after(second)
  claim probe.cost(first + second) == probe.cost(first) + probe.after(first).cost(second)

  if second.size > 0 { split(first, second[..second.size - 1], probe) }
}

pub proof fn join(start: [Step], its_like: [Step], end: [Step], like_end: [Step]) {
  require are_alike(start, its_like), are_alike(end, like_end)
  claim are_alike(start + end, its_like + like_end)

  prove every probe: Probe { probe.confuses(start + end, its_like + like_end) } by {
    split(start, end, probe)
    split(its_like, like_end, probe)
  }
}

// Some steps can be replaced by others that are alike, wherever they are.
pub proof fn replace_within(before: [Step], steps: [Step], like: [Step], after: [Step]) {
  require are_alike(steps, like)
  claim are_alike(before + steps + after, before + like + after)

  join(before, before, steps, like)
}

pub proof fn weights_evict_nothing(first: [Step], second: [Step], probe: Probe) {
  require have_same_pages(first, second)
  claim probe.evictor_after(first) == probe.evictor_after(second)

  if first.size > 0 {
    weights_evict_nothing(first[..first.size - 1], second[..first.size - 1], probe)
  }
}

pub proof fn change_weight(steps: [Step], at: Int, weight: u32, probe: Probe) {
  require 0 <= at < steps.size

  spec changed = steps.with_item_at(at, Step { page: steps[at].page, weight })
  claim probe.cost(changed)
    == probe.cost(steps)
      + if probe.counts(steps[..at], steps[at].page) { weight - steps[at].weight } else { 0 }

  last = steps.size - 1
  weights_evict_nothing(changed[..last], steps[..last], probe)
  if at < last { change_weight(steps[..last], at, weight, probe) }
}

// After one pass of a loop, more passes leave every line as it was.
proof fn second_pass_changes_nothing(pass: [Step], probe: Probe) {
  claim probe.after(pass).evictor_after(pass) == probe.evictor_after(pass)

  forgets_or_keeps(pass, probe, probe.evictor_after(pass))
}

proof fn forgets_or_keeps(steps: [Step], probe: Probe, other: Int) {
  spec second = Probe { ..probe, evictor: other }
  claim second.evictor_after(steps) == probe.evictor_after(steps)
    or ((probe.evictor == probe.page or probe.evictor_after(steps) == probe.evictor)
      and (other == probe.page or second.evictor_after(steps) == other))

  if steps.size > 0 { forgets_or_keeps(steps[..steps.size - 1], probe, other) }
}

pub spec fn is_sum_of(sum: [Step], first: [Step], second: [Step]) -> Bool {
  have_same_pages(sum, first)
    and have_same_pages(sum, second)
    and every at, step in sum { step.weight == first[at].weight + second[at].weight }
}

proof fn weights_add_up(sum: [Step], first: [Step], second: [Step], probe: Probe) {
  require is_sum_of(sum, first, second)
  claim probe.cost(sum) == probe.cost(first) + probe.cost(second)

  if sum.size > 0 {
    last = sum.size - 1
    weights_add_up(sum[..last], first[..last], second[..last], probe)
    weights_evict_nothing(sum[..last], first[..last], probe)
  }
}

// A loop's second pass can carry the weight of its third.
pub proof fn fold_pass(first: [Step], second: [Step], third: [Step], sum: [Step]) {
  require have_same_pages(first, second), is_sum_of(sum, second, third)
  claim are_alike(first + sum, first + second + third)

  prove every probe: Probe { probe.confuses(first + sum, first + second + third) } by {
    split(first, sum, probe)
    split(first, second, probe)
    split(first + second, third, probe)
    second_pass_changes_nothing(first, probe)
    weights_evict_nothing(first, second, probe.after(first))
    weights_evict_nothing(first, third, probe.after(first))
    weights_evict_nothing(first, sum, probe.after(first))
    weights_add_up(sum, second, third, probe.after(first))
  }
}
