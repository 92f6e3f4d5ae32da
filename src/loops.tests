import random
import ./plain { any_weight, weights_by_history }

fn steps_of(pages: [Int]) -> List<Step> { pages.map(page => Step { page: u32(page), weight: 1 }) }

fn folded_copy(steps: [Step]) -> List<Step> {
  var folded = copy steps
  size = fold(edit folded)
  copy folded[..size]
}

fn counting(from: Int, count: Int) -> List<Int> { List.filled_by(count, i => from + i) }

fn any_nest(edit rng: random.Rng, depth: Int) -> List<Int> {
  if depth == 0 { return List.filled_by(rng.between(1, 3), _ => rng.below(5)) }
  var body = List<Int>()
  for _ in 0..rng.between(1, 2) { body.append(any_nest(edit rng, rng.below(depth))) }
  body.repeat(rng.between(1, 7)) + body[..rng.below(body.size)]
}

test "folding keeps the weight of every history" (seed: u32) {
  var rng = random.new(seed)
  steps = any_nest(edit rng, 3).map(page => Step { page: u32(page), weight: u32(rng.below(3)) })
  expect weights_by_history(folded_copy(steps)) == weights_by_history(steps)
}

test "folding keeps the weight of every history, however heavy the steps are" (seed: u32) {
  var rng = random.new(seed)
  steps = any_nest(edit rng, 3).map(page => Step { page: u32(page), weight: any_weight(edit rng) })
  expect weights_by_history(folded_copy(steps)) == weights_by_history(steps)
}

test "a loop shrinks to a few passes" {
  steps = steps_of(counting(0, 100).repeat(50))
  folded = folded_copy(steps)
  expect folded.size <= 300 and folded.sum(step => Int(step.weight)) == 5000
}

test "so do loops inside a loop" {
  steps = steps_of((counting(0, 3).repeat(40) + counting(2, 5).repeat(30)).repeat(20))
  folded = folded_copy(steps)
  expect folded.size <= 150
  expect weights_by_history(folded) == weights_by_history(steps)
}

test "steps that don't loop are left alone" {
  steps = steps_of(counting(0, each(0, 1, 100)))
  expect folded_copy(steps) == steps
}
