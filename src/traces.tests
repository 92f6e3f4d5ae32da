import random
import ./model { Shape, access_of, record, recording_of, visits }
import ./pieces
import ./plain { any_weight, forward_steps, steps_of, weights_by_history }
import ./syntax { Access }

const shape = Shape { cache_bytes: 8192, page_bytes: 4096, line_bytes: 64 }

test "pages are listed by address, and each line that's touched is one cold miss" {
  recording = recording_of(shape, [access_of(0x5000), access_of(0x1fff, 2), access_of(0x503f)])
  trace = Trace.of(recording)
  expect trace.addresses == [0x1000, 0x2000, 0x5000]
  expect recording.access_count == 3 and trace.cold_misses == 3
}

test "an access that has to hit takes no step" {
  trace = record(shape, [access_of(0), access_of(0x1040), access_of(8), access_of(0x1048)])
  expect steps_of(trace.tracks).size == 2
}

test "the last byte of the address space has a page" {
  last_byte = Access { first: u64.max_value(), last: u64.max_value() }
  trace = record(Shape { ..shape, line_bytes: each(1, 64) }, [last_byte])
  expect trace.addresses == [0xffff_ffff_ffff_f000]
}

test "recording stops at the first page that's one too many" {
  var scanner = pieces.Scanner.new(Cache.new(8192, 4096, 64), 2)
  scanner.add(access_of(0, 8192))
  expect scanner.add(access_of(0, 1 << 60)) fails :too_many_pages
}

test "a sweep through whole pages costs no more steps than one of its columns" {
  sweep = List.filled_by(10 * 64, line => access_of(64 * line))
  trace = record(shape, sweep.repeat(30))
  expect trace.cold_misses == 640 and steps_of(trace.tracks).size <= 40
  expect steps_of(trace.tracks).sum(step => Int(step.weight)) == 29 * 640
}

test "a piece can have more lines of cache than one segment has codes for" {
  sweep = access_of(0, 70_000)
  trace = record(Shape { cache_bytes: 1, page_bytes: 1, line_bytes: 1 }, [sweep, access_of(5)])
  expect trace.cold_misses == 70_000
  expect steps_of(trace.tracks).filter(step => step.weight > 0) == [Step { page: 5, weight: 1 }]
}

test "a rally that comes up again and again takes no more steps than its first turn" {
  pages = List.filled_by(100, n => n + 2).flat_map(page => [0, 1].repeat(page % 3 + 2) + [page])
  expect steps_of(visits(1, pages).tracks).size <= 3 * 100 + 3
}

test "folding rallies keeps the weight of every history" (seed: u32) {
  var rng = random.new(seed), pages = List<Int>()
  for _ in 0..rng.below(30) {
    pages.extend([rng.below(4), rng.below(4)].repeat(4)[..rng.below(9)])
  }

  reduced = visits(1, pages)
  text = pages.map(page => "{(4096 * page).hex(1)}\n").join("")
  expected = plain.read_trace(text, reduced.cache, 4).steps
  expect weights_by_history(forward_steps(reduced)) == weights_by_history(expected)
  for page, weight in reduced.page_weights {
    expect weight == expected.sum(step => if step.page == page { Int(step.weight) } else { 0 })
  }
}

test "steps with the same few pages before them leave their weight with the first" {
  pages = List.filled_by(50, n => n + 3).flat_map(page => [0, 1, 2, 0, page].list())
  weights =
    steps_of(visits(1, pages).tracks).filter(step => step.page == 0).map(step => step.weight)
  expect weights.has(50) and weights.sum() == 99
}

// Only billions of accesses would make such weights, so they're written in.
fn heavy_steps(edit rng: random.Rng, pages: [Page]) -> List<Step> {
  var seen = Set<Page>()
  pages.map(page => Step { page, weight: if seen.add(page) { 0 } else { any_weight(edit rng) } })
}

test "a rally keeps the weight of every history, however heavy its turns are" (seed: u32) {
  var rng = random.new(seed), reducer = Reducer.new(2)
  for turn in 0..20 {
    reducer.steps = heavy_steps(edit rng, reducer.steps.map(step => step.page))
    page = Page(turn % 2)
    expected = weights_by_history(reducer.steps + [Step { page, weight: u32(turn >= 2) }])
    reducer.add(1, [page], proof_only([]), proof_only([]))
    expect weights_by_history(reducer.steps) == expected
  }
}

test "gathering keeps the weight of every history, however heavy the steps are" (seed: u32) {
  var rng = random.new(seed)
  pages = List.filled_by(rng.below(60), _ => Page(rng.below(3)))
  steps = heavy_steps(edit rng, pages)
  var gathered = copy steps
  gather_weights(edit gathered, 3)
  expect weights_by_history(gathered) == weights_by_history(steps)
}
