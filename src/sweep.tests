import random
import ./frames { Frames }
import ./model { Workload, visits }

fn expect_lone_counts(trace: Trace, available: Frames, limits: Limits, count: Size) {
  expect_lone_counts_in(trace, model.unpinned(trace, available), limits, count)
}

fn expect_lone_counts_in(trace: Trace, memory: Memory, limits: Limits, count: Size) {
  plan = Sweep.plan(trace, limits) else panic("the trace is small")
  expected = List.filled_by(count, at => {
    replay.count_misses(trace, placements.draw_coloring(7 + at, trace, memory))
  })

  expect plan.count_misses(trace, memory, 7, count) == expected
}

type Count = Int where 1 <= it <= 70

test "sheets count what lone replays do" (workload: Workload, count: Count, bytes: u8) {
  limits = Limits { group_bytes: Int(bytes), pages_drawn: 100 }
  expect_lone_counts(workload.trace(), model.plenty(), limits, count)
}

test "so they do with pins" (workload: Workload, seed: u32) {
  trace = workload.trace()
  expect_lone_counts_in(trace, model.partly_pinned(trace, model.plenty(), seed), Limits {}, 5)
}

// A few pages are busy, and have short windows and rallies. The rest have long windows.
fn mixed_pages(seed: Int, page_count: Int, size: Int) -> List<Int> {
  var rng = random.new(seed), pages = List<Int>()
  while pages.size < size {
    pages.push(rng.below(if rng.chance(0.6) { 3 } else { page_count }))
    if rng.chance(0.01) { pages.extend(pages.last_items(2).repeat(rng.below(400))) }
  }

  pages
}

test "so they do for long, short and heavy windows, in several groups" {
  set_time_limit(120s)
  trace = visits(each(3, 64, 1024), mixed_pages(1, each(70, 600), 9000))
  expect_lone_counts(trace, model.plenty(), Limits { group_bytes: 30_000 }, 5)
}

test "so they do for sheets of every width" {
  set_time_limit(120s)
  var rng = random.new(2)
  pages =
    List.filled_by(500 * each(1..=10), _ => [0, rng.between(1, 40)]).flat_map(two => two.list())
  expect_lone_counts(visits(16, pages), model.plenty(), Limits {}, 5)
}

test "so they do when a sheet has rows for few of a large class" {
  set_time_limit(120s)
  var rng = random.new(4)
  pages = List.filled_by(1100, page => page) + List.filled_by(2000, _ => 55 * rng.below(20))
  expect_lone_counts(visits(each(2, 40), pages), model.plenty(), Limits {}, 5)
}

// Nearly every step closes a long window, and so is a tick.
test "so they do when the clock runs out" {
  set_time_limit(240s)
  var rng = random.new(3), pages = List<Int>(), pass = List.filled_by(200, page => page)
  for _ in 0..400 {
    rng.shuffle(edit pass)
    pages.extend(pass)
  }

  expect_lone_counts(visits(128, pages), model.plenty(), Limits {}, 2)
}
