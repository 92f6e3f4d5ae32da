part of traces

// The weight of the page's last step before `end`, or 0.
spec fn latest_weight(steps: [Step], page: Int, end: Int) -> Int {
  claim result == 0 or any at in 0..end { at < steps.size and steps[at].page == page }

  if end <= 0 or end > steps.size { return 0 }
  if steps[end - 1].page == page {
    steps[end - 1].weight
  } else {
    latest_weight(steps, page, end - 1)
  }
}

proof fn turned_is_sound(reversed: [Step], turned: [Step], track: Track, page_count: Int) {
  require track.holds(turned), reversed.size == turned.size
  require every at, step in turned { step.page == reversed[at].page and step.page < page_count }
  require every at, step in turned { step.weight == latest_weight(reversed, step.page, at) }
  claim track.starts_cold(page_count)
  claim track.weight(track.lows.size) == turned.sum(step => Int(step.weight))
}

spec fn Reduced.has_banks(self, recording: Recording, first: Int, end: Int) -> Bool {
  @page_weights.size == recording.addresses.size
    and @cold_misses == range_list(first, end).sum(bank => recording.cold_in(bank))
    and every question: Question {
      tracks.cost_in(@tracks, question)
        == range_list(first, end).sum(bank => recording.cost_in(bank, question))
    }
}

proof fn join_banks(
  first: Reduced,
  second: Reduced,
  both: Reduced,
  recording: Recording,
  middle: Int,
  end: Int,
) {
  require 0 <= middle <= end,
    first.has_banks(recording, 0, middle),
    second.has_banks(recording, middle, end)
  require both.tracks == first.tracks + second.tracks,
    both.page_weights.size == first.page_weights.size
  require both.cold_misses == first.cold_misses + second.cold_misses
  claim both.has_banks(recording, 0, end)
}

// A column's visits as steps, of which only each page's first has no weight.
spec fn plain_steps(pages: [Page]) -> [Step] {
  last = pages.last() else return []
  earlier = pages[..pages.size - 1]
  plain_steps(earlier) + [Step { page: last, weight: u32(earlier.has(last)) }]
}

proof fn plain_steps_cost(pages: [Page], probe: Probe) {
  claim probe.cost(plain_steps(pages)) == columns.cost(pages, probe.question())
  claim if pages.has(probe.page) {
    probe.evictor_after(plain_steps(pages))
      == columns.evictor_after(pages, probe.coloring, probe.page)
  }

  claim pages.has(probe.page)
    or probe.evictor != unseen
    or probe.evictor_after(plain_steps(pages)) == unseen

  if pages.size > 0 { plain_steps_cost(pages[..pages.size - 1], probe) }
}

// The steps cost what the bank's first columns do, whatever the cache held before.
spec fn have_columns(steps: [Step], bank: Bank, count: Int) -> Bool {
  every probe: Probe {
    probe.cost(steps) == bank.cost_until(count, probe.question())
  }
}

spec fn Reducer.has_seen(self, earlier: [Step], column: Int, seen: [Page]) -> Bool {
  @column_start == earlier.size <= @steps.size
    and @steps[..@column_start] == earlier
    and are_alike(@steps[@column_start..], plain_steps(seen))
    and every page: Page {
      if page < @latest_columns.size {
        @latest_columns[page] <= column and (@latest_columns[page] == column) == seen.has(page)
      }
    }
}

proof fn one_more_column(earlier: [Step], own: [Step], folded: [Step], bank: Bank, column: Int) {
  spec pages = bank.so_far(column, bank.part_count())

  require column >= 0, have_columns(earlier, bank, column)
  require are_alike(folded, own), are_alike(own, plain_steps(pages))

  claim have_columns(earlier + folded, bank, column + 1)

  prove every probe: Probe {
    probe.cost(earlier + folded) == bank.cost_until(column + 1, probe.question())
  } by {
    histories.split(earlier, folded, probe)
    plain_steps_cost(pages, probe.after(earlier))
  }
}

// Counts the weight of the page's first step.
spec fn first_sight(page: Page) -> Probe {
  Probe { coloring: [], page, rival: unseen, evictor: unseen }
}

proof fn unseen_until_met(steps: [Step], page: Page) {
  claim (first_sight(page).evictor_after(steps) != unseen)
    == any step in steps { step.page == page }

  if steps.size > 0 { unseen_until_met(steps[..steps.size - 1], page) }
}

proof fn one_more_visit(own: [Step], seen: [Page], page: Page) {
  require are_alike(own, plain_steps(seen))

  spec step = Step { page, weight: u32(seen.has(page)) }
  claim are_alike(own + [step], plain_steps(seen + [page]))
  claim columns.cold_misses(seen + [page]) == columns.cold_misses(seen) + Int(not seen.has(page))
  claim if (any earlier in own { earlier.page == page }) { seen.has(page) }

  unseen_until_met(own, page)
  plain_steps_cost(seen, first_sight(page))
}

proof fn drop_repeat(own: [Step], seen: [Page], page: Page) {
  require are_alike(own, plain_steps(seen)), own.last()?.page == page
  claim are_alike(own, plain_steps(seen + [page]))
}

// The steps at `at` and after it, like the last step and the one to come, are a rally's second
// turn.
spec fn is_rally(before: [Step], after: [Step], at: Int) -> Bool {
  last = before.size - 1
  2 <= at <= last - 2
    and (every turn in [at - 2, at, last - 2] { before[turn].page == before[last].page })
    and (every turn in [at - 1, at + 1] { before[turn].page == before[last - 1].page })
    and histories.have_same_pages(after, before[..last])
    and every i, step in after {
      step.weight
        == before[i].weight + if i == at { Int(before[last].weight) } else { Int(i == at + 1) }
    }
}

proof fn rally_is_alike(before: [Step], after: [Step], at: Int) {
  require is_rally(before, after, at)

  spec whole = before + [Step { page: before[before.size - 2].page, weight: 1 }]
  claim are_alike(after, whole)

  prove every probe: Probe { probe.confuses(after, whole) } by {
    rally_costs_the_same(before, after, at, probe)
  }
}

proof fn evictor_step(steps: [Step], at: Int, probe: Probe) {
  require 0 <= at < steps.size
  claim probe.evictor_after(steps[..at + 1])
    == next_evictor(probe.coloring, probe.page, probe.evictor_after(steps[..at]), steps[at].page)
  claim probe.cost(steps[..at + 1])
    == probe.cost(steps[..at])
      + if probe.counts(steps[..at], steps[at].page) { Int(steps[at].weight) } else { 0 }
}

proof fn rally_costs_the_same(before: [Step], after: [Step], at: Int, probe: Probe) {
  require is_rally(before, after, at)
  claim probe.confuses(after, before + [Step { page: before[before.size - 2].page, weight: 1 }])

  last = before.size - 1
  halfway = before[..last].with_item_at(at, after[at])
  prove after == halfway.with_item_at(at + 1, after[at + 1])
  histories.change_weight(before[..last], at, after[at].weight, probe)
  histories.change_weight(halfway, at + 1, after[at + 1].weight, probe)
  histories.weights_evict_nothing(halfway[..at + 1], before[..at + 1], probe)
  histories.weights_evict_nothing(after, before[..last], probe)
  evictor_step(before, at - 2, probe)
  evictor_step(before, at - 1, probe)
  evictor_step(before, at, probe)
  evictor_step(before, last - 2, probe)
  evictor_step(before, last - 1, probe)
  evictor_step(before, last, probe)
}

// No page's first step has weight.
spec fn starts_cold(steps: [Step]) -> Bool {
  every page: Page { first_sight(page).cost(steps) == 0 }
}

proof fn columns_start_cold(steps: [Step], bank: Bank, count: Int) {
  require have_columns(steps, bank, count)
  claim starts_cold(steps)

  prove every page: Page { first_sight(page).cost(steps) == 0 } by {
    bank_blames_pages(bank, count, first_sight(page).question())
  }
}

proof fn bank_blames_pages(bank: Bank, count: Int, question: Question) {
  require question.rival == unseen
  claim bank.cost_until(count, question) == 0

  if count > 0 { bank_blames_pages(bank, count - 1, question) }
}

proof fn weighted_is_seen(steps: [Step], like: [Step], at: Int) {
  require are_alike(steps, like), histories.have_same_pages(steps, like), starts_cold(like)
  require 0 <= at < steps.size, steps[at].weight > 0
  claim any i in 0..at { like[i].page == like[at].page }

  probe = first_sight(steps[at].page)
  histories.use_likeness(steps, like, probe)
  unseen_until_met(steps[..at], steps[at].page)
}

// One of the four pages in a word.
spec fn place(word: u64, k: Int) -> Int { Int((word >> (16 * k.floor_mod(4))) & 0xffff) }

spec fn are_recent(recent: u64, steps: [Step], end: Int) -> Bool {
  end <= steps.size and every k in 0..4 { k >= end or place(recent, k) == steps[end - 1 - k].page }
}

proof fn remember_page(recent: u64, steps: [Step], at: Int) {
  require 0 <= at < steps.size, are_recent(recent, steps, at), steps[at].page < 1 << 16
  claim are_recent((recent <<% 16) | u64(steps[at].page), steps, at + 1)
}

// Each page has the end of its latest step, or 0.
spec fn are_previous(previous: [Int], steps: [Step], end: Int) -> Bool {
  end <= steps.size
    and (every page, after in previous {
      0 <= after <= end and (after == 0 or steps[after - 1].page == page)
    })
    and every at in 0..end {
      steps[at].page < previous.size and previous[steps[at].page] > 0
    }
}

spec fn Sighting.evictor(self, coloring: [Color]) -> Int {
  var evictor = Int(@page)
  evictor = next_evictor(coloring, @page, evictor, place(@between, 3))
  evictor = next_evictor(coloring, @page, evictor, place(@between, 2))
  evictor = next_evictor(coloring, @page, evictor, place(@between, 1))
  next_evictor(coloring, @page, evictor, place(@between, 0))
}

// Its few pages settle what its step finds.
spec fn Sighting.is_in(self, steps: [Step]) -> Bool {
  @at < steps.size and steps[@at].page == @page and @page < 1 << 16 and @is_settled(steps[..@at])
}

spec fn Sighting.is_settled(self, earlier: [Step]) -> Bool {
  opaque

  every probe: Probe {
    probe.page != @page or probe.evictor_after(earlier) == @evictor(probe.coloring)
  }
}

proof fn sighting_is_in(steps: [Step], seen: Sighting, size: Int, recent: u64) {
  require 0 <= size <= max_between, size < seen.at < steps.size, are_recent(recent, steps, seen.at)
  require steps[seen.at].page == steps[seen.at - size - 1].page == seen.page, seen.page < 1 << 16
  require every k in 0..4 {
    place(seen.between, k) == if k < size { place(recent, k) } else { Int(seen.page) }
  }

  claim seen.is_in(steps)

  prove every probe: Probe {
    probe.page != seen.page or probe.evictor_after(steps[..seen.at]) == seen.evictor(probe.coloring)
  } by {
    // Walk back over each page that came between, and then to the page itself.
    // This goes back a step at a time, as far as the page's previous one.
    evictor_step(steps, seen.at - 1, probe)
    if size >= 1 { evictor_step(steps, seen.at - 2, probe) }
    if size >= 2 { evictor_step(steps, seen.at - 3, probe) }
    if size >= 3 { evictor_step(steps, seen.at - 4, probe) }
    if size >= 4 { evictor_step(steps, seen.at - 5, probe) }
  }
}

proof fn move_weight(like: [Step], before: [Step], after: [Step], from: Sighting, to: Sighting) {
  require are_alike(before, like), histories.have_same_pages(before, like)
  require from.is_in(like), to.is_in(like), from.page == to.page, from.between == to.between

  spec emptied = before.with_item_at(from.at, Step { page: from.page, weight: 0 })

  require after.size == before.size
  require after == emptied.with_item_at(to.at, Step { page: to.page, weight: after[to.at].weight })
  require after[to.at].weight == emptied[to.at].weight + before[from.at].weight

  claim are_alike(after, like)

  prove every probe: Probe { probe.confuses(after, before) } by {
    histories.change_weight(before, from.at, 0, probe)
    histories.change_weight(emptied, to.at, after[to.at].weight, probe)
    histories.weights_evict_nothing(after, before, probe)
    histories.weights_evict_nothing(before[..from.at], like[..from.at], probe)
    histories.weights_evict_nothing(emptied[..to.at], like[..to.at], probe)
  }
}

spec fn is_turned(forward: [Step], reversed: [Step], track: Track) -> Bool {
  reversed.size == forward.size == track.lows.size
    and (every at, step in reversed { step == forward[forward.size - 1 - at] })
    and (every at, step in reversed { track.page_of(at) == step.page })
    and every at, step in reversed {
      track.weight_of(at) == latest_weight(reversed, step.page, at)
    }
}

// The track's first steps stand for the last in time, but for the page's weight that's still
// moving.
proof fn turn_steps(forward: [Step], reversed: [Step], track: Track, probe: Probe, end: Int) {
  require is_turned(forward, reversed, track), 0 <= end <= forward.size

  spec rest = forward[..forward.size - end]
  spec evictor = if probe.evictor_after(rest) == probe.page {
    track.holder(probe.coloring, questions.color_at(probe.coloring, probe.page), end)
  } else {
    probe.evictor_after(rest)
  }

  claim probe.cost(forward)
    == probe.cost(rest)
      + track.cost(probe.question(), end)
      + if probe.question().counts(probe.page, evictor) {
        latest_weight(reversed, probe.page, end)
      } else {
        0
      }

  if end > 0 { turn_steps(forward, reversed, track, probe, end - 1) }
}

proof fn turning_changes_nothing(
  forward: [Step],
  reversed: [Step],
  track: Track,
  bank: Bank,
  question: Question,
) {
  require is_turned(forward, reversed, track), have_columns(forward, bank, bank.column_count())
  claim track.cost(question, track.lows.size) == bank.cost_until(bank.column_count(), question)

  columns_start_cold(forward, bank, bank.column_count())
  prove every page in 0..1 << 32 {
    track.cost(question.about(page), track.lows.size)
      == bank.cost_until(bank.column_count(), question.about(page))
  } by {
    probe = Probe {
      coloring: question.coloring,
      page: Page(page),
      rival: question.rival,
      evictor: unseen,
    }

    prove probe.question() == question.about(page)
    turn_steps(forward, reversed, track, first_sight(Page(page)), forward.size)
    turn_steps(forward, reversed, track, probe, forward.size)
  }

  track_by_page(track, question, track.lows.size)
  bank_by_page(bank, question, bank.column_count())
}

// The pages that a question asks about.
spec fn pages_in(question: Question) -> [Int] {
  if question.page is some(page) {
    if 0 <= page < 1 << 32 { [page] } else { [] }
  } else {
    range_list(0, 1 << 32)
  }
}

proof fn track_by_page(track: Track, question: Question, end: Int) {
  claim track.cost(question, end)
    == pages_in(question).sum(page => track.cost(question.about(page), end))

  if end > 0 {
    track_by_page(track, question, end - 1)
    if question.page is none {
      sum_differs_at(
        range_list(0, 1 << 32),
        track.page_of(end - 1),
        page => track.cost(question.about(page), end),
        page => track.cost(question.about(page), end - 1),
      )
    }
  }
}

proof fn column_by_page(pages: [Page], question: Question) {
  claim columns.cost(pages, question)
    == pages_in(question).sum(page => columns.cost(pages, question.about(page)))

  if pages.last() is some(last) {
    earlier = pages[..pages.size - 1]
    column_by_page(earlier, question)
    if question.page is none {
      sum_differs_at(
        range_list(0, 1 << 32),
        last,
        page => columns.cost(pages, question.about(page)),
        page => columns.cost(earlier, question.about(page)),
      )
    }
  }
}

proof fn bank_by_page(bank: Bank, question: Question, end: Int) {
  claim bank.cost_until(end, question)
    == pages_in(question).sum(page => bank.cost_until(end, question.about(page)))

  if end > 0 {
    bank_by_page(bank, question, end - 1)
    column_by_page(bank.so_far(end - 1, bank.part_count()), question)
  }
}
