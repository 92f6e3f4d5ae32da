part of replay

// A lane's misses. Its slots serve as its colors.
spec fn in_lane(slots: [[u32; lane_count]], lane: Int) -> Question {
  opaque

  claim result.page is none and result.rival is none and result.coloring.size == slots.size
  claim every page, row in slots { result.coloring[page] == row[lane.floor_mod(lane_count)] }

  Question { coloring: slots.map(row => row[lane.floor_mod(lane_count)]) }
}

// No slot is in two lanes.
spec fn are_apart(slots: [[u32; lane_count]]) -> Bool {
  every row in slots {
    every lane in 0..lane_count { row[lane] % lane_count == lane }
  }
}

spec fn are_narrowed(narrow: [[u16; lane_count]], slots: [[u32; lane_count]]) -> Bool {
  narrow.size == slots.size <= 1 << 16 and are_apart(slots) and every page, row in narrow {
    every lane in 0..lane_count { row[lane] == slots[page][lane] }
  }
}

spec fn widened(pages: [u16]) -> [Page] { pages.map(page => Page(page)) }

spec fn are_cached(cached: [Page], track: Track, end: Int, slots: [[u32; lane_count]]) -> Bool {
  every slot, page in cached {
    holder = track.holder(in_lane(slots, slot % lane_count).coloring, slot, end)
    holder == -1 or holder == page
  }
}

spec fn are_found(
  found: [u16],
  track: Track,
  start: Int,
  count: Int,
  slots: [[u32; lane_count]],
) -> Bool {
  every at in 0..count {
    every lane in 0..lane_count {
      holder = track.found_at(in_lane(slots, lane).coloring, start + at)
      holder == -1 or holder == Int(found.get(lane_count * at + lane) else 0)
    }
  }
}

spec fn are_counted(
  misses: [Int; lane_count],
  done: [Track],
  track: Track,
  end: Int,
  slots: [[u32; lane_count]],
) -> Bool {
  every lane in 0..lane_count {
    misses[lane]
      == tracks.cost_in(done, in_lane(slots, lane)) + track.cost(in_lane(slots, lane), end)
  }
}

spec fn gained(track: Track, start: Int, count: Int, question: Question) -> Int {
  track.cost(question, start + count) - track.cost(question, start)
}

proof fn cache_step(
  before: [Page],
  after: [Page],
  track: Track,
  at: Int,
  slots: [[u32; lane_count]],
) {
  require at >= 0, are_cached(before, track, at, slots), after.size == before.size
  require track.page_of(at) < slots.size
  require every slot in 0..after.size {
    after[slot]
      == if slot == slots[track.page_of(at)][slot % lane_count] {
        track.page_of(at)
      } else {
        before[slot]
      }
  }

  claim are_cached(after, track, at + 1, slots)
}

spec fn missed_at(pages: [u16], weights: [u8], found: [u16], lane: Int, at: Int) -> Int {
  if found.get(lane_count * at + lane) != pages.get(at) { weights.get(at) else 0 } else { 0 }
}

// The weight of those of the first `end` steps that found another page in this lane.
spec fn missed(pages: [u16], weights: [u8], found: [u16], lane: Int, end: Int) -> Int {
  claim 0 <= result <= 255 * max(end, 0)

  if end <= 0 { return 0 }
  missed(pages, weights, found, lane, end - 1) + missed_at(pages, weights, found, lane, end - 1)
}

proof fn missed_is_cost(
  track: Track,
  start: Int,
  pages: [u16],
  weights: [u8],
  factor: Int,
  found: [u16],
  slots: [[u32; lane_count]],
  lane: Int,
  end: Int,
) {
  require track.starts_cold(slots.size), track.has_run(start, pages, weights, factor)
  require are_found(found, track, start, pages.size, slots), lane_count * pages.size <= found.size
  require 0 <= lane < lane_count, 0 <= end <= pages.size
  claim missed(pages, weights, found, lane, end) * factor
    == gained(track, start, end, in_lane(slots, lane))

  if end > 0 {
    missed_is_cost(track, start, pages, weights, factor, found, slots, lane, end - 1)
    tracks.finds_a_page(track, slots.size, in_lane(slots, lane).coloring, start + end - 1)
  }
}

// The tables say which pages the column has seen, and which of those are cached.
spec fn have_seen(
  cached: [Page],
  latest_columns: [u32],
  column: Int,
  seen: [Page],
  coloring: [Color],
) -> Bool {
  latest_columns.size == coloring.size and every page: Page {
    if page < coloring.size {
      evictor = columns.evictor_after(seen, coloring, page)
      latest_columns[page] <= column
        and (latest_columns[page] == column) == (evictor != columns.unseen)
        and (evictor == columns.unseen or (cached.get(coloring[page]) == page) == (evictor == page))
    }
  }
}
