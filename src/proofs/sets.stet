// Why each long window's set has just the pages that are in it.
part of windows

// The end of the page's latest step before `end`, or 0.
spec fn last_seen(pages: [u16], page: Int, end: Int) -> Int {
  claim 0 <= result <= max(min(end, pages.size), 0)
  claim result == 0 or pages[result - 1] == page
  claim every at in result..min(end, pages.size) { pages[at] != page }

  if end <= 0 { return 0 }
  if end <= pages.size and pages[end - 1] == page { end } else { last_seen(pages, page, end - 1) }
}

// Whether a page is in the window that ends at this step.
spec fn is_between(pages: [u16], page: Int, at: Int) -> Bool {
  0 <= at < pages.size and last_seen(pages, page, at) > last_seen(pages, pages[at], at)
}

// Some pages, whose windows are being found in one track.
spec data Group { track: Track, number: Int, first: Int, count: Int }

spec fn Group.is_of(self, pages: [u16], page_count: Int) -> Bool {
  pages == @track.lows
    and 0 <= @first <= @first + @count <= page_count <= max_pages
    and (every page in pages { page < page_count })
}

spec fn Group.flags(self) -> [Bool] { in_group(@track.lows, @first, @count) }

spec fn Group.has_step(self, at: Int) -> Bool { @flags().get(at) == true }

spec fn kind_at(track: Track, at: Int) -> Int {
  claim 0 <= result < kind_count

  page = track.lows.get(at) else return weightless
  if track.weight_of(at) == 0 { return weightless }
  2 * Int(track.weight_of(at) == 1) + Int(at - last_seen(track.lows, page, at) > max_short)
}

spec fn Group.is_long_at(self, at: Int) -> Bool { @has_step(at) and kind_at(@track, at) % 2 == 1 }

spec fn Group.long_count(self, end: Int) -> Int {
  claim 0 <= result <= max(end, 0)

  if end <= 0 { 0 } else { @long_count(end - 1) + Int(@is_long_at(end - 1)) }
}

proof fn long_counts_rise(group: Group, start: Int, end: Int) {
  require start <= end
  claim group.long_count(start) <= group.long_count(end)
}

spec fn end_of(stops: [Stop], count: Int) -> Int {
  if 1 <= count <= stops.size { stops[count - 1].at + 1 } else { 0 }
}

// They're in order, and have both ends of each long window that closes before `end`.
spec fn Group.are_stops(self, stops: [Stop], end: Int) -> Bool {
  end_of(stops, stops.size) <= end
    and @long_count(end) == @long_count(end_of(stops, stops.size))
    and (every number, stop in stops {
      end_of(stops, number) <= stop.at
        and @has_step(stop.at)
        and @long_count(stop.at) == @long_count(end_of(stops, number))
        and stop.is_closing == @is_long_at(stop.at)
    })
    and every number, stop in stops {
      not stop.is_closing or any i in 0..number {
        stops[i].at + 1 == last_seen(@track.lows, @track.lows.get(stop.at) else 0, stop.at)
      }
    }
}

// Each long window that closes before `end` has its set.
spec fn Group.are_sets(self, sets: [u8], page_count: Int, end: Int) -> Bool {
  every at in 0..end {
    if @is_long_at(at) {
      start = @long_count(at) * set_size(page_count)
      start + set_size(page_count) <= sets.size and every page in 0..page_count {
        set_has(sets, start, page) == is_between(@track.lows, page, at)
      }
    }
  }
}

proof fn skip_short(group: Group, sets: [u8], page_count: Int, start: Int, end: Int) {
  require group.are_sets(sets, page_count, start), 0 <= start <= end
  require group.long_count(start) == group.long_count(end)
  claim group.are_sets(sets, page_count, end)

  prove every at in start..end { not group.is_long_at(at) }
}

proof fn add_set(group: Group, before: [u8], sets: [u8], page_count: Int, at: Int) {
  spec size = set_size(page_count)
  spec start = group.long_count(at) * size

  require page_count >= 0, group.are_sets(before, page_count, at), start + size <= sets.size
  require sets.size >= before.size
    and every i in 0..min(start, before.size) { sets[i] == before[i] }
  require every page in 0..page_count {
    set_has(sets, start, page) == is_between(group.track.lows, page, at)
  }

  claim group.are_sets(sets, page_count, at + 1)

  prove every earlier in 0..at {
    not group.is_long_at(earlier) or group.long_count(earlier) * size + size <= start
  } by {
    long_counts_rise(group, earlier + 1, at)
  }
}

// The pages that have come since a stop have later stamps than its page, so long as that's the
// page's latest step.
spec fn are_stamped(
  stamps: [u16],
  clock: Int,
  page_count: Int,
  pages: [u16],
  stops: [Stop],
  end: Int,
) -> Bool {
  page_count <= stamps.size
    and (every page in 0..page_count { stamps[page] <= clock })
    and every stop in stops {
      stop.at < min(end, pages.size)
        and pages[stop.at] < page_count
        and if last_seen(pages, pages[stop.at], end) == stop.at + 1 {
          stamps[pages[stop.at]] < clock and every other in 0..page_count {
            (stamps[other] > stamps[pages[stop.at]]) == (last_seen(pages, other, end) > stop.at + 1)
          }
        }
    }
}

spec fn are_stamped_until(
  before: [u16],
  stamps: [u16],
  clock: u16,
  pages: [u16],
  end: Int,
) -> Bool {
  stamps.size == before.size
    and (every at in 0..min(end, pages.size) { stamps.get(pages[at]) == clock })
    and every page, time in stamps {
      time == before[page] or (time == clock and any other in pages { other == page })
    }
}

proof fn stamp_run(
  before: [u16],
  stamps: [u16],
  clock: u16,
  page_count: Int,
  pages: [u16],
  stops: [Stop],
  start: Int,
  end: Int,
) {
  require 0 <= start <= end <= pages.size,
    are_stamped(before, clock, page_count, pages, stops, start)
  require are_stamped_until(before, stamps, clock, pages[start..end], end - start)
  claim are_stamped(stamps, clock, page_count, pages, stops, end)
}

proof fn tick(
  before: [u16],
  stamps: [u16],
  clock: u16,
  page_count: Int,
  pages: [u16],
  stops: [Stop],
  stop: Stop,
) {
  require are_stamped(before, clock, page_count, pages, stops, stop.at), stop.at < pages.size
  require pages[stop.at] < page_count, stamps == before.with_item_at(pages[stop.at], clock)
  claim are_stamped(stamps, clock + 1, page_count, pages, stops + [stop], stop.at + 1)
}

// Just so many of the sorted marks are below the time.
spec fn is_rank(marks: [u16], time: Int, rank: Int) -> Bool {
  0 <= rank <= marks.size and every at, mark in marks { (mark < time) == (at < rank) }
}
