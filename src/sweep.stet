// Counts the misses of a long run of seeds by sheets, a group of pages at a time.
part proofs/sweep

import parallel
import ./cache { Color }
import ./classes { Classes, tile_size }
import ./pins { Memory }
import ./placements
import ./questions { Question }
import ./recordings { Page }
import ./replay
import ./sheets
import ./traces { Trace }
import ./tracks
import ./windows { Census, Found, Window }

// These trade memory for time. Each group of pages takes a pass over the trace, and each run of
// seeds takes a pass over the groups.
pub data Limits { group_bytes: Size = 24 << 20, pages_drawn: Size = 1 << 25 }

// How many windows a page has in all the tracks.
data Total { count: Size, long_count: Size }

pub type Sweep {
  limits: Limits,
  by_track: List<List<Census>>,
  by_page: List<Total>,
  group_bounds: List<Size>,  // Where each group of pages starts, and where the last one ends.
}

// A window is kept once by its track, and once by its page.
const bytes_per_window = 24

pub spec fn Sweep.is_for(self, trace: Trace) -> Bool {
  windows.can_find(trace)
    and @by_track.size == trace.tracks.size
    and (every number, census in @by_track {
      census.size == trace.page_count() and windows.is_census(census, trace.tracks[number], 0)
    })
    and @group_bounds.first() == 0
    and @group_bounds.last() == trace.page_count()
    and (every bound in @group_bounds { bound <= trace.page_count() })
    and every group in 1..@group_bounds.size { @group_bounds[group - 1] <= @group_bounds[group] }
}

// Returns none if the trace is too large for sheets.
pub fn Sweep.plan(trace: Trace, limits: Limits = Limits {}) -> Sweep? {
  claim if result is some(plan) { plan.is_for(trace) }

  if not windows.can_find(trace) { return none }

  by_track = windows.take_census(trace)
  by_page = parallel.filled_by(trace.page_count(), page => Total {
    count: by_track.sum(census => census[page].count()),
    long_count: by_track.sum(census => census[page].long_count()),
  })

  var group_bounds: List<Size> = [0], bytes = 0
  for page, total in by_page {
    invariant group_bounds.first() == 0 and every bound in group_bounds { bound <= page }

    own = bytes_per_window * total.count + windows.set_bytes(by_page.size) * total.long_count
    if bytes > 0 and bytes + own > limits.group_bytes {
      group_bounds.push(page)
      bytes = 0
    }

    bytes += own
  }

  group_bounds.push(by_page.size)
  Sweep { limits, by_track, by_page, group_bounds }
}

fn Sweep.seeds_per_run(self) -> Size {
  (@limits.pages_drawn / max(@by_page.size, 1) + 1).round_up(tile_size)
}

// Estimates the instructions that so many seeds take, if a page has `class_size` pages of its
// color.
pub fn Sweep.cost(self, seed_count: Size, class_size: F64) -> F64 {
  pages = F64(@by_page.size)
  all = F64(@by_page.sum(total => total.count))
  long = F64(@by_page.sum(total => total.long_count))
  vectors = F64(@by_page.sum(total => total.count.ceil_div(windows.vector_bits)))
  sheet_count = F64(@by_page.sum(total => total.count.ceil_div(sheets.max_windows)))
  for_run = all * (100.0 + 6.0 * F64(@group_bounds.size)) + pages * (long / 4.0 + 20.0 * vectors)
  for_seed = 30.0 * pages + (class_size + 2.0) * 4.0 * (vectors + sheet_count) + 100.0 * sheet_count
  for_run * F64(seed_count.ceil_div(@seeds_per_run())) + for_seed * F64(seed_count)
}

// Returns the misses of `count` seeds in a row.
pub fn Sweep.count_misses(
  self,
  trace: Trace,
  memory: Memory,
  first_seed: Int,
  count: Size,
) -> List<Int> {
  proved require @is_for(trace)
  claim result.size == count
  claim every at, misses in result { replay.is_count_for(first_seed + at, trace, memory, misses) }

  var misses = List<Int>.filled(count, trace.cold_misses), done = 0
  while done < count {
    // The seeds of earlier runs have their whole counts.
    invariant every at in 0..done {
      replay.is_count_for(first_seed + at, trace, memory, misses[at])
    }

    end = min(done + @seeds_per_run(), count)
    @count_run(trace, memory, first_seed + done, edit misses[done..end])
    done = end
  }

  misses
}

// Adds to the cold misses of some seeds in a row.
fn Sweep.count_run(self, trace: Trace, memory: Memory, first_seed: Int, edit misses: [Int]) {
  proved require @is_for(trace), every count in misses { count == trace.cold_misses }
  claim every at, count in misses { replay.is_count_for(first_seed + at, trace, memory, count) }

  drawn = Classes.draw(trace, memory, first_seed, misses.size)
  for group in 1..@group_bounds.size {
    invariant every at, count in misses {
      count == trace.cold_misses + cost_below(trace, drawn.coloring(at), @group_bounds[group - 1])
    }

    @count_group(trace, @group_bounds[group - 1], @group_bounds[group], drawn, edit misses)
  }

  prove every at, count in misses {
    replay.is_count_for(first_seed + at, trace, memory, count)
  } by {
    pages_add_up(trace, memory, first_seed + at, drawn.coloring(at))
  }
}

fn Sweep.count_group(
  self,
  trace: Trace,
  first: Size,
  end: Size,
  drawn: Classes,
  edit misses: [Int],
) {
  proved require @is_for(trace), first <= end <= trace.page_count()
  proved require drawn.page_count == trace.page_count(), misses.size <= drawn.tile_count * tile_size
  claim every at, count in misses {
    count - (old misses)[at]
      == cost_below(trace, drawn.coloring(at), end) - cost_below(trace, drawn.coloring(at), first)
  }

  found = parallel.filled_by(trace.tracks.size, track => {
    windows.find(trace, track, u16(first), @by_track[track][first..end])
  })

  whole: ProofOnly<Trace> = proof_only(trace)
  first_page: ProofOnly<Size> = proof_only(first)
  by_page =
    parallel.filled_by(end - first, member => windows.gather(found, member, whole, first_page))
  spec group = Group { trace, found, by_page, first }
  var jobs = jobs_for(by_page)

  // The largest go first, so that the cores finish together.
  spec unsorted = jobs
  jobs.sort_by_int(job => job.start - job.end)
  part_count = min(jobs.size, max_parts)
  bounds = List.filled_by(part_count + 1, part => part * jobs.size / max(part_count, 1))
  by_part = parallel.filled_by(part_count, part => {
    count_jobs(jobs[bounds[part]..bounds[part + 1]], trace, found, by_page, first, drawn)
  })

  for part, sums in by_part {
    invariant every at, count in misses {
      count == (old misses)[at] + group.cost(jobs[..bounds[part]], drawn.coloring(at))
    }

    prove jobs[..bounds[part + 1]] == jobs[..bounds[part]] + jobs[bounds[part]..bounds[part + 1]]
    add_to(edit misses, sums[..misses.size])
  }

  prove every at in 0..misses.size {
    group.cost(jobs, drawn.coloring(at))
      == cost_below(trace, drawn.coloring(at), end) - cost_below(trace, drawn.coloring(at), first)
  } by {
    jobs_add_up(group, jobs, unsorted, drawn.coloring(at))
  }
}

const max_parts = 64

// Some of a page's windows, which make one sheet.
data Job { member: Size, start: Size, end: Size }

fn jobs_for(by_page: [List<Window>]) -> List<Job> {
  claim cover(result, by_page, by_page.size, 0)

  var jobs = List<Job>()
  for member, own in by_page {
    var start = 0
    while start < own.size {
      end = min(start + sheets.max_windows, own.size)
      jobs.push(Job { member, start, end })
      start = end
    }
  }

  jobs
}

// Returns what the jobs' windows cost under each of the drawn placements.
fn count_jobs(
  jobs: [Job],
  trace: Trace,
  found: [Found],
  by_page: [List<Window>],
  first: Size,
  drawn: Classes,
) -> List<Int> {
  spec group = Group { trace, found, by_page, first }
  proved require every member, own in by_page {
    sheets.can_count(trace, first + member, own, found, drawn)
  }

  claim result.size == drawn.tile_count * tile_size
  claim every at, sum in result { sum == group.cost(jobs, drawn.coloring(at)) }

  var sums = List.filled(drawn.tile_count * tile_size, 0)
  for done, job in jobs {
    invariant every at, sum in sums { sum == group.cost(jobs[..done], drawn.coloring(at)) }

    own = by_page[job.member][job.start..job.end]
    add_to(edit sums, sheets.count_misses(trace, Page(first + job.member), own, found, drawn))
  }

  sums
}

fn add_to(edit sums: [Int], more: [Int]) {
  require sums.size == more.size
  claim every at, sum in sums { sum == (old sums)[at] + more[at] }

  for at, count in more { sums[at] += count }
}
