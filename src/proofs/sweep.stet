part of sweep

// The misses of the pages below `end`, but for the cold ones.
spec fn cost_below(trace: Trace, coloring: [Color], end: Int) -> Int {
  if end <= 0 { return 0 }
  cost_below(trace, coloring, end - 1)
    + tracks.cost_in(trace.tracks, Question { coloring, page: end - 1 })
}

spec data Group { trace: Trace, found: List<Found>, by_page: List<List<Window>>, first: Int }

spec fn Group.cost_of(self, job: Job, coloring: [Color]) -> Int {
  if job.member >= @by_page.size or not (job.start <= job.end <= @by_page[job.member].size) {
    return 0
  }

  windows.cost_of(
    @by_page[job.member][job.start..job.end],
    @trace,
    @found,
    coloring,
    @first + job.member,
  )
}

spec fn Group.cost(self, jobs: [Job], coloring: [Color]) -> Int {
  jobs.sum(job => @cost_of(job, coloring))
}

// One after another, the jobs have the windows of the pages below `member`, and its own up to
// `end`.
spec fn cover(jobs: [Job], by_page: [List<Window>], member: Int, end: Int) -> Bool {
  decreases jobs.size + max(member, 0)

  if member < 0 or member > by_page.size { return false }
  if end == 0 {
    return if member == 0 {
      jobs.size == 0
    } else {
      cover(jobs, by_page, member - 1, by_page[member - 1].size)
    }
  }

  last = jobs.last() else return false
  last.member == member
    and member < by_page.size
    and last.start < last.end <= by_page[member].size
    and last.end == end
    and cover(jobs[..jobs.size - 1], by_page, member, last.start)
}

proof fn cover_costs(group: Group, jobs: [Job], coloring: List<Color>, member: Size, end: Size) {
  require cover(jobs, group.by_page, member, end),
    group.first >= 0,
    coloring.size == group.trace.page_count()
  require every at, own in group.by_page {
    windows.are_all_of(own, group.trace, group.found, group.first + at)
  }

  decreases jobs.size + member
  claim group.cost(jobs, coloring)
    == cost_below(group.trace, coloring, group.first + member)
      - cost_below(group.trace, coloring, group.first)
      + group.cost_of(Job { member, start: 0, end }, coloring)

  if end > 0 {
    last = jobs[jobs.size - 1]
    cover_costs(group, jobs[..jobs.size - 1], coloring, member, last.start)
  } else if member > 0 {
    cover_costs(group, jobs, coloring, member - 1, group.by_page[member - 1].size)
  }
}

proof fn jobs_add_up(group: Group, jobs: [Job], unsorted: [Job], coloring: List<Color>) {
  require is_permutation(jobs, unsorted), cover(unsorted, group.by_page, group.by_page.size, 0)
  require group.first >= 0, coloring.size == group.trace.page_count(), group.by_page.size <= 1 << 56
  require every at, own in group.by_page {
    windows.are_all_of(own, group.trace, group.found, group.first + at)
  }

  claim group.cost(jobs, coloring)
    == cost_below(group.trace, coloring, group.first + group.by_page.size)
      - cost_below(group.trace, coloring, group.first)

  cover_costs(group, unsorted, coloring, group.by_page.size, 0)
}

proof fn track_by_page(track: tracks.Track, coloring: [Color], page_count: Int, end: Int) {
  require track.starts_cold(page_count), 0 <= end <= track.lows.size
  claim track.cost(Question { coloring }, end)
    == range_list(0, page_count).sum(page => track.cost(Question { coloring, page }, end))

  if end > 0 {
    track_by_page(track, coloring, page_count, end - 1)
    sum_differs_at(
      range_list(0, page_count),
      track.page_of(end - 1),
      page => track.cost(Question { coloring, page }, end),
      page => track.cost(Question { coloring, page }, end - 1),
    )
  }
}

proof fn tracks_by_page(part: [tracks.Track], coloring: [Color], page_count: Int) {
  require tracks.all_start_cold(part, page_count)
  claim tracks.cost_in(part, Question { coloring })
    == range_list(0, page_count).sum(page => tracks.cost_in(part, Question { coloring, page }))

  if part.last() is some(last) {
    tracks_by_page(part[..part.size - 1], coloring, page_count)
    track_by_page(last, coloring, page_count, last.lows.size)
  }
}

proof fn pages_add_up(trace: Trace, memory: Memory, seed: Int, coloring: [Color]) {
  require classes.is_drawn(coloring, seed, trace, memory)
  claim replay.is_count_for(
    seed,
    trace,
    memory,
    trace.cold_misses + cost_below(trace, coloring, trace.page_count()),
  )

  tracks_by_page(trace.tracks, coloring, trace.page_count())

  if memory.draw(seed) returns placement {
    tracks.only_classes_matter(
      trace.tracks,
      Question { coloring: placements.colors_in(placement, trace.cache) },
      coloring,
    )
  }
}
