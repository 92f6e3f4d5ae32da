// Why the windows that are found cost what their page's steps do.
part of windows

spec fn count_kind(track: Track, page: Int, kind: Int, end: Int) -> Int {
  claim result >= 0

  if end <= 0 { return 0 }
  count_kind(track, page, kind, end - 1) + Int(is_of_kind(track, page, kind, end - 1))
}

spec fn is_of_kind(track: Track, page: Int, kind: Int, at: Int) -> Bool {
  0 <= at < track.lows.size and track.lows[at] == page and kind_at(track, at) == kind
}

// The window that ends at a step.
spec fn Group.window_at(self, at: Int) -> Window {
  start = last_seen(@track.lows, @track.lows.get(at) else 0, at)
  Window {
    start: u32((if @is_long_at(at) { @long_count(at) } else { start }) % (1 << 32)),
    size: u16((at - start).clamp(0, max_short + 1)),
    track: u16(@number.floor_mod(1 << 16)),
    weight: u32(@track.weight_of(at) % (1 << 32)),
  }
}

// A *bucket* has one page's windows of one kind.
spec fn Group.bucket(self, bucket: Int, end: Int) -> [Window] {
  claim result.size == count_kind(@track, @first + bucket / kind_count, bucket % kind_count, end)

  if end <= 0 { return [] }
  is_own = is_of_kind(@track, @first + bucket / kind_count, bucket % kind_count, end - 1)
  if is_own { @bucket(bucket, end - 1) + [@window_at(end - 1)] } else { @bucket(bucket, end - 1) }
}

spec fn Group.bound(self, bucket: Int) -> Int {
  claim result >= 0

  if bucket <= 0 { return 0 }
  (page, kind) = (@first + (bucket - 1) / kind_count, (bucket - 1) % kind_count)
  @bound(bucket - 1)
    + if kind == weightless { 0 } else { count_kind(@track, page, kind, @track.lows.size) }
}

proof fn bounds_rise(group: Group, bucket: Int, later: Int) {
  require bucket <= later
  claim group.bound(bucket) <= group.bound(later)
}

spec fn Group.are_kept(self, windows: [Window], ends: [Size], done: Int) -> Bool {
  ends.size == @count * kind_count
    and windows.size == @bound(ends.size) + 1
    and (every at in 0..done { not @has_step(at) or @track.weight_of(at) < 1 << 32 })
    and every bucket, end in ends {
      if bucket % kind_count == weightless {
        end == @bound(ends.size)
      } else {
        @bound(bucket) <= end <= windows.size
          and windows[@bound(bucket)..end] == @bucket(bucket, done)
      }
    }
}

spec fn Group.are_latest(self, latest: [Int], positions: [u32], number: Int) -> Bool {
  latest.size == @count and every member, own in latest {
    0 <= own < number
      and after(positions, own)
        == last_seen(@track.lows, @first + member, after(positions, number - 1))
  }
}

spec fn Group.are_roles(self, roles: [u8], positions: [u32], end: Int) -> Bool {
  1 <= end <= positions.size
    and roles.size == positions.size
    and (every number, role in roles { 1 <= number < end or role == 0 })
    and (every number in 1..end {
      (roles[number] & closes != 0) == @is_long_at(positions[number])
    })
    and every number in 1..end {
      at = positions[number]
      not @is_long_at(at) or any opener in 1..number {
        roles[opener] != 0
          and positions[opener] + 1 == last_seen(@track.lows, @track.lows.get(at) else 0, at)
      }
    }
}

// Other pages' steps change nothing.
proof fn skip_others(group: Group, start: Int, end: Int) {
  require are_clear(group.flags(), start, end)
  claim group.long_count(end) == group.long_count(start)
  claim every page in group.first..group.first + group.count {
    last_seen(group.track.lows, page, end) == last_seen(group.track.lows, page, start)
  }

  claim every bucket in 0..group.count * kind_count {
    group.bucket(bucket, end) == group.bucket(bucket, start)
  }

  if start < end { skip_others(group, start, end - 1) }
}

proof fn weighted_has_previous(track: Track, page_count: Int, at: Int) {
  require track.starts_cold(page_count), page_count <= max_pages, 0 <= at < track.lows.size
  claim track.page_of(at) == track.lows[at]
  claim track.weight_of(at) == 0 or last_seen(track.lows, track.lows[at], at) > 0
}

proof fn bucket_has_room(group: Group, bucket: Int, done: Int) {
  require bucket >= 0, bucket % kind_count != weightless, done <= group.track.lows.size
  claim group.bound(bucket) + group.bucket(bucket, done).size <= group.bound(bucket + 1)
}

proof fn keep_window(
  group: Group,
  before: [Window],
  windows: [Window],
  old_ends: [Size],
  ends: [Size],
  at: Int,
) {
  require group.are_kept(before, old_ends, at),
    group.has_step(at),
    group.track.weight_of(at) < 1 << 32

  spec kind = kind_at(group.track, at)
  spec own = (group.track.lows[at] - group.first) * kind_count + kind
  spec end = old_ends[own]

  require end < before.size,
    windows.size == before.size,
    windows == before.with_item_at(end, windows[end])
  require kind == weightless or windows[end] == group.window_at(at)
  require ends.size == old_ends.size and every bucket, moved in ends {
    moved == old_ends[bucket] + Int(bucket == own and kind != weightless)
  }

  claim group.are_kept(windows, ends, at + 1)

  prove every bucket, moved in ends {
    bucket % kind_count == weightless
      or (group.bound(bucket) <= moved <= windows.size
        and windows[group.bound(bucket)..moved] == group.bucket(bucket, at + 1))
  } by {
    if bucket % kind_count != weightless {
      bucket_has_room(group, bucket, at)
      if bucket < own { bounds_rise(group, bucket + 1, own) }
      if bucket > own { bounds_rise(group, own + 1, bucket) }
    }
  }
}

proof fn give_roles(
  group: Group,
  before: [u8],
  roles: [u8],
  positions: [u32],
  number: Int,
  previous: Int,
) {
  require group.are_roles(before, positions, number), 0 <= previous < number < positions.size

  spec at = positions[number]
  spec is_long = group.is_long_at(at)

  require not is_long
    or (previous > 0
      and positions[previous] + 1 == last_seen(group.track.lows, group.track.lows[at], at))
  require roles
    == before
      .with_item_at(previous, if is_long { before[previous] | opens } else { before[previous] })
      .with_item_at(number, if is_long { closes } else { 0 })

  claim group.are_roles(roles, positions, number + 1)
}

proof fn add_stop(
  group: Group,
  stops: [Stop],
  stop: Stop,
  roles: [u8],
  positions: [u32],
  number: Int,
) {
  require are_positions(positions, group.flags(), group.track.lows.size),
    1 <= number < positions.size
  require group.are_roles(roles, positions, positions.size),
    group.are_stops(stops, after(positions, number - 1))
  require every done in 1..number {
    roles[done] == 0 or any i in 0..stops.size { stops[i].at == positions[done] }
  }

  require stop.at == positions[number], stop.is_closing == (roles[number] & closes != 0)
  claim group.are_stops(if roles[number] != 0 { stops + [stop] } else { stops }, stop.at + 1)

  skip_others(group, after(positions, number - 1), stop.at)
}

// A color's holder is the one of its pages that was seen last.
proof fn holder_is_latest(track: Track, coloring: [Color], color: Int, end: Int) {
  require track.starts_cold(coloring.size), coloring.size <= max_pages, 0 <= end <= track.lows.size

  spec holder = track.holder(coloring, color, end)
  claim holder < coloring.size
  claim every page, own in coloring {
    own != color or last_seen(track.lows, page, end) <= last_seen(track.lows, holder, end)
  }

  if end > 0 { holder_is_latest(track, coloring, color, end - 1) }
}

proof fn window_is_true(group: Group, sets: [u8], page_count: Int, at: Int) {
  spec lows = group.track.lows

  require group.is_of(lows, page_count),
    group.are_sets(sets, page_count, lows.size),
    lows.size <= max_steps
  require group.has_step(at), group.track.weight_of(at) > 0

  claim every page in 0..page_count {
    group.window_at(at).has(lows, sets, page_count, page) == is_between(lows, page, at)
  }
}

proof fn step_costs_its_window(group: Group, sets: [u8], coloring: [Color], at: Int) {
  spec (track, lows) = (group.track, group.track.lows)

  require group.is_of(lows, coloring.size),
    group.are_sets(sets, coloring.size, lows.size),
    lows.size <= max_steps
  require track.starts_cold(coloring.size), group.has_step(at), 0 < track.weight_of(at) < 1 << 32

  claim group.window_at(at).cost(lows, sets, coloring, lows[at])
    == if track.found_at(coloring, at) != lows[at] { track.weight_of(at) } else { 0 }

  window_is_true(group, sets, coloring.size, at)
  holder_is_latest(track, coloring, coloring[lows[at]], at)
}

spec fn Group.of_page(self, member: Int, end: Int) -> [Window] {
  first = member * kind_count
  @bucket(first, end) + @bucket(first + 1, end) + @bucket(first + 2, end) + @bucket(first + 3, end)
}

spec fn Group.is_whole(self, sets: [u8], page_count: Int) -> Bool {
  @is_of(@track.lows, page_count)
    and @are_sets(sets, page_count, @track.lows.size)
    and @track.lows.size <= max_steps
    and @track.starts_cold(page_count)
    and every at in 0..@track.lows.size { not @has_step(at) or @track.weight_of(at) < 1 << 32 }
}

proof fn buckets_cost(group: Group, sets: [u8], coloring: [Color], member: Int, end: Int) {
  spec page = group.first + member

  require group.is_whole(sets, coloring.size),
    0 <= member < group.count,
    0 <= end <= group.track.lows.size

  claim group.of_page(member, end)
      .sum(window => window.cost(group.track.lows, sets, coloring, page))
    == group.track.cost(Question { coloring, page }, end)

  if end > 0 {
    buckets_cost(group, sets, coloring, member, end - 1)
    weighted_has_previous(group.track, coloring.size, end - 1)
    if group.track.lows[end - 1] == page and group.track.weight_of(end - 1) > 0 {
      step_costs_its_window(group, sets, coloring, end - 1)
    }

    cases kind_at(group.track, end - 1)
  }
}

proof fn bucket_lacks_page(group: Group, sets: [u8], page_count: Int, bucket: Int, end: Int) {
  require group.is_whole(sets, page_count), 0 <= end <= group.track.lows.size
  require 0 <= bucket < group.count * kind_count, bucket % kind_count != weightless
  claim every window in group.bucket(bucket, end) {
    window.track == group.number.floor_mod(1 << 16)
      and not window.has(group.track.lows, sets, page_count, group.first + bucket / kind_count)
  }

  if end > 0 { bucket_lacks_page(group, sets, page_count, bucket, end - 1) }
}

proof fn bucket_is_found(found: Found, group: Group, ends: [Size], bucket: Int) {
  require group.are_kept(found.windows, ends, group.track.lows.size), found.bounds.size == ends.size
  require every at, bound in found.bounds { bound == group.bound(at) }
  require 0 <= bucket < ends.size, bucket % kind_count != weightless
  claim found.bounds[bucket] <= found.bounds[bucket + 1] <= found.windows.size
  claim found.between(bucket, bucket + 1) == group.bucket(bucket, group.track.lows.size)
}

proof fn found_is_true(found: Found, group: Group, ends: [Size], trace: Trace, member: Int) {
  spec (size, page_count) = (group.track.lows.size, trace.page_count())

  require group.are_kept(found.windows, ends, size), found.bounds.size == ends.size
  require every at, bound in found.bounds { bound == group.bound(at) }
  require group.is_whole(found.sets, page_count), 0 <= member < group.count
  require 0 <= group.number < min(trace.tracks.size, 1 << 16),
    identical(group.track, trace.tracks[group.number])

  claim found.is_true_of(trace, group.number, member, group.first + member)

  first = member * kind_count
  bucket_is_found(found, group, ends, first + 2)
  prove found.of_page(member) == group.of_page(member, size)
  prove every window in group.of_page(member, size) {
    window.track == group.number
      and not window.has(group.track.lows, found.sets, page_count, group.first + member)
  } by {
    bucket_lacks_page(group, found.sets, page_count, first, size)
  }

  prove every coloring: List<Color> {
    coloring.size != page_count
      or group.of_page(member, size)
          .sum(window => window.cost(group.track.lows, found.sets, coloring, group.first + member))
        == group.track.cost(Question { coloring, page: group.first + member }, size)
  } by {
    if coloring.size == page_count { buckets_cost(group, found.sets, coloring, member, size) }
  }
}

spec fn all_between(found: [Found], from: Int, to: Int) -> [Window] {
  found.flat_map(own => own.between(from, to))
}

proof fn track_is_gathered(
  found: [Found],
  member: Int,
  trace: Trace,
  page: Int,
  coloring: List<Color>,
  number: Int,
) {
  require 0 <= number < found.size,
    found[number].is_true_of(trace, number, member, page),
    coloring.size == trace.page_count()

  spec (own, first) = (found[number], member * kind_count)
  claim number < trace.tracks.size
  claim cost_of(own.between(first, first + 2), trace, found, coloring, page)
      + cost_of(own.between(first + 2, first + 3), trace, found, coloring, page)
      + cost_of(own.between(first + 3, first + 4), trace, found, coloring, page)
    == trace.tracks[number].cost(Question { coloring, page }, trace.tracks[number].lows.size)

  sum_same(
    own.of_page(member),
    window => window.cost(trace.tracks[number].lows, own.sets, coloring, page),
    window => if window.is_missed(trace, found, coloring, page) { Int(window.weight) } else { 0 },
  )
}

proof fn tracks_are_gathered(
  found: [Found],
  member: Int,
  trace: Trace,
  page: Int,
  coloring: List<Color>,
  end: Int,
) {
  require 0 <= end <= found.size,
    found.size == trace.tracks.size,
    coloring.size == trace.page_count()
  require every number, own in found { own.is_true_of(trace, number, member, page) }

  spec first = member * kind_count
  claim cost_of(all_between(found[..end], first, first + 2), trace, found, coloring, page)
      + cost_of(all_between(found[..end], first + 2, first + 3), trace, found, coloring, page)
      + cost_of(all_between(found[..end], first + 3, first + 4), trace, found, coloring, page)
    == tracks.cost_in(trace.tracks[..end], Question { coloring, page })

  if end > 0 {
    tracks_are_gathered(found, member, trace, page, coloring, end - 1)
    track_is_gathered(found, member, trace, page, coloring, end - 1)
  }
}

proof fn none_is_around(
  found: [Found],
  member: Int,
  trace: Trace,
  page: Int,
  from: Int,
  to: Int,
  end: Int,
) {
  require 0 <= end <= found.size,
    every number, own in found { own.is_true_of(trace, number, member, page) }
  require [(0, 2), (2, 3), (3, 4)].has((from - member * kind_count, to - member * kind_count))
  claim every window in all_between(found[..end], from, to) {
    not window.is_around(trace, found, page)
  }

  if end > 0 {
    none_is_around(found, member, trace, page, from, to, end - 1)
  }
}

proof fn all_are_gathered(
  found: [Found],
  member: Int,
  trace: Trace,
  page: Int,
  heavy: [Window],
  all: [Window],
) {
  spec first = member * kind_count

  require found.size == trace.tracks.size,
    every number, own in found { own.is_true_of(trace, number, member, page) }
  require is_permutation(heavy, all_between(found, first, first + 2))
  require all
    == heavy + all_between(found, first + 2, first + 3) + all_between(found, first + 3, first + 4)

  claim are_all_of(all, trace, found, page)

  none_is_around(found, member, trace, page, first, first + 2, found.size)
  none_is_around(found, member, trace, page, first + 2, first + 3, found.size)
  none_is_around(found, member, trace, page, first + 3, first + 4, found.size)
  prove every coloring: List<Color> {
    coloring.size != trace.page_count()
      or cost_of(all, trace, found, coloring, page)
        == tracks.cost_in(trace.tracks, Question { coloring, page })
  } by {
    if coloring.size == trace.page_count() {
      tracks_are_gathered(found, member, trace, page, coloring, found.size)
    }
  }
}
