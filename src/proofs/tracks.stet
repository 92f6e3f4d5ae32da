part of tracks

proof fn unpack_weights(track: Track) {
  claim every at, weight in track.weights {
    weight == heavy_mark or own_weight(track.heavy, track.weights, at) == weight
  }

  claim every step in track.heavy {
    own_weight(track.heavy, track.weights, step.at) == step.weight
  }

  claim every at in 0..track.lows.size {
    track.weight_of(at) == own_weight(track.heavy, track.weights, at) * track.copies
  }
}

proof fn add_copies(first: Track, second: Track, both: Track) {
  require first.is_like(second), first.is_like(both), both.copies == first.copies + second.copies
  claim every page_count: Size {
    if first.starts_cold(page_count) and second.starts_cold(page_count) {
      both.starts_cold(page_count)
    }
  }

  claim both.weight(both.lows.size)
    == first.weight(first.lows.size) + second.weight(second.lows.size)

  unpack_weights(first)
  unpack_weights(second)
  unpack_weights(both)
  prove every at in 0..both.lows.size {
    both.weight_of(at) == first.weight_of(at) + second.weight_of(at)
  }

  prove every end in 0..both.lows.size + 1 {
    both.weight(end) == first.weight(end) + second.weight(end)
  }
}

// `sources` picks some of the steps before `end`, and among them the first of each page that stays.
spec fn is_selection(track: Track, sources: [Int], is_dropped: [Bool], end: Int) -> Bool {
  (every source in sources {
    0 <= source < end and is_dropped.get(track.page_of(source)) == false
  })
    and (every j in 0..sources.size {
      every i in 0..j { sources[i] < sources[j] }
    })
    and (every at in 0..end {
      is_dropped.get(track.page_of(at)) != false
        or any source in sources { source <= at and track.page_of(source) == track.page_of(at) }
    })
}

proof fn select(track: Track, sources: [Int], is_dropped: [Bool], at: Int, is_kept: Bool) {
  require at >= 0, is_selection(track, sources, is_dropped, at)
  require is_kept
    == (is_dropped.get(track.page_of(at)) == false
      and (sources.size == 0 or track.page_of(sources[sources.size - 1]) != track.page_of(at)))
  claim is_selection(track, if is_kept { sources + [at] } else { sources }, is_dropped, at + 1)
}

proof fn selection_is_sound(track: Track, sources: [Int], is_dropped: [Bool], shorter: Track) {
  require track.starts_cold(is_dropped.size),
    is_selection(track, sources, is_dropped, track.lows.size)
  require shorter.lows.size == sources.size
  require every at, source in sources { shorter.page_of(at) == track.page_of(source) }
  require every at, source in sources { shorter.weight_of(at) == track.weight_of(source) }
  claim shorter.starts_cold(is_dropped.size)
  claim shorter.weight(shorter.lows.size) <= track.weight(track.lows.size)

  prove every at in 0..sources.size { shorter.weight(at + 1) <= track.weight(sources[at] + 1) } by {
    weight_grows(track, if at == 0 { 0 } else { sources[at - 1] + 1 }, sources[at])
  }

  if sources.last() is some(last) { weight_grows(track, last + 1, track.lows.size) }
}

pub proof fn weight_grows(track: Track, start: Int, end: Int) {
  require start <= end
  claim track.weight(start) <= track.weight(end)
}
