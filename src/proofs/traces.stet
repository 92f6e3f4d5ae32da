part of traces

proof fn no_heavier(lighter: [Track], heavier: [Track]) {
  require lighter.size == heavier.size
  require every at, track in lighter {
    track.weight(track.lows.size) <= heavier[at].weight(heavier[at].lows.size)
  }

  claim tracks.weight_in(lighter) <= tracks.weight_in(heavier)
}

// The weight of the page's last step before `end`, or 0.
spec fn latest_weight(steps: [Step], page: Int, end: Int) -> Int {
  claim result == 0 or any at in 0..end { at < steps.size and steps[at].page == page }

  if end <= 0 or end > steps.size { return 0 }
  if steps[end - 1].page == page {
    steps[end - 1].weight
  } else {
    latest_weight(steps, page, end - 1)
  }
}

proof fn turned_is_sound(reversed: [Step], turned: [Step], track: Track, page_count: Int) {
  require track.holds(turned), reversed.size == turned.size
  require every at, step in turned { step.page == reversed[at].page and step.page < page_count }
  require every at, step in turned { step.weight == latest_weight(reversed, step.page, at) }
  claim track.starts_cold(page_count)
  claim track.weight(track.lows.size) == turned.sum(step => Int(step.weight))

  prove every end in 0..turned.size + 1 {
    track.weight(end) == turned[..end].sum(step => Int(step.weight))
  }
}
