part of tracks

proof fn add_costs(first: Track, second: Track, both: Track, question: Question, end: Int) {
  require first.is_like(second), first.is_like(both)
  require every at in 0..end {
    both.weight_of(at) == first.weight_of(at) + second.weight_of(at)
  }

  claim both.cost(question, end) == first.cost(question, end) + second.cost(question, end)
  claim every color: Color {
    both.holder(question.coloring, color, end) == first.holder(question.coloring, color, end)
      and both.holder(question.coloring, color, end) == second.holder(question.coloring, color, end)
  }

  if end > 0 { add_costs(first, second, both, question, end - 1) }
}

proof fn add_copies(first: Track, second: Track, both: Track) {
  require first.is_like(second), first.is_like(both), both.copies == first.copies + second.copies
  claim every question: Question {
    both.cost(question, both.lows.size)
      == first.cost(question, first.lows.size) + second.cost(question, second.lows.size)
  }

  claim every page_count: Size {
    if first.starts_cold(page_count) and second.starts_cold(page_count) {
      both.starts_cold(page_count)
    }
  }

  claim both.weight(both.lows.size)
    == first.weight(first.lows.size) + second.weight(second.lows.size)

  prove every question: Question {
    both.cost(question, both.lows.size)
      == first.cost(question, first.lows.size) + second.cost(question, second.lows.size)
  } by {
    add_costs(first, second, both, question, both.lows.size)
  }

  prove every end in 0..both.lows.size + 1 {
    both.weight(end) == first.weight(end) + second.weight(end)
  }
}

// `sources` picks some of the steps before `end`, and among them the first of each page that stays.
spec fn is_selection(track: Track, sources: [Int], is_dropped: [Bool], end: Int) -> Bool {
  (every source in sources {
    0 <= source < end and is_dropped.get(track.page_of(source)) == false
  })
    and (every j in 0..sources.size {
      every i in 0..j { sources[i] < sources[j] }
    })
    and (every at in 0..end {
      is_dropped.get(track.page_of(at)) != false
        or any source in sources { source <= at and track.page_of(source) == track.page_of(at) }
    })
}

proof fn selection_is_sound(track: Track, sources: [Int], is_dropped: [Bool], shorter: Track) {
  require track.starts_cold(is_dropped.size),
    is_selection(track, sources, is_dropped, track.lows.size)
  require shorter.lows.size == sources.size
  require every at, source in sources { shorter.page_of(at) == track.page_of(source) }
  require every at, source in sources { shorter.weight_of(at) == track.weight_of(source) }
  claim shorter.starts_cold(is_dropped.size)
  claim shorter.weight(shorter.lows.size) <= track.weight(track.lows.size)

  prove every at in 0..sources.size { shorter.weight(at + 1) <= track.weight(sources[at] + 1) } by {
    weight_grows(track, if at == 0 { 0 } else { sources[at - 1] + 1 }, sources[at])
  }
}

pub proof fn weight_grows(track: Track, start: Int, end: Int) {
  require start <= end
  claim track.weight(start) <= track.weight(end)
}

// A step that has weight finds one of the track's own pages.
pub proof fn finds_a_page(track: Track, page_count: Int, coloring: [Color], at: Int) {
  require track.starts_cold(page_count), 0 <= at < track.lows.size
  claim track.page_of(at) < page_count and track.found_at(coloring, at) < page_count
  claim track.weight_of(at) == 0 or track.found_at(coloring, at) >= 0
}

// Renaming the colors changes no answer.
pub proof fn only_classes_matter(tracks: [Track], question: Question, other: [Color]) {
  require all_start_cold(tracks, other.size), questions.have_same_classes(question.coloring, other)
  claim cost_in(tracks, Question { ..question, coloring: other }) == cost_in(tracks, question)

  prove every track in tracks {
    track.cost(Question { ..question, coloring: other }, track.lows.size)
      == track.cost(question, track.lows.size)
  } by {
    same_cost(track, question, other, track.lows.size)
  }
}

proof fn same_cost(track: Track, question: Question, other: [Color], end: Int) {
  require track.starts_cold(other.size), questions.have_same_classes(question.coloring, other)
  require 0 <= end <= track.lows.size
  claim track.cost(Question { ..question, coloring: other }, end) == track.cost(question, end)

  if end > 0 {
    same_cost(track, question, other, end - 1)
    same_holder(track, question.coloring, other, track.page_of(end - 1), end - 1)
  }
}

proof fn same_holder(track: Track, first: [Color], second: [Color], page: Int, end: Int) {
  require track.starts_cold(first.size), questions.have_same_classes(first, second)
  require 0 <= page < first.size, 0 <= end <= track.lows.size
  claim track.holder(first, first[page], end) == track.holder(second, second[page], end)
}
