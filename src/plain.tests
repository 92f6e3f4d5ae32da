// Plain versions of the parts that were tuned, which have to give just the same answers.
import random
import ./cache { Cache, Color }
import ./planner { Planner }
import ./recordings { BadLine, Page }
import ./syntax
import ./tally { Conflict }
import ./traces { Trace }
import ./tracks { Step, Track }

// A trace with nothing folded.
pub data Unfolded { addresses: List<u64>, access_count: Size, cold_misses: Size, steps: List<Step> }

// Reads a line at a time.
pub fn read_trace(text: [u8], cache: Cache, max_pages: Size) -> Unfolded {
  var columns = Map<u64, List<u64>>(), pages = Set<u64>(), access_count = 0
  var processes = Set<List<u8>>()
  text_lines = (text.strip_prefix("\u{feff}") else text).split('\n').list()
  for at, text_line in text_lines {
    parsed = syntax.parse_access(text_line) catch error { fail BadLine { number: at + 1, error } }
    if syntax.process_of(text_line) is some(id) { _ = processes.add(id) }
    if processes.size > 1 { fail BadLine { number: at + 1, error: :second_process } }
    access = parsed else continue
    if at == text_lines.size - 1 and processes.size > 0 {
      fail BadLine { number: at + 1, error: :cut_log }
    }

    access_count += 1
    for line in (access.first >> cache.line_bits)..=(access.last >> cache.line_bits) {
      address = line << cache.line_bits >> cache.page_bits << cache.page_bits
      edit column = columns.get_or_insert(line % u64(cache.lines_per_page), [])
      if column.last() != address { column.push(address) }
      _ = pages.add(address)
      if pages.size > max_pages { fail BadLine { number: at + 1, error: :too_many_pages } }
    }
  }

  addresses = pages.keys().sorted()
  var steps = List<Step>()
  for column in columns.keys().sorted() {
    var seen = Set<u64>()
    for address in columns[column] {
      page = Page(addresses.partition_point(start => start < address))
      steps.push(Step { page, weight: u32(not seen.add(address)) })
    }
  }

  Unfolded { addresses, access_count, cold_misses: steps.count(step => step.weight == 0), steps }
}

// Adds up the weights by each step's page and the pages since that page's last step, in the order
// that they first came. That's all that a miss or its blame can depend on.
pub fn weights_by_history(steps: [Step]) -> Map<(u32, List<u32>?), Int> {
  var weights = Map<(u32, List<u32>?), Int>()
  for at, step in steps {
    if step.weight == 0 { continue }
    previous = steps[..at].find_last_where(earlier => earlier.page == step.page)
    history = previous.map(since => Set.of(steps[since + 1..at].map(other => other.page)).keys())
    weights.get_or_insert((step.page, history), 0) += step.weight
  }

  weights
}

// A weight that's small, or that overflows with a few more, or with one or two of its like.
pub fn any_weight(edit rng: random.Rng) -> u32 {
  u32([3, 3, u32.max_value() / 3, 1 << 31, u32.max_value()][rng.below(5)] - rng.below(3))
}

pub fn steps_of(packed: [Track]) -> List<Step> {
  var steps = List<Step>(), batch = tracks.Batch.new()
  for track in packed {
    for start in 0..track.size() by tracks.batch_size {
      batch.load(track, start)
      for at in 0..batch.size {
        steps.push(Step { page: batch.pages[at], weight: batch.weights[at] })
      }
    }
  }

  steps
}

// Returns a reduced trace's steps in the order of time, with each weight on the step that may miss.
pub fn forward_steps(reduced: Trace) -> List<Step> {
  var steps = List<Step>(), owed = Map<Page, u32>()
  for track in reduced.tracks {
    for step in steps_of([track]).reversed() {
      steps.push(Step { page: step.page, weight: owed.put(step.page, step.weight) else 0 })
    }
  }

  steps
}

// Returns the `limit` worst conflicts, with the worst first.
pub fn conflicts(steps: [Step], coloring: [Color], limit: Size) -> List<Conflict> {
  var cached = Map<Color, Page>(), evicted_by = Map<Page, Page>(), totals = Map<(Page, Page), Int>()
  for step in steps {
    victim = cached.put(coloring[step.page], step.page) else continue
    if victim == step.page { continue }
    if step.weight > 0 {
      other = evicted_by[step.page]
      totals.get_or_insert((min(step.page, other), max(step.page, other)), 0) += step.weight
    }

    evicted_by[victim] = step.page
  }

  all = totals.map((pair, misses) => Conflict { low: pair.0, high: pair.1, misses })
  copy all.sorted_by(conflict => (-conflict.misses, conflict.low)).first_items(limit)
}

// Searches as suggest.stet does, with every proposal replayed in full.
pub fn search(reduced: Trace, room: [Int], pinned: [Color?], known: [Conflict]) -> List<Color> {
  var plan = Planner.new(reduced.busiest_first(), room, pinned), steps = forward_steps(reduced)
  for conflict in known { plan.learn(conflict) }

  all = plan.usable_color_count()
  counts =
    [32, 24, 16, 8, 4, 2, 1].map(shared => all - (all * shared).ceil_div(32)) + [max(all - 1, 0)]
  var best = List<Color>(), fewest_misses = Int.max_value(), best_round = 0
  for round in 0..24 {
    tried = counts.map(count => {
      coloring = plan.propose(count)
      found = conflicts(steps, coloring, 65_536)
      (found.sum(conflict => conflict.misses), coloring, found)
    })

    (misses, coloring, found) = tried.min_by(each_try => each_try.0) else panic("there are some")
    if misses < fewest_misses {
      (best, fewest_misses, best_round) = (coloring, misses, round)
    }

    if misses == 0 or round - best_round == 4 { break }
    for conflict in found { plan.learn(conflict) }
  }

  best
}
