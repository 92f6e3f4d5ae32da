// Words the results.
import unicode
import ./choose { Choice, OutOfReach }
import ./frames { Frames }
import ./graph { Edge }
import ./pins { Memory, Pins }
import ./recordings { Recording }
import ./spread
import ./suggest { Suggestion }
import ./survey { Trial }

const bar_width = 40

pub fn setup(recording: Recording, available: Frames) -> Text {
  accesses = counted(recording.access_count, "access", "accesses")
  pages = counted(recording.page_count(), "page", "pages")
  colors = counted(recording.cache.color_count, "color", "colors")
  """
    Trace: {accesses} to {pages}
    Machine: {colors}, {counted(available.count, "frame", "frames")}

    """
}

pub fn pinned(listed: Pins, memory: Memory) -> Text {
  pages = counted(memory.page_count(), "page", "pages")
  outside = listed.size - memory.pin_count()
  rest: Text = if outside > 0 { ", and {outside.with_commas()} outside the trace" } else { "" }
  "Pinned: {memory.pin_count().with_commas()} of {pages}{rest}\n"
}

pub fn cold_misses(count: Int) -> Text {
  "Cold misses, which no placement avoids: {count.with_commas()}\n"
}

pub fn misses(count: Int) -> Text { "Misses: {count.with_commas()}\n" }

// The trials have the fewest misses first.
pub fn spread_of_misses(trials: [Trial], budget: Size?) -> Text {
  require trials.size > 0

  var text = "Misses in {counted(trials.size, "random placement", "random placements")}:\n"
  text += table_of(
    [
      trial_row("best", trials[0]),
      trial_row("median", spread.percentile(trials, 50)),
      trial_row("95th percentile", spread.percentile(trials, 95)),
      trial_row("worst", spread.percentile(trials, 100)),
    ],
    [:left, :right],
  )
  text += "\n" + chart(spread.histogram(trials))
  if budget is some(limit) {
    text += "\nOver the budget of {limit.with_commas()}: {share_over(limit, trials)}\n"
  }

  text
}

fn share_over(budget: Size, trials: [Trial]) -> Text {
  failures = trials.count(trial => trial.misses > budget)
  "{failures.with_commas()} of {counted(trials.size, "placement", "placements")}"
}

fn trial_row(label: Str, trial: Trial) -> List<Text> {
  [label, trial.misses.with_commas(), "seed {trial.seed}"]
}

fn chart(bins: [spread.Bin]) -> Text {
  tallest = bins.map(bin => bin.count).max() else panic("there's always a bin")
  rows = bins.map(bin => {
    // Rounding up gives even one unlucky placement a mark.
    bar = "#".repeat((bin.count * bar_width).ceil_div(tallest))
    row: List<Text> = [
      bin.low.with_commas(),
      "to",
      bin.high.with_commas(),
      bin.count.with_commas(),
      bar,
    ]
    row
  })

  table_of(rows, [:right, :left, :right, :right])
}

// The edges come from `placement_count` placements.
pub fn worst_pairs(addresses: [u64], edges: [Edge], placement_count: Int, top: Size) -> Text {
  source = "the worst {counted(placement_count, "placement", "placements")}"
  if edges.is_empty() { return "No pages cost each other a miss in {source}.\n" }

  var rows: List<List<Text>> = []
  for edge in graph.worst_edges(edges, top) {
    rows.push([
      page_name(addresses[edge.conflict.low]),
      page_name(addresses[edge.conflict.high]),
      counted(edge.conflict.misses, "miss", "misses"),
      "color {edge.color}",
      "seed {edge.seed}",
    ])
  }

  "Worst pairs in {source}:\n" + table_of(rows, [:left, :left, :right])
}

pub fn suggestion(found: Suggestion, best: Trial) -> Text {
  gain = best.misses - found.misses
  comparison = if gain > 0 { "{gain.with_commas()} fewer than" } else { "the same as" }
  total = counted(found.misses, "miss", "misses")
  "Suggested coloring: {total}, {comparison} the best random placement\n"
}

pub fn choice(
  budget: Size,
  given: Choice,
  chosen: Choice,
  fresh: [Trial],
  has_pin_file: Bool,
) -> Text {
  (count, page_count) = (chosen.memory.pin_count(), chosen.memory.page_count())
  start = if has_pin_file { "the given pins" } else { "no pins" }
  added = count - given.memory.pin_count()
  rest: Text = if has_pin_file { ", {added.with_commas()} of them new" } else { "" }
  """
    Over the budget of {budget.with_commas()} with {start}: {share_over(budget, given.trials)}
    Pages to pin: {count.with_commas()} of {page_count.with_commas()}{rest}
    Most misses with those pins: {chosen.most_misses().with_commas()}
    Over the budget with fresh seeds: {share_over(budget, fresh)}

    """
}

pub fn out_of_reach(failure: OutOfReach) -> Text {
  (budget, total) =
    (failure.budget.with_commas(), counted(failure.suggested_misses, "miss", "misses"))
  cold = counted(failure.cold_misses, "cold miss", "cold misses")
  outlook: Text = if failure.budget < failure.cold_misses {
    "and no placement can meet it, as the trace has {cold}"
  } else {
    "but a better coloring may exist"
  }

  "found no pins for the budget of {budget}, since even the suggested coloring has {total}, {outlook}"
}

fn table_of(rows: [List<Text>], alignments: [unicode.Align]) -> Text {
  unicode.format_table(rows, alignments).lines().map(line => "  {line.trim_end()}\n").join("")
}

pub fn page_name(address: u64) -> Text { "0x{address.hex(1)}" }

fn counted(count: Int, one: Str, many: Str) -> Text {
  "{count.with_commas()} {if count == 1 { one } else { many }}"
}
