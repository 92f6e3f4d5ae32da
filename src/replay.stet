// Counts a trace's misses. A *coloring* has a color for each of the trace's pages.
import ./cache { Color }
import ./traces { Page, Trace }

pub fn count_misses(trace: Trace, coloring: [Color]) -> Int {
  require coloring.size == trace.page_count()

  var cached = List.filled(trace.cache.color_count, Page(0)), misses: Int = trace.cold_misses
  for step in trace.steps {
    color = coloring[step.page]
    misses += step.weight * Int(cached[color] != step.page)
    cached[color] = step.page
  }

  misses
}
