// Words the results.
import ./frames { Frames }
import ./traces { Trace }

pub fn setup(trace: Trace, available: Frames) -> Text {
  accesses = counted(trace.access_count, "access", "accesses")
  pages = counted(trace.page_count(), "page", "pages")
  colors = counted(trace.cache.color_count, "color", "colors")
  """
    Trace: {accesses} to {pages}
    Machine: {colors}, {counted(available.count, "frame", "frames")}
    Cold misses, which no placement avoids: {trace.cold_misses.with_commas()}

    """
}

pub fn misses(count: Int) -> Text { "Misses: {count.with_commas()}\n" }

fn counted(count: Int, one: Str, many: Str) -> Text {
  "{count.with_commas()} {if count == 1 { one } else { many }}"
}
