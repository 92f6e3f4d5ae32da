// Words the results.
import unicode
import ./frames { Frame, Frames }
import ./traces { Trace }

pub fn setup(trace: Trace, available: Frames) -> Text {
  accesses = counted(trace.access_count, "access", "accesses")
  pages = counted(trace.page_count(), "page", "pages")
  colors = counted(trace.cache.color_count, "color", "colors")
  """
    Trace: {accesses} to {pages}
    Machine: {colors}, {counted(available.count, "frame", "frames")}
    Cold misses, which no placement avoids: {trace.cold_misses.with_commas()}

    """
}

pub fn misses(count: Int) -> Text { "Misses: {count.with_commas()}\n" }

// Lists a placement in the form that `replay --placement` reads.
pub fn placement_file(trace: Trace, placement: [Frame]) -> Text {
  var rows: List<List<Text>> = [["# page", "frame"]]
  for page, frame in placement {
    rows.push([page_name(trace, page), "{frame}", "# color {trace.cache.color_of(frame)}"])
  }

  unicode.format_table(rows, [:left, :right])
}

fn page_name(trace: Trace, page: Size) -> Text { "0x{trace.addresses[page].hex(1)}" }

fn counted(count: Int, one: Str, many: Str) -> Text {
  "{count.with_commas()} {if count == 1 { one } else { many }}"
}
