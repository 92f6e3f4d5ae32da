// The files that `--save` writes: what they look like, and which files they may replace.
import cli
import io
import unicode
import ./cache { Cache }
import ./frames { Frame }
import ./inputs
import ./report

const column_titles: List<Text> = ["# page", "frame"]
const heading: Text = column_titles.join(" ")

// A saved file is known by its first line, which is given here with one space between its words.
pub table Kind | first_line: Str {
  placement    | heading
  pins         | "# pins saved by pagecolor"
}

pub fn Kind.of_first_line(line: [u8]) -> Kind? {
  words = line.words().list()
  Kind.all.first_where(kind => kind.first_line.bytes.words().list() == words)
}

// A file that wasn't saved may be one huge line, so this keeps one space of each run, and stops
// once it has too much.
fn Kind.of_file(path: Path) -> Kind? {
  longest = "\u{feff} {Kind.pins.first_line} ".size
  var input = io.reader(path), line = List<u8>()
  while line.size <= longest and input.fill(1) > 0 {
    byte = input.buffered()[0]
    if byte == '\n' { break }
    if not byte.is_space() { line.push(byte) } else if line.last() != ' ' { line.push(' ') }
    input.skip(1)
  }

  Kind.of_first_line(inputs.without_order_mark(line))
}

// Lists pages and their frames under the heading, in the form that `--placement` and `--pins` read.
pub fn page_list(addresses: [u64], cache: Cache, placement: [Frame]) -> Text {
  var rows: List<List<Text>> = [column_titles]
  for page, frame in placement {
    rows.push([report.page_name(addresses[page]), "{frame}", "# color {cache.color_of(frame)}"])
  }

  unicode.format_table(rows, [:left, :right])
}

// The file that `--save` names, what's to be saved there, and the run's inputs, which it spares.
pub data Target { file: cli.File, kind: Kind, sources: List<Path?> }

// Fails if saving would replace a file that it mustn't.
pub fn Target.check(self) {
  path = @file.path()
  found = io.stat(path) else return

  // Only a regular file is replaced. A terminal or a socket can be both input and output.
  if found.kind != :file { return }
  if found.size > 0 {
    match (Kind.of_file(path), @kind) {
      (none, _) => fail cli.invalid(
        "pagecolor",
        "--save would overwrite {@file.text()}, which isn't a saved placement",
      )
      (some(:pins), :placement) => fail cli.invalid(
        "pagecolor",
        "--save would overwrite {@file.text()}, which holds saved pins",
      )
      (some(:pins), :pins) | (some(:placement), _) => {}
    }
  }

  for source in @sources {
    if source is some(input) and io.is_same_file(path, input) {
      fail cli.invalid("pagecolor", "--save would overwrite an input")
    }
  }
}

// Saves what `page_list` returned.
pub fn Target.save(self, list: Str) {
  // The file may have been filled since it was checked, as by `tee` in the trace's pipe.
  @check()
  io.save_or_print(@file.path(), add => {
    if @kind == :pins { add("{Kind.pins.first_line}\n") }
    add(list)
  })
}
