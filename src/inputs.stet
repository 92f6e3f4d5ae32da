// What the readers of all the input files share.
import ./readings
import ./syntax { LineError }

pub data BadInput { message: LogLine }

pub fn bad_line(name: LogLine, number: Int, error: LineError) -> BadInput {
  BadInput { message: "{name}: line {number}: {error.message}" }
}

pub fn without_order_mark(text: [u8]) -> [u8] {
  claim result == readings.unmarked(text)

  text.strip_prefix("\u{feff}") else text
}
