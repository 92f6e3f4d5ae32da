import random
import system { FakeDisk }
import ./lackey
import ./plain { weights_by_history }
import ./traces { Trace }

with Fs, Disk, FileInfo, FileControl = FakeDisk.new()

// What reading a trace comes to, in a form that doesn't depend on how it's folded.
type Outcome = bad(BadLine) | good(List<u64>, Size, Size, Map<(u32, List<u32>?), Int>)

fn plain_reading(text: [u8], cache: Cache, max_pages: Size) -> Outcome {
  found = plain.read_trace(text, cache, max_pages) catch e { return :bad(e) }
  :good(found.addresses, found.access_count, found.cold_misses, weights_by_history(found.steps))
}

fn reading(take recorder: Recorder) -> Outcome {
  recording = recorder.finish()
  found = Trace.of(recording)
  :good(
    found.addresses,
    recording.access_count,
    found.cold_misses,
    weights_by_history(plain.forward_steps(found)),
  )
}

fn expect_plain_reading(text: [u8], piece_bytes: Size, cache: Cache, max_pages: Size) {
  io.save("trace", text, durable: false)
  from_file = reading(
    record_file(io.open("trace"), piece_bytes, cache, max_pages)
  ) catch BadLine(bad) {
    :bad(bad)
  }

  from_stream = reading(
    record_stream(io.reader("trace"), piece_bytes, cache, max_pages)
  ) catch BadLine(bad) {
    :bad(bad)
  }

  expected = plain_reading(text, cache, max_pages)
  expect from_file == expected
  expect from_stream == expected
}

fn any_line(edit rng: random.Rng) -> Text {
  address = rng.below(6) * 4096 + rng.below(3) * 1000
  match rng.below(100) {
    0 => "oops"
    1..=5 => ""
    6..=10 => "# {"x".repeat(rng.below(200))}"
    11..=40 => "{address.hex(1)}\r"
    else => " L {address.hex(8)},{rng.between(1, 99)}"
  }
}

test "a trace reads the same wherever it's cut into pieces" (seed: u32) {
  var rng = random.new(seed)
  lines = List.filled_by(rng.below(60), _ => any_line(edit rng))
  text = "\u{feff}".repeat(rng.below(2)) + lines.join("\n") + "\n".repeat(rng.below(2))
  cache = Cache.new(8192, 4096, 1 << rng.between(0, 12))
  expect_plain_reading(text, rng.between(1, 300), cache, rng.between(4, 9))
}

fn any_message(edit rng: random.Rng) -> Text {
  mark = ["==", "--"][rng.below(2)]
  time = ["", "00:00:00:0{rng.below(10)}.250 "][rng.below(2)]
  id = if rng.chance(0.8) { "70" } else { ["7", "71", "070", "phase 2"][rng.below(4)] }
  "{mark}{time}{id}{mark} Parent PID: 69"
}

// It may have a bad line, a page too many and a second process in any order, and may be cut short.
fn any_log(edit rng: random.Rng) -> Text {
  lines = List.filled_by(rng.below(40), _ => if rng.chance(0.2) {
    any_message(edit rng)
  } else {
    any_line(edit rng)
  })

  "\u{feff}".repeat(rng.below(2)) + lines.join("\n") + "\n".repeat(rng.below(2))
}

test "a log's first mistake is found wherever it's cut into pieces" (seed: u32) {
  var rng = random.new(seed)
  text = any_log(edit rng)
  expect_plain_reading(text, rng.between(1, 300), Cache.new(8192, 4096, 64), rng.between(4, 9))
}

test "wherever a log stops, it's refused or answered for its whole lines" {
  log =
    "==56== Lackey\nI  04023125,4\n--56-- WARNING\n S 1ffefffff8,16\r\nI  04023129,3\n==56== Exit\n"
  cache = Cache.new(8192, 4096, 64)
  text = log.bytes[..each(0..=log.size)]
  whole = text[..(text.find_last('\n') else -1) + 1]
  expect_plain_reading(text, each(1, 20, 1000), cache, 9)
  match plain_reading(text, cache, 9) {
    :bad(bad) => expect whole != text and bad.number == whole.count(byte => byte == '\n') + 1
    answer => expect answer == plain_reading(whole, cache, 9)
  }
}

test "a cut is reported, and not the page too many that it seems to add" {
  (text, cache) = ("==56== Lackey\nI  04023125,4\nI  0402", Cache.new(8192, 4096, 64))
  expect plain_reading(text, cache, 1) == :bad(BadLine { number: 3, error: :cut_log })
  expect_plain_reading(text, each(1, 20, 1000), cache, 1)
}

test "a line can be longer than the buffer" {
  text = "1000\n{" ".repeat(2 * buffer_bytes)}2000\n1000\n"
  expect_plain_reading(text, each(100_000, 1 << 20), Cache.new(8192, 4096, 64), 9)
}

test "only the first line can have a byte-order mark" {
  expect_plain_reading("1000\n\u{feff}2000\n", 5, Cache.new(8192, 4096, 64), 9)
}

test "a file that has shrunk isn't taken for a short one" {
  io.save("trace", "1000\n")
  var scanner = Scanner.new(Cache.new(8192, 4096, 64), 9)
  expect scan_range(io.open("trace"), 0, 10, edit scanner) fails io.Error { reason: :busy, .. }
}

const python = embed "../samples/python.trace"

test "a real trace reads as it does a line at a time" {
  cache = Cache.new(1 << 20, each(256, 4096, 1 << 20), each(16, 64, 256))
  expect_plain_reading(python, 20_000, cache, 1 << 20)
}

test "the line with one page too many is found among Lackey's" {
  expect_plain_reading(python, 20_000, Cache.new(8192, 4096, 64), each(1, 5, 20))
}

// The addresses are close enough to repeat, disturb and cross into each other's lines.
test "Lackey's lines read as they do one at a time" (seed: u32) {
  var rng = random.new(seed), text = ""
  for _ in 0..rng.below(800) {
    address = rng.below(3) * 4096 + rng.below(3) * 64 + rng.between(56, 64)
    text.add(
      if rng.chance(0.003) { "# a comment\n" } else { "I  {address.hex(8)},{rng.between(1, 8)}\n" }
    )
  }

  cache = Cache.new(8192, [64, 128, 4096][rng.below(3)], 64)
  expect_plain_reading(text, rng.between(500, 12_000), cache, 99)
}

// Nothing but Lackey's usual lines, with a new page now and then. Some accesses end in the next
// page.
fn growing_trace(edit rng: random.Rng, line_count: Size) -> Text {
  List
    .filled_by(line_count, number => {
      address = (1 + rng.below(1 + number / 40)) * 4096 + 4080 + rng.below(16)
      " L {address.hex(8)},{rng.between(1, 4)}\n"
    })
    .join("")
}

test "the page that's one too many is found wherever it is in a block" (seed: u32) {
  var rng = random.new(seed)
  text = growing_trace(edit rng, 1500)
  expect_plain_reading(
    text,
    rng.between(5000, 30_000),
    Cache.new(8192, 4096, 64),
    rng.between(1, 45),
  )
}

test "messages are compared across Lackey's blocks" (seed: u32) {
  var rng = random.new(seed), text = ""
  for _ in 0..3 {
    line_count = rng.below(900)
    text.add(growing_trace(edit rng, line_count))
    text.add("{any_message(edit rng)}\n")
  }

  expect_plain_reading(
    text,
    rng.between(5000, 30_000),
    Cache.new(8192, 4096, 64),
    rng.between(10, 45),
  )
}

test "a scanner gives up soon after a page too many" {
  var rng = random.new(1), scanner = Scanner.new(Cache.new(8192, 4096, 64), 3)
  scanner.add_text(growing_trace(edit rng, 20_000))
  piece = scanner.finish()
  expect piece.error == some(:too_many_pages)
  expect piece.line_count <= 200 + lackey.max_lines
}
