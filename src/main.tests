// These tests run the real main on a simulated machine.
import server/scenarios { CommandResult, read_file, run_command, write_file }
import ./model { Workload }

pub const ping_pong = "1000\n2000\n1000\n2000\n1000\n2000\n"
pub const commands = ["find", "replay --seed 1", "pin --budget 2 --placements 50"]

pub fn with_tool(scene: fn()) {
  scenarios.run(main, autostart: false, files: [("trace", ping_pong)], scene)
}

pub fn refusal(exit_code: u8, message: Str) -> CommandResult {
  CommandResult { exit_code, stderr: "pagecolor: {message}\n" }
}

pub const pins_heading = "# pins saved by pagecolor\n"

test "replay counts a seed's misses, from a file or from standard input" with scenarios {
  expected = """
    Trace: 6 accesses to 2 pages
    Machine: 1 color, 1,048,576 frames
    Cold misses, which no placement avoids: 2

    Misses: 6

    """
  with_tool(() => {
    expect run_command("replay trace --seed 1 --cache 4K") == CommandResult { stdout: expected }
    expect run_command("replay - --seed 1 --cache 4K", input: ping_pong).stdout == expected
  })
}

test "a warning in Lackey's log doesn't stop the run" with scenarios {
  log = """
    ==5834== Lackey, an example Valgrind tool
    I  0494a827,2
    --5834-- WARNING: unhandled amd64-linux syscall: 999
    --5834-- You may be able to write your own handler.
    I  0494a829,6

    """
  with_tool(() => {
    replayed = run_command("replay - --seed 1", input: log)
    expect replayed.stderr == "" and replayed.stdout.starts_with("Trace: 2 accesses to 1 page\n")
  })
}

test "a bad trace is refused" with scenarios {
  with_tool(() => {
    expect run_command("replay - --seed 1", input: "10\n\nxyz\n")
      == refusal(1, "standard input: line 3: expected an address in hex, of at most 64 bits")
    expect run_command("replay - --seed 1", input: "# nothing\n")
      == refusal(1, "standard input: the trace has no accesses")
    expect run_command("replay trace --seed 1 --frames 1")
      == refusal(1, "\"trace\": line 2: the trace has more pages than there are frames")
  })
}

const second_process =
  "this message is from a second process, so trace each one apart with --log-file=trace.%p"

// All the commands refuse it, from a file and from standard input, and save nothing.
fn expect_refused(log: Str, message: Str) {
  write_file("log", log)
  for command in commands {
    expect run_command("{command} log --save out") == refusal(1, "\"log\": {message}")
    expect run_command("{command} - --save out", input: log)
      == refusal(1, "standard input: {message}")
    expect read_file("out") is none
  }
}

test "a log of two processes is refused" with scenarios {
  forked = """
    ==5610== Lackey
     L 00001000,8
     L 00002000,8
    ==5611== Exit code: 0
     L 00001000,8
    ==5610== Exit code: 0

    """
  with_later_mistakes = """
    ==00:00:00:00.000 5610== Lackey
     L 00001000,8
    --00:00:00:01.250 5611-- WARNING
    nonsense
     L 0000
    """
  with_tool(() => {
    expect_refused(forked, "line 4: {second_process}")
    expect_refused(with_later_mistakes, "line 3: {second_process}")
  })
}

test "a log of one process is answered, whatever other numbers it has" with scenarios {
  log = """
    ==00:00:00:00.000 5610== Lackey
    ==00:00:00:00.001 5610== Parent PID: 5609
     L 00001000,8
    == phase 2 ==
     L 00002000,8 # ==7==
    --00:00:00:01.250 5610-- WARNING
     L 00001000,8
    ==5610== Exit code: 0
    """
  with_tool(() => expect_three_accesses(log))
}

fn expect_three_accesses(log: Str) {
  expected = """
    Trace: 3 accesses to 2 pages
    Machine: 1 color, 1,048,576 frames
    Cold misses, which no placement avoids: 2

    Misses: 3

    """
  expect run_command("replay - --cache 4K --seed 1", input: log)
    == CommandResult { stdout: expected }
}

const cut_log = "the log was cut short, since its last access has no line feed after it"

test "a log that was cut inside an access is refused" with scenarios {
  with_tool(() => expect_refused("==5610== Lackey\nI  04023125,4\nI  0402", "line 3: {cut_log}"))
}

test "a trace that names no process needs no line feed at its end" with scenarios {
  with_tool(() => expect_three_accesses("{each("", "== phase 2 ==\n")}1000\n2000\n1000"))
}

test "a bad command line is refused" with scenarios {
  with_tool(() => {
    expect run_command("replay gone --seed 1") == refusal(2, "\"gone\": no such file or folder")
    expect run_command("replay trace --seed 1 --line 48")
      == refusal(2, "the line size has to be a power of two")
    expect run_command("replay trace --seed 1 --cache big").exit_code == 2
    expect run_command("replay trace").exit_code == 2
  })
}

test "pages only land in the listed frames" with scenarios {
  with_tool(() => {
    write_file("even", "0\n2\n0x10\n2\n")
    write_file("both", "8-9\n")
    for seed in 1..=5 {
      even = run_command("replay trace --seed {seed} --cache 8K --frame-list even").stdout
      expect even.contains("2 colors, 3 frames\n") and even.ends_with("Misses: 6\n")
      both = run_command("replay trace --seed {seed} --cache 8K --frame-list both").stdout
      expect both.ends_with("Misses: 2\n")
    }
  })
}

test "how a list of frames is written never changes an answer" (workload: Workload, cuts: u8)
    with scenarios {
  // It splits 0-8 after any of its frames, and lists the parts from the highest.
  ends = [0, 1, 2, 3, 4, 5, 6, 7, 8].filter(frame => frame == 8 or (cuts >> frame) & 1 == 1)
  parts = List.filled_by(ends.size, at => "{(ends.get(at - 1) else -1) + 1}-{ends[at]}\n")
  with_tool(() => {
    machine = write_workload(workload)
    write_file("list", parts.reversed().join("") + parts[0])
    write_file("pins", "0 3\n800 5\n")
    found = run_command("find trace {machine} --placements 7").stdout
    budget = (count_after("coloring:", found) + count_after("worst", found)) / 2
    for command in [
      "find --placements 7",
      "replay --seed 1",
      "pin --placements 7 --budget {budget}",
    ] {
      for pinning in ["", "--pins pins"] {
        line = "{command} trace {pinning} {machine}"
        expect run_command(line.replace("--frames 9", "--frame-list list")) == run_command(line)
      }
    }
  })
}

test "a list's lines can cross the ends of what's read at once" with scenarios {
  singles = List.filled_by(2000, frame => "{2 * frame}\r\n").join("")
  long_lines = "\u{feff}{singles}{" ".repeat(100_000)}1\n3"
  command = "replay trace --seed 1 --frame-list list"
  with_tool(() => {
    write_file("list", long_lines)
    expect run_command(command).stdout.contains(" 2,002 frames\n")
    write_file("list", "{long_lines}-2")
    expect run_command(command)
      == refusal(1, "\"list\": line 2002: the run's last frame is below its first")
  })
}

test "a bad frame list is refused" with scenarios {
  with_tool(() => {
    write_file("list", "")
    expect run_command("replay trace --seed 1 --frame-list list")
      == refusal(1, "\"list\": the list has no frames")
    write_file("list", "1\n9-2\n")
    expect run_command("replay trace --seed 1 --frame-list list")
      == refusal(1, "\"list\": line 2: the run's last frame is below its first")
    expect run_command("replay trace --seed 1 --frame-list list --frames 9").exit_code == 2
  })
}

test "a saved placement replays as its seed did" with scenarios {
  with_tool(() => {
    for seed in 1..=4 {
      drawn = run_command("replay trace --cache 8K --seed {seed} --save saved")
      expect run_command("replay trace --cache 8K --placement saved") == drawn
    }

    write_file("mine", "2000 7\n1000 0x10\n")
    expect run_command("replay trace --cache 8K --placement mine --save saved").exit_code == 0
    expect read_file("saved")
      == "# page  frame\n0x1000     16  # color 0\n0x2000      7  # color 1\n"
  })
}

test "a placement that replaced an older one replays too" with scenarios {
  with_tool(() => {
    write_file("trace", "1000\n2000\n1000")
    write_file("steady", "# page       frame\n0x601000    737066  # color 10\n")
    drawn = run_command("replay trace --cache 4K --seed 1 --save steady")
    expect drawn.stdout.ends_with("\nMisses: 3\n")
    expect run_command("replay trace --cache 4K --placement steady") == drawn
  })
}

table BadPlacement | text: Str        | message: Str {
  outside_trace    | "1000 1\n3000 2" | "line 2: no page of the trace starts at that address"
  inside_page      | "1001 1"         | "line 1: no page of the trace starts at that address"
  page_twice       | "1000 1\n1000 2" | "line 2: that page already has a frame"
  frame_twice      | "1000 1\n2000 1" | "line 2: that frame already has a page"
  unavailable      | "1000 1\n2000 8" | "line 2: that frame isn't available"
  incomplete       | "1000 1"         | "page 0x2000 has no frame"
}

test "a placement that doesn't fit is refused" with scenarios {
  bad = each(BadPlacement.all)
  with_tool(() => {
    write_file("bad", bad.text)
    expect run_command("replay trace --frames 8 --placement bad")
      == refusal(1, "\"bad\": {bad.message}")
  })
}

test "find shows the spread, how often the test would fail, and why" with scenarios {
  expected = """
    Trace: 6 accesses to 2 pages
    Machine: 4 colors, 1,048,576 frames
    Cold misses, which no placement avoids: 2

    Misses in 20 random placements:
      best             2  seed 1
      median           2  seed 16
      95th percentile  6  seed 11
      worst            6  seed 12

      2  to  2  14  ########################################
      3  to  3   0
      4  to  4   0
      5  to  5   0
      6  to  6   6  ##################

    Over the budget of 2: 6 of 20 placements

    Worst pairs in the worst 20 placements:
      0x1000  0x2000  4 misses  color 2  seed 12

    Suggested coloring: 2 misses, the same as the best random placement
    # page   frame
    0x1000  737066  # color 2
    0x2000  545717  # color 1

    """
  with_tool(() => {
    expect run_command("find trace --cache 16K --placements 20 --budget 2")
      == CommandResult { stdout: expected }
  })
}

test "find builds its graph from the worst 256 placements by default" with scenarios {
  expected = """
    Trace: 3 accesses to 2 pages
    Machine: 2 colors, 2 frames
    Cold misses, which no placement avoids: 2

    Misses in 1,000 random placements:
      best             2  seed 1
      median           2  seed 500
      95th percentile  2  seed 950
      worst            2  seed 1000

      2  to  2  1,000  ########################################

    No pages cost each other a miss in the worst 256 placements.

    Suggested coloring: 2 misses, the same as the best random placement

    """
  with_tool(() => {
    write_file("trace", "1000\n2000\n1000\n")
    expect run_command("find trace --cache 8K --frames 2 --save new")
      == CommandResult { stdout: expected }
  })
}

test "the seeds can reach the largest number, but not pass it" with scenarios {
  with_tool(() => {
    expect run_command("find trace --seed {Int.max_value() - 8} --placements 9").exit_code == 0
    expect run_command("find trace --seed {Int.max_value() - 8} --placements 10").exit_code == 2
  })
}

// Writes its trace, and returns the options for its machine.
fn write_workload(workload: Workload) -> Text {
  lines =
    workload.accesses().map(access => "R {access.first.hex(1)},{access.last - access.first + 1}\n")

  // The first line keeps the trace from being empty.
  write_file("trace", "0\n" + lines.join(""))
  "--cache {workload.shape().cache_bytes} --page 8 --line 4 --frames 9"
}

test "every count that find prints can be replayed" (workload: Workload, seed: u32) with scenarios {
  pinning = each("", "--pins pins")
  with_tool(() => {
    machine = write_workload(workload)
    write_file("pins", "0 {seed % 7}\n18 7\n800 8\n")
    found = run_command(
      "find trace {machine} {pinning} --seed {seed} --placements 11 --save saved"
    ).stdout
    var replayed = 0
    for line in found.lines() {
      (misses, source) = match line.words().list() {
        ["best" | "median" | "worst", count, "seed", its_seed] =>
          (count, "--seed {its_seed} {pinning}")
        ["95th", _, count, "seed", its_seed] => (count, "--seed {its_seed} {pinning}")
        ["Suggested", _, count, ..] => (count, "--placement saved")
        else => continue
      }

      expect run_command("replay trace {machine} {source}").stdout.ends_with("Misses: {misses}\n")
      replayed += 1
    }

    expect replayed == 5
  })
}

test "the spread, the pairs and the suggestion keep even bad pins" with scenarios {
  expected = """
    Trace: 5 accesses to 3 pages
    Machine: 2 colors, 4 frames
    Pinned: 2 of 3 pages, and 1 outside the trace
    Cold misses, which no placement avoids: 3

    Misses in 10 random placements:
      best             5  seed 1
      median           5  seed 5
      95th percentile  5  seed 10
      worst            5  seed 10

      5  to  5  10  ########################################

    Over the budget of 3: 10 of 10 placements

    Worst pairs in the worst 10 placements:
      0x1000  0x2000  2 misses  color 0  seed 10

    Suggested coloring: 5 misses, the same as the best random placement
    # page  frame
    0x1000      0  # color 0
    0x2000      2  # color 0
    0x3000      3  # color 1

    """
  with_tool(() => {
    write_file("t", "1000\n2000\n1000\n2000\n3000\n")
    write_file("p", "0x9000 1\n2000 2  # shares a color with the next\n0x1000 0\n")
    expect run_command("find t --cache 8K --frames 4 --placements 10 --budget 3 --pins p")
      == CommandResult { stdout: expected }
  })
}

test "pins outside the trace still take their frames" with scenarios {
  expected = """
    Trace: 3 accesses to 2 pages
    Machine: 2 colors, 4 frames
    Pinned: 0 of 2 pages, and 2 outside the trace
    Cold misses, which no placement avoids: 2

    Misses: 3

    """
  with_tool(() => {
    write_file("t", "1000\n2000\n1000\n")
    write_file("wider", "1000\n2000\n1000\n2000\n3000\n")
    write_file("p", "0x8000 1\n0x9000 3\n")
    expect run_command("replay t --cache 8K --frames 4 --seed 1 --pins p")
      == CommandResult { stdout: expected }
    expect run_command("{each(commands)} wider --cache 8K --frames 4 --pins p")
      == refusal(1, "the pins leave too few frames for the trace's other pages")
  })
}

test "a file with no pins only adds a line" with scenarios {
  command = "{each("find", "replay --seed 1")} trace --cache 16K"
  with_tool(() => {
    write_file("p", each("", "# page  frame\n"))
    expect run_command("{command} --pins p").stdout
      == run_command(command).stdout.replace("Cold", "Pinned: 0 of 2 pages\nCold")
  })
}

test "a replayed placement lists just the trace's pages" with scenarios {
  with_tool(() => {
    write_file("p", "5000 3\n0 7\n")
    replayed = run_command("replay - --seed 1 --pins p --save out", input: "10\n")
    expect replayed.stdout.contains("\nPinned: 1 of 1 page, and 1 outside the trace\n")
    expect read_file("out") == "# page  frame\n0x0         7  # color 7\n"
  })
}

table BadPins  | text: Str          | message: Str {
  no_frame     | "# mine\n1000"     | "line 2: expected a page's address and a frame"
  inside_page  | "1800 1"           | "line 1: that address isn't the start of a page"
  inside_other | "9001 1"           | "line 1: that address isn't the start of a page"
  page_twice   | "1000 1\n0x1000 1" | "line 2: that page already has a frame"
  other_twice  | "9000 1\n9000 2"   | "line 2: that page already has a frame"
  frame_twice  | "9000 1\n2000 1"   | "line 2: that frame already has a page"
  unavailable  | "1000 1\n9000 8"   | "line 2: that frame isn't available"
}

test "a bad pin file is refused" with scenarios {
  bad = each(BadPins.all)
  with_tool(() => {
    write_file("bad", bad.text)
    expect run_command("{each(commands)} trace --frames 8 --pins bad")
      == refusal(1, "\"bad\": {bad.message}")
  })
}

const cut_saved_file = "the file was cut short, since its last line has no line feed after it"

test "a saved file that was cut isn't read as other frames" with scenarios {
  with_tool(() => {
    write_file("t", "1000\n2000\n3000\n1000\n2000\n3000\n")
    write_file("short", "{pins_heading}# page   frame\n0x1000  737066  # color 0\n0x2000  54")
    expect run_command("{each(commands)} t --cache 8K --pins short")
      == refusal(1, "\"short\": line 4: {cut_saved_file}")

    write_file(
      "placed",
      "# page   frame\n0x1000  737066  # color 0\n0x2000  545717  # color 1\n0x3000  601993  # col",
    )
    expect run_command("replay t --cache 8K --placement placed")
      == refusal(1, "\"placed\": line 4: {cut_saved_file}")
  })
}

// The runs save what they read, so a frame that was misread would show.
test "wherever a saved file stops after its first line, it's refused or read as its whole lines"
    with scenarios {
  (saver, reader) = each(
    ("pin --budget 2 --placements 9", "replay --seed 1 --pins"),
    ("replay --seed 1", "replay --seed 1 --pins"),
    ("replay --seed 1", "replay --placement"),
  )
  with_tool(() => {
    expect run_command("{saver} trace --cache 8K --save saved").exit_code == 0
    saved = read_file("saved") else panic("it was saved")
    for size in saved.find_or_end('\n')..=saved.size {
      write_file("copy", saved[..size])
      write_file("out", "")
      ran = run_command("{reader} copy trace --cache 8K --save out")
      rows = saved[..size].lines().filter(line => not line.starts_with("#"))
      if saved[size - 1] != '\n' {
        expect ran == refusal(1, "\"copy\": line {saved[..size].lines().size}: {cut_saved_file}")
      } else if reader.ends_with("--placement") and rows.size < 2 {
        expect ran.exit_code == 1 and ran.stderr.ends_with("has no frame\n")
      } else {
        used = read_file("out") else panic("it was saved")
        expect ran.exit_code == 0 and rows.all(row => used.lines().has(row))
      }
    }
  })
}

test "a cut is found under any spelling of a saved first line, and after other mistakes"
    with scenarios {
  heading =
    each("# page frame", "\u{feff} #\tpage  frame \r", "\u{feff}# pins  saved by pagecolor\r")
  reader = each("--seed 1 --pins", "--placement")
  with_tool(() => {
    cases: List<(Text, Text)> = [
      ("", "line 1: {cut_saved_file}"),
      ("\n1000 1\n2000 2\r", "line 3: {cut_saved_file}"),
      ("\n1000 1\n2000 2\n ", "line 4: {cut_saved_file}"),
      ("\n1000 1\n2000 1", "line 3: {cut_saved_file}"),
      ("\n1000 1\n1000 2\n2000 3", "line 3: that page already has a frame"),
      ("\n1000\n2000 3", "line 2: expected a page's address and a frame"),
    ]
    for (rest, message) in cases {
      write_file("p", "{heading}{rest}")
      expect run_command("replay trace {reader} p") == refusal(1, "\"p\": {message}")
    }
  })
}

test "a file with no saved first line needs no line feed at its end" with scenarios {
  start = each("", "\u{feff}", "# by hand\n", "\n# page frame\n", "# by hand\r\n{pins_heading}")
  expected = """
    Trace: 6 accesses to 3 pages
    Machine: 2 colors, 1,048,576 frames
    Pinned: 3 of 3 pages
    Cold misses, which no placement avoids: 3

    Misses: 5

    """
  with_tool(() => {
    write_file("t", "1000\n2000\n3000\n1000\n2000\n3000\n")
    write_file("mine", "{start}1000 0\r\n2000 1\n3000 2")
    expect run_command("replay t --cache 8K --seed 1 --pins mine")
      == CommandResult { stdout: expected }
    expect run_command("replay t --cache 8K --placement mine").stdout.ends_with("\nMisses: 5\n")
  })
}

test "pins don't go with a placement file" with scenarios {
  with_tool(() => {
    write_file("p", "1000 1\n2000 2\n")
    expect run_command("replay trace --placement p --pins p")
      == refusal(2, "give --pins with --seed, and not with --placement (see --help)")
  })
}

// Only 0x3000 and 0x6000 can cost each other a miss.
pub const one_rivalry = "1000\n2000\n4000\n5000\n7000\n8000\n3000\n6000\n3000\n6000\n3000\n6000\n"

const one_rivalry_setup = """
  Trace: 12 accesses to 8 pages
  Machine: 2 colors, 1,048,576 frames
  Cold misses, which no placement avoids: 8

  """

test "pin finds the pages that matter, and its pins steady another trace" with scenarios {
  expected = """
    {one_rivalry_setup}
    Over the budget of 8 with no pins: 483 of 1,000 placements
    Pages to pin: 2 of 8
    Most misses with those pins: 8
    Over the budget with fresh seeds: 0 of 1,000 placements

    """
  steadied = """
    Trace: 10 accesses to 4 pages
    Machine: 2 colors, 1,048,576 frames
    Pinned: 2 of 4 pages
    Cold misses, which no placement avoids: 4

    Misses in 1,000 random placements:
      best             4  seed 1
      median           4  seed 500
      95th percentile  4  seed 950
      worst            4  seed 1000

      4  to  4  1,000  ########################################

    Over the budget of 4: 0 of 1,000 placements

    No pages cost each other a miss in the worst 256 placements.

    Suggested coloring: 4 misses, the same as the best random placement

    """
  with_tool(() => {
    write_file("t", one_rivalry)
    expect run_command("pin t --cache 8K --budget 8 --save p") == CommandResult { stdout: expected }
    listed = read_file("p")?.strip_prefix(pins_heading) else panic("it was saved as pins")
    expect listed.lines().map(line => line.first_bytes(7)) == ["# page ", "0x3000 ", "0x6000 "]
    expect run_command("pin - --cache 8K --budget 8", input: one_rivalry).stdout
      == expected + listed

    write_file("next", "9000\na000\n6000\n3000\n6000\n3000\n6000\n3000\n6000\n3000\n")
    expect run_command("find next --cache 8K --budget 4 --pins p --save whole")
      == CommandResult { stdout: steadied }
  })
}

test "pin pins nothing if the tried seeds pass, even though a fresh one fails" with scenarios {
  expected = """
    {one_rivalry_setup}
    Over the budget of 8 with no pins: 0 of 2 placements
    Pages to pin: 0 of 8
    Most misses with those pins: 8
    Over the budget with fresh seeds: 1 of 2 placements

    """
  command = "pin t --cache 8K --budget 8 --seed 16"
  with_tool(() => {
    write_file("t", one_rivalry)
    write_file("p", "# page frame\n3000 1\n")
    expect run_command("{command} --placements 2 --save p") == CommandResult { stdout: expected }
    expect read_file("p") == "{pins_heading}# page  frame\n"
    expect run_command("{command} --placements 1").stdout.count(": 0 of 1 placement\n") == 2
  })
}

const may_exist = "but a better coloring may exist"

test "pin prints and saves nothing if the budget is out of reach" with scenarios {
  with_tool(() => {
    write_file("t", one_rivalry)
    expect run_command("pin t --cache 4K --budget 11 {each("", "--save p")}") == refusal(
      3,
      "found no pins for the budget of 11, since even the suggested coloring has 12 misses, {may_exist}",
    )
    expect read_file("p") is none
  })
}

test "pin gives the cold misses if the budget is below them" with scenarios {
  (budget, outlook) =
    each((3, may_exist), (2, "and no placement can meet it, as the trace has 3 cold misses"))
  with_tool(() => {
    write_file("t", "1000\n2000\n3000\n1000\n2000\n3000\n")
    expect run_command("pin t --cache 8K --budget {budget}") == refusal(
      3,
      "found no pins for the budget of {budget}, since even the suggested coloring has 5 misses, {outlook}",
    )
  })
}

// Each even page only competes with odd ones, so two colors can leave just the 128 cold misses.
test "pin doesn't make a budget that can be met look impossible" with scenarios {
  var text = "", state = 1
  for line in 0..64 {
    state = state * 48271 % 2147483647
    even = state % 16 * 2
    state = state * 48271 % 2147483647
    odd = state % 16 * 2 + 1
    text.add("{(even * 4096 + line * 64).hex(1)}\n{(odd * 4096 + line * 64).hex(1)}\n".repeat(100))
  }

  with_tool(() => {
    write_file("t", text)
    write_file("all", List.filled_by(32, page => "{(page * 4096).hex(1)} {page}\n").join(""))
    expect run_command("replay t --cache 8K --seed 1 --pins all").stdout.ends_with("Misses: 128\n")
    expect run_command("pin t --cache 8K --budget 1000") == refusal(
      3,
      "found no pins for the budget of 1,000, since even the suggested coloring has 1,118 misses, {may_exist}",
    )
  })
}

test "pin needs a budget, and doesn't take --top" with scenarios {
  with_tool(() => {
    ran = run_command("pin trace {each("", "--budget 9 --top 3")}")
    expect ran.exit_code == 2 and ran.stdout == ""
  })
}

const two_rounds = "1000\n2000\n1000\n2000\n"

test "pin adds to the given pins, and lists them together" with scenarios {
  expected = """
    Trace: 4 accesses to 2 pages
    Machine: 2 colors, 3 frames
    Pinned: 1 of 2 pages
    Cold misses, which no placement avoids: 2

    Over the budget of 2 with the given pins: 502 of 1,000 placements
    Pages to pin: 2 of 2, 1 of them new
    Most misses with those pins: 2
    Over the budget with fresh seeds: 0 of 1,000 placements
    # page  frame
    0x1000      1  # color 1
    0x2000      2  # color 0

    """
  with_tool(() => {
    write_file("t", two_rounds)
    write_file("p", "2000 2\n")
    expect run_command("pin t --cache 8K --frames 3 --budget 2 --pins p")
      == CommandResult { stdout: expected }
  })
}

test "pin gives up sooner than move a bad pin" with scenarios {
  with_tool(() => {
    write_file("t", two_rounds)
    write_file("bad", "0x1000 0\n0x2000 2\n")
    expect run_command("pin t --cache 8K --budget 3 --pins bad {each("", "--save q")}") == refusal(
      3,
      "found no pins for the budget of 3, since even the suggested coloring has 4 misses, {may_exist}",
    )
    expect read_file("q") is none
  })
}

test "a file with no pins changes the form of pin's report, but not its pins" with scenarios {
  expected = """
    Trace: 4 accesses to 2 pages
    Machine: 2 colors, 1,048,576 frames
    Pinned: 0 of 2 pages
    Cold misses, which no placement avoids: 2

    Over the budget of 2 with the given pins: 493 of 1,000 placements
    Pages to pin: 2 of 2, 2 of them new
    Most misses with those pins: 2
    Over the budget with fresh seeds: 0 of 1,000 placements

    """
  with_tool(() => {
    write_file("t", two_rounds)
    write_file("empty", each("", "# nothing yet\n"))
    expect run_command("pin t --cache 8K --budget 2 --pins empty --save q")
      == CommandResult { stdout: expected }
    expect run_command("pin t --cache 8K --budget 2 --save r").exit_code == 0
    expect read_file("q") == read_file("r")
  })
}

fn two_rivalries_report(pinned: Int, budget: Int, over: Int, added: Int) -> Text {
  """
    Trace: 12 accesses to 8 pages
    Machine: 2 colors, 1,048,576 frames
    Pinned: {pinned} of 8 pages
    Cold misses, which no placement avoids: 8

    Over the budget of {budget} with the given pins: {over} of 1,000 placements
    Pages to pin: {pinned + added} of 8, {added} of them new
    Most misses with those pins: {budget}
    Over the budget with fresh seeds: 0 of 1,000 placements

    """
}

test "pin keeps a needless pin, and adds just those that are missing" with scenarios {
  in_order = """
    # page  frame
    0x1000     12  # color 0
    0x2000      7  # color 1
    0x9000     40  # color 0

    """
  with_tool(() => {
    write_file("t", two_rounds + "5000\n7000\n8000\n3000\n6000\n3000\n6000\n9000\n")
    write_file("p", "# page frame\n0x9000 40\n0x2000 7\n0x1000 12\n")
    expect run_command("pin t --cache 8K --budget 10 --pins p") == CommandResult {
      stdout: two_rivalries_report(pinned: 3, budget: 10, over: 0, added: 0) + in_order,
    }

    expect run_command("pin t --cache 8K --budget 8 --pins p --save q")
      == CommandResult { stdout: two_rivalries_report(pinned: 3, budget: 8, over: 490, added: 2) }
    expect run_command("pin t --cache 8K --budget 8 --pins q --save r")
      == CommandResult { stdout: two_rivalries_report(pinned: 5, budget: 8, over: 0, added: 0) }
    expect read_file("q") == read_file("r")
  })
}

// Only odd frames are left for 0x1000. If the list left out 0x0 and 0x9000, it could get an even
// one.
test "pin lists the pins outside the trace too, since its counts depend on them" with scenarios {
  expected = """
    Trace: 4 accesses to 2 pages
    Machine: 2 colors, 5 frames
    Pinned: 1 of 2 pages, and 2 outside the trace
    Cold misses, which no placement avoids: 2

    Over the budget of 2 with the given pins: 0 of 1,000 placements
    Pages to pin: 1 of 2, 0 of them new
    Most misses with those pins: 2
    Over the budget with fresh seeds: 0 of 1,000 placements
    # page  frame
    0x0         4  # color 0
    0x2000      2  # color 0
    0x9000      0  # color 0

    """
  with_tool(() => {
    write_file("t", two_rounds)
    write_file("p", "9000 0\n2000 2\n0 4\n")
    expect run_command("pin t --cache 8K --frames 5 --budget 2 --pins p")
      == CommandResult { stdout: expected }
  })
}

test "the fresh seeds can reach the largest number, but not pass it" with scenarios {
  command = "pin trace --cache 8K --budget 2 --placements 5"
  with_tool(() => {
    expect run_command("{command} --seed {Int.max_value() - 9}").exit_code == 0
    expect run_command("{command} --seed {Int.max_value() - 8}").exit_code == 2
  })
}

// Returns what follows the label, on the report's first line that has it.
fn after(label: Str, printed: Str) -> Text {
  rest = printed.cut_text(label).1 else panic("the report has that line")
  rest.cut('\n').0.trim()
}

fn count_after(label: Str, printed: Str) -> Int {
  after(label, printed).cut(' ').0.replace(",", "").to_int() else panic("it's a number")
}

// The model counts the cold misses as those with a color for every page.
test "pin says that no placement can meet a budget just when it's below the cold misses" (
  workload: Workload,
) with scenarios {
  roomy = model.Shape { ..workload.shape(), cache_bytes: 64 }
  apart = Map.of_pairs(List.filled_by(8, page => (8 * page, page)))
  cold = model.run(roomy, [model.access_of(0)] + workload.accesses(), apart).misses
  pinning = each("", "--pins given")
  with_tool(() => {
    common = "trace {write_workload(workload)} --placements 7 {pinning}"
    write_file("given", "0 0\n8 4\n")
    suggested = count_after("coloring:", run_command("find {common}").stdout)
    expect run_command("pin {common} --budget {suggested}").exit_code == 0
    for budget in [0, cold - 1, cold, suggested - 1].filter(budget => budget < suggested) {
      ran = run_command("pin {common} --budget {budget}")
      is_impossible = budget < cold
      expect ran.exit_code == 3 and count_after("coloring has", ran.stderr) == suggested
      expect ran.stderr.contains("no placement can meet it") == is_impossible
      expect ran.stderr.contains(" {cold} cold miss") == is_impossible
      expect ran.stderr.contains("a better coloring may exist") != is_impossible
    }
  })
}

test "find reproduces all that pin prints" (workload: Workload, seed: u32, slack: u8)
    with scenarios {
  (pinning, start) = each(("", "no pins:"), ("--pins given", "the given pins:"))
  with_tool(() => {
    common = "trace {write_workload(workload)} --placements 7 --blame 2"
    given: List<Text> = ["0x800 8", "0x0 {seed % 7}", "0x18 7"]
    write_file("given", given.join("\n"))
    first = run_command("find {common} {pinning} --seed {seed}").stdout
    (least, most) = (count_after("coloring:", first), count_after("worst", first))
    budget = least + Int(slack) % (most - least + 1)
    tried = "{common} --budget {budget} --seed {seed}"
    pinned = run_command("pin {tried} {pinning} --save p").stdout
    over = "budget of {budget.with_commas()}:"
    expect after(start, pinned) == after(over, run_command("find {tried} {pinning}").stdout)
    if pinning != "" {
      saved = read_file("p") else panic("it was saved")
      rows = saved.lines()[2..].map(line => line.words().list()[..2].join(" "))
      expect given.all(row => rows.has(row))
      expect after("to pin:", pinned).ends_with(", {rows.size - given.size} of them new")
    }

    again = run_command("find {tried} --pins p").stdout
    expect after(over, again) == "0 of 7 placements"
    expect count_after("those pins:", pinned) == count_after("worst", again)
    expect count_after("to pin:", pinned) == count_after("Pinned:", again)

    fresh = run_command("find {common} --budget {budget} --seed {Int(seed) + 7} --pins p").stdout
    expect after("fresh seeds:", pinned) == after(over, fresh)
  })
}
