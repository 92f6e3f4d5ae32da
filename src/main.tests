// These tests run the real main on a simulated machine.
import server/scenarios { CommandResult, read_file, run_command, write_file }
import ./model { Workload }

pub const ping_pong = "1000\n2000\n1000\n2000\n1000\n2000\n"
pub const commands = ["find", "replay --seed 1", "pin --budget 2 --placements 50"]

pub fn with_tool(scene: fn()) {
  scenarios.run(main, autostart: false, files: [("trace", ping_pong)], scene)
}

pub fn refusal(exit_code: u8, message: Str) -> CommandResult {
  CommandResult { exit_code, stderr: "pagecolor: {message}\n" }
}

pub const pins_heading = "# pins saved by pagecolor\n"

test "replay counts a seed's misses, from a file or from standard input" with scenarios {
  expected = """
    Trace: 6 accesses to 2 pages
    Machine: 1 color, 1,048,576 frames
    Cold misses, which no placement avoids: 2

    Misses: 6

    """
  with_tool(() => {
    expect run_command("replay trace --seed 1 --cache 4K") == CommandResult { stdout: expected }
    expect run_command("replay - --seed 1 --cache 4K", input: ping_pong).stdout == expected
  })
}

test "a bad command line is refused" with scenarios {
  with_tool(() => {
    expect run_command("replay gone --seed 1") == refusal(2, "\"gone\": no such file or folder")
    expect run_command("replay trace --seed 1 --line 48")
      == refusal(2, "the line size has to be a power of two")
    expect run_command("replay trace --seed 1 --cache big").exit_code == 2
    expect run_command("replay trace").exit_code == 2
  })
}

test "a saved placement replays as its seed did" with scenarios {
  with_tool(() => {
    for seed in 1..=4 {
      drawn = run_command("replay trace --cache 8K --seed {seed} --save saved")
      expect run_command("replay trace --cache 8K --placement saved") == drawn
    }

    write_file("mine", "2000 7\n1000 0x10\n")
    expect run_command("replay trace --cache 8K --placement mine --save saved").exit_code == 0
    expect read_file("saved")
      == "# page  frame\n0x1000     16  # color 0\n0x2000      7  # color 1\n"
  })
}

test "a placement that replaced an older one replays too" with scenarios {
  with_tool(() => {
    write_file("trace", "1000\n2000\n1000")
    write_file("steady", "# page       frame\n0x601000    737066  # color 10\n")
    drawn = run_command("replay trace --cache 4K --seed 1 --save steady")
    expect drawn.stdout.ends_with("\nMisses: 3\n")
    expect run_command("replay trace --cache 4K --placement steady") == drawn
  })
}

test "find shows the spread, how often the test would fail, and why" with scenarios {
  expected = """
    Trace: 6 accesses to 2 pages
    Machine: 4 colors, 1,048,576 frames
    Cold misses, which no placement avoids: 2

    Misses in 20 random placements:
      best             2  seed 1
      median           2  seed 16
      95th percentile  6  seed 11
      worst            6  seed 12

      2  to  2  14  ########################################
      3  to  3   0
      4  to  4   0
      5  to  5   0
      6  to  6   6  ##################

    Over the budget of 2: 6 of 20 placements

    Worst pairs in the worst 20 placements:
      0x1000  0x2000  4 misses  color 2  seed 12

    Suggested coloring: 2 misses, the same as the best random placement
    # page   frame
    0x1000  737066  # color 2
    0x2000  545717  # color 1

    """
  with_tool(() => {
    expect run_command("find trace --cache 16K --placements 20 --budget 2")
      == CommandResult { stdout: expected }
  })
}

test "find builds its graph from the worst 256 placements by default" with scenarios {
  expected = """
    Trace: 3 accesses to 2 pages
    Machine: 2 colors, 2 frames
    Cold misses, which no placement avoids: 2

    Misses in 1,000 random placements:
      best             2  seed 1
      median           2  seed 500
      95th percentile  2  seed 950
      worst            2  seed 1000

      2  to  2  1,000  ########################################

    No pages cost each other a miss in the worst 256 placements.

    Suggested coloring: 2 misses, the same as the best random placement

    """
  with_tool(() => {
    write_file("trace", "1000\n2000\n1000\n")
    expect run_command("find trace --cache 8K --frames 2 --save new")
      == CommandResult { stdout: expected }
  })
}

test "the seeds can reach the largest number, but not pass it" with scenarios {
  with_tool(() => {
    expect run_command("find trace --seed {Int.max_value() - 8} --placements 9").exit_code == 0
    expect run_command("find trace --seed {Int.max_value() - 8} --placements 10").exit_code == 2
  })
}

// Writes its trace, and returns the options for its machine.
pub fn write_workload(workload: Workload) -> Text {
  lines =
    workload.accesses().map(access => "R {access.first.hex(1)},{access.last - access.first + 1}\n")

  // The first line keeps the trace from being empty.
  write_file("trace", "0\n" + lines.join(""))
  "--cache {workload.shape().cache_bytes} --page 8 --line 4 --frames 9"
}

test "every count that find prints can be replayed" (workload: Workload, seed: u32) with scenarios {
  pinning = each("", "--pins pins")
  with_tool(() => {
    machine = write_workload(workload)
    write_file("pins", "0 {seed % 7}\n18 7\n800 8\n")
    found = run_command(
      "find trace {machine} {pinning} --seed {seed} --placements 11 --save saved"
    ).stdout
    var replayed = 0
    for line in found.lines() {
      (misses, source) = match line.words().list() {
        ["best" | "median" | "worst", count, "seed", its_seed] =>
          (count, "--seed {its_seed} {pinning}")
        ["95th", _, count, "seed", its_seed] => (count, "--seed {its_seed} {pinning}")
        ["Suggested", _, count, ..] => (count, "--placement saved")
        else => continue
      }

      expect run_command("replay trace {machine} {source}").stdout.ends_with("Misses: {misses}\n")
      replayed += 1
    }

    expect replayed == 5
  })
}

test "the spread, the pairs and the suggestion keep even bad pins" with scenarios {
  expected = """
    Trace: 5 accesses to 3 pages
    Machine: 2 colors, 4 frames
    Pinned: 2 of 3 pages, and 1 outside the trace
    Cold misses, which no placement avoids: 3

    Misses in 10 random placements:
      best             5  seed 1
      median           5  seed 5
      95th percentile  5  seed 10
      worst            5  seed 10

      5  to  5  10  ########################################

    Over the budget of 3: 10 of 10 placements

    Worst pairs in the worst 10 placements:
      0x1000  0x2000  2 misses  color 0  seed 10

    Suggested coloring: 5 misses, the same as the best random placement
    # page  frame
    0x1000      0  # color 0
    0x2000      2  # color 0
    0x3000      3  # color 1

    """
  with_tool(() => {
    write_file("t", "1000\n2000\n1000\n2000\n3000\n")
    write_file("p", "0x9000 1\n2000 2  # shares a color with the next\n0x1000 0\n")
    expect run_command("find t --cache 8K --frames 4 --placements 10 --budget 3 --pins p")
      == CommandResult { stdout: expected }
  })
}

test "pins outside the trace still take their frames" with scenarios {
  expected = """
    Trace: 3 accesses to 2 pages
    Machine: 2 colors, 4 frames
    Pinned: 0 of 2 pages, and 2 outside the trace
    Cold misses, which no placement avoids: 2

    Misses: 3

    """
  with_tool(() => {
    write_file("t", "1000\n2000\n1000\n")
    write_file("wider", "1000\n2000\n1000\n2000\n3000\n")
    write_file("p", "0x8000 1\n0x9000 3\n")
    expect run_command("replay t --cache 8K --frames 4 --seed 1 --pins p")
      == CommandResult { stdout: expected }
    expect run_command("{each(commands)} wider --cache 8K --frames 4 --pins p")
      == refusal(1, "the pins leave too few frames for the trace's other pages")
  })
}

test "a file with no pins only adds a line" with scenarios {
  command = "{each("find", "replay --seed 1")} trace --cache 16K"
  with_tool(() => {
    write_file("p", each("", "# page  frame\n"))
    expect run_command("{command} --pins p").stdout
      == run_command(command).stdout.replace("Cold", "Pinned: 0 of 2 pages\nCold")
  })
}

test "a replayed placement lists just the trace's pages" with scenarios {
  with_tool(() => {
    write_file("p", "5000 3\n0 7\n")
    replayed = run_command("replay - --seed 1 --pins p --save out", input: "10\n")
    expect replayed.stdout.contains("\nPinned: 1 of 1 page, and 1 outside the trace\n")
    expect read_file("out") == "# page  frame\n0x0         7  # color 7\n"
  })
}

test "pins don't go with a placement file" with scenarios {
  with_tool(() => {
    write_file("p", "1000 1\n2000 2\n")
    expect run_command("replay trace --placement p --pins p")
      == refusal(2, "give --pins with --seed, and not with --placement (see --help)")
  })
}

// Only 0x3000 and 0x6000 can cost each other a miss.
pub const one_rivalry = "1000\n2000\n4000\n5000\n7000\n8000\n3000\n6000\n3000\n6000\n3000\n6000\n"

// Returns what follows the label, on the report's first line that has it.
pub fn after(label: Str, printed: Str) -> Text {
  rest = printed.cut_text(label).1 else panic("the report has that line")
  rest.cut('\n').0.trim()
}

pub fn count_after(label: Str, printed: Str) -> Int {
  after(label, printed).cut(' ').0.replace(",", "").to_int() else panic("it's a number")
}
