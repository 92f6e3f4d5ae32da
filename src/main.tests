// These tests run the real main on a simulated machine.
import server/scenarios { CommandResult, read_file, run_command, write_file }
import ./model { Workload }

pub const ping_pong = "1000\n2000\n1000\n2000\n1000\n2000\n"
pub const commands = ["find", "replay --seed 1", "pin --budget 2 --placements 50"]

pub fn with_tool(scene: fn()) {
  scenarios.run(main, autostart: false, files: [("trace", ping_pong)], scene)
}

pub fn refusal(exit_code: u8, message: Str) -> CommandResult {
  CommandResult { exit_code, stderr: "pagecolor: {message}\n" }
}

pub const pins_heading = "# pins saved by pagecolor\n"

test "replay counts a seed's misses, from a file or from standard input" with scenarios {
  expected = """
    Trace: 6 accesses to 2 pages
    Machine: 1 color, 1,048,576 frames
    Cold misses, which no placement avoids: 2

    Misses: 6

    """
  with_tool(() => {
    expect run_command("replay trace --seed 1 --cache 4K") == CommandResult { stdout: expected }
    expect run_command("replay - --seed 1 --cache 4K", input: ping_pong).stdout == expected
  })
}

test "a bad command line is refused" with scenarios {
  with_tool(() => {
    expect run_command("replay gone --seed 1") == refusal(2, "\"gone\": no such file or folder")
    expect run_command("replay trace --seed 1 --line 48")
      == refusal(2, "the line size has to be a power of two")
    expect run_command("replay trace --seed 1 --cache big").exit_code == 2
    expect run_command("replay trace").exit_code == 2
  })
}

test "a saved placement replays as its seed did" with scenarios {
  with_tool(() => {
    for seed in 1..=4 {
      drawn = run_command("replay trace --cache 8K --seed {seed} --save saved")
      expect run_command("replay trace --cache 8K --placement saved") == drawn
    }

    write_file("mine", "2000 7\n1000 0x10\n")
    expect run_command("replay trace --cache 8K --placement mine --save saved").exit_code == 0
    expect read_file("saved")
      == "# page  frame\n0x1000     16  # color 0\n0x2000      7  # color 1\n"
  })
}

test "a placement that replaced an older one replays too" with scenarios {
  with_tool(() => {
    write_file("trace", "1000\n2000\n1000")
    write_file("steady", "# page       frame\n0x601000    737066  # color 10\n")
    drawn = run_command("replay trace --cache 4K --seed 1 --save steady")
    expect drawn.stdout.ends_with("\nMisses: 3\n")
    expect run_command("replay trace --cache 4K --placement steady") == drawn
  })
}

// Writes its trace, and returns the options for its machine.
pub fn write_workload(workload: Workload) -> Text {
  lines =
    workload.accesses().map(access => "R {access.first.hex(1)},{access.last - access.first + 1}\n")

  // The first line keeps the trace from being empty.
  write_file("trace", "0\n" + lines.join(""))
  "--cache {workload.shape().cache_bytes} --page 8 --line 4 --frames 9"
}

// Only 0x3000 and 0x6000 can cost each other a miss.
pub const one_rivalry = "1000\n2000\n4000\n5000\n7000\n8000\n3000\n6000\n3000\n6000\n3000\n6000\n"

// Returns what follows the label, on the report's first line that has it.
pub fn after(label: Str, printed: Str) -> Text {
  rest = printed.cut_text(label).1 else panic("the report has that line")
  rest.cut('\n').0.trim()
}

pub fn count_after(label: Str, printed: Str) -> Int {
  after(label, printed).cut(' ').0.replace(",", "").to_int() else panic("it's a number")
}
