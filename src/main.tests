// What the tests in commands/ share. They run the real main on a simulated machine.
import server/scenarios { CommandResult, run_command, write_file }
import ./model { Workload }

pub const ping_pong = "1000\n2000\n1000\n2000\n1000\n2000\n"
pub const commands = ["find", "replay --seed 1", "pin --budget 2 --placements 50"]
pub const pins_heading = "# pins saved by pagecolor\n"

// Only 0x3000 and 0x6000 can cost each other a miss.
pub const one_rivalry = "1000\n2000\n4000\n5000\n7000\n8000\n3000\n6000\n3000\n6000\n3000\n6000\n"

pub fn with_tool(scene: fn()) {
  scenarios.run(main, autostart: false, files: [("trace", ping_pong)], scene)
}

pub fn refusal(exit_code: u8, message: Str) -> CommandResult {
  CommandResult { exit_code, stderr: "pagecolor: {message}\n" }
}

// Writes its trace, and returns the options for its machine.
pub fn write_workload(workload: Workload) -> Text {
  lines =
    workload.accesses().map(access => "R {access.first.hex(1)},{access.last - access.first + 1}\n")

  // The first line keeps the trace from being empty.
  write_file("trace", "0\n" + lines.join(""))
  "--cache {workload.shape().cache_bytes} --page 8 --line 4 --frames 9"
}

// Returns what follows the label, on the report's first line that has it.
pub fn after(label: Str, printed: Str) -> Text {
  rest = printed.cut_text(label).1 else panic("the report has that line")
  rest.cut('\n').0.trim()
}

pub fn count_after(label: Str, printed: Str) -> Int {
  after(label, printed).cut(' ').0.replace(",", "").to_int() else panic("it's a number")
}

test "a bad command line is refused" with scenarios {
  with_tool(() => {
    expect run_command("replay gone --seed 1") == refusal(2, "\"gone\": no such file or folder")
    expect run_command("replay trace --seed 1 --line 48")
      == refusal(2, "the line size has to be a power of two")
    expect run_command("find trace --cache 6K")
      == refusal(2, "the cache size has to be a whole number of pages, and at least one")
    expect run_command("replay trace --seed 1 --cache big").exit_code == 2
    expect run_command("replay trace").exit_code == 2
  })
}
