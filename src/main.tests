// These tests run the real main on a simulated machine.
import server/scenarios { CommandResult, run_command, write_file }

const ping_pong = "1000\n2000\n1000\n2000\n1000\n2000\n"

fn with_tool(scene: fn()) {
  scenarios.run(main, autostart: false, files: [("trace", ping_pong)], scene)
}

fn refusal(exit_code: u8, message: Str) -> CommandResult {
  CommandResult { exit_code, stderr: "pagecolor: {message}\n" }
}

test "replay counts a seed's misses, from a file or from standard input" with scenarios {
  expected = """
    Trace: 6 accesses to 2 pages
    Machine: 1 color, 1,048,576 frames
    Cold misses, which no placement avoids: 2

    Misses: 6

    """
  with_tool(() => {
    expect run_command("replay trace --seed 1 --cache 4K") == CommandResult { stdout: expected }
    expect run_command("replay - --seed 1 --cache 4K", input: ping_pong).stdout == expected
  })
}

test "a bad trace is refused" with scenarios {
  with_tool(() => {
    expect run_command("replay - --seed 1", input: "10\n\nxyz\n")
      == refusal(1, "standard input: line 3: expected an address in hex, of at most 64 bits")
    expect run_command("replay - --seed 1", input: "# nothing\n")
      == refusal(1, "standard input: the trace has no accesses")
    expect run_command("replay trace --seed 1 --frames 1")
      == refusal(1, "\"trace\": line 2: the trace has more pages than there are frames")
  })
}

test "a bad command line is refused" with scenarios {
  with_tool(() => {
    expect run_command("replay gone --seed 1") == refusal(2, "\"gone\": no such file or folder")
    expect run_command("replay trace --seed 1 --line 48")
      == refusal(2, "the line size has to be a power of two")
    expect run_command("replay trace --seed 1 --cache big").exit_code == 2
    expect run_command("replay trace").exit_code == 2
  })
}

test "pages only land in the listed frames" with scenarios {
  with_tool(() => {
    write_file("even", "0\n2\n0x10\n2\n")
    write_file("both", "8-9\n")
    for seed in 1..=5 {
      even = run_command("replay trace --seed {seed} --cache 8K --frame-list even").stdout
      expect even.contains("2 colors, 3 frames\n") and even.ends_with("Misses: 6\n")
      both = run_command("replay trace --seed {seed} --cache 8K --frame-list both").stdout
      expect both.ends_with("Misses: 2\n")
    }
  })
}

test "a bad frame list is refused" with scenarios {
  with_tool(() => {
    write_file("list", "")
    expect run_command("replay trace --seed 1 --frame-list list")
      == refusal(1, "\"list\": the list has no frames")
    write_file("list", "1\n9-2\n")
    expect run_command("replay trace --seed 1 --frame-list list")
      == refusal(1, "\"list\": line 2: the run's last frame is below its first")
    expect run_command("replay trace --seed 1 --frame-list list --frames 9").exit_code == 2
  })
}
