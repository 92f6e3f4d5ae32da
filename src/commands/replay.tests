// What `replay` prints and saves.
import server/scenarios { CommandResult, read_file, run_command, write_file }
import ../main { ping_pong, with_tool }

test "replay counts a seed's misses, from a file or from standard input" with scenarios {
  expected = """
    Trace: 6 accesses to 2 pages
    Machine: 1 color, 1,048,576 frames
    Cold misses, which no placement avoids: 2

    Misses: 6

    """
  with_tool(() => {
    expect run_command("replay trace --seed 1 --cache 4K") == CommandResult { stdout: expected }
    expect run_command("replay - --seed 1 --cache 4K", input: ping_pong).stdout == expected
  })
}

test "an access can cross into the next page" with scenarios {
  expected = """
    Trace: 4 accesses to 2 pages
    Machine: 1 color, 1,048,576 frames
    Cold misses, which no placement avoids: 3

    Misses: 4

    """
  command = "replay - --cache 256 --page 256 --line 64 --seed 0"
  with_tool(() => {
    expect run_command(command, input: "W 0xf8,16\nR 1c0\nI f8\n100\n")
      == CommandResult { stdout: expected }
  })
}

test "a saved placement replays as its seed did" with scenarios {
  with_tool(() => {
    for seed in 1..=4 {
      drawn = run_command("replay trace --cache 8K --seed {seed} --save saved")
      expect run_command("replay trace --cache 8K --placement saved") == drawn
    }

    write_file("mine", "2000 7\n1000 0x10\n")
    expect run_command("replay trace --cache 8K --placement mine --save saved").exit_code == 0
    expect read_file("saved")
      == "# page  frame\n0x1000     16  # color 0\n0x2000      7  # color 1\n"
  })
}

test "a placement that replaced an older one replays too" with scenarios {
  with_tool(() => {
    write_file("trace", "1000\n2000\n1000")
    write_file("steady", "# page       frame\n0x601000    737066  # color 10\n")
    drawn = run_command("replay trace --cache 4K --seed 1 --save steady")
    expect drawn.stdout.ends_with("\nMisses: 3\n")
    expect run_command("replay trace --cache 4K --placement steady") == drawn
  })
}
