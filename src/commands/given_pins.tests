// What `--pins` does to the placements that are drawn and suggested.
import server/scenarios { CommandResult, read_file, run_command, write_file }
import ../main { commands, refusal, with_tool }

test "the spread, the pairs and the suggestion keep even bad pins" with scenarios {
  expected = """
    Trace: 5 accesses to 3 pages
    Machine: 2 colors, 4 frames
    Pinned: 2 of 3 pages, and 1 outside the trace
    Cold misses, which no placement avoids: 3

    Misses in 10 random placements:
      best             5  seed 1
      median           5  seed 5
      95th percentile  5  seed 10
      worst            5  seed 10

      5  to  5  10  ########################################

    Over the budget of 3: 10 of 10 placements

    Worst pairs in the worst 10 placements:
      0x1000  0x2000  2 misses  color 0  seed 10

    Suggested coloring: 5 misses, the same as the best random placement
    # page  frame
    0x1000      0  # color 0
    0x2000      2  # color 0
    0x3000      3  # color 1

    """
  with_tool(() => {
    write_file("t", "1000\n2000\n1000\n2000\n3000\n")
    write_file("p", "0x9000 1\n2000 2  # shares a color with the next\n0x1000 0\n")
    expect run_command("find t --cache 8K --frames 4 --placements 10 --budget 3 --pins p")
      == CommandResult { stdout: expected }
  })
}

test "with every page pinned, each seed has the same misses" with scenarios {
  expected = """
    Trace: 7 accesses to 4 pages
    Machine: 3 colors, 1,048,576 frames
    Pinned: 4 of 4 pages
    Cold misses, which no placement avoids: 4

    Misses in 3 random placements:
      best             6  seed 7
      median           6  seed 8
      95th percentile  6  seed 9
      worst            6  seed 9

      6  to  6  3  ########################################

    Worst pairs in the worst 1 placement:
      0x1000  0x2000  1 miss  color 1  seed 9

    Suggested coloring: 6 misses, the same as the best random placement
    # page  frame
    0x1000      1  # color 1
    0x2000      4  # color 1
    0x3000      7  # color 1
    0x4000      0  # color 0

    """
  with_tool(() => {
    write_file("t", "1000\n3000\n2000\n4000\n1000\n4000\n2000\n")
    write_file("p", "1000 1\n2000 4\n3000 7\n4000 0\n")
    expect run_command("find t --cache 12K --pins p --seed 7 --placements 3 --blame 1 --top 1")
      == CommandResult { stdout: expected }
  })
}

test "pins outside the trace still take their frames" with scenarios {
  expected = """
    Trace: 3 accesses to 2 pages
    Machine: 2 colors, 4 frames
    Pinned: 0 of 2 pages, and 2 outside the trace
    Cold misses, which no placement avoids: 2

    Misses: 3

    """
  with_tool(() => {
    write_file("t", "1000\n2000\n1000\n")
    write_file("wider", "1000\n2000\n1000\n2000\n3000\n")
    write_file("p", "0x8000 1\n0x9000 3\n")
    expect run_command("replay t --cache 8K --frames 4 --seed 1 --pins p")
      == CommandResult { stdout: expected }
    expect run_command("{each(commands)} wider --cache 8K --frames 4 --pins p")
      == refusal(1, "the pins leave too few frames for the trace's other pages")
  })
}

test "a file with no pins only adds a line" with scenarios {
  command = "{each("find", "replay --seed 1")} trace --cache 16K"
  with_tool(() => {
    write_file("p", each("", "# page  frame\n"))
    expect run_command("{command} --pins p").stdout
      == run_command(command).stdout.replace("Cold", "Pinned: 0 of 2 pages\nCold")
  })
}

test "a replayed placement lists just the trace's pages" with scenarios {
  with_tool(() => {
    write_file("p", "5000 3\n0 7\n")
    replayed = run_command("replay - --seed 1 --pins p --save out", input: "10\n")
    expect replayed.stdout.contains("\nPinned: 1 of 1 page, and 1 outside the trace\n")
    expect read_file("out") == "# page  frame\n0x0         7  # color 7\n"
  })
}

test "pins don't go with a placement file" with scenarios {
  with_tool(() => {
    write_file("p", "1000 1\n2000 2\n")
    expect run_command("replay trace --placement p --pins p")
      == refusal(2, "give --pins with --seed, and not with --placement (see --help)")
  })
}
