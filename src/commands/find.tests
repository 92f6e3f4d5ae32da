// What `find` prints.
import server/scenarios { CommandResult, run_command, write_file }
import ../main { with_tool, write_workload }
import ../model { Workload }

test "find shows the spread, how often the test would fail, and why" with scenarios {
  expected = """
    Trace: 6 accesses to 2 pages
    Machine: 4 colors, 1,048,576 frames
    Cold misses, which no placement avoids: 2

    Misses in 20 random placements:
      best             2  seed 1
      median           2  seed 16
      95th percentile  6  seed 11
      worst            6  seed 12

      2  to  2  14  ########################################
      3  to  3   0
      4  to  4   0
      5  to  5   0
      6  to  6   6  ##################

    Over the budget of 2: 6 of 20 placements

    Worst pairs in the worst 20 placements:
      0x1000  0x2000  4 misses  color 2  seed 12

    Suggested coloring: 2 misses, the same as the best random placement
    # page   frame
    0x1000  737066  # color 2
    0x2000  545717  # color 1

    """
  with_tool(() => {
    expect run_command("find trace --cache 16K --placements 20 --budget 2")
      == CommandResult { stdout: expected }
  })
}

test "find builds its graph from the worst 256 placements by default" with scenarios {
  expected = """
    Trace: 3 accesses to 2 pages
    Machine: 2 colors, 2 frames
    Cold misses, which no placement avoids: 2

    Misses in 1,000 random placements:
      best             2  seed 1
      median           2  seed 500
      95th percentile  2  seed 950
      worst            2  seed 1000

      2  to  2  1,000  ########################################

    No pages cost each other a miss in the worst 256 placements.

    Suggested coloring: 2 misses, the same as the best random placement

    """
  with_tool(() => {
    write_file("trace", "1000\n2000\n1000\n")
    expect run_command("find trace --cache 8K --frames 2 --save new")
      == CommandResult { stdout: expected }
  })
}

test "the seeds can reach the largest number, but not pass it" with scenarios {
  with_tool(() => {
    expect run_command("find trace --seed {Int.max_value() - 8} --placements 9").exit_code == 0
    expect run_command("find trace --seed {Int.max_value() - 8} --placements 10").exit_code == 2
  })
}

test "every count that find prints can be replayed" (workload: Workload, seed: u32) with scenarios {
  pinning = each("", "--pins pins")
  with_tool(() => {
    machine = write_workload(workload)
    write_file("pins", "0 {seed % 7}\n18 7\n800 8\n")
    found = run_command(
      "find trace {machine} {pinning} --seed {seed} --placements 11 --save saved"
    ).stdout
    var replayed = 0
    for line in found.lines() {
      (misses, source) = match line.words().list() {
        ["best" | "median" | "worst", count, "seed", its_seed] =>
          (count, "--seed {its_seed} {pinning}")
        ["95th", _, count, "seed", its_seed] => (count, "--seed {its_seed} {pinning}")
        ["Suggested", _, count, ..] => (count, "--placement saved")
        else => continue
      }

      expect run_command("replay trace {machine} {source}").stdout.ends_with("Misses: {misses}\n")
      replayed += 1
    }

    expect replayed == 5
  })
}
