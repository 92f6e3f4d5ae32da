// What `pin` prints and saves, with and without given pins.
import server/scenarios { CommandResult, read_file, run_command, write_file }
import ../main { after, count_after, one_rivalry, pins_heading, refusal, with_tool, write_workload }
import ../model { Workload }

const one_rivalry_setup = """
  Trace: 12 accesses to 8 pages
  Machine: 2 colors, 1,048,576 frames
  Cold misses, which no placement avoids: 8

  """

test "pin finds the pages that matter, and its pins steady another trace" with scenarios {
  expected = """
    {one_rivalry_setup}
    Over the budget of 8 with no pins: 483 of 1,000 placements
    Pages to pin: 2 of 8
    Most misses with those pins: 8
    Over the budget with fresh seeds: 0 of 1,000 placements

    """
  steadied = """
    Trace: 10 accesses to 4 pages
    Machine: 2 colors, 1,048,576 frames
    Pinned: 2 of 4 pages
    Cold misses, which no placement avoids: 4

    Misses in 1,000 random placements:
      best             4  seed 1
      median           4  seed 500
      95th percentile  4  seed 950
      worst            4  seed 1000

      4  to  4  1,000  ########################################

    Over the budget of 4: 0 of 1,000 placements

    No pages cost each other a miss in the worst 256 placements.

    Suggested coloring: 4 misses, the same as the best random placement

    """
  with_tool(() => {
    write_file("t", one_rivalry)
    expect run_command("pin t --cache 8K --budget 8 --save p") == CommandResult { stdout: expected }
    listed = read_file("p")?.strip_prefix(pins_heading) else panic("it was saved as pins")
    expect listed.lines().map(line => line.first_bytes(7)) == ["# page ", "0x3000 ", "0x6000 "]
    expect run_command("pin - --cache 8K --budget 8", input: one_rivalry).stdout
      == expected + listed

    write_file("next", "9000\na000\n6000\n3000\n6000\n3000\n6000\n3000\n6000\n3000\n")
    expect run_command("find next --cache 8K --budget 4 --pins p --save whole")
      == CommandResult { stdout: steadied }
  })
}

test "pin pins nothing if the tried seeds pass, even though a fresh one fails" with scenarios {
  expected = """
    {one_rivalry_setup}
    Over the budget of 8 with no pins: 0 of 2 placements
    Pages to pin: 0 of 8
    Most misses with those pins: 8
    Over the budget with fresh seeds: 1 of 2 placements

    """
  command = "pin t --cache 8K --budget 8 --seed 16"
  with_tool(() => {
    write_file("t", one_rivalry)
    write_file("p", "# page frame\n3000 1\n")
    expect run_command("{command} --placements 2 --save p") == CommandResult { stdout: expected }
    expect read_file("p") == "{pins_heading}# page  frame\n"
    expect run_command("{command} --placements 1").stdout.count(": 0 of 1 placement\n") == 2
  })
}

const may_exist = "but a better coloring may exist"

test "pin prints and saves nothing if the budget is out of reach" with scenarios {
  with_tool(() => {
    write_file("t", one_rivalry)
    expect run_command("pin t --cache 4K --budget 11 {each("", "--save p")}") == refusal(
      3,
      "found no pins for the budget of 11, since even the suggested coloring has 12 misses, {may_exist}",
    )
    expect read_file("p") is none
  })
}

test "pin gives the cold misses if the budget is below them" with scenarios {
  (budget, outlook) =
    each((3, may_exist), (2, "and no placement can meet it, as the trace has 3 cold misses"))
  with_tool(() => {
    write_file("t", "1000\n2000\n3000\n1000\n2000\n3000\n")
    expect run_command("pin t --cache 8K --budget {budget}") == refusal(
      3,
      "found no pins for the budget of {budget}, since even the suggested coloring has 5 misses, {outlook}",
    )
  })
}

// Each even page only competes with odd ones, so two colors can leave just the 128 cold misses.
test "pin doesn't make a budget that can be met look impossible" with scenarios {
  var text = "", state = 1
  for line in 0..64 {
    state = state * 48271 % 2147483647
    even = state % 16 * 2
    state = state * 48271 % 2147483647
    odd = state % 16 * 2 + 1
    text.add("{(even * 4096 + line * 64).hex(1)}\n{(odd * 4096 + line * 64).hex(1)}\n".repeat(100))
  }

  with_tool(() => {
    write_file("t", text)
    write_file("all", List.filled_by(32, page => "{(page * 4096).hex(1)} {page}\n").join(""))
    expect run_command("replay t --cache 8K --seed 1 --pins all").stdout.ends_with("Misses: 128\n")
    expect run_command("pin t --cache 8K --budget 1000") == refusal(
      3,
      "found no pins for the budget of 1,000, since even the suggested coloring has 1,118 misses, {may_exist}",
    )
  })
}

test "pin needs a budget, and doesn't take --top" with scenarios {
  with_tool(() => {
    ran = run_command("pin trace {each("", "--budget 9 --top 3")}")
    expect ran.exit_code == 2 and ran.stdout == ""
  })
}

const two_rounds = "1000\n2000\n1000\n2000\n"

test "pin adds to the given pins, and lists them together" with scenarios {
  expected = """
    Trace: 4 accesses to 2 pages
    Machine: 2 colors, 3 frames
    Pinned: 1 of 2 pages
    Cold misses, which no placement avoids: 2

    Over the budget of 2 with the given pins: 502 of 1,000 placements
    Pages to pin: 2 of 2, 1 of them new
    Most misses with those pins: 2
    Over the budget with fresh seeds: 0 of 1,000 placements
    # page  frame
    0x1000      1  # color 1
    0x2000      2  # color 0

    """
  with_tool(() => {
    write_file("t", two_rounds)
    write_file("p", "2000 2\n")
    expect run_command("pin t --cache 8K --frames 3 --budget 2 --pins p")
      == CommandResult { stdout: expected }
  })
}

test "pin gives up sooner than move a bad pin" with scenarios {
  with_tool(() => {
    write_file("t", two_rounds)
    write_file("bad", "0x1000 0\n0x2000 2\n")
    expect run_command("pin t --cache 8K --budget 3 --pins bad {each("", "--save q")}") == refusal(
      3,
      "found no pins for the budget of 3, since even the suggested coloring has 4 misses, {may_exist}",
    )
    expect read_file("q") is none
  })
}

test "a file with no pins changes the form of pin's report, but not its pins" with scenarios {
  expected = """
    Trace: 4 accesses to 2 pages
    Machine: 2 colors, 1,048,576 frames
    Pinned: 0 of 2 pages
    Cold misses, which no placement avoids: 2

    Over the budget of 2 with the given pins: 493 of 1,000 placements
    Pages to pin: 2 of 2, 2 of them new
    Most misses with those pins: 2
    Over the budget with fresh seeds: 0 of 1,000 placements

    """
  with_tool(() => {
    write_file("t", two_rounds)
    write_file("empty", each("", "# nothing yet\n"))
    expect run_command("pin t --cache 8K --budget 2 --pins empty --save q")
      == CommandResult { stdout: expected }
    expect run_command("pin t --cache 8K --budget 2 --save r").exit_code == 0
    expect read_file("q") == read_file("r")
  })
}

fn two_rivalries_report(pinned: Int, budget: Int, over: Int, added: Int) -> Text {
  """
    Trace: 12 accesses to 8 pages
    Machine: 2 colors, 1,048,576 frames
    Pinned: {pinned} of 8 pages
    Cold misses, which no placement avoids: 8

    Over the budget of {budget} with the given pins: {over} of 1,000 placements
    Pages to pin: {pinned + added} of 8, {added} of them new
    Most misses with those pins: {budget}
    Over the budget with fresh seeds: 0 of 1,000 placements

    """
}

test "pin keeps a needless pin, and adds just those that are missing" with scenarios {
  in_order = """
    # page  frame
    0x1000     12  # color 0
    0x2000      7  # color 1
    0x9000     40  # color 0

    """
  with_tool(() => {
    write_file("t", two_rounds + "5000\n7000\n8000\n3000\n6000\n3000\n6000\n9000\n")
    write_file("p", "# page frame\n0x9000 40\n0x2000 7\n0x1000 12\n")
    expect run_command("pin t --cache 8K --budget 10 --pins p") == CommandResult {
      stdout: two_rivalries_report(pinned: 3, budget: 10, over: 0, added: 0) + in_order,
    }

    expect run_command("pin t --cache 8K --budget 8 --pins p --save q")
      == CommandResult { stdout: two_rivalries_report(pinned: 3, budget: 8, over: 490, added: 2) }
    expect run_command("pin t --cache 8K --budget 8 --pins q --save r")
      == CommandResult { stdout: two_rivalries_report(pinned: 5, budget: 8, over: 0, added: 0) }
    expect read_file("q") == read_file("r")
  })
}

// Only odd frames are left for 0x1000. If the list left out 0x0 and 0x9000, it could get an even
// one.
test "pin lists the pins outside the trace too, since its counts depend on them" with scenarios {
  expected = """
    Trace: 4 accesses to 2 pages
    Machine: 2 colors, 5 frames
    Pinned: 1 of 2 pages, and 2 outside the trace
    Cold misses, which no placement avoids: 2

    Over the budget of 2 with the given pins: 0 of 1,000 placements
    Pages to pin: 1 of 2, 0 of them new
    Most misses with those pins: 2
    Over the budget with fresh seeds: 0 of 1,000 placements
    # page  frame
    0x0         4  # color 0
    0x2000      2  # color 0
    0x9000      0  # color 0

    """
  with_tool(() => {
    write_file("t", two_rounds)
    write_file("p", "9000 0\n2000 2\n0 4\n")
    expect run_command("pin t --cache 8K --frames 5 --budget 2 --pins p")
      == CommandResult { stdout: expected }
  })
}

test "the fresh seeds can reach the largest number, but not pass it" with scenarios {
  command = "pin trace --cache 8K --budget 2 --placements 5"
  with_tool(() => {
    expect run_command("{command} --seed {Int.max_value() - 9}").exit_code == 0
    expect run_command("{command} --seed {Int.max_value() - 8}").exit_code == 2
  })
}

// The model counts the cold misses as those with a color for every page.
test "pin says that no placement can meet a budget just when it's below the cold misses" (
  workload: Workload,
) with scenarios {
  roomy = model.Shape { ..workload.shape(), cache_bytes: 64 }
  apart = Map.of_pairs(List.filled_by(8, page => (8 * page, page)))
  cold = model.run(roomy, [model.access_of(0)] + workload.accesses(), apart).misses
  pinning = each("", "--pins given")
  with_tool(() => {
    common = "trace {write_workload(workload)} --placements 7 {pinning}"
    write_file("given", "0 0\n8 4\n")
    suggested = count_after("coloring:", run_command("find {common}").stdout)
    expect run_command("pin {common} --budget {suggested}").exit_code == 0
    for budget in [0, cold - 1, cold, suggested - 1].filter(budget => budget < suggested) {
      ran = run_command("pin {common} --budget {budget}")
      is_impossible = budget < cold
      expect ran.exit_code == 3 and count_after("coloring has", ran.stderr) == suggested
      expect ran.stderr.contains("no placement can meet it") == is_impossible
      expect ran.stderr.contains(" {cold} cold miss") == is_impossible
      expect ran.stderr.contains("a better coloring may exist") != is_impossible
    }
  })
}

test "find reproduces all that pin prints" (workload: Workload, seed: u32, slack: u8)
    with scenarios {
  (pinning, start) = each(("", "no pins:"), ("--pins given", "the given pins:"))
  with_tool(() => {
    common = "trace {write_workload(workload)} --placements 7 --blame 2"
    given: List<Text> = ["0x800 8", "0x0 {seed % 7}", "0x18 7"]
    write_file("given", given.join("\n"))
    first = run_command("find {common} {pinning} --seed {seed}").stdout
    (least, most) = (count_after("coloring:", first), count_after("worst", first))
    budget = least + Int(slack) % (most - least + 1)
    tried = "{common} --budget {budget} --seed {seed}"
    pinned = run_command("pin {tried} {pinning} --save p").stdout
    over = "budget of {budget.with_commas()}:"
    expect after(start, pinned) == after(over, run_command("find {tried} {pinning}").stdout)
    if pinning != "" {
      saved = read_file("p") else panic("it was saved")
      rows = saved.lines()[2..].map(line => line.words().list()[..2].join(" "))
      expect given.all(row => rows.has(row))
      expect after("to pin:", pinned).ends_with(", {rows.size - given.size} of them new")
    }

    again = run_command("find {tried} --pins p").stdout
    expect after(over, again) == "0 of 7 placements"
    expect count_after("those pins:", pinned) == count_after("worst", again)
    expect count_after("to pin:", pinned) == count_after("Pinned:", again)

    fresh = run_command("find {common} --budget {budget} --seed {Int(seed) + 7} --pins p").stdout
    expect after("fresh seeds:", pinned) == after(over, fresh)
  })
}
