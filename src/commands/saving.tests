// Which files `--save` replaces, and which it spares.
import server/scenarios {
  CommandResult, read_file, read_file_bytes, run_command, start_command, write_file,
}
import ../main { commands, one_rivalry, ping_pong, pins_heading, refusal, with_tool }

fn not_a_placement(name: Str) -> CommandResult {
  refusal(2, "--save would overwrite {name}, which isn't a saved placement (see --help)")
}

fn holds_pins(name: Str) -> CommandResult {
  refusal(2, "--save would overwrite {name}, which holds saved pins (see --help)")
}

test "saving never overwrites the trace or the frame list" with scenarios {
  heading = each("", "# page frame\n")
  with_tool(() => {
    write_file("trace", heading + ping_pong)
    write_file("list", heading + "0-9")
    for input in ["./trace", "list"] {
      expected = if heading == "" {
        not_a_placement(input)
      } else {
        refusal(2, "--save would overwrite an input (see --help)")
      }

      expect run_command("replay trace --seed 1 --frame-list list --save {input}") == expected
    }

    expect read_file("trace") == heading + ping_pong and read_file("list") == heading + "0-9"
  })
}

test "saving never overwrites the pin file" with scenarios {
  text = each("", "# page frame\n1000 1\n")
  with_tool(() => {
    write_file("p", text)
    expect run_command("{each(commands)} trace --pins p --save ./p")
      == refusal(2, "--save would overwrite an input (see --help)")
    expect read_file("p") == text
  })
}

test "pin spares saved pins that are its input" with scenarios {
  with_tool(() => {
    write_file("p", pins_heading)
    expect run_command("pin trace --budget 9 --pins p --save ./p")
      == refusal(2, "--save would overwrite an input (see --help)")
    expect run_command("find trace --pins p --save p") == holds_pins("p")
    expect read_file("p") == pins_heading
  })
}

test "saving spares a trace that came through a pipe" with scenarios {
  with_tool(() => {
    found = run_command("find - --save trace", input: ping_pong)
    expect read_file("trace") == ping_pong
    expect found == not_a_placement("trace")
  })
}

// Which commands may replace a file.
type Replacers = every_command | only_pin | no_command

fn expect_saving(contents: [u8], replacers: Replacers) {
  for command in commands {
    name = command.cut(' ').0
    write_file("out", contents)
    ran = run_command("{command} trace --save out")
    if replacers == :every_command or (replacers == :only_pin and name == "pin") {
      expect ran.exit_code == 0 and ran == run_command("{command} trace --save new.{name}")
      expect read_file("out") == read_file("new.{name}")
    } else {
      expect read_file_bytes("out") == contents
      expect ran == if replacers == :only_pin { holds_pins("out") } else { not_a_placement("out") }
    }
  }
}

table Scrap | text: Str {
  hash      | "#"
  page      | "page"
  frame     | "frame"
  letter    | "s"
  nothing   | ""
  space     | " "
  tab       | "\t"
  line_feed | "\n"
  cr_lf     | "\r\n"
}

type ScrapPosition = Int where 0 <= it < 8

// It starts from a saved placement, and replaces a few of its parts.
test "saving replaces just the files that are empty or have the heading" (
  changes: List<(ScrapPosition, Scrap)>,
) with scenarios {
  var parts = ["", "#", " ", "page", "   ", "frame", "", "\n1000 7  # mine\n"]
  for (at, scrap) in changes.first_items(3) { parts[at] = scrap.text }
  text = parts.join("")
  is_placement = text.cut('\n').0.words().list() == ["#", "page", "frame"]
  replacers: Replacers = if is_placement or text.is_empty() { :every_command } else { :no_command }
  with_tool(() => expect_saving(text, replacers))
}

test "saved pins are told by the words of their first line" (changes: List<(ScrapPosition, Scrap)>)
    with scenarios {
  var parts = ["", "#", " ", "pins saved by", "   ", "pagecolor", "", "\n# page frame\n1000 7\n"]
  for (at, scrap) in changes.first_items(2) { parts[at] = scrap.text }
  text = parts.join("")
  has_pins = text.cut('\n').0.words().list() == ["#", "pins", "saved", "by", "pagecolor"]
  with_tool(() => expect_saving(text, if has_pins { :only_pin } else { :no_command }))
}

test "saving judges empty, binary and very wide files by the same rule" with scenarios {
  gap = " ".repeat(100_000)
  with_tool(() => {
    expect_saving("", :every_command)
    expect_saving("# page frame", :every_command)
    expect_saving("\u{feff}# page frame\r\n", :every_command)
    expect_saving("#{gap}page{gap}frame{gap}\n", :every_command)
    expect_saving("# page frame{gap}and notes\n", :no_command)
    expect_saving("# pins saved by pagecolor", :only_pin)
    expect_saving("\u{feff} # pins\tsaved by{gap}pagecolor \r\n", :only_pin)
    expect_saving("\u{feff} # pins saved by pagecolor{gap}too\n", :no_command)
    expect_saving("# page frame\n{pins_heading}", :every_command)
    expect_saving("\n", :no_command)
    expect_saving([0x1f, 0x8b, 8, 0, 0xff], :no_command)
  })
}

test "a file that can't be replaced is refused before the trace is read" with scenarios {
  with_tool(() => {
    waiting = start_command("{each(commands)} - --save trace")
    expect waiting.wait_for_exit(1s) == 2
  })
}

test "saved pins are spared before the trace is read, and if they're saved meanwhile"
    with scenarios {
  command = "{each("find", "replay --seed 1")} - --save p"
  with_tool(() => {
    running = start_command(command)
    expect running.wait_for_exit(1s) is none

    write_file("p", pins_heading)
    expect start_command(command).wait_for_exit(1s) == 2

    running.type_text(ping_pong)
    running.close_input()
    expect running.wait_for_exit(1m) == 2
    expect read_file("p") == pins_heading and running.stderr() == holds_pins("p").stderr
  })
}

// As in `valgrind ... | tee out | pagecolor find - --save out`.
test "saving spares a file that's filled while the trace is read" with scenarios {
  with_tool(() => {
    if each(true, false) { write_file("out", "") }
    running = start_command("{each(commands)} - --save out")
    expect running.wait_for_exit(1s) is none

    write_file("out", ping_pong)
    running.type_text(ping_pong)
    running.close_input()
    expect running.wait_for_exit(1m) == 2
    expect read_file("out") == ping_pong
    expect running.stdout() == "" and running.stderr() == not_a_placement("out").stderr
  })
}

test "typing --save for --pins doesn't lose the pins" with scenarios {
  with_tool(() => {
    write_file("t", one_rivalry)
    expect run_command("pin t --cache 8K --budget 8 --save p").exit_code == 0
    saved = read_file("p")
    ran = run_command("{each("find", "replay --seed 1")} t --cache 8K --save p")
    expect read_file("p") == saved
    expect ran == holds_pins("p")
  })
}

test "pin replaces saved pins, and can add to the new ones" with scenarios {
  again = """
    Trace: 12 accesses to 8 pages
    Machine: 2 colors, 1,048,576 frames
    Pinned: 2 of 8 pages
    Cold misses, which no placement avoids: 8

    Over the budget of 8 with the given pins: 0 of 1,000 placements
    Pages to pin: 2 of 8, 0 of them new
    Most misses with those pins: 8
    Over the budget with fresh seeds: 0 of 1,000 placements

    """
  with_tool(() => {
    write_file("t", one_rivalry)
    write_file("p", "{pins_heading}# page  frame\n0x9000      5  # color 1\n")
    expect run_command("pin t --cache 8K --budget 8 --save p").exit_code == 0
    expect run_command("pin t --cache 8K --budget 8 --pins p --save q")
      == CommandResult { stdout: again }
    expect read_file("q") == read_file("p")
  })
}

table Saver   | line: Str                                      | saves_pins: Bool {
  find        | "find t --placements 3"                        | false
  find_piped  | "find - --placements 3"                        | false
  replay      | "replay t --seed 1"                            | false
  replay_pins | "replay t --seed 1 --pins given"               | false
  pin         | "pin t --placements 9 --budget 8"              | true
  pin_nothing | "pin t --placements 9 --budget 12"             | true
  pin_more    | "pin - --placements 9 --budget 8 --pins given" | true
}

// It goes by which command saved each file, and knows nothing of how they're told apart.
test "only pin replaces what pin saved, in any series of saves" (saves: List<(Saver, Bool)>)
    with scenarios {
  with_tool(() => {
    write_file("t", one_rivalry)
    write_file("given", "3000 1\n")
    var with_pins = Set<Text>()
    for (saver, is_first) in saves.first_items(6) {
      name = if is_first { "first" } else { "second" }
      before = read_file(name)
      ran = run_command("{saver.line} --cache 8K --save {name}", input: one_rivalry)
      if with_pins.has(name) and not saver.saves_pins {
        expect read_file(name) == before and ran == holds_pins(name)
      } else {
        write_file("new", "")
        expect ran == run_command("{saver.line} --cache 8K --save new", input: one_rivalry)
        expect ran.exit_code == 0 and read_file(name) == read_file("new")
        if saver.saves_pins { _ = with_pins.add(name) }
      }
    }
  })
}
