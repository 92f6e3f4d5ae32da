// How the commands read frame lists, placements and pin files.
import server/scenarios { CommandResult, read_file, run_command, write_file }
import ../main { after, commands, count_after, pins_heading, refusal, with_tool, write_workload }
import ../model { Workload }

test "pages only land in the listed frames" with scenarios {
  with_tool(() => {
    write_file("even", "0\n2\n0x10\n2\n")
    write_file("both", "8-9\n")
    for seed in 1..=5 {
      even = run_command("replay trace --seed {seed} --cache 8K --frame-list even").stdout
      expect even.contains("2 colors, 3 frames\n") and even.ends_with("Misses: 6\n")
      both = run_command("replay trace --seed {seed} --cache 8K --frame-list both").stdout
      expect both.ends_with("Misses: 2\n")
    }
  })
}

test "a frame list may have a byte order mark, CR LF, comments and repeats" with scenarios {
  expected = """
    Trace: 4 accesses to 2 pages
    Machine: 2 colors, 3 frames
    Cold misses, which no placement avoids: 2

    Misses: 4

    """
  with_tool(() => {
    write_file("t", "1000\n2000\n1000\n2000\n")
    write_file("f", "\u{feff}# even frames only\r\n0x10\r\n2 - 2\r\n\r\n16-0x10  # again\r\n0")
    expect run_command("replay t --cache 8K --seed 3 --frame-list f")
      == CommandResult { stdout: expected }
  })
}

test "how a list of frames is written never changes an answer" (workload: Workload, cuts: u8)
    with scenarios {
  // It splits 0-8 after any of its frames, and lists the parts from the highest.
  ends = [0, 1, 2, 3, 4, 5, 6, 7, 8].filter(frame => frame == 8 or (cuts >> frame) & 1 == 1)
  parts = List.filled_by(ends.size, at => "{(ends.get(at - 1) else -1) + 1}-{ends[at]}\n")
  with_tool(() => {
    machine = write_workload(workload)
    write_file("list", parts.reversed().join("") + parts[0])
    write_file("pins", "0 3\n800 5\n")
    found = run_command("find trace {machine} --placements 7").stdout
    budget = (count_after("coloring:", found) + count_after("worst", found)) / 2
    for command in [
      "find --placements 7",
      "replay --seed 1",
      "pin --placements 7 --budget {budget}",
    ] {
      for pinning in ["", "--pins pins"] {
        line = "{command} trace {pinning} {machine}"
        expect run_command(line.replace("--frames 9", "--frame-list list")) == run_command(line)
      }
    }
  })
}

test "a list's lines can cross the ends of what's read at once" with scenarios {
  singles = List.filled_by(2000, frame => "{2 * frame}\r\n").join("")
  long_lines = "\u{feff}{singles}{" ".repeat(100_000)}1\n3"
  command = "replay trace --seed 1 --frame-list list"
  with_tool(() => {
    write_file("list", long_lines)
    expect run_command(command).stdout.contains(" 2,002 frames\n")
    write_file("list", "{long_lines}-2")
    expect run_command(command)
      == refusal(1, "\"list\": line 2002: the run's last frame is below its first")
  })
}

test "a bad frame list is refused" with scenarios {
  with_tool(() => {
    write_file("list", "")
    expect run_command("replay trace --seed 1 --frame-list list")
      == refusal(1, "\"list\": the list has no frames")
    write_file("list", "1\n9-2\n")
    expect run_command("replay trace --seed 1 --frame-list list")
      == refusal(1, "\"list\": line 2: the run's last frame is below its first")
    expect run_command("replay trace --seed 1 --frame-list list --frames 9").exit_code == 2
  })
}

table BadPlacement | text: Str        | message: Str {
  outside_trace    | "1000 1\n3000 2" | "line 2: no page of the trace starts at that address"
  inside_page      | "1001 1"         | "line 1: no page of the trace starts at that address"
  page_twice       | "1000 1\n1000 2" | "line 2: that page already has a frame"
  frame_twice      | "1000 1\n2000 1" | "line 2: that frame already has a page"
  unavailable      | "1000 1\n2000 8" | "line 2: that frame isn't available"
  incomplete       | "1000 1"         | "page 0x2000 has no frame"
  one_whole_line   | "1000 1\n"       | "page 0x2000 has no frame"
}

test "a placement that doesn't fit is refused" with scenarios {
  bad = each(BadPlacement.all)
  with_tool(() => {
    write_file("bad", bad.text)
    expect run_command("replay trace --frames 8 --placement bad")
      == refusal(1, "\"bad\": {bad.message}")
  })
}

table BadPins  | text: Str          | message: Str {
  no_frame     | "# mine\n1000"     | "line 2: expected a page's address and a frame"
  inside_page  | "1800 1"           | "line 1: that address isn't the start of a page"
  inside_other | "9001 1"           | "line 1: that address isn't the start of a page"
  page_twice   | "1000 1\n0x1000 1" | "line 2: that page already has a frame"
  other_twice  | "9000 1\n9000 2"   | "line 2: that page already has a frame"
  frame_twice  | "9000 1\n2000 1"   | "line 2: that frame already has a page"
  unavailable  | "1000 1\n9000 8"   | "line 2: that frame isn't available"
}

test "a bad pin file is refused" with scenarios {
  bad = each(BadPins.all)
  with_tool(() => {
    write_file("bad", bad.text)
    expect run_command("{each(commands)} trace --frames 8 --pins bad")
      == refusal(1, "\"bad\": {bad.message}")
  })
}

const cut_saved_file = "the file was cut short, since its last line has no line feed after it"

test "a saved file that was cut isn't read as other frames" with scenarios {
  with_tool(() => {
    write_file("t", "1000\n2000\n3000\n1000\n2000\n3000\n")
    write_file("short", "{pins_heading}# page   frame\n0x1000  737066  # color 0\n0x2000  54")
    expect run_command("{each(commands)} t --cache 8K --pins short")
      == refusal(1, "\"short\": line 4: {cut_saved_file}")

    write_file(
      "placed",
      "# page   frame\n0x1000  737066  # color 0\n0x2000  545717  # color 1\n0x3000  601993  # col",
    )
    expect run_command("replay t --cache 8K --placement placed")
      == refusal(1, "\"placed\": line 4: {cut_saved_file}")
  })
}

// The runs save what they read, so a frame that was misread would show.
test "wherever a saved file stops after its first line, it's refused or read as its whole lines"
    with scenarios {
  (saver, reader) = each(
    ("pin --budget 2 --placements 9", "replay --seed 1 --pins"),
    ("replay --seed 1", "replay --seed 1 --pins"),
    ("replay --seed 1", "replay --placement"),
  )
  with_tool(() => {
    expect run_command("{saver} trace --cache 8K --save saved").exit_code == 0
    saved = read_file("saved") else panic("it was saved")
    for size in saved.find_or_end('\n')..=saved.size {
      write_file("copy", saved[..size])
      write_file("out", "")
      ran = run_command("{reader} copy trace --cache 8K --save out")
      rows = saved[..size].lines().filter(line => not line.starts_with("#"))
      if saved[size - 1] != '\n' {
        expect ran == refusal(1, "\"copy\": line {saved[..size].lines().size}: {cut_saved_file}")
      } else if reader.ends_with("--placement") and rows.size < 2 {
        expect ran.exit_code == 1 and ran.stderr.ends_with("has no frame\n")
      } else {
        used = read_file("out") else panic("it was saved")
        expect ran.exit_code == 0 and rows.all(row => used.lines().has(row))
      }
    }
  })
}

test "a cut is found under any spelling of a saved first line, and after other mistakes"
    with scenarios {
  heading =
    each("# page frame", "\u{feff} #\tpage  frame \r", "\u{feff}# pins  saved by pagecolor\r")
  reader = each("--seed 1 --pins", "--placement")
  with_tool(() => {
    cases: List<(Text, Text)> = [
      ("", "line 1: {cut_saved_file}"),
      ("\n1000 1\n2000 2\r", "line 3: {cut_saved_file}"),
      ("\n1000 1\n2000 2\n ", "line 4: {cut_saved_file}"),
      ("\n1000 1\n2000 1", "line 3: {cut_saved_file}"),
      ("\n1000 1\n1000 2\n2000 3", "line 3: that page already has a frame"),
      ("\n1000\n2000 3", "line 2: expected a page's address and a frame"),
    ]
    for (rest, message) in cases {
      write_file("p", "{heading}{rest}")
      expect run_command("replay trace {reader} p") == refusal(1, "\"p\": {message}")
    }
  })
}

test "a file with no saved first line needs no line feed at its end" with scenarios {
  start = each("", "\u{feff}", "# by hand\n", "\n# page frame\n", "# by hand\r\n{pins_heading}")
  expected = """
    Trace: 6 accesses to 3 pages
    Machine: 2 colors, 1,048,576 frames
    Pinned: 3 of 3 pages
    Cold misses, which no placement avoids: 3

    Misses: 5

    """
  with_tool(() => {
    write_file("t", "1000\n2000\n3000\n1000\n2000\n3000\n")
    write_file("mine", "{start}1000 0\r\n2000 1\n3000 2")
    expect run_command("replay t --cache 8K --seed 1 --pins mine")
      == CommandResult { stdout: expected }
    expect run_command("replay t --cache 8K --placement mine").stdout.ends_with("\nMisses: 5\n")
  })
}
