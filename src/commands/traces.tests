// Which traces the commands answer, and which they refuse.
import server/scenarios { CommandResult, read_file, run_command, write_file }
import ../main { after, commands, refusal, with_tool }

test "a warning in Lackey's log doesn't stop the run" with scenarios {
  log = """
    ==5834== Lackey, an example Valgrind tool
    I  0494a827,2
    --5834-- WARNING: unhandled amd64-linux syscall: 999
    --5834-- You may be able to write your own handler.
    I  0494a829,6

    """
  with_tool(() => {
    replayed = run_command("replay - --seed 1", input: log)
    expect replayed.stderr == "" and replayed.stdout.starts_with("Trace: 2 accesses to 1 page\n")
  })
}

test "a bad trace is refused" with scenarios {
  with_tool(() => {
    expect run_command("replay - --seed 1", input: "10\n\nxyz\n")
      == refusal(1, "standard input: line 3: expected an address in hex, of at most 64 bits")
    expect run_command("replay - --seed 1", input: "# nothing\n")
      == refusal(1, "standard input: the trace has no accesses")
    expect run_command("replay trace --seed 1 --frames 1")
      == refusal(1, "\"trace\": line 2: the trace has more pages than there are frames")
  })
}

test "what the traced program printed is refused, but a bad pin file is reported first"
    with scenarios {
  log = "==7== Lackey\nI  00001000,4\n**7** helloI  00002000,4\n==7== Exit code: 0\n"
  with_tool(() => {
    expect_refused(log, "line 3: expected an address in hex, of at most 64 bits")
    write_file("p", "1000 0\n2800 1\n")
    expect run_command("pin log --budget 9 --pins p")
      == refusal(1, "\"p\": line 2: that address isn't the start of a page")
  })
}

const second_process =
  "this message is from a second process, so trace each one apart with --log-file=trace.%p"

// All the commands refuse it, from a file and from standard input, and save nothing.
fn expect_refused(log: Str, message: Str) {
  write_file("log", log)
  for command in commands {
    expect run_command("{command} log --save out") == refusal(1, "\"log\": {message}")
    expect run_command("{command} - --save out", input: log)
      == refusal(1, "standard input: {message}")
    expect read_file("out") is none
  }
}

test "a log of two processes is refused" with scenarios {
  forked = """
    ==5610== Lackey
     L 00001000,8
     L 00002000,8
    ==5611== Exit code: 0
     L 00001000,8
    ==5610== Exit code: 0

    """
  with_later_mistakes = """
    ==00:00:00:00.000 5610== Lackey
     L 00001000,8
    --00:00:00:01.250 5611-- WARNING
    nonsense
     L 0000
    """
  with_tool(() => {
    expect_refused(forked, "line 4: {second_process}")
    expect_refused(with_later_mistakes, "line 3: {second_process}")
  })
}

test "a log of one process is answered, whatever other numbers it has" with scenarios {
  log = """
    ==00:00:00:00.000 5610== Lackey
    ==00:00:00:00.001 5610== Parent PID: 5609
     L 00001000,8
    == phase 2 ==
     L 00002000,8 # ==7==
    --00:00:00:01.250 5610-- WARNING
     L 00001000,8
    ==5610== Exit code: 0
    """
  with_tool(() => expect_three_accesses(log))
}

fn expect_three_accesses(log: Str) {
  expected = """
    Trace: 3 accesses to 2 pages
    Machine: 1 color, 1,048,576 frames
    Cold misses, which no placement avoids: 2

    Misses: 3

    """
  expect run_command("replay - --cache 4K --seed 1", input: log)
    == CommandResult { stdout: expected }
}

const cut_log = "the log was cut short, since its last access has no line feed after it"

test "a log that was cut inside an access is refused" with scenarios {
  with_tool(() => expect_refused("==5610== Lackey\nI  04023125,4\nI  0402", "line 3: {cut_log}"))
}

test "a trace that names no process needs no line feed at its end" with scenarios {
  with_tool(() => expect_three_accesses("{each("", "== phase 2 ==\n")}1000\n2000\n1000"))
}
