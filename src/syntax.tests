test "an address alone touches one byte" {
  expect parse_access(each("1f", "0x1f", "0X1F", " 001f\t", "R 1f", "1f # a comment"))
    == Access { first: 0x1f, last: 0x1f }
}

test "it reads Lackey's lines" {
  expect parse_access("I  0401ab70,3") == Access { first: 0x401ab70, last: 0x401ab72 }
  expect parse_access(" S 1ffeffff68,8") == Access { first: 0x1ffeffff68, last: 0x1ffeffff6f }
  expect parse_access("==12== Lackey, an example Valgrind tool") is none
}

expect parse_access(each("", "  ", "# a comment")) is none

// With --time-stamp=yes, the time comes before the process's id.
test "none of Valgrind's own messages is an access" (process: u32, message: Text) {
  mark = each("==", "--")
  time = each("", "00:01:02:03.456 ")
  expect parse_access("{mark}{time}{process}{mark} {message}") is none
  expect parse_access("{mark}{time}{process}{mark}") is none
}

test "a message names its process as it's written" (process: u64, message: Text) {
  mark = each("==", "--")
  time = each("", "00:01:02:03.456 ")
  id = "{each("", "00", "9".repeat(20))}{process}"
  expect process_of("{each("", " ")}{mark}{time}{id}{mark}{message}") == id.bytes
}

test "any other line names none" {
  expect process_of(each("", "7", "# ==7==", "1000 # ==7==", "**7**", "== phase 2 ==")) is none
  expect process_of(each("==", "====", "==7", "==7=", "==7--", "===7===", "==a== ==7==")) is none

  mark = each("==", "--")
  tag = each(" 7", "7 ", "1.5", "0:7", "1 7", ": 7", "0:1. 7", "0:1.2 ", "0:1.2  7", "0:1.2 6 7")
  expect process_of("{mark}{tag}{mark}") is none
}

test "a line that only resembles one of them is refused" {
  expect parse_access(
    each("--", "----", "-- --", "--1000", "--1000-", "-1000--", "--1000,8--", "-- L 1000 --")
  ) fails :bad_address
}

// It needn't end its line, so to skip it could lose an access.
test "so is what the traced program prints through Valgrind" {
  expect parse_access("**7553** no newlineI  00109228,3") fails :bad_address
}

test "an access may end at the last address, but not after it" {
  expect parse_access("fffffffffffffffe,2")?.last == u64.max_value()
  expect parse_access("fffffffffffffffe,3") fails :past_the_end
}

test "anything else is refused" {
  expect parse_access(
    each("0x", "R", "X 10", "10 20", "-1", "10000000000000000", ",4")
  ) fails :bad_address
  expect parse_access(each("10,", "10,0", "10,-1", "10,4,4")) fails :bad_size
}

test "any address reads back" (address: u64) {
  expect parse_access("W 0x{address.hex(1)},1") == Access { first: address, last: address }
}

test "a frame list has single frames and runs, in decimal or hex" {
  expect parse_run("10") == Run { first: 10, last: 10 }
  expect parse_run(each("16-31", "0x10 - 0x1f # a comment")) == Run { first: 16, last: 31 }
  expect parse_run("# a comment") is none
  expect parse_run(each("1f", "-3", "3-", "1 2", "1-2-3", "0x100000000000000")) fails :bad_frame
  expect parse_run("5-4") fails :backward_run
}

test "a placement has a page and a frame on each line" {
  expect parse_mapping("0x1000\t10  # color 2") == Mapping { address: 0x1000, frame: 10 }
  expect parse_mapping(" ") is none
  expect parse_mapping(each("1000", "1000 1 2")) fails :bad_mapping
}
