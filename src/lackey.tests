import random
import ./syntax

const usual_line = "I  0401ab70,3\n"

fn any_line(edit rng: random.Rng) -> Text {
  prefix = ["I  ", " L ", " S ", " M "][rng.below(4)]
  address = if rng.chance(0.5) { rng.below(1 << 32).hex(8) } else { rng.below(1 << 37).hex(10) }
  "{prefix}{address},{rng.between(1, if rng.chance(0.5) { 9 } else { 64 })}\n"
}

// Returns whether the block was decoded. If so, it has to be what the plain parser makes of it.
fn decodes_plainly(lines: [u8], line_bits: Int) -> Bool {
  text = concat([lines, usual_line.repeat(11)])
  var block = Block.new()
  if not block.decode(text, line_bits) { return false }

  decoded = text[..block.byte_count].split('\n').list()
  expect decoded.size == block.line_count + 1 and decoded[block.line_count].is_empty()
  for at, line in decoded[..block.line_count] {
    access = syntax.parse_access(line) else panic("a decoded line is an access")
    expect u64(block.firsts[margin + at]) == access.first >> line_bits
    expect u64(block.lasts[margin + at]) == access.last >> line_bits
    expect block.lasts[margin + at] - block.firsts[margin + at] <= 1
    expect block.lasts[margin + at] != u32.max_value()
  }

  true
}

test "Lackey's usual lines are decoded" (seed: u32) {
  var rng = random.new(seed)
  lines = List.filled_by(rng.below(700), _ => any_line(edit rng)).join("")
  expect decodes_plainly(lines, rng.between(6, 8))
}

test "a damaged line is declined, or decoded as the plain parser reads it" (seed: u32) {
  var rng = random.new(seed)
  for _ in 0..20 {
    var text = List.filled_by(3, _ => any_line(edit rng)).join("").into_bytes()
    for _ in 0..rng.between(1, 2) {
      at = rng.below(text.size)
      byte = "0019afg, \n\r#LI".bytes[rng.below(14)]
      match rng.below(3) {
        0 => text[at] = byte
        1 => text.insert(at, byte)
        else => _ = text.remove(at)
      }
    }

    _ = decodes_plainly(text, rng.between(0, 9))
  }
}

test "no byte of a line goes unchecked" {
  set_time_limit(120s)
  line = each("I  0401ab70,3\n", " L 0401ab70,16\n", " S 1ffeffff68,8\n", " M 1ffeffff60,16\n")
  for at in 0..line.size {
    for byte in 0..256 {
      var text = copy line.bytes
      text[at] = u8(byte)
      _ = decodes_plainly(text, 6)
    }
  }
}

test "what the lanes can't hold is declined" {
  odd = each(
    " S 1ffeffff68,160\n",
    " S 0401ab70,0\n",
    " S 0401ab7f,66\n",
    " S 4000000000,1\n",
    " S 3fffffffc0,1\n",
  )
  expect not decodes_plainly(odd, 6)
}
