part of pieces

spec fn widened(lines: [u32]) -> [u64] { lines.map(line => u64(line)) }

spec fn entry_of(line: u64, mask: u8) -> Int { Int(line & u64(mask)) }

// The last cache line that had this entry of the filter.
spec fn latest_in(touched: [u64], mask: u8, entry: Int) -> u64 {
  last = touched.last() else return no_line
  if entry_of(last, mask) == entry {
    last
  } else {
    latest_in(touched[..touched.size - 1], mask, entry)
  }
}

spec fn is_stopped(touched: [u64], line: u64, mask: u8) -> Bool {
  line != no_line and latest_in(touched, mask, entry_of(line, mask)) == line
}

// The cache lines that get through the filter.
spec fn thinned(touched: [u64], mask: u8) -> [u64] {
  last = touched.last() else return []
  earlier = touched[..touched.size - 1]
  if is_stopped(earlier, last, mask) {
    thinned(earlier, mask)
  } else {
    thinned(earlier, mask) + [last]
  }
}

spec fn are_latest(latest: [u64; filter_size], touched: [u64], mask: u8) -> Bool {
  every entry, line in latest { line == latest_in(touched, mask, entry) }
}

proof fn one_more_line(touched: [u64], line: u64, mask: u8) {
  claim thinned(touched + [line], mask)
    == thinned(touched, mask) + if is_stopped(touched, line, mask) { [] } else { [line] }
  claim every entry in 0..filter_size {
    latest_in(touched + [line], mask, entry)
      == if entry == entry_of(line, mask) { line } else { latest_in(touched, mask, entry) }
  }
}

// The first `count` lines are those that have got through since the `earlier` ones.
spec fn is_sifted(
  latest: [u64; filter_size],
  lines: [u32],
  count: Int,
  earlier: [u64],
  seen: [u64],
  mask: u8,
) -> Bool {
  0 <= count <= lines.size
    and are_latest(latest, seen, mask)
    and thinned(seen, mask) == thinned(earlier, mask) + widened(lines[..count])
}

spec fn is_news(block: Block, mask: u8, access: Int) -> Bool {
  at = lackey.margin + access
  0 <= access < block.line_count
    and (not is_repeat(block, at, mask) or block.firsts[at] != block.lasts[at])
}

// The bits are for the accesses from `done` to `end` that may touch a new line.
spec fn are_left(left: u64, block: Block, mask: u8, start: Int, done: Int, end: Int) -> Bool {
  0 <= start <= done <= end <= min(start + 64, block.line_count) and every k in 0..64 {
    has_bit(left, k) == (done <= start + k < end and is_news(block, mask, start + k))
  }
}

proof fn pass_first(
  block: Block,
  mask: u8,
  access: Int,
  latest: [u64; filter_size],
  lines: [u32],
  count: Int,
  earlier: [u64],
) {
  spec at = lackey.margin + access

  require block.is_in_range(), 0 <= access < block.line_count, is_repeat(block, at, mask)
  require is_sifted(latest, lines, count, earlier, earlier + block.touched(access), mask)

  claim is_sifted(
    latest,
    lines,
    count,
    earlier,
    earlier + block.touched(access) + [u64(block.firsts[at])],
    mask,
  )

  line = u64(block.firsts[at])
  ends_with_last(block, mask, access - 1, earlier)
  if access >= 2 { ends_with_last(block, mask, access - 2, earlier) }
  prove is_stopped(earlier + block.touched(access), line, mask)
}

proof fn ends_with_last(block: Block, mask: u8, access: Int, earlier: [u64]) {
  require 0 <= access < block.line_count

  spec (first, last) =
    (u64(block.firsts[lackey.margin + access]), u64(block.lasts[lackey.margin + access]))
  claim every entry in 0..filter_size {
    latest_in(earlier + block.touched(access + 1), mask, entry)
      == if entry == entry_of(last, mask) {
        last
      } else if entry == entry_of(first, mask) {
        first
      } else {
        latest_in(earlier + block.touched(access), mask, entry)
      }
  }
}

// The accesses before the next one that's left only repeat what their columns have.
proof fn pass_repeats(
  left: u64,
  next: Int,
  block: Block,
  mask: u8,
  start: Int,
  done: Int,
  end: Int,
  latest: [u64; filter_size],
  lines: [u32],
  count: Int,
  earlier: [u64],
) {
  require block.is_in_range(), are_left(left, block, mask, start, done, end)
  require done <= start + next <= end, every k in 0..next { not has_bit(left, k) }
  require is_sifted(latest, lines, count, earlier, earlier + block.touched(done), mask)
  claim is_sifted(latest, lines, count, earlier, earlier + block.touched(start + next), mask)

  if done < start + next {
    access = start + next - 1
    pass_repeats(left, next - 1, block, mask, start, done, end, latest, lines, count, earlier)
    pass_first(block, mask, access, latest, lines, count, earlier)
  }
}

spec fn are_codes(codes_by_bank: [List<u16>], keys: [u64]) -> Bool {
  every codes in codes_by_bank {
    every code in codes { code < keys.size }
  }
}

spec fn are_added(
  before: [List<u16>],
  after: [List<u16>],
  keys: [u64],
  banks: Banks,
  lines: [u64],
) -> Bool {
  after.size == before.size and every bank, codes in after {
    keys_for(codes, keys) == keys_for(before[bank], keys) + banks.keys_among(lines, bank)
  }
}

spec fn Scanner.keys_in(self, bank: Int) -> [u64] {
  bank_keys(@piece.segments, bank)
    + if 0 <= bank < @codes_by_bank.size { keys_for(@codes_by_bank[bank], @keys) } else { [] }
}

// It has recorded just what got through the filter.
spec fn Scanner.is_in_step(self) -> Bool {
  are_latest(@latest, @touched, @filter_mask()) and every bank in 0..@banks.count() {
    @keys_in(bank) == @banks.keys_among(thinned(@touched, @filter_mask()), bank)
  }
}

// It has recorded these cache lines, and nothing else that matters has changed.
spec fn Scanner.has_added(self, before: Scanner, lines: [u64]) -> Bool {
  @cache == before.cache
    and @latest == before.latest
    and @reading() == before.reading()
    and @piece.error == before.piece.error
    and @piece.process == before.piece.process
    and every bank in 0..@banks.count() {
      @keys_in(bank) == before.keys_in(bank) + @banks.keys_among(lines, bank)
    }
}

proof fn add_more(first: Scanner, second: Scanner, third: Scanner, lines: [u64], more: [u64]) {
  require second.has_added(first, lines), third.has_added(second, more)
  claim third.has_added(first, lines + more)
}

// A cache line's bank and column are its place in its page, and its key also has its page.
pub proof fn line_is_split(cache: Cache, line: u64) {
  spec banks = Banks.of(cache)
  claim banks.bank_of(line) < banks.count()
    and banks.column_of(banks.key_of(line)) < 1 << banks.column_bits
  claim banks.page_of(banks.key_of(line)) == line >> (cache.page_bits - cache.line_bits)

  banks_fit(cache)
}

proof fn banks_fit(cache: Cache) {
  spec (banks, bits) = (Banks.of(cache), cache.page_bits - cache.line_bits)
  claim 0 <= bits <= 24 and banks.bank_bits + banks.column_bits == bits
  claim banks.mask == u64(cache.lines_per_page - 1) ^ ((u64(1) << banks.column_bits) - 1)
}

// Two cache lines are in one column just if they're at the same place in their pages.
pub proof fn column_is_place(cache: Cache, line: u64, other: u64) {
  spec (banks, low) = (Banks.of(cache), u64(cache.lines_per_page - 1))
  claim (banks.bank_of(line) == banks.bank_of(other)
      and banks.column_of(banks.key_of(line)) == banks.column_of(banks.key_of(other)))
    == (line & low == other & low)

  banks_fit(cache)
}

pub spec fn column_keys(touched: [u64], banks: Banks, bank: Int, column: Int) -> [u64] {
  banks.in_column(banks.keys_among(touched, bank), column)
}

pub spec fn is_in_column(line: u64, banks: Banks, bank: Int, column: Int) -> Bool {
  banks.bank_of(line) == bank and banks.column_of(banks.key_of(line)) == column
}

pub proof fn one_more_key(touched: [u64], line: u64, banks: Banks, bank: Int, column: Int) {
  claim column_keys(touched + [line], banks, bank, column)
    == column_keys(touched, banks, bank, column)
      + if is_in_column(line, banks, bank, column) { [banks.key_of(line)] } else { [] }
}

proof fn column_has_one_entry(cache: Cache, line: u64, other: u64) {
  spec (banks, mask) = (Banks.of(cache), u8.wrap(cache.lines_per_page - 1))

  require is_in_column(other, banks, banks.bank_of(line), banks.column_of(banks.key_of(line)))

  claim entry_of(line, mask) == entry_of(other, mask)

  column_is_place(cache, line, other)
}

proof fn stopped_is_last(touched: [u64], line: u64, cache: Cache) {
  spec banks = Banks.of(cache)
  spec (bank, column) = (banks.bank_of(line), banks.column_of(banks.key_of(line)))

  require is_stopped(touched, line, u8.wrap(cache.lines_per_page - 1))

  claim column_keys(touched, banks, bank, column).last() == banks.key_of(line)

  (earlier, last) = (touched[..touched.size - 1], touched[touched.size - 1])
  prove touched == earlier + [last]
  one_more_key(earlier, last, banks, bank, column)
  if last != line {
    stopped_is_last(earlier, line, cache)
    if is_in_column(last, banks, bank, column) { column_has_one_entry(cache, line, last) }
  }
}

proof fn filter_only_drops_repeats(touched: [u64], cache: Cache, bank: Int, column: Int) {
  spec (banks, mask) = (Banks.of(cache), u8.wrap(cache.lines_per_page - 1))
  claim squeezed(column_keys(thinned(touched, mask), banks, bank, column))
    == squeezed(column_keys(touched, banks, bank, column))

  if touched.last() is some(last) {
    earlier = touched[..touched.size - 1]
    prove touched == earlier + [last]
    filter_only_drops_repeats(earlier, cache, bank, column)
    one_more_key(earlier, last, banks, bank, column)
    one_more_key(thinned(earlier, mask), last, banks, bank, column)
    if is_stopped(earlier, last, mask) { stopped_is_last(earlier, last, cache) }
  }
}

proof fn thinned_is_recorded(scanner: Scanner) {
  require scanner.is_in_step(), every codes in scanner.codes_by_bank { codes.is_empty() }
  claim are_recorded(scanner.piece.segments, scanner.touched, scanner.cache)

  banks = scanner.banks
  prove every bank in 0..banks.count() {
    every column in 0..1 << banks.column_bits {
      squeezed(banks.in_column(bank_keys(scanner.piece.segments, bank), column))
        == squeezed(column_keys(scanner.touched, banks, bank, column))
    }
  } by {
    filter_only_drops_repeats(scanner.touched, scanner.cache, bank, column)
  }
}
