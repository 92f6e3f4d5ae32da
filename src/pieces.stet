// Reads one piece of a trace's text. Pieces know nothing of each other, so each core can read one.
//
// Wherever two pages land, their lines only compete if they're at the same place in their pages. So
// a trace falls apart into a *column* for each such place, in which a page stands for one line. An
// access that follows another to the same page in its column always hits, and can be dropped.
part proofs/pieces

import masks
import ./cache { Cache }
import ./lackey { Block }
import ./columns { squeezed }
import ./readings { Reading }
import ./syntax { Access, LineError }

const max_bank_bits = 6
const max_keys = 1 << 16
const memo_bits = 13
const filter_size = 256

// A page can have millions of columns, so neighboring ones are kept together, in up to 64 *banks*.
// A cache line is known by its bank and its *key*, which has its page and its column in that bank.
pub type Banks {
  pub readonly bank_bits: Int where 0 <= it <= max_bank_bits,
  pub readonly column_bits: Int where 0 <= it <= 24,

  // The bits of a cache line's number that give its bank. The rest are its key.
  mask: u64 where it < 1 << 24,
}

pub fn Banks.of(cache: Cache) -> Banks {
  bits = cache.lines_per_page.trailing_zeros()
  (bank_bits, column_bits) = (min(bits, max_bank_bits), max(bits - max_bank_bits, 0))
  Banks { bank_bits, column_bits, mask: u64((1 << bits) - (1 << column_bits)) }
}

pub fn Banks.count(self) -> Size { 1 << @bank_bits }

pub fn Banks.page_of(self, key: u64) -> u64 { key >> (@column_bits + @bank_bits) }

pub fn Banks.column_of(self, key: u64) -> u32 { u32(key & ((u64(1) << @column_bits) - 1)) }

pub inline fn Banks.bank_of(self, line: u64) -> Size { Int((line & @mask) >> @column_bits) }

pub inline fn Banks.key_of(self, line: u64) -> u64 { line & ~@mask }

// The keys of those cache lines that are in a bank.
pub spec fn Banks.keys_among(self, lines: [u64], bank: Int) -> [u64] {
  lines.filter(line => @bank_of(line) == bank).map(line => @key_of(line))
}

pub spec fn Banks.in_column(self, keys: [u64], column: Int) -> [u64] {
  keys.filter(key => @column_of(key) == column)
}

// Each column has just the cache lines that were touched in it, in order, except that some which
// came twice in a row are only there once.
pub spec fn are_recorded(segments: [Segment], touched: [u64], cache: Cache) -> Bool {
  banks = Banks.of(cache)
  every bank in 0..banks.count() {
    every column in 0..1 << banks.column_bits {
      squeezed(banks.in_column(bank_keys(segments, bank), column))
        == squeezed(banks.in_column(banks.keys_among(touched, bank), column))
    }
  }
}

// A stretch of accesses with few enough keys that each access takes two bytes.
pub type Segment {
  pub readonly keys: List<u64>,
  codes: List<u16>,    // Each access's position in `keys`, for one bank after another.
  bounds: List<Size>,  // Where each bank starts in `codes`, and where the last one ends.
}
  claim every code in @codes { code < @keys.size }

pub fn Segment.codes_in(self, bank: Size) -> [u16] {
  claim @keys_in(bank) == keys_for(result, @keys)

  @codes[@bounds[bank]..@bounds[bank + 1]]
}

// The key of each of a bank's accesses.
pub spec fn Segment.keys_in(self, bank: Int) -> [u64] {
  (start, end) = (@bounds.get(bank) else 0, @bounds.get(bank + 1) else 0)
  if start <= end <= @codes.size { keys_for(@codes[start..end], @keys) } else { [] }
}

pub spec fn keys_for(codes: [u16], keys: [u64]) -> [u64] {
  codes.map(code => keys.get(code) else 0)
}

pub spec fn bank_keys(segments: [Segment], bank: Int) -> [u64] {
  segments.flat_map(segment => segment.keys_in(bank))
}

pub data Piece {
  line_count: Size = 0,
  access_count: Size = 0,
  first_lines: Map<u64, Size> = Map(),  // The line of text on which each page is first seen.
  segments: List<Segment> = [],
  error: LineError? = none,   // What's wrong with the last line that was counted.
  process: List<u8>? = none,  // The first that a message names, and the line that it's on.
  process_line: Size = 0,
  has_unended_access: Bool = false,  // Its last line is an access, with no line feed after it.
}

// It has all that the text says. The plain parser accepts every line, and they're one process's.
pub spec fn Piece.stands_for(self, reading: Reading, cache: Cache) -> Bool {
  reading.is_valid
    and @line_count == reading.line_count
    and @access_count == reading.access_count
    and are_recorded(@segments, reading.touched, cache)
    and are_all(reading.processes, @process)
    and @has_unended_access == reading.has_unended_access
}

pub spec fn are_all(ids: [List<u8>], process: List<u8>?) -> Bool {
  ids.first() == process and every id in ids { id == process }
}

pub type Scanner {
  pub readonly cache: Cache,
  banks: Banks,
  max_pages: Size,
  piece: Piece = Piece {},

  // The cache line that each column last had. If there are more columns than this has room for,
  // some share an entry, which only lets more accesses through.
  latest: [u64; filter_size] = [no_line; filter_size],

  // The rest is the unfinished segment. `memo` has guesses at keys' codes, which spare most
  // lookups.
  keys: List<u64> = [],
  codes_by_key: Map<u64, u16> = Map(),
  memo: [u16; 1 << memo_bits] = [0; 1 << memo_bits],
  codes_by_bank: List<List<u16>>,
  touched: ProofOnly<List<u64>> = proof_only([]),
  processes: ProofOnly<List<List<u8>>> = proof_only([]),
}
  claim @banks == Banks.of(@cache) and @codes_by_bank.size == @banks.count()
  claim every key, code in @codes_by_key { @keys.get(code) == key }
  claim are_codes(@codes_by_bank, @keys)

// It has read this much, and found nothing wrong.
pub spec fn Scanner.has_read(self, reading: Reading) -> Bool {
  @is_in_step()
    and are_all(@processes, @piece.process)
    and @reading() == reading
    and not @has_failed()
}

pub spec fn Scanner.reading(self) -> Reading {
  Reading {
    line_count: @piece.line_count,
    access_count: @piece.access_count,
    touched: @touched,
    processes: @processes,
    has_unended_access: @piece.has_unended_access,
  }
}

const no_line = u64.max_value()

pub fn Scanner.new(cache: Cache, max_pages: Size) -> Scanner {
  claim result.cache == cache and result.has_read(Reading {})

  banks = Banks.of(cache)
  Scanner { cache, banks, max_pages, codes_by_bank: List.filled(banks.count(), List<u16>()) }
}

pub fn Scanner.has_failed(self) -> Bool { @piece.error is not none }

// Reads whole lines, up to the first that's wrong. Only the trace's last line may lack its ending.
pub fn Scanner.add_text(edit self, text: [u8]) {
  require not @has_failed()
  proved require @has_read(@reading())
  claim @cache == old @cache
  spec whole = (old self).reading().then(readings.of_text(text, (old @cache).line_bits))
  claim @has_failed() or @has_read(whole)

  // Only a mistake, a second process or a page too many can stop it.
  claim if whole.is_valid and not whole.names_two_processes() {
    @piece.error is none | some(:too_many_pages)
  }

  @add_lines(text) catch e { @piece.error = e }
}

fn Scanner.add_lines(edit self, text: [u8]) {
  spec bits = (old @cache).line_bits
  proved require @has_read(@reading())
  claim @cache == old @cache
  spec whole = (old self).reading().then(readings.of_text(text, bits))
  claim if succeeds { @has_read(whole) }
  claim if whole.is_valid and not whole.names_two_processes() { succeeds or fails :too_many_pages }

  var at = 0
  while at < text.size {
    invariant @cache == old @cache and at >= 0 and readings.is_cut(text, min(at, text.size))
    invariant @has_read(
      (old self).reading().then(readings.of_text(text[..min(at, text.size)], bits))
    )

    spec start = at
    at += @add_blocks(text[at..])
    proof readings.read_on(text, start, at, bits)
    end = min(at + lackey.block_bytes, text.size)
    while at < end {
      invariant @cache == old @cache and at >= 0 and readings.is_cut(text, min(at, text.size))
      invariant @has_read(
        (old self).reading().then(readings.of_text(text[..min(at, text.size)], bits))
      )

      line = text[at..at + text[at..].find_or_end('\n')]
      proof readings.read_line(text, at, bits)
      proof readings.split(text, min(at + line.size + 1, text.size), bits)
      proof unfold readings.of_line(line, bits)
      @piece.line_count += 1
      if syntax.parse_access(line) is some(access) {
        if at + line.size == text.size { @piece.has_unended_access = true }
        @add(access)
      } else if syntax.process_of(line) is some(id) {
        @add_process(id)
      }

      at += line.size + 1
    }
  }
}

fn Scanner.add_process(edit self, id: [u8]) {
  spec whole = (old self).reading().then(Reading { processes: [id] })
  proved require @has_read(@reading())
  claim @cache == old @cache
  claim if succeeds { @has_read(whole) } else { whole.names_two_processes() }

  @processes = proof_only(@processes + [id])
  if @piece.process is none {
    (@piece.process, @piece.process_line) = (id, @piece.line_count)
  }

  if @piece.process != id { fail LineError.second_process }
}

// Reads blocks for as long as they have only Lackey's usual lines, and returns their size.
simd fn Scanner.add_blocks(edit self, text: [u8]) -> Size {
  spec bits = (old @cache).line_bits
  proved require @has_read(@reading())
  claim @cache == old @cache and (succeeds or fails :too_many_pages)
  claim if succeeds {
    readings.is_cut(text, result)
      and @has_read((old self).reading().then(readings.of_text(text[..result], bits)))
  }

  var block = Block.new(), lines = [u32(0); 2 * lackey.max_lines], at = 0
  while block.decode(text[at..], @cache.line_bits) {
    invariant @has_read((old self).reading().then(readings.of_text(text[..at], bits)))

    proof readings.read_on(text, at, at + block.byte_count, bits)
    @add_block(block, edit lines)
    at += block.byte_count
    if @piece.first_lines.size > @max_pages { fail LineError.too_many_pages }
  }

  at
}

inline fn Scanner.add_block(edit self, block: Block, edit lines: [u32; 2 * lackey.max_lines]) {
  proved require @has_read(@reading()), block.is_in_range()
  claim @cache == old @cache
    and @has_read((old self).reading().then(block.reading(block.line_count)))

  known_pages = @piece.first_lines.size
  var done = 0, count = sift(block, @filter_mask(), edit @latest, edit lines, @touched)
  spec sifted = self
  loop {
    invariant 0 <= done <= count and @has_added(sifted, widened(lines[..done]))

    spec (before, start) = (self, done)
    done += record_known(lines[done..count], @banks, @memo, @keys, edit @codes_by_bank)
    prove widened(lines[..done])
      == widened(lines[..start]) + widened(lines[start..count][..done - start])
    proof add_more(
      sifted,
      before,
      self,
      widened(lines[..start]),
      widened(lines[start..count][..done - start]),
    )
    if done == count { break }
    spec known = self
    @record(u64(lines[done]))
    prove widened(lines[..done + 1]) == widened(lines[..done]) + [u64(lines[done])]
    proof add_more(sifted, known, self, widened(lines[..done]), [u64(lines[done])])
    done += 1
  }

  @touched = proof_only(@touched + block.touched(block.line_count))
  if @piece.first_lines.size > known_pages { @find_first_lines(block, known_pages) }
  @piece.line_count += block.line_count
  @piece.access_count += block.line_count
}

// Corrects the first lines of the pages that this block has added, which are in the order they
// came.
fn Scanner.find_first_lines(edit self, block: Block, known_pages: Size) {
  claim identical(self, Scanner {
    ..old self,
    piece: Piece { ..old @piece, first_lines: @piece.first_lines },
  })

  var at = lackey.margin
  for position in known_pages..@piece.first_lines.size {
    page = @piece.first_lines.key_at(position)
    while @banks.page_of(block.firsts[at]) != page and @banks.page_of(block.lasts[at]) != page {
      at += 1
    }

    @piece.first_lines.value_at(position) = @piece.line_count + at - lackey.margin + 1
  }
}

// Lists the block's cache lines that get through the filter, and returns how many there are.
inline fn sift(
  block: Block,
  mask: u8,
  edit latest: [u64; filter_size],
  edit lines: [u32; 2 * lackey.max_lines],
  earlier: ProofOnly<List<u64>>,
) -> Size {
  proved require block.is_in_range(), are_latest(latest, earlier, mask)
  claim is_sifted(latest, lines, result, earlier, earlier + block.touched(block.line_count), mask)

  var count = 0, start = 0
  while start < block.line_count {
    invariant start >= 0
    invariant is_sifted(
      latest,
      lines,
      count,
      earlier,
      earlier + block.touched(min(start, block.line_count)),
      mask,
    )

    firsts = block.firsts[lackey.margin + start..lackey.margin + start + 64]
    lasts = block.lasts[lackey.margin + start..lackey.margin + start + 64]
    (new_firsts, crossers) = find_changes(block, start, mask)
    var left = (new_firsts | crossers) & (u64.max_value() >> max(start + 64 - block.line_count, 0))
    spec var done = start
    spec end = min(start + 64, block.line_count)

    // An access that crosses into a second line nearly always repeats its first.
    while left & new_firsts & crossers != 0 {
      invariant are_left(left, block, mask, start, done, end)
      invariant is_sifted(latest, lines, count, earlier, earlier + block.touched(done), mask)

      at = masks.first_set_bit(left)
      proof pass_repeats(left, at, block, mask, start, done, end, latest, lines, count, earlier)
      spec var seen = earlier + block.touched(start + at)
      if ((new_firsts & crossers) >> at) & 1 == 1 {
        pass(firsts[at], mask, edit latest, edit lines, edit count, earlier, proof_only(seen))
        spec seen = seen + [u64(firsts[at])]
      } else {
        proof if firsts[at] != lasts[at] {
          pass_first(block, mask, start + at, latest, lines, count, earlier)
        }

        spec seen = if firsts[at] != lasts[at] { seen + [u64(firsts[at])] } else { seen }
      }

      prove earlier + block.touched(start + at + 1) == seen + [u64(lasts[at])]
      pass(lasts[at], mask, edit latest, edit lines, edit count, earlier, proof_only(seen))
      left = masks.clear_first_set_bit(left)
      spec done = start + at + 1
    }

    while left != 0 {
      invariant are_left(left, block, mask, start, done, end) and left & new_firsts & crossers == 0
      invariant is_sifted(latest, lines, count, earlier, earlier + block.touched(done), mask)

      at = masks.first_set_bit(left)
      proof pass_repeats(left, at, block, mask, start, done, end, latest, lines, count, earlier)
      prove not (has_bit(new_firsts, at) and has_bit(crossers, at))
      proof if firsts[at] != lasts[at] {
        pass_first(block, mask, start + at, latest, lines, count, earlier)
      }

      spec plain = earlier + block.touched(start + at)
      spec seen = if firsts[at] != lasts[at] { plain + [u64(firsts[at])] } else { plain }
      prove earlier + block.touched(start + at + 1) == seen + [u64(lasts[at])]
      pass(lasts[at], mask, edit latest, edit lines, edit count, earlier, proof_only(seen))
      left = masks.clear_first_set_bit(left)
      spec done = start + at + 1
    }

    proof pass_repeats(
      left,
      end - start,
      block,
      mask,
      start,
      done,
      end,
      latest,
      lines,
      count,
      earlier,
    )
    start += 64
  }

  count
}

// For 64 accesses, returns which may start in a new line, and which cross into a second.
inline fn find_changes(block: Block, start: Size, mask: u8) -> (u64, u64) {
  spec first = lackey.margin + start
  proved require first + 64 <= block.firsts.size
  claim every k in 0..64 {
    has_bit(result.0, k) == not is_repeat(block, first + k, mask)
  }

  claim every k in 0..64 {
    has_bit(result.1, k) == (block.firsts[first + k] != block.lasts[first + k])
  }

  firsts = block.firsts[lackey.margin + start..lackey.margin + start + 64]
  lasts = block.lasts[lackey.margin + start..lackey.margin + start + 64]
  var new_firsts = u64(0), crossers = u64(0)
  for quarter in 0..4 {
    invariant every k in 0..64 {
      has_bit(new_firsts, k) == (k < 16 * quarter and not is_repeat(block, first + k, mask))
    }

    invariant every k in 0..64 {
      has_bit(crossers, k) == (k < 16 * quarter and firsts[k] != lasts[k])
    }

    part = 16 * quarter
    at = lackey.margin + start + part
    new_firsts |= u64(masks.bitmask_x16(k => not is_repeat(block, at + k, mask))) << part
    crossers |= u64(masks.bitmask_x16(k => firsts[part + k] != lasts[part + k])) << part
  }

  (new_firsts, crossers)
}

// Adds a cache line to the first `count` of `lines`, unless it's the latest in its column.
inline fn pass(
  line: u32,
  mask: u8,
  edit latest: [u64; filter_size],
  edit lines: [u32],
  edit count: Int,
  earlier: ProofOnly<List<u64>>,
  seen: ProofOnly<List<u64>>,
) {
  proved require is_sifted(latest, lines, count, earlier, seen, mask)
  claim is_sifted(latest, lines, count, earlier, seen + [u64(line)], mask)

  lines[count] = line
  count +%= Int(replace(edit latest[Int(line & u32(mask))], u64(line)) != u64(line))
}

// Whether an access starts in a line that one of the two before it left in its column. That's so of
// three in four, and vector lanes can tell without the filter's table.
inline fn is_repeat(block: Block, at: Int, mask: u8) -> Bool {
  require 2 <= at < block.firsts.size

  line = block.firsts[at]
  is_undisturbed = ((line ^ block.firsts[at - 1]) & u32(mask) != 0)
    & ((line ^ block.lasts[at - 1]) & u32(mask) != 0)
  (line == block.lasts[at - 1]) | ((line == block.lasts[at - 2]) & is_undisturbed)
}

// Records cache lines up to the first whose key the memo doesn't have, and returns how many.
simd fn record_known(
  lines: [u32],
  banks: Banks,
  memo: [u16; 1 << memo_bits],
  keys: [u64],
  edit codes_by_bank: [List<u16>],
) -> Size {
  proved require are_codes(codes_by_bank, keys)
  claim are_codes(codes_by_bank, keys) and result <= lines.size
  claim are_added(old codes_by_bank, codes_by_bank, keys, banks, widened(lines[..result]))

  for at, line in lines {
    invariant are_added(old codes_by_bank, codes_by_bank, keys, banks, widened(lines[..at]))

    prove widened(lines[..at + 1]) == widened(lines[..at]) + [u64(line)]
    key = banks.key_of(line)
    code = memo[memo_slot(key)]
    if keys.get(code) != key { return at }
    codes_by_bank[banks.bank_of(line)].push(code)
  }

  lines.size
}

// The factor is 2^58 over the golden ratio, since keys are usually 64 apart.
inline fn memo_slot(key: u64) -> Int { Int((key *% 0x0278_dde6_e5fd_29f1) >> (64 - memo_bits)) }

fn Scanner.filter_mask(self) -> u8 { u8.wrap(@cache.lines_per_page - 1) }

pub fn Scanner.add(edit self, access: Access) {
  spec bits = (old @cache).line_bits
  proved require @has_read(@reading()), access.first <= access.last
  claim @cache == old @cache and (succeeds or fails :too_many_pages)
  claim if succeeds {
    @has_read((old self).reading().then(readings.of_access(access, bits)))
  }

  @piece.access_count += 1
  var line = access.first >> @cache.line_bits
  loop {
    invariant @has_read((old self).reading().then(Reading {
      access_count: 1,
      touched: readings.lines_between(access.first >> bits, Int(line) - 1),
    }))

    @touch(line)
    if line == access.last >> @cache.line_bits { break }
    line += 1
  }
}

inline fn Scanner.touch(edit self, line: u64) {
  proved require @has_read(@reading())
  claim @cache == old @cache and (succeeds or fails :too_many_pages)
  claim if succeeds {
    @has_read((old self).reading().then(Reading { touched: [line] }))
  }

  proof one_more_line(@touched, line, @filter_mask())
  @touched = proof_only(@touched + [line])
  edit latest = @latest[u8.wrap(line) & @filter_mask()]
  if latest == line and line != no_line { return }
  latest = line
  @record(line)
  if @piece.first_lines.size > @max_pages { fail LineError.too_many_pages }
}

fn Scanner.record(edit self, line: u64) {
  claim @has_added(old self, [line])

  key = @banks.key_of(line)
  if @keys.get(@memo[memo_slot(key)]) != key { @memo[memo_slot(key)] = @code_for(key) }
  @codes_by_bank[@banks.bank_of(line)].push(@memo[memo_slot(key)])
}

fn Scanner.code_for(edit self, key: u64) -> u16 {
  claim @has_added(old self, []) and @keys.get(result) == key

  if @codes_by_key.get(key) is some(code) { return code }

  _ = @piece.first_lines.get_or_insert(@banks.page_of(key), @piece.line_count)
  if @keys.size == max_keys { @end_segment() }
  code = u16(@keys.size)
  @keys.push(key)
  @codes_by_key[key] = code
  code
}

fn Scanner.end_segment(edit self) {
  claim @has_added(old self, []) and every codes in @codes_by_bank { codes.is_empty() }

  segment = Segment.of(@keys, @codes_by_bank)
  @piece.segments.push(segment)
  for edit codes in @codes_by_bank { codes.clear() }
  @keys.clear()
  @codes_by_key.clear()
}

fn Segment.of(keys: [u64], codes_by_bank: [List<u16>]) -> Segment {
  proved require are_codes(codes_by_bank, keys)
  claim every bank, own in codes_by_bank { result.keys_in(bank) == keys_for(own, keys) }

  var codes = List<u16>(), bounds: List<Size> = [0]
  codes.reserve(codes_by_bank.sum(own => own.size))
  for bank, own in codes_by_bank {
    invariant bounds.size == bank + 1
      and bounds[bank] == codes.size
      and every code in codes { code < keys.size }
    invariant every done in 0..bank {
      bounds[done] <= bounds[done + 1] <= codes.size
        and codes[bounds[done]..bounds[done + 1]] == codes_by_bank[done]
    }

    codes.extend(own)
    bounds.push(codes.size)
  }

  Segment { keys, codes, bounds }
}

pub fn Scanner.finish(take self) -> Piece {
  claim (result.error is not none) == (old self).has_failed()
  claim if (old self).has_read((old self).reading()) {
    result.stands_for((old self).reading(), old @cache)
  }

  var scanner = self
  scanner.end_segment()
  proof if (old self).has_read((old self).reading()) { thinned_is_recorded(scanner) }
  take scanner.piece
}
