part of recordings

// Each column has its pages among these keys, with no repeats. Those past the end have none.
spec fn Recording.are_sorted_out(self, sorted: [List<Page>], keys: [u64]) -> Bool {
  sorted.size <= @columns_per_bank()
    and (every column, pages in sorted { pages == columns.squeezed(@column_among(keys, column)) })
    and every column in sorted.size..@columns_per_bank() { @column_among(keys, column).size == 0 }
}

proof fn one_more_segment(segments: [Segment], at: Int, bank: Int) {
  require 0 <= at < segments.size
  claim pieces.bank_keys(segments[..at + 1], bank)
    == pieces.bank_keys(segments[..at], bank) + segments[at].keys_in(bank)
}

proof fn sort_out_key(
  recording: Recording,
  before: [List<Page>],
  after: [List<Page>],
  keys: [u64],
  key: u64,
) {
  spec column = Int(Banks.of(recording.cache).column_of(key))
  spec page = page_for(key, recording.addresses, recording.cache)

  require recording.are_sorted_out(before, keys), after.size == max(before.size, column + 1)
  require every at, pages in after {
    had = if at < before.size { before[at][..] } else { [] }
    pages == if at == column and had.last() != page { had + [page] } else { had }
  }

  claim recording.are_sorted_out(after, keys + [key])

  prove every at in 0..recording.columns_per_bank() {
    recording.column_among(keys + [key], at)
      == recording.column_among(keys, at) + if at == column { [page] } else { [] }
  }
}

proof fn bank_is_whole(bank: Bank, question: Question) {
  spec recording = bank.recording

  require if bank.columns is some(sorted) {
    recording.are_sorted_out(sorted, pieces.bank_keys(recording.segments, bank.number))
  }

  claim bank.cold_until(bank.column_count()) == recording.cold_in(bank.number)
  claim bank.cost_until(bank.column_count(), question) == recording.cost_in(bank.number, question)

  if bank.columns is none {
    prove every key: u64 { Banks.of(recording.cache).column_of(key) == 0 }
    prove bank.so_far(0, bank.part_count()) == recording.column(bank.number, 0)
  } else {
    columns_are_whole(bank, question, recording.columns_per_bank())
  }
}

proof fn columns_are_whole(bank: Bank, question: Question, end: Int) {
  spec recording = bank.recording

  require bank.columns is some(sorted)
    and recording.are_sorted_out(sorted, pieces.bank_keys(recording.segments, bank.number))
  require 0 <= end <= recording.columns_per_bank()

  claim bank.cold_until(min(end, bank.column_count()))
    == range_list(0, end).sum(column => columns.cold_misses(recording.column(bank.number, column)))
  claim bank.cost_until(min(end, bank.column_count()), question) == range_list(0, end)
    .sum(column => columns.cost(recording.column(bank.number, column), question))

  if end > 0 {
    columns_are_whole(bank, question, end - 1)
    columns.repeats_are_free(recording.column(bank.number, end - 1), question)
  }
}

spec fn start_of(key: u64, cache: Cache) -> u64 { Banks.of(cache).page_of(key) <<% cache.page_bits }

proof fn join_recorded(
  segments: [Segment],
  touched: [u64],
  more: [Segment],
  later: [u64],
  cache: Cache,
) {
  require pieces.are_recorded(segments, touched, cache), pieces.are_recorded(more, later, cache)
  claim pieces.are_recorded(segments + more, touched + later, cache)

  banks = Banks.of(cache)
  prove every bank in 0..banks.count() {
    every column in 0..1 << banks.column_bits {
      columns.squeezed(banks.in_column(pieces.bank_keys(segments + more, bank), column))
        == columns.squeezed(pieces.column_keys(touched + later, banks, bank, column))
    }
  } by {
    (first, second) = (
      banks.in_column(pieces.bank_keys(segments, bank), column),
      banks.in_column(pieces.bank_keys(more, bank), column),
    )
    (all_first, all_second) = (
      pieces.column_keys(touched, banks, bank, column),
      pieces.column_keys(later, banks, bank, column),
    )
    prove banks.in_column(pieces.bank_keys(segments + more, bank), column) == first + second
    prove pieces.column_keys(touched + later, banks, bank, column) == all_first + all_second
    columns.squeeze_join(first, second)
    columns.squeeze_join(all_first, all_second)
  }
}

proof fn squeeze_pages(keys: [u64], addresses: [u64], cache: Cache) {
  claim columns.squeezed(pages_for(columns.squeezed(keys), addresses, cache))
    == columns.squeezed(pages_for(keys, addresses, cache))

  if keys.size > 1 {
    (earlier, last) = (keys[..keys.size - 1], keys[keys.size - 1])
    page = page_for(last, addresses, cache)
    squeeze_pages(earlier, addresses, cache)
    prove pages_for(keys, addresses, cache) == pages_for(earlier, addresses, cache) + [page]
    columns.squeeze_one_more(pages_for(earlier, addresses, cache), page)
    columns.squeeze_one_more(pages_for(columns.squeezed(earlier), addresses, cache), page)
  }
}

pub proof fn column_is_touched(
  recording: Recording,
  reading: Reading,
  bank: Int,
  column: Int,
  question: Question,
) {
  require recording.stands_for(reading),
    0 <= bank < recording.bank_count(),
    0 <= column < recording.columns_per_bank()

  spec keys = pieces.column_keys(reading.touched, Banks.of(recording.cache), bank, column)
  spec pages = pages_for(keys, recording.addresses, recording.cache)
  claim columns.cold_misses(recording.column(bank, column)) == columns.cold_misses(pages)
  claim columns.cost(recording.column(bank, column), question) == columns.cost(pages, question)

  recorded = Banks.of(recording.cache).in_column(pieces.bank_keys(recording.segments, bank), column)
  squeeze_pages(keys, recording.addresses, recording.cache)
  squeeze_pages(recorded, recording.addresses, recording.cache)
  columns.repeats_are_free(pages, question)
  columns.repeats_are_free(recording.column(bank, column), question)
}

proof fn key_is_in_segment(segments: [Segment], bank: Int, key: u64) {
  require pieces.bank_keys(segments, bank).has(key)
  claim any segment in segments { segment.keys.has(key) }

  last = segments.size - 1
  if not segments[last].keys_in(bank).has(key) { key_is_in_segment(segments[..last], bank, key) }
}

pub proof fn has_its_page(recording: Recording, reading: Reading, line: u64) {
  require recording.stands_for(reading), reading.touched.has(line)

  spec cache = recording.cache
  claim recording.addresses.has(line >> (cache.page_bits - cache.line_bits) <<% cache.page_bits)

  banks = Banks.of(cache)
  (bank, key) = (banks.bank_of(line), banks.key_of(line))
  pieces.line_is_split(cache, line)
  columns.squeezing_loses_none(
    pieces.column_keys(reading.touched, banks, bank, banks.column_of(key)),
    key,
  )
  columns.squeezing_loses_none(
    banks.in_column(pieces.bank_keys(recording.segments, bank), banks.column_of(key)),
    key,
  )
  key_is_in_segment(recording.segments, bank, key)
}
