part of recordings

// Each column has its pages among these keys, with no repeats. Those past the end have none.
spec fn Recording.are_sorted_out(self, sorted: [List<Page>], keys: [u64]) -> Bool {
  sorted.size <= @columns_per_bank()
    and (every column, pages in sorted { pages == columns.squeezed(@column_among(keys, column)) })
    and every column in sorted.size..@columns_per_bank() { @column_among(keys, column).size == 0 }
}

proof fn one_more_segment(segments: [Segment], at: Int, bank: Int) {
  require 0 <= at < segments.size
  claim pieces.bank_keys(segments[..at + 1], bank)
    == pieces.bank_keys(segments[..at], bank) + segments[at].keys_in(bank)
}

proof fn sort_out_key(
  recording: Recording,
  before: [List<Page>],
  after: [List<Page>],
  keys: [u64],
  key: u64,
) {
  spec column = Int(Banks.of(recording.cache).column_of(key))
  spec page = page_for(key, recording.addresses, recording.cache)

  require recording.are_sorted_out(before, keys), after.size == max(before.size, column + 1)
  require every at, pages in after {
    had = if at < before.size { before[at][..] } else { [] }
    pages == if at == column and had.last() != page { had + [page] } else { had }
  }

  claim recording.are_sorted_out(after, keys + [key])

  prove every at in 0..recording.columns_per_bank() {
    recording.column_among(keys + [key], at)
      == recording.column_among(keys, at) + if at == column { [page] } else { [] }
  }
}

proof fn bank_is_whole(bank: Bank, question: Question) {
  spec recording = bank.recording

  require if bank.columns is some(sorted) {
    recording.are_sorted_out(sorted, pieces.bank_keys(recording.segments, bank.number))
  }

  claim bank.cold_until(bank.column_count()) == recording.cold_in(bank.number)
  claim bank.cost_until(bank.column_count(), question) == recording.cost_in(bank.number, question)

  if bank.columns is none {
    prove every key: u64 { Banks.of(recording.cache).column_of(key) == 0 }
    prove bank.so_far(0, bank.part_count()) == recording.column(bank.number, 0)
  } else {
    columns_are_whole(bank, question, recording.columns_per_bank())
  }
}

proof fn columns_are_whole(bank: Bank, question: Question, end: Int) {
  spec recording = bank.recording

  require bank.columns is some(sorted)
    and recording.are_sorted_out(sorted, pieces.bank_keys(recording.segments, bank.number))
  require 0 <= end <= recording.columns_per_bank()

  claim bank.cold_until(min(end, bank.column_count()))
    == range_list(0, end).sum(column => columns.cold_misses(recording.column(bank.number, column)))
  claim bank.cost_until(min(end, bank.column_count()), question) == range_list(0, end)
    .sum(column => columns.cost(recording.column(bank.number, column), question))

  if end > 0 {
    columns_are_whole(bank, question, end - 1)
    columns.repeats_are_free(recording.column(bank.number, end - 1), question)
  }
}
