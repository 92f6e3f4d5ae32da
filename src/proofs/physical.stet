part of physical

spec fn Machine.has(self, line: u64) -> Bool {
  @addresses.has(line >> (@cache.page_bits - @cache.line_bits) <<% @cache.page_bits)
}

spec fn Machine.coloring(self) -> [Color] { placements.colors_in(@placement, @cache) }

spec fn Machine.visits(self, touched: [u64], bank: Int, column: Int) -> [Page] {
  recordings.pages_for(
    pieces.column_keys(touched, Banks.of(@cache), bank, column),
    @addresses,
    @cache,
  )
}

spec fn Machine.in_column(self, touched: [u64], bank: Int, column: Int) -> Int {
  pages = @visits(touched, bank, column)
  columns.cold_misses(pages) + columns.cost(pages, Question { coloring: @coloring() })
}

spec fn Machine.in_bank(self, touched: [u64], bank: Int) -> Int {
  range_list(0, 1 << Banks.of(@cache).column_bits).sum(column => @in_column(touched, bank, column))
}

spec fn Machine.bank_of(self, line: u64) -> Int { Banks.of(@cache).bank_of(line) }

spec fn Machine.column_of(self, line: u64) -> Int {
  Banks.of(@cache).column_of(Banks.of(@cache).key_of(line))
}

proof fn one_more_visit(machine: Machine, touched: [u64], line: u64, bank: Int, column: Int) {
  require machine.is_sound(), machine.has(line)
  claim 0 <= machine.page_of(line) < machine.placement.size
  claim machine.visits(touched + [line], bank, column)
    == machine.visits(touched, bank, column)
      + if machine.bank_of(line) == bank and machine.column_of(line) == column {
        [Page(machine.page_of(line))]
      } else {
        []
      }

  banks = Banks.of(machine.cache)
  pieces.line_is_split(machine.cache, line)
  pieces.one_more_key(touched, line, banks, bank, column)
  unfold recordings.page_for(banks.key_of(line), machine.addresses, machine.cache)
}

proof fn compare_lines(machine: Machine, line: u64, other: u64) {
  require machine.is_sound(), machine.has(line), machine.has(other)

  spec is_one_column = machine.bank_of(line) == machine.bank_of(other)
    and machine.column_of(line) == machine.column_of(other)
  spec (page, its_page) = (machine.page_of(line), machine.page_of(other))
  claim (machine.place_of(line) == machine.place_of(other))
    == (is_one_column
      and questions.color_at(machine.coloring(), page)
        == questions.color_at(machine.coloring(), its_page))
  claim (machine.translate(line) == machine.translate(other))
    == (is_one_column and page == its_page)

  low = u64(machine.cache.lines_per_page - 1)
  pieces.column_is_place(machine.cache, line, other)
  cache.colors_are_true(
    machine.cache,
    machine.placement[page],
    Size(line & low),
    machine.placement[its_page],
    Size(other & low),
  )
}

proof fn is_cached_in_both(machine: Machine, touched: [u64], line: u64) {
  require machine.is_sound(), machine.has(line), every other in touched { machine.has(other) }

  spec page = machine.page_of(line)
  spec visits = machine.visits(touched, machine.bank_of(line), machine.column_of(line))
  claim (machine.held(touched, machine.place_of(line)) == machine.translate(line))
    == (columns.evictor_after(visits, machine.coloring(), Page(page)) == page)

  if touched.last() is some(last) {
    earlier = touched[..touched.size - 1]
    is_cached_in_both(machine, earlier, line)
    compare_lines(machine, line, last)
    one_more_visit(machine, earlier, last, machine.bank_of(line), machine.column_of(line))
  }
}

proof fn one_more_in_column(machine: Machine, touched: [u64], line: u64, bank: Int, column: Int) {
  require machine.is_sound(), machine.has(line), every other in touched { machine.has(other) }
  claim machine.in_column(touched + [line], bank, column) - machine.in_column(touched, bank, column)
    == Int(
      machine.bank_of(line) == bank
        and machine.column_of(line) == column
        and machine.held(touched, machine.place_of(line)) != machine.translate(line)
    )

  one_more_visit(machine, touched, line, bank, column)
  is_cached_in_both(machine, touched, line)
  columns.one_more(machine.visits(touched, bank, column), Page(machine.page_of(line)), Question {
    coloring: machine.coloring(),
  })
}

proof fn one_more_in_bank(machine: Machine, touched: [u64], line: u64, bank: Int) {
  require machine.is_sound(), machine.has(line), every other in touched { machine.has(other) }
  claim machine.in_bank(touched + [line], bank) - machine.in_bank(touched, bank) == Int(
    machine.bank_of(line) == bank
      and machine.held(touched, machine.place_of(line)) != machine.translate(line)
  )

  count = 1 << Banks.of(machine.cache).column_bits
  one_more_in_column(machine, touched, line, bank, machine.column_of(line))

  sum_differs_at(
    range_list(0, count),
    machine.column_of(line),
    column => machine.in_column(touched + [line], bank, column),
    column => machine.in_column(touched, bank, column),
  )
}

proof fn misses_by_column(machine: Machine, touched: [u64]) {
  require machine.is_sound(), every line in touched { machine.has(line) }

  spec count = Banks.of(machine.cache).count()
  claim machine.misses(touched) == range_list(0, count).sum(bank => machine.in_bank(touched, bank))

  if touched.last() is some(last) {
    earlier = touched[..touched.size - 1]
    misses_by_column(machine, earlier)
    one_more_in_bank(machine, earlier, last, machine.bank_of(last))
    prove every bank in 0..count {
      bank == machine.bank_of(last)
        or machine.in_bank(touched, bank) == machine.in_bank(earlier, bank)
    } by {
      one_more_in_bank(machine, earlier, last, bank)
    }

    sum_differs_at(
      range_list(0, count),
      machine.bank_of(last),
      bank => machine.in_bank(touched, bank),
      bank => machine.in_bank(earlier, bank),
    )
  } else {
    prove every bank in 0..count { machine.in_bank(touched, bank) == 0 } by {
      prove every column in 0..1 << Banks.of(machine.cache).column_bits {
        machine.in_column(touched, bank, column) == 0
      }
    }
  }
}
