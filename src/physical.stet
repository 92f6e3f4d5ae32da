// A direct-mapped cache that goes by physical addresses, and knows nothing of colors or columns.
// The counts are proved to be its.
part proofs/physical

import ./cache { Cache, Color }
import ./columns
import ./frames { Frame }
import ./pieces { Banks }
import ./placements
import ./questions { Question }
import ./readings { Reading }
import ./recordings { Page, Recording }

// Each page, by its virtual address, has the frame that's at the same position.
pub spec data Machine { cache: Cache, addresses: List<u64>, placement: List<Frame> }

spec fn Machine.page_of(self, line: u64) -> Int {
  start = line >> (@cache.page_bits - @cache.line_bits) <<% @cache.page_bits
  @addresses.find_where(address => address == start) else 0
}

// Turns the number of a virtual line into that of a physical one.
spec fn Machine.translate(self, line: u64) -> Int {
  (@placement.get(@page_of(line)) else 0) * @cache.lines_per_page
    + (line & u64(@cache.lines_per_page - 1))
}

spec fn Machine.place_of(self, line: u64) -> Int {
  @translate(line) % (@cache.color_count * @cache.lines_per_page)
}

// The physical line that's in one of the cache's places after these are touched, or -1.
spec fn Machine.held(self, touched: [u64], place: Int) -> Int {
  last = touched.last() else return -1
  if @place_of(last) == place {
    @translate(last)
  } else {
    @held(touched[..touched.size - 1], place)
  }
}

pub spec fn Machine.misses(self, touched: [u64]) -> Int {
  last = touched.last() else return 0
  earlier = touched[..touched.size - 1]
  @misses(earlier) + Int(@held(earlier, @place_of(last)) != @translate(last))
}

// If no two pages have one frame, a recording has the misses that this cache has for its text.
pub proof fn counts_are_real(recording: Recording, reading: Reading, placement: [Frame]) {
  spec machine = Machine { cache: recording.cache, addresses: recording.addresses, placement }

  require recording.stands_for(reading), machine.is_sound()

  claim recording.misses_under(placements.colors_in(placement, recording.cache))
    == machine.misses(reading.touched)

  prove every line in reading.touched { machine.has(line) } by {
    recordings.has_its_page(recording, reading, line)
  }

  misses_by_column(machine, reading.touched)
  banks = Banks.of(recording.cache)
  question = Question { coloring: machine.coloring() }
  prove every bank in 0..banks.count() {
    recording.cold_in(bank) + recording.cost_in(bank, question)
      == machine.in_bank(reading.touched, bank)
  } by {
    prove every column in 0..1 << banks.column_bits {
      columns.cold_misses(recording.column(bank, column))
          + columns.cost(recording.column(bank, column), question)
        == machine.in_column(reading.touched, bank, column)
    } by {
      recordings.column_is_touched(recording, reading, bank, column, question)
    }
  }
}

pub spec fn Machine.is_sound(self) -> Bool {
  @placement.size == @addresses.size
    and @addresses.size <= 1 << 32
    and every i in 0..@placement.size {
      every j in 0..i { @placement[i] != @placement[j] }
    }
}
