// A slow and obvious cache for the tests to compare with. It follows every byte of every access to
// its physical address, and knows nothing of colors or columns.
import random
import ./cache { Cache }
import ./frames { Frame, Frames, Run }
import ./pieces { Scanner }
import ./pins { Memory }
import ./placements
import ./recordings { Recorder, Recording }
import ./syntax { Access }
import ./traces { Trace }

pub data Shape { cache_bytes: Int, page_bytes: Int, line_bytes: Int }

pub data Outcome {
  misses: Int = 0,

  // For each two page addresses, lower first, how often one missed a line that the other evicted.
  blamed: Map<(Int, Int), Int> = Map(),
}

// `frames` has the frame for each page's address.
pub fn run(shape: Shape, accesses: [Access], frames: Map<Int, Int>) -> Outcome {
  var outcome = Outcome {}, slots = Map<Int, Int>(), evicted_by = Map<Int, Int>()
  for access in accesses {
    for address in Int(access.first)..=Int(access.last) {
      page = address - address % shape.page_bytes
      frame = frames.get(page) else panic("every page has a frame")
      physical = frame * shape.page_bytes + address % shape.page_bytes
      line = physical / shape.line_bytes
      slot = physical % shape.cache_bytes / shape.line_bytes
      if slots.get(slot) == line { continue }

      outcome.misses += 1
      if evicted_by.get(line) is some(other) {
        outcome.blamed.increment((min(page, other), max(page, other)))
      }

      if slots.get(slot) is some(victim) { evicted_by[victim] = page }
      slots[slot] = line
    }
  }

  outcome
}

// The rest makes inputs. They're tiny, so that pages often collide.
pub type Few = Int where 1 <= it <= 4
type Address = Int where 0 <= it < 48
type Repeats = Int where 1 <= it <= 9

// A loop over some accesses, each of which has an address and a size.
pub data Loop { body: List<(Address, Few)>, repeats: Repeats }

pub data Workload { colors: Few, loops: List<Loop>, repeats: Few }

pub fn Workload.shape(self) -> Shape {
  Shape { cache_bytes: 8 * @colors, page_bytes: 8, line_bytes: 4 }
}

pub fn Workload.accesses(self) -> List<Access> {
  once = @loops.first_items(4).flat_map(each_loop => {
    body = each_loop.body.first_items(6)
    body.map(((at, size)) => access_of(at, size)).repeat(each_loop.repeats)
  })

  once.repeat(@repeats)
}

pub fn Workload.trace(self) -> Trace { record(@shape(), @accesses()) }

pub fn access_of(address: Int, size: Int = 1) -> Access {
  Access { first: u64(address), last: u64(address + size - 1) }
}

pub fn record(shape: Shape, accesses: [Access]) -> Trace { Trace.of(recording_of(shape, accesses)) }

pub fn recording_of(shape: Shape, accesses: [Access]) -> Recording {
  cache = Cache.new(shape.cache_bytes, shape.page_bytes, shape.line_bytes)
  var scanner = Scanner.new(cache, 1 << 20), recorder = Recorder.new(cache, 1 << 20)
  for access in accesses { scanner.add(access) }
  recorder.add(scanner.finish())
  recorder.finish()
}

// Returns a trace that reads the start of each of these pages in turn.
pub fn visits(color_count: Int, pages: [Int]) -> Trace {
  shape = Shape { cache_bytes: 4096 * color_count, page_bytes: 4096, line_bytes: 64 }
  record(shape, pages.map(page => access_of(4096 * page)))
}

pub fn by_address(trace: Trace, frames: [Frame]) -> Map<Int, Int> {
  var found = Map<Int, Int>()
  for page, address in trace.addresses { found[Int(address)] = frames[page] }
  found
}

pub fn plenty() -> Frames { Frames.of([Run { first: 0, last: 9999 }]) }

pub fn seven_frames() -> Frames {
  Frames.of([Run { first: 3, last: 5 }, Run { first: 10, last: 13 }])
}

pub fn unpinned(trace: Trace, available: Frames) -> Memory {
  Memory.new(available, List<Frame?>.filled(trace.page_count(), none))
}

// Pins about a third of the pages, to any frames.
pub fn partly_pinned(trace: Trace, available: Frames, seed: Int) -> Memory {
  var rng = random.new(seed)
  placement = placements.draw(rng.below(1 << 32), trace.page_count(), available)
  Memory.new(available, placement.map(frame => if rng.below(3) == 0 { some(frame) } else { none }))
}

// The test runs once each way.
pub fn with_and_without_pins(trace: Trace, available: Frames, seed: Int) -> Memory {
  if each(false, true) { partly_pinned(trace, available, seed) } else { unpinned(trace, available) }
}

// The same, with frames that are scattered and scarce, so that some colors have few or none. It
// also returns a plain list of those frames.
pub fn with_scarce_frames(trace: Trace, spare: Few, seed: Int) -> (Memory, List<Frame>) {
  var rng = random.new(seed)
  listed = rng.sample(List<Frame>.filled_by(24, frame => frame), trace.page_count() + spare - 1)
  available = Frames.of(listed.map(frame => Run { first: frame, last: frame }))
  (with_and_without_pins(trace, available, seed), listed)
}
