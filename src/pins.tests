import random
import ./model { Few, seven_frames }

// The trace has the pages at 0, 8, 16 and 24.
fn memory_with(pins: [(u64, Frame)]) -> Memory? {
  shape = model.Shape { cache_bytes: 16, page_bytes: 8, line_bytes: 4 }
  recording = model.recording_of(shape, [model.access_of(0, 32)])
  Memory.of(recording, seven_frames(), Map.of_pairs(pins))
}

test "with no pins, a seed stands for the plain draw" (seed: Int) {
  expect memory_with([])?.draw(seed) == placements.draw(seed, 4, seven_frames())
}

test "each pinned page has its frame, and no other page has a pinned frame" (
  seed: u32,
  count: Few,
) {
  var rng = random.new(seed)
  addresses = rng.sample(List<u64>.filled_by(7, page => u64(8 * page)), count)
  held = placements.draw(rng.below(1000), count, seven_frames())
  pins = List.filled_by(count, at => (addresses[at], held[at]))
  placement = memory_with(pins)?.draw(seed) else panic("at most three pins are outside")

  expect placements.does_fit(placement, 4, seven_frames())
  expect memory_with(pins.reversed())?.draw(seed) == placement
  for (address, frame) in pins {
    for page in 0..4 { expect (placement[page] == frame) == (8 * page == address) }
  }
}

test "each way to place the other pages is about as likely as any other" {
  memory = memory_with([(0, 12), (16, 3), (80, 10)]) else panic("there's room")
  var counts = Map<List<Frame>, Int>()
  for seed in 0..12_000 { counts.increment(memory.draw(seed)) }
  expect counts.size == 12
  expect counts.all((_, count) => 900 <= count <= 1100)
}

// Users write seeds down, so an edit mustn't change what one stands for.
test "a seed with pins always stands for the same placement" {
  expect memory_with([])?.draw(1) == [11, 10, 5, 4]
  expect memory_with([(8, 13)])?.draw(1) == [11, 13, 5, 4]
  expect memory_with([(8, 4), (16, 11)])?.draw(1) == [10, 4, 11, 5]
}

test "pins outside the trace can leave too few frames" {
  expect memory_with([(0, 13), (80, 3), (88, 4), (96, 5)]) is not none
  expect memory_with([(72, 13), (80, 3), (88, 4), (96, 5)]) is none
}
