// A *placement* has a frame for each of a trace's pages.
import random
import ./cache { Cache, Color }
import ./frames { Frame, Frames }
import ./traces { Trace }

// Every page has an available frame to itself.
pub spec fn fits(placement: [Frame], page_count: Int, available: Frames) -> Bool {
  placement.size == page_count
    and (every frame in placement { available.includes(frame) })
    and (every i in 0..placement.size {
      every j in 0..i { placement[i] != placement[j] }
    })
}

pub fn does_fit(placement: [Frame], page_count: Int, available: Frames) -> Bool {
  claim if result { fits(placement, page_count, available) }

  var taken = Set<Frame>()
  for frame in placement {
    if not available.has(frame) or not taken.add(frame) { return false }
  }

  placement.size == page_count
}

// Returns the placement that a seed stands for. Each one that fits is equally likely.
pub fn draw(seed: Int, page_count: Size, available: Frames) -> List<Frame> {
  require page_count <= available.count
  claim fits(result, page_count, available)

  var rng = random.new(seed), taken = Set<Frame>(), placement = List<Frame>()
  while placement.size < page_count {
    frame = available.at(rng.below(available.count))
    if taken.add(frame) { placement.push(frame) }
  }

  placement
}

pub fn coloring_of(placement: [Frame], cache: Cache) -> List<Color> {
  placement.map(frame => cache.color_of(frame))
}

pub fn draw_coloring(seed: Int, trace: Trace, available: Frames) -> List<Color> {
  coloring_of(draw(seed, trace.page_count(), available), trace.cache)
}
