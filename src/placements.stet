// A *placement* has a frame for each of a trace's pages.
import random
import ./cache { Cache, Color }
import ./frames { Frame, Frames }
import ./traces { Trace }

// Every page has an available frame to itself.
pub spec fn fits(placement: [Frame], page_count: Int, available: Frames) -> Bool {
  placement.size == page_count
    and (every frame in placement { available.includes(frame) })
    and (every i in 0..placement.size {
      every j in 0..i { placement[i] != placement[j] }
    })
}

pub fn does_fit(placement: [Frame], page_count: Int, available: Frames) -> Bool {
  claim if result { fits(placement, page_count, available) }

  var taken = Set<Frame>()
  for frame in placement {
    if not available.has(frame) or not taken.add(frame) { return false }
  }

  placement.size == page_count
}

// Returns the placement that a seed stands for. Each one that fits is equally likely.
pub fn draw(seed: Int, page_count: Size, available: Frames) -> List<Frame> {
  require page_count <= available.count
  claim fits(result, page_count, available)

  var rng = random.new(seed), taken = Set<Frame>(), placement = List<Frame>()
  while placement.size < page_count {
    frame = available.at(rng.below(available.count))
    if taken.add(frame) { placement.push(frame) }
  }

  placement
}

pub fn coloring_of(placement: [Frame], cache: Cache) -> List<Color> {
  placement.map(frame => cache.color_of(frame))
}

pub fn draw_coloring(seed: Int, trace: Trace, available: Frames) -> List<Color> {
  coloring_of(draw(seed, trace.page_count(), available), trace.cache)
}

// Draws one seed's coloring after another, in a fraction of the time that `draw_coloring` takes.
pub type Drawer {
  ranks: List<Size>,  // Each page's frame, by how many available ones are below it.

  // A bit for each rank, which is clear between draws. It's empty if there are too many frames for
  // that to pay.
  taken: List<u64>,
}

const max_frames_per_page = 1 << 14

pub fn Drawer.new(trace: Trace, available: Frames) -> Drawer {
  is_worth_it = available.count / max_frames_per_page < trace.page_count()
  Drawer {
    ranks: List.filled(trace.page_count(), 0),
    taken: List.filled(if is_worth_it { available.count.ceil_div(64) } else { 0 }, 0),
  }
}

pub fn Drawer.draw_coloring(edit self, seed: Int, trace: Trace, available: Frames) -> List<Color> {
  require trace.page_count() == @ranks.size <= available.count

  if @taken.is_empty() { return draw_coloring(seed, trace, available) }

  var rng = random.new(seed), count = 0
  while count < @ranks.size {
    rank = rng.below(available.count)
    bit = u64(1) << (rank & 63)
    if @taken[rank >> 6] & bit != 0 { continue }
    @taken[rank >> 6] |= bit
    @ranks[count] = rank
    count += 1
  }

  for rank in @ranks { @taken[rank >> 6] = 0 }
  colors_of(@ranks, available, trace.cache)
}

simd fn colors_of(ranks: [Size], available: Frames, cache: Cache) -> List<Color> {
  if available.runs is [run] and cache.color_count.is_power_of_two() {
    return ranks.map(rank => Color((run.first + rank) & (cache.color_count - 1)))
  }

  ranks.map(rank => cache.color_of(available.at(rank)))
}
