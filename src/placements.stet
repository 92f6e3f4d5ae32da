// A *placement* has a frame for each of a trace's pages.
import random
import ./cache { Cache, Color }
import ./frames { Frame, Frames }
import ./pins { Memory }
import ./traces { Trace }

// Every page has an available frame to itself.
pub spec fn fits(placement: [Frame], page_count: Int, available: Frames) -> Bool {
  placement.size == page_count
    and (every frame in placement { available.includes(frame) })
    and (every i in 0..placement.size {
      every j in 0..i { placement[i] != placement[j] }
    })
}

pub fn does_fit(placement: [Frame], page_count: Int, available: Frames) -> Bool {
  claim if result { fits(placement, page_count, available) }

  var taken = Set<Frame>()
  for frame in placement {
    if not available.has(frame) or not taken.add(frame) { return false }
  }

  placement.size == page_count
}

// Returns the placement that a seed stands for with no pins. Each one that fits is equally likely.
pub fn draw(seed: Int, page_count: Size, available: Frames) -> List<Frame> {
  require page_count <= available.count
  claim fits(result, page_count, available)

  var rng = random.new(seed), taken = Set<Frame>(), placement = List<Frame>()
  while placement.size < page_count {
    frame = available.at(rng.below(available.count))
    if taken.add(frame) { placement.push(frame) }
  }

  placement
}

pub fn coloring_of(placement: [Frame], cache: Cache) -> List<Color> {
  claim result == colors_in(placement, cache)

  placement.map(frame => cache.color_of(frame))
}

pub spec fn colors_in(placement: [Frame], cache: Cache) -> [Color] {
  placement.map(frame => cache.color_of(frame))
}

// It has the colors of the placement that the seed stands for.
pub spec fn is_coloring_for(seed: Int, trace: Trace, memory: Memory, coloring: [Color]) -> Bool {
  trace.page_count() == memory.page_count()
    and coloring.size == trace.page_count()
    and (every color in coloring { color < trace.cache.color_count })
    and if memory.draw(seed) returns placement { coloring == colors_in(placement, trace.cache) }
}

pub fn draw_coloring(seed: Int, trace: Trace, memory: Memory) -> List<Color> {
  require trace.page_count() == memory.page_count()
  claim is_coloring_for(seed, trace, memory, result)

  coloring_of(memory.draw(seed), trace.cache)
}

// Draws one seed's coloring after another, in a fraction of the time that `draw_coloring` takes.
pub type Drawer {
  ranks: List<Size>,  // Each page's frame, by how many available ones are below it.

  // A bit for each rank, which is clear between draws. It's empty if there are too many frames for
  // that to pay.
  taken: List<u64>,
}
  claim every word in @taken { word == 0 }

spec fn has_rank(taken: [u64], rank: Int) -> Bool {
  0 <= rank < 64 * taken.size and (taken[rank / 64] >> (rank % 64)) & 1 == 1
}

const max_frames_per_page = 1 << 14

pub fn Drawer.new(trace: Trace, memory: Memory) -> Drawer {
  frame_count = memory.frames.count
  is_worth_it = frame_count / max_frames_per_page < trace.page_count()
  Drawer {
    ranks: List.filled(trace.page_count(), 0),
    taken: List.filled(if is_worth_it { frame_count.ceil_div(64) } else { 0 }, 0),
  }
}

pub fn Drawer.draw_coloring(edit self, seed: Int, trace: Trace, memory: Memory) -> List<Color> {
  require trace.page_count() == @ranks.size == memory.page_count()

  claim is_coloring_for(seed, trace, memory, result)

  if @taken.is_empty() { return draw_coloring(seed, trace, memory) }

  available = memory.frames
  var rng = random.new(seed), count = 0
  spec var passes = 0
  spec size = trace.page_count()
  while count < @ranks.size {
    invariant @ranks.size == size and 0 <= count <= size
    invariant every i in 0..count { @ranks[i] < available.count }

    spec is_drawn = draw(seed, size, available) returns _
    spec plain = if is_drawn and draw.given(seed, size, available).reaches(passes) {
      draw.given(seed, size, available).after(passes).placement
    } else {
      []
    }

    invariant if is_drawn { draw.given(seed, size, available).reaches(passes) }
    invariant if is_drawn {
      identical(rng, draw.given(seed, size, available).after(passes).rng)
    }

    invariant if is_drawn {
      every frame: Frame {
        draw.given(seed, size, available).after(passes).taken.has(frame) == plain.has(frame)
      }
    }

    invariant if is_drawn { plain.size == count }
    invariant if is_drawn {
      every i in 0..count { plain[i] == available.at(@ranks[i]) }
    }

    invariant every other: Size { has_rank(@taken, other) == @ranks[..count].has(other) }

    rank = rng.below(available.count)
    prove every i in 0..count {
      (available.at(@ranks[i]) == available.at(rank)) == (@ranks[i] == rank)
    } by {
      if @ranks[i] < rank { frames.frames_rise(available, @ranks[i], rank) }
      if @ranks[i] > rank { frames.frames_rise(available, rank, @ranks[i]) }
    }

    prove if is_drawn { plain.has(available.at(rank)) == has_rank(@taken, rank) }
    prove if is_drawn {
      draw.given(seed, size, available).after(passes + 1).placement
        == if has_rank(@taken, rank) { plain } else { plain + [available.at(rank)] }
    }

    spec passes += 1
    if not mark(edit @taken, rank) { continue }
    available.prefetch(rank)
    @ranks[count] = rank
    count += 1
  }

  spec marked = @taken
  prove every word, bits in marked {
    bits == 0 or has_rank(marked, 64 * word + bits.trailing_zeros())
  }

  for at, rank in @ranks {
    invariant @taken.size == marked.size
    invariant every word, bits in @taken {
      bits == 0 or (any i in at..size { @ranks[i] / 64 == word })
    }

    @taken[rank >> 6] = 0
  }

  if memory.pin_count() == 0 { return colors_of(@ranks, available, trace.cache) }
  coloring_of(memory.with_pins(@ranks.map(rank => available.at(rank))), trace.cache)
}

// Returns false if the rank was taken already.
inline fn mark(edit taken: [u64], rank: Size) -> Bool {
  claim result == not has_rank(old taken, rank)
  claim every other: Size {
    has_rank(taken, other) == (other == rank or has_rank(old taken, other))
  }

  bit = u64(1) << (rank & 63)
  if taken[rank >> 6] & bit != 0 { return false }
  taken[rank >> 6] |= bit
  true
}

simd fn colors_of(ranks: [Size], available: Frames, cache: Cache) -> List<Color> {
  proved require every rank in ranks { rank < available.count }
  claim result.size == ranks.size
  claim every page, rank in ranks { result[page] == cache.color_of(available.at(rank)) }

  if available.runs is [run] and cache.color_count.is_power_of_two() {
    return ranks.map(rank => Color((run.first + rank) & (cache.color_count - 1)))
  }

  ranks.map(rank => cache.color_of(available.at(rank)))
}
