// A *pin* holds a page to one frame, which no other page may then have.
import ./cache { Cache, Color }
import ./frames { Frame, Frames }
import ./placements
import ./recordings { Recording }

// What a pin file lists: a frame for each of some pages' addresses.
pub type Pins = Map<u64, Frame>

// Where a trace's pages may go.
pub type Memory {
  // These include the frames of the trace's pinned pages, but not those of pages outside it.
  pub readonly frames: Frames,
  pub readonly pins: List<Frame?>,  // Each page's frame, if it's pinned.
  pinned_frames: Set<Frame>,
}
  claim @pins.size <= @frames.count
  claim every frame: Frame { @pinned_frames.has(frame) == @pins.has(frame) }
  claim every frame in @pinned_frames { @frames.includes(frame) }
  claim every j in 0..@pins.size {
    every i in 0..j { @pins[i] is none or @pins[i] != @pins[j] }
  }

pub fn Memory.new(available: Frames, pins: [Frame?]) -> Memory {
  require pins.size <= available.count
  claim identical(result.frames, available) and result.pins == pins

  var pinned_frames = Set<Frame>()
  for pin in pins {
    frame = pin else continue
    if not available.has(frame) or not pinned_frames.add(frame) {
      panic("each pin has an available frame to itself")
    }
  }

  Memory { frames: available, pins, pinned_frames }
}

// It has just the listed pins, and the available frames that no page outside the trace has taken.
pub spec fn Memory.stands_for(self, addresses: [u64], available: Frames, listed: Pins) -> Bool {
  @pins.size == addresses.size
    and (every page, address in addresses { @pins[page] == listed.get(address) })
    and (every frame: Frame {
      if @frames.includes(frame) { available.includes(frame) }
    })
    and every _, frame in listed { @pins.has(frame) or not @frames.includes(frame) }
}

// Returns none if too few frames remain for the pages that aren't pinned.
pub fn Memory.of(recording: Recording, available: Frames, listed: Pins) -> Memory? {
  claim if result is some(memory) { memory.stands_for(recording.addresses, available, listed) }

  var outside = List<Frame>()
  for address, frame in listed {
    invariant every done, its_frame in listed {
      _rest.has(done) or recording.addresses.has(done) or outside.has(its_frame)
    }

    if recording.page_at(address) is none { outside.push(frame) }
  }

  remaining = available.without(outside)
  if remaining.count < recording.page_count() { return none }
  Memory.new(remaining, recording.addresses.map(address => listed.get(address)))
}

// It has the same frames as the other, and all of the other's pins.
pub spec fn Memory.keeps(self, other: Memory) -> Bool {
  identical(@frames, other.frames)
    and @pins.size == other.pins.size
    and every page, pin in other.pins { pin is none or pin == @pins[page] }
}

// Also pins these pages, to their frames in a placement that it allows.
pub fn Memory.also_pinning(self, pages: [Size], placement: [Frame]) -> Memory {
  proved require @allows(placement)
  claim result.keeps(self)

  var held = copy @pins, pinned_frames = copy @pinned_frames
  for page in pages {
    invariant every at, pin in held { pin == placement[at] or (pin is none and @pins[at] is none) }

    held[page] = placement[page]
    _ = pinned_frames.add(placement[page])
  }

  Memory { frames: @frames, pins: held, pinned_frames }
}

// Each of the trace's pages that's listed is pinned to its listed frame.
pub spec fn Memory.agrees_with(self, listed: Pins, addresses: [u64]) -> Bool {
  @pins.size == addresses.size and every page, address in addresses {
    not listed.has(address) or @pins[page] == listed.get(address)
  }
}

// Returns the listed pins together with its own. Those outside the trace stay, since a seed would
// stand for another placement if their frames were free.
pub fn Memory.pins_by_address(self, take listed: Pins, addresses: [u64]) -> Pins {
  proved require @agrees_with(listed, addresses)
  claim every address, frame in old listed { result.get(address) == frame }

  for page, pin in @pins {
    if pin is some(frame) { listed[addresses[page]] = frame }
  }

  listed
}

pub fn Memory.page_count(self) -> Size { @pins.size }

pub fn Memory.pin_count(self) -> Size { @pinned_frames.size }

// The placement fits, and each pinned page has its frame.
pub spec fn Memory.allows(self, placement: [Frame]) -> Bool {
  placements.fits(placement, @pins.size, @frames)
    and every page, pin in @pins { pin is none or pin == placement[page] }
}

// Each pinned page has its frame, and no other page has a pinned frame.
pub proof fn pins_are_kept(
  memory: Memory,
  placement: [Frame],
  addresses: [u64],
  available: Frames,
  listed: Pins,
) {
  require memory.stands_for(addresses, available, listed), memory.allows(placement)
  claim placements.fits(placement, addresses.size, available)
  claim every page, address in addresses {
    if listed.get(address) is some(frame) {
      placement[page] == frame
    } else {
      every _, frame in listed { placement[page] != frame }
    }
  }
}

pub fn Memory.does_allow(self, placement: [Frame]) -> Bool {
  claim if result { @allows(placement) }

  if not placements.does_fit(placement, @page_count(), @frames) { return false }
  for page, pin in @pins {
    if pin is some(frame) and frame != placement[page] { return false }
  }

  true
}

// Returns the placement that a seed stands for. Each one that's allowed is equally likely.
pub fn Memory.draw(self, seed: Int) -> List<Frame> {
  claim @allows(result)

  @with_pins(placements.draw(seed, @page_count(), @frames))
}

// Moves the pinned pages to their frames. A page that's in the way gets a frame that one of them
// left, and the rest stay put, so one more pin changes little of what a seed stands for. This
// treats all the unpinned frames alike, which keeps a draw fair.
pub fn Memory.with_pins(self, take placement: List<Frame>) -> List<Frame> {
  require placement.size == @page_count()
  claim if placements.fits(old placement, @pins.size, @frames) { @allows(result) }
  claim result.size == @page_count() and (@pin_count() > 0 or result == old placement)

  if @pin_count() == 0 { return placement }

  var donor = 0
  spec did_fit = placements.fits(placement, @pins.size, @frames)
  for page, pin in @pins {
    invariant if did_fit { @is_cleared(placement, page) }

    while pin is none and @pinned_frames.has(placement[page]) {
      invariant if did_fit { @is_cleared(placement, page) }

      if @pins[donor] is not none { placement.swap(page, donor) }
      donor += 1
    }
  }

  List.filled_by(@pins.size, page => @pins[page] else placement[page])
}

// The placement fits, and no unpinned page below `end` has a pinned frame.
spec fn Memory.is_cleared(self, placement: [Frame], end: Int) -> Bool {
  placements.fits(placement, @pins.size, @frames) and every page, pin in @pins {
    page >= end or pin is not none or not @pinned_frames.has(placement[page])
  }
}

pub fn Memory.pinned_colors(self, cache: Cache) -> List<Color?> {
  @pins.map(pin => pin.map(frame => cache.color_of(frame)))
}

// Gives each unpinned page a frame of its color. Returns none if a color runs out.
pub fn Memory.assign(self, coloring: [Color], cache: Cache) -> List<Frame>? {
  if coloring.size != @page_count() { return none }

  unpinned = List.filled_by(@page_count(), page => page).filter(page => @pins[page] is none)
  remaining = @frames.without(@pinned_frames.keys())
  assigned = try remaining.assign(unpinned.map(page => coloring[page]), cache)
  var placement: List<Frame> = @pins.map(pin => pin else 0)
  for at, page in unpinned { placement[page] = assigned[at] }
  placement
}
