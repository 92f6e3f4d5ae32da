// Proposes colorings from the graph. Its guesses may be poor, so the caller replays them.
//
// The caller ranks the pages, as by how busy they are or how much they're blamed. Those that rank
// first choose their colors first, and may get them to themselves.
import ./cache { Color }
import ./recordings { Page }
import ./tally { Conflict }

// Another page, and what sharing a color with it has been seen to cost.
data Rival { page: Page, misses: Int }

pub type Planner {
  room: List<Int>,              // How many unpinned frames each color has.
  usable: List<Color>,          // The colors that have any, with the best to keep private first.
  pinned: List<Color?>,         // Each page's color, if it's pinned.
  order: List<Size>,            // The other pages, by rank.
  ranks: List<Size>,            // For each page, how many rank before it.
  pin_ranks: Map<Color, Size>,  // The rank of the first page that's pinned to each color.
  rivals: List<List<Rival>>,    // For each page, its rivals that get their colors before it does.
}
  claim every color in @usable { color < @room.size and @room[color] > 0 }
  claim are_distinct(@usable)
  claim @order.size <= @room.sum() and room_in(@usable, @room) == @room.sum()

spec fn are_distinct(colors: [Color]) -> Bool {
  every color: Color { colors.count_of(color) <= 1 }
}

spec fn room_in(colors: [Color], room: [Int]) -> Int { colors.sum(color => room.get(color) else 0) }

// It's given every page, by rank. The room includes the pinned pages' frames.
pub fn Planner.new(pages: [Size], take room: List<Int>, pinned: [Color?]) -> Planner {
  proved require pages.size <= room.sum(), every frames in room { frames >= 0 }

  var order = List<Size>(), ranks = List<Size>.filled(pages.size, 0)
  var pin_ranks = Map<Color, Size>()
  for rank, page in pages {
    invariant room.sum() - order.size >= pages.size - rank
    invariant every frames in room { frames >= 0 }

    ranks[page] = rank
    if pinned[page] is some(color) {
      if room[color] == 0 { panic("a pinned page has an available frame") }
      room[color] -= 1
      _ = pin_ranks.get_or_insert(color, rank)
    } else {
      order.push(page)
    }
  }

  var usable = List<Color>()
  for color, frames in room {
    invariant every other in usable { other < color and room[other] > 0 }
    invariant are_distinct(usable) and room_in(usable, room) == room[..color].sum()

    if frames > 0 { usable.push(Color(color)) }
  }

  usable.sort_by(color => room[color])
  if not pin_ranks.is_empty() {
    usable.sort_by(color => -(pin_ranks.get(color) else ranks.size))
  }

  Planner {
    room,
    usable,
    pinned,
    order,
    ranks,
    pin_ranks,
    rivals: List.filled(ranks.size, List<Rival>()),
  }
}

// A pair's conflicts add up, so a pair that keeps ending up together is pushed apart ever harder.
pub fn Planner.learn(edit self, conflict: Conflict) {
  (earlier, later) = if @turn_of(conflict.low) < @turn_of(conflict.high) {
    (conflict.low, conflict.high)
  } else {
    (conflict.high, conflict.low)
  }

  @rivals[later].push(Rival { page: earlier, misses: conflict.misses })
}

fn Planner.turn_of(self, page: Page) -> Int {
  if @pinned[page] is none { @ranks[page] } else { -1 }
}

pub fn Planner.usable_color_count(self) -> Size { @usable.size }

// Returns those of the first `count` pages that aren't pinned.
pub fn Planner.first_pages(self, count: Size) -> [Size] {
  @order[..@order.partition_point(page => @ranks[page] < count)]
}

// Gives each unpinned page in turn the color where its rivals cost the least, of those with a frame
// left. No page joins one of the first `private_count`, so long as the others still fit.
pub fn Planner.propose(self, private_count: Size) -> List<Color> {
  var room = copy @room
  var costs = List.filled(room.size, 0)
  var coloring = @pinned.map(color => color else 0)

  // A color that's used goes to the back, so pages with no known rivals are spread evenly.
  var queue = Deque<Color>(), spare_frames = room.sum() - @order.size
  for at, color in @usable {
    invariant spare_frames >= 0
    invariant every other: Color {
      queue.items().count_of(other) <= @usable[..at].count_of(other)
    }

    invariant room_in(queue.items(), room) + room_in(@usable[at..], room)
      == spare_frames + @order.size

    is_private = @pin_ranks.get(color) is some(rank) and rank < private_count
    if is_private and room[color] <= spare_frames {
      spare_frames -= room[color]
    } else {
      queue.push_back(color)
    }
  }

  for done, page in @order {
    // The queue has a frame for each page that's left.
    invariant spare_frames >= 0 and are_distinct(queue.items())
    invariant every other in queue.items() { other < room.size and room[other] > 0 }
    invariant room_in(queue.items(), room) == spare_frames + @order.size - done

    for rival in @rivals[page] { costs[coloring[rival.page]] += rival.misses }
    spec waiting = queue.items()
    color = take_cheapest(edit queue, costs)
    proof take_from_queue(waiting, queue.items(), color, room)
    if @rivals[page].size > costs.size / 8 {
      costs.fill(0)
    } else {
      for rival in @rivals[page] { costs[coloring[rival.page]] = 0 }
    }

    coloring[page] = color
    room[color] -= 1
    if @ranks[page] < private_count and room[color] <= spare_frames {
      spare_frames -= room[color]
    } else if room[color] > 0 {
      queue.push_back(color)
    }
  }

  coloring
}

// This stops at a color that's free, so it looks at no more colors than the page has rivals.
fn take_cheapest(edit queue: Deque<Color>, costs: [Int]) -> Color {
  proved require queue.size > 0
  claim is_permutation(queue.items() + [result], old queue.items())

  var cheapest = queue.pop_front() else panic("there's a frame for every page")
  for at in 0..queue.size {
    // No color is lost: each is in the queue, or is the one that's held.
    invariant is_permutation(queue.items() + [cheapest], old queue.items())

    if costs[cheapest] == 0 { break }
    if costs[queue[at]] < costs[cheapest] {
      spec (waiting, held) = (queue.items(), cheapest)
      cheapest = replace(edit queue[at], cheapest)
      prove queue.items() == waiting.with_item_at(at, held)
    }
  }

  cheapest
}

proof fn take_from_queue(before: [Color], after: [Color], color: Color, room: [Int]) {
  require is_permutation(after + [color], before), are_distinct(before)
  claim are_distinct(after + [color]) and are_distinct(after) and not after.has(color)
  claim before.has(color) and (every other in after { before.has(other) })
  claim room_in(before, room) == room_in(after, room) + (room.get(color) else 0)
}
