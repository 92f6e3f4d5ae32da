// Proposes colorings from the graph. Its guesses may be poor, so the caller replays them.
import ./cache { Color }
import ./recordings { Page }
import ./tally { Conflict }
import ./traces { Trace }

// Another page, and what sharing a color with it has been seen to cost.
data Rival { page: Page, misses: Int }

pub type Planner {
  room: List<Int>,            // How many frames each color has.
  usable: List<Color>,        // The colors that have any, with the least room first.
  order: List<Size>,          // The pages, with the busiest first.
  ranks: List<Size>,          // Each page's position in `order`.
  rivals: List<List<Rival>>,  // For each page, its rivals that come before it in `order`.
}

pub fn Planner.new(trace: Trace, room: [Int]) -> Planner {
  weights = trace.page_weights
  order = List<Size>.filled_by(weights.size, page => page).sorted_by(page => -weights[page])
  var ranks = List<Size>.filled(order.size, 0)
  for rank, page in order { ranks[page] = rank }

  usable = List.filled_by(room.size, color => Color(color)).filter(color => room[color] > 0)
  Planner {
    room,
    usable: usable.sorted_by(color => room[color]),
    order,
    ranks,
    rivals: List.filled(order.size, List<Rival>()),
  }
}

// A pair's conflicts add up, so a pair that keeps ending up together is pushed apart ever harder.
pub fn Planner.learn(edit self, conflict: Conflict) {
  (earlier, later) = if @ranks[conflict.low] < @ranks[conflict.high] {
    (conflict.low, conflict.high)
  } else {
    (conflict.high, conflict.low)
  }

  @rivals[later].push(Rival { page: earlier, misses: conflict.misses })
}

pub fn Planner.usable_color_count(self) -> Size { @usable.size }

pub fn Planner.busiest_pages(self, count: Size) -> [Size] { @order.first_items(count) }

// Gives each page in turn the color where its rivals cost the least, of those with a frame left.
// The `private_count` busiest pages get a color to themselves, so long as the others still fit.
pub fn Planner.propose(self, private_count: Size) -> List<Color> {
  var room = copy @room
  var costs = List.filled(room.size, 0)
  var coloring = List.filled(@order.size, Color(0))

  // A color that's used goes to the back, so pages with no known rivals are spread evenly.
  var queue = Deque<Color>()
  for color in @usable { queue.push_back(color) }

  var spare_frames = room.sum() - @order.size
  for rank, page in @order {
    for rival in @rivals[page] { costs[coloring[rival.page]] += rival.misses }
    color = take_cheapest(edit queue, costs)
    if @rivals[page].size > costs.size / 8 {
      costs.fill(0)
    } else {
      for rival in @rivals[page] { costs[coloring[rival.page]] = 0 }
    }

    coloring[page] = color
    room[color] -= 1
    if rank < private_count and room[color] <= spare_frames {
      spare_frames -= room[color]
    } else if room[color] > 0 {
      queue.push_back(color)
    }
  }

  coloring
}

// This stops at a color that's free, so it looks at no more colors than the page has rivals.
fn take_cheapest(edit queue: Deque<Color>, costs: [Int]) -> Color {
  var cheapest = queue.pop_front() else panic("there's a frame for every page")
  for at in 0..queue.size {
    if costs[cheapest] == 0 { break }
    if costs[queue[at]] < costs[cheapest] { cheapest = replace(edit queue[at], cheapest) }
  }

  cheapest
}
