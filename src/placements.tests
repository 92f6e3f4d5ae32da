import ./frames { Run }
import ./model { seven_frames }

test "a placement can use every frame" (seed: Int) {
  expect draw(seed, 7, seven_frames()).sorted() == [3, 4, 5, 10, 11, 12, 13]
}

// Users write seeds down, so an edit mustn't change what one stands for.
test "a seed always stands for the same placement" {
  expect draw(1, 4, seven_frames()) == [11, 10, 5, 4]
}

test "each placement is about as likely as any other" {
  var counts = Map<List<Frame>, Int>()
  for seed in 0..4200 { counts.increment(draw(seed, 2, seven_frames())) }
  expect counts.size == 42
  expect counts.all((_, count) => 65 <= count <= 135)
}

test "a placement only fits if every page has an available frame to itself" {
  expect does_fit([13, 3], 2, seven_frames())
  expect not does_fit([13], 2, seven_frames())
  expect not does_fit([3, each(2, 3, 6, 14)], 2, seven_frames())
}

test "a drawer's colorings are those of `draw`" (seed: u32, colors: model.Few) {
  trace = model.visits(colors, [0, 1, 2, 3, 4, 5])
  available = each(
    seven_frames(),
    Frames.of([Run { first: 3, last: 200 }]),
    Frames.of([Run { first: 1, last: 1 << 40 }]),
  )

  memory = model.with_and_without_pins(trace, available, seed)
  var drawer = Drawer.new(trace, memory)
  for later in Int(seed)..Int(seed) + 3 {
    expect drawer.draw_coloring(later, trace, memory) == draw_coloring(later, trace, memory)
  }
}
