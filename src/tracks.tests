import ./plain { steps_of }

test "a track gives back its steps" (steps: List<Step>, repeats: u8) {
  many = steps.first_items(20).repeat(repeats)
  expect steps_of([Track.of(many)]) == many
}

test "tracks that are alike are kept once, with the weight of all" {
  first = Track.of([Step { page: 1, weight: 0 }, Step { page: 1 << 16, weight: 300 }])
  second = Track.of([Step { page: 1, weight: 0 }, Step { page: 1 << 16, weight: 300 + 256 }])
  merged = merge([first, Track.of([]), second, first])
  expect merged.size == 2 and steps_of(merged).map(step => step.weight) == [0, 600, 0, 556]
}

test "tracks that are alike can weigh more together than one step can hold" {
  track = Track.of([Step { page: 1, weight: 0 }, Step { page: 1, weight: 1 << 26 }])
  expect steps_of(merge(List.filled(64, track))).sum(step => Int(step.weight)) == 1 << 32
}
