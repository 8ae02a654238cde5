const whale = Stamp(:whale, Rect(1, 0, 2, 1), 2)

test "a stamp counts down its soakings, and starts again once it has come loose" {
  water = Rect(0, 0, 2, 5)
  once = whale.soaked(water)
  expect once.soakings_left == 1 and once.dried() == once
  twice = once.soaked(water)
  expect twice.is_loose() and twice.dried() == whale
}

// Water that only comes up to a stamp's side doesn't soak it.
expect whale.soaked(Rect(0, 0, 1, 5)) == whale

expect Set.of(Design.all.map(design => design.letter)).size == Design.all.size
