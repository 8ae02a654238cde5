test "the post brings a puzzle that can't be done in less than its par" {
  puzzle = deliver(each(0, 1, 2, -5, 20270108, Int.max_value()))
  expect puzzle.par() >= 3
  sooner = explore(puzzle.route.start(), puzzle.par() - 1)
  expect not sooner.any(find => find.envelope.places() == puzzle.route.end().places())
}

test "the seed decides the puzzle" { expect deliver(7) == deliver(7) and deliver(7) != deliver(8) }
