import ./sketch { read_envelope }

test "the post brings a puzzle that can't be done in less than its par" {
  puzzle = deliver(each(0, 1, 2, -5, 20270108, Int.max_value()))
  expect puzzle.par() >= 3
  sooner = explore(puzzle.route.start(), puzzle.par() - 1)
  expect not sooner.any(find => find.envelope.places() == puzzle.route.end().places())
}

test "the seed decides the puzzle" { expect deliver(7) == deliver(7) and deliver(7) != deliver(8) }

fn envelope_of(sketch: Str) -> Envelope {
  read_envelope(sketch, "C1 M1", 0) else panic("unreadable")
}

test "a picture appeals more if its stamps have moved, and then if they touch" {
  points =
    ["CM...#", ".C..M#", ".CM..#"].map(end => appeal(envelope_of("C..M.#"), envelope_of(end)))
  expect points[0] < points[1] < points[2]
}
