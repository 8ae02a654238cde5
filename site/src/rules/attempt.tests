import ./examples { attempt_after, dips_of, envelope_of }

// The crown has to go one square right and one down, and the address can't be wetted at all.
fn after(dips: Str) -> Attempt {
  start = envelope_of("C....\n.....\n...#.", "C2", 0)
  puzzle = Puzzle.of(start, dips_of("left 1, left 1, top 1, top 1")) else panic("unfair")
  attempt_after(puzzle, dips)
}

test "any route to the picture matches it, and then there are no more dips" {
  expect after("top 2, top 1, left 3").outcome() == :open
  done = after("top 2, top 1, left 3, left 1")
  expect done.outcome() == :matched
  expect not done.allows(Dip { edge: :left, depth: 1 })
}

test "the picture doesn't count if the dip that made it washed the address away" {
  start = envelope_of("C.M.\n...#", "C1 M3", 0)
  var attempt = Attempt(Puzzle.of(start, dips_of("left 1")) else panic("unfair"))
  attempt.dip(Dip { edge: :left, depth: 4 })
  expect attempt.envelope().stamps.all(stamp => attempt.puzzle.is_in_place(stamp))
  expect attempt.outcome() == :ruined
}
