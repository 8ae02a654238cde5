import ./sketch { read_dips, read_envelope }

fn dips_of(text: Str) -> List<Dip> { read_dips(text) else panic("unreadable") }

// The crown has to go one square right and one down, and the address can't be wetted at all.
fn fresh() -> Attempt {
  start = read_envelope("C....\n.....\n...#.", "C2", 0) else panic("unreadable")
  Attempt(Puzzle.of(start, dips_of("left 1, left 1, top 1, top 1")) else panic("unfair"))
}

fn after(dips: Str) -> Attempt {
  var attempt = fresh()
  for dip in dips_of(dips) { attempt.dip(dip) }
  attempt
}

test "any route to the picture matches it, and then there are no more dips" {
  expect after("top 2, top 1, left 3").outcome() == :open
  done = after("top 2, top 1, left 3, left 1")
  expect done.outcome() == :matched
  expect not done.allows(Dip { edge: :left, depth: 1 })
}

test "the picture doesn't count if the dip that made it washed the address away" {
  start = read_envelope("C.M.\n...#", "C1 M3", 0) else panic("unreadable")
  var attempt = Attempt(Puzzle.of(start, dips_of("left 1")) else panic("unfair"))
  attempt.dip(Dip { edge: :left, depth: 4 })
  expect attempt.envelope().stamps.all(stamp => attempt.puzzle.is_in_place(stamp))
  expect attempt.outcome() == :ruined
}
