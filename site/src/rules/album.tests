import ./model { fewest_dips }

test "no envelope of the album can be done in less than its par" {
  set_time_limit(120s)
  puzzle = letters[each(0..letters.size)].puzzle
  expect fewest_dips(puzzle) == puzzle.par()
}

test "every stamp of the album is the size that the catalog gives" {
  for letter in letters {
    for stamp in letter.puzzle.picture() {
      expect (stamp.place.width(), stamp.place.height())
        == (stamp.design.width, stamp.design.height)
    }
  }
}

test "the envelopes never get shorter" {
  pars = letters.map(letter => letter.puzzle.par())
  expect pars == pars.sorted()
}
