import ./envelope { Envelope }
import ./model { fewest_dips }

test "no envelope of the album can be done in less than its par" {
  set_time_limit(120s)
  puzzle = letters[each(0..letters.size)].puzzle
  expect fewest_dips(puzzle) == puzzle.par()
}

test "every stamp of the album is the size that the catalog gives" {
  for letter in letters {
    for stamp in letter.puzzle.picture() {
      expect (stamp.place.width(), stamp.place.height())
        == (stamp.design.width, stamp.design.height)
    }
  }
}

test "the envelopes never get shorter" {
  pars = letters.map(letter => letter.puzzle.par())
  expect pars == pars.sorted()
}

test "the Butterfly stops a stamp on the fifth envelope, as its note says" {
  route = letters[4].puzzle.route
  start = route.start()
  others = start.stamps.filter(stamp => stamp.design != :butterfly)
  var without = Envelope.of(start.sheet, others, start.address, start.ink) else panic("untidy")
  for dip in route.dips { without = without.dipped(dip) }
  expect without.stamps.any(stamp => not letters[4].puzzle.is_in_place(stamp))
}
