import ./album
import ./examples { dips_of, envelope_of }
import ./model { Early, Line, fewest_from, first_dips }
import ./puzzle { Puzzle }

fn shortest_from(envelope: Envelope, puzzle: Puzzle) -> Finish? {
  var finder = Finder(puzzle.route.end().places())
  finder.shortest(envelope, puzzle.par())
}

fn finish_after(number: Int, dips: Str) -> Text {
  puzzle = album.letters[number - 1].puzzle
  var envelope = copy puzzle.route.start()
  for dip in dips_of(dips) { envelope = envelope.dipped(dip) }
  finish = shortest_from(envelope, puzzle) else return "none"
  "{finish.dips} from {finish.first.edge.name} {finish.first.depth}"
}

expect finish_after(2, "bottom 3") == "1 from left 1"
expect finish_after(8, "top 1, left 2, top 4") == "none"
expect finish_after(11, "top 3, left 2, bottom 1") == "none"
expect finish_after(24, "left 1") == "none"

// Right 2 would do as well.
expect finish_after(24, "left 2") == "7 from top 1"

test "from the start of each envelope, the shortest finish is par" {
  set_time_limit(120s)
  puzzle = album.letters[each(0..album.letters.size)].puzzle
  expect shortest_from(puzzle.route.start(), puzzle)?.dips == puzzle.par()
}

test "a dip that makes the picture is no finish if it makes the ink run" {
  picture = [Rect(3, 0, 1, 1)]
  for ink in [0, 1] {
    var finder = Finder(picture)
    expect finder.finishes(envelope_of("C.#.", "C1", ink), 3) == (ink == 1)
  }
}

test "a finish is the one that a plain search finds" (at: Early, wandering: [(Edge, Line); 3]) {
  set_time_limit(120s)
  puzzle = album.letters[at].puzzle
  var envelope = copy puzzle.route.start()
  for (edge, line) in wandering {
    envelope = envelope.dipped(Dip { edge, depth: 1 + line % envelope.sheet.span(edge) })
    fewest = fewest_from(envelope, puzzle, puzzle.par())
    if fewest == 0 { return }
    expect shortest_from(envelope, puzzle)
      == fewest.map(dips => Finish { dips, first: first_dips(envelope, puzzle, dips)[0] })
    if envelope.has_run() { return }
  }
}
