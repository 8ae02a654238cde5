import ./examples { dips_of, envelope_of }
import ./grid { Rect }

fn picture_by(route: Str) -> List<Rect>? {
  start = envelope_of("C...\n..#.\n....", "C1", 0)
  puzzle = try Puzzle.of(start, dips_of(route))
  puzzle.picture().map(stamp => stamp.place)
}

expect picture_by("left 1, top 1") is some([Rect { left: 1, top: 1, right: 2, bottom: 2 }])

test "no puzzle is made by a route that washes the address away, hides it or dips too deep" {
  expect picture_by(each("left 3", "left 2, top 1", "top 4", "left 0")) is none
}
