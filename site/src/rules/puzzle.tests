import ./grid { Rect }
import ./sketch { read_dips, read_envelope }

fn picture_by(route: Str) -> List<Rect>? {
  start = read_envelope("C...\n..#.\n....", "C1", 0) else panic("unreadable")
  puzzle = try Puzzle.of(start, read_dips(route) else panic("unreadable"))
  puzzle.picture().map(stamp => stamp.place)
}

expect picture_by("left 1, top 1") is some([Rect { left: 1, top: 1, right: 2, bottom: 2 }])

test "no puzzle is made by a route that washes the address away, hides it or dips too deep" {
  expect picture_by(each("left 3", "left 2, top 1", "top 4", "left 0")) is none
}
