const sheet = Rect(0, 0, 7, 5)

expect sheet.submerged(Dip { edge: :left, depth: 2 }) == Rect(0, 0, 2, 5)
expect sheet.submerged(Dip { edge: :top, depth: 1 }) == Rect(0, 0, 7, 1)
expect sheet.submerged(Dip { edge: :bottom, depth: 2 }) == Rect(0, 3, 7, 2)
expect sheet.submerged(Dip { edge: :right, depth: 3 }) == Rect(4, 0, 3, 5)

test "a dip as deep as the span covers the sheet" (edge: Edge) {
  expect sheet.submerged(Dip { edge, depth: sheet.span(edge) }) == sheet
}

test "a rectangle is just under whatever it would run into" {
  (edge, place) = (each(Edge.all), Rect(each(0..6), each(0..5), 2, 1))
  other = Rect(3, 1, 1, 2)
  runs_into_it = place.raised(edge).overlaps(other) and not place.overlaps(other)
  expect place.is_just_under(other, edge) == runs_into_it
  expect place.is_at_top_of(sheet, edge) == not sheet.contains(place.raised(edge))
}
