import ./album

// Making this many dips in the page would take minutes.
test "the history can take back more than a thousand dips" {
  start = Attempt(album.letters[0].puzzle)
  var played = copy start
  for _ in 0..1001 { played.dip(Dip { edge: :left, depth: 1 }) }
  var timeline = Timeline(played)
  while timeline.can_undo() { timeline.undo(1) }
  expect timeline.attempt == start
}
