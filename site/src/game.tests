import ./rules/album

// Making this many dips in the page would take minutes.
test "the history can take back more than a thousand dips" {
  start = Attempt(album.letters[0].puzzle)
  var played = copy start
  for _ in 0..1001 { played.dip(Dip { edge: :left, depth: 1 }) }
  var steps = history_of(played)
  while steps.can_undo() { steps.undo(edit played) }
  expect played == start
}
