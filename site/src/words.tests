import ./rules/album
import ./rules/examples { attempt_after, dips_of, envelope_of }

fn forecast_of(dip: Str, ink: Int) -> Text {
  envelope = envelope_of(".CM..\n.A..#\n.P...\n.Y...", "C1 M2 A1 P1 Y1", ink)
  forecast(envelope, dips_of(dip)[0])
}

expect forecast_of("left 1", 0) == "Left edge, 1 deep. No stamp will get wet."
expect forecast_of("right 1", 0) == "Right edge, 1 deep. No stamp will get wet. The ink will run!"

expect forecast_of("right 3", 1)
  == "Right edge, 3 deep. Moon will soften. The address will get wet."

expect forecast_of("left 3", 0)
  == "Left edge, 3 deep. Anchor, Pear and Butterfly will float. Crown will be caught. Moon will soften."

test "a par of one is in the singular" {
  attempt = attempt_after(album.letters[0].puzzle, "left 2")
  expect standing(attempt, Hint { finish: none, undos: 1 })
    == "The picture can't be made in 1 more dip. Undo 1 dip to get back on par."
}
