import ./examples { envelope_of }

test "a sketch gives each stamp's place and glue" {
  envelope = envelope_of("WW.L\n.##L", "W2 L3", 1)
  expect envelope.sheet == Rect(0, 0, 4, 2) and envelope.address == Rect(1, 1, 2, 1)
  expect envelope.stamps
    == [Stamp(:whale, Rect(0, 0, 2, 1), 2), Stamp(:lighthouse, Rect(3, 0, 1, 2), 3)]
}

expect read_envelope("WW.\nW.#", "W1", 0) is none
expect read_envelope("WW.\n..#", "W1 W1", 0) is none
expect read_envelope("WW.\n...", "W1", 0) is none

expect read_dips("left 2, top 3")
  is some([Dip { edge: :left, depth: 2 }, Dip { edge: :top, depth: 3 }])

expect read_dips("sideways 2") is none
