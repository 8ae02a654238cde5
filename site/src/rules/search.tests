import ./examples { envelope_of }

// Each square that the crown can reach, and in how many dips.
fn reach(sketch: Str, glue: Str, ink: Int, max_dips: Int) -> List<(Int, Int)> {
  start = envelope_of(sketch, glue, ink)
  explore(start, max_dips).map(find => (find.envelope.stamps[0].place.left, find.dips.size))
}

test "the search finds each arrangement once, by its shortest route" {
  expect reach("C.#.", "C2", 1, 9) == [(0, 0), (1, 2), (2, 2), (3, 2)]
}

test "it leaves out what would wash the address away, or would take too many dips" {
  expect reach("C.#.", "C1", 0, 9) == [(0, 0), (1, 1), (2, 1)]
  expect reach("C.#.", "C2", 1, 1) == [(0, 0)]
}
