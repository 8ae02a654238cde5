import codec
import sha256
import ./examples { envelope_of }
import ./model { searched_par }

test "the post brings a puzzle that can't be done in less than its par" {
  puzzle = deliver(each(0, 1, 2, -5, 20270108, Int.max_value()))
  expect puzzle.par() >= 3
  expect searched_par(puzzle) == puzzle.par()
}

test "any seed brings a puzzle, whose par a plain search agrees with" (seed: Int) {
  set_time_limit(120s)
  puzzle = deliver(seed)
  expect searched_par(puzzle) == puzzle.par()
}

test "the seed decides the puzzle" { expect deliver(7) == deliver(7) and deliver(7) != deliver(8) }

// All that a link gives: the address, its square and its ink, then each stamp's letter, glue, first
// square and pictured square, and then the route.
fn spelled_out(seed: Int) -> List<Text> {
  letter = letter_for(seed)
  (start, picture) = (letter.puzzle.route.start(), letter.puzzle.picture())
  stamps = List.filled_by(picture.size, i => {
    (stamp, from, to) = (start.stamps[i], start.stamps[i].place, picture[i].place)
    "{Char(stamp.design.letter)}{stamp.glue} {from.left},{from.top}>{to.left},{to.top}"
  })

  [
    "{letter.address.0}, {letter.address.1}, at {start.address.left},{start.address.top}, ink {start.ink}",
    stamps.join("  "),
    letter.puzzle.route.dips.map(dip => "{dip.edge.name} {dip.depth}").join(", "),
  ]
}

// People have shared these links. If this test or the next fails, mend the change and leave the
// answers alone. A new kind of post needs a new kind of link.
test "a link still gives the envelope that it first did" {
  expect spelled_out(0) == [
    "Aunt Winifred, The Mill, Much Soaking, at 2,3, ink 2",
    "Z1 2,2>1,2  S2 5,0>1,0  C3 0,3>0,2  M1 3,0>0,0  Y2 3,1>0,1",
    "left 1, top 3, right 7, bottom 2",
  ]
  expect spelled_out(-5) == [
    "Rev. Septimus Gale, The Mill, Much Soaking, at 2,2, ink 2",
    "E1 0,4>0,2  C2 6,4>0,4  Y3 6,0>1,0  Z1 1,3>1,1  B2 0,1>0,0",
    "top 1, top 2, bottom 3, right 6",
  ]
  expect spelled_out(999999) == [
    "Aunt Winifred, Regnveien 11, Bergen, at 1,2, ink 2",
    "S1 4,0>4,2  W2 4,3>4,4  P3 2,0>2,3  A1 3,4>3,3  Z2 0,4>1,4",
    "top 1, bottom 5, left 1, top 4",
  ]
  expect spelled_out(20270301) == [
    "Rev. Septimus Gale, 3 Quai des Brumes, Brest, at 2,2, ink 2",
    "E1 4,1>5,0  L2 0,0>4,0  W3 5,4>5,2  Y1 3,4>6,1  M2 5,2>5,1",
    "left 1, bottom 1, left 6, bottom 4",
  ]
  expect spelled_out(Int.max_value()) == [
    "Aunt Winifred, Monsoon Villa, Kochi, at 1,2, ink 1",
    "T1 0,0>5,1  V2 4,0>5,0  E3 2,3>5,3  P1 5,4>6,2  A2 0,4>0,3",
    "top 1, bottom 2, bottom 2, left 6",
  ]
}

test "a hundred more links still give the envelopes that they first did" {
  set_time_limit(120s)
  seeds = List.filled_by(100, i => if i < 31 { 20270101 + i } else { i * 9973 })
  lines = seeds.flat_map(seed => spelled_out(seed))
  expect codec.hex(sha256.sha256(lines.join("\n")))
    == "359f284695188100f4b12470161d93147613baab6790cd637afcacd86ae1ad2e"
}

test "a picture appeals more if its stamps have moved, and then if they touch" {
  start = envelope_of("C..M.#", "C1 M1", 0)
  points = ["CM...#", ".C..M#", ".CM..#"].map(end => appeal(start, envelope_of(end, "C1 M1", 0)))
  expect points[0] < points[1] < points[2]
}
