import ./album
import ./envelope { Envelope }
import ./examples { attempt_after, long_voyage }
import ./grid { Dip, Edge }
import ./model { Early, Line, fewest_from }
import ./post

// The finish's length and the undos.
fn hint_after(number: Int, dips: Str) -> (Int?, Int) {
  hint = hint_for(attempt_after(album.letters[number - 1].puzzle, dips))
  (hint.finish?.dips, hint.undos)
}

expect hint_after(2, "bottom 3") == (some(1), 0)
expect hint_after(11, "top 3, left 2, bottom 1") == (none, 2)
expect hint_after(11, "{"left 1, ".repeat(6)}top 3, bottom 3, left 3") == (some(1), 9)
expect hint_after(8, "top 1, left 2, top 4") == (none, 1)
expect hint_after(24, "left 2") == (some(7), 1)

// Nine can never be won, and the one after Left 2 takes five more dips, where par is four.
test "of the 11 positions that a first dip leads to on envelope 11, 10 have no finish in sight" {
  start = Attempt(long_voyage())
  var finishes = Map<Envelope, Bool>()
  for dip in start.envelope().all_dips() {
    attempt = Attempt.replayed(start.puzzle, [dip]) else panic("not allowed")
    if attempt.envelope() == start.envelope() { continue }
    finishes[attempt.envelope()] = hint_for(attempt).finish is not none
  }

  expect finishes.size == 11 and finishes.count((_, has_finish) => not has_finish) == 10
}

// A player is on par when the dips made and the shortest finish add up to par.
fn is_on_par(attempt: Attempt, made: Int) -> Bool {
  par = attempt.puzzle.par()
  fewest_from(attempt.trail.envelopes[made], attempt.puzzle, par - made) is some(dips)
    and made + dips == par
}

test "a player who strays is sent back as far as a plain search says" (
  at: Early,
  seed: Int?,
  followed: Line,
  wandering: [(Edge, Line); 4],
) {
  set_time_limit(120s)
  puzzle = seed.map(number => post.letter_for(number).puzzle) else album.letters[at].puzzle
  var attempt =
    Attempt.replayed(puzzle, puzzle.route.dips[..followed % puzzle.par()]) else panic("unfair")
  for (edge, line) in wandering {
    dip = Dip { edge, depth: 1 + line % attempt.envelope().sheet.span(edge) }
    if attempt.allows(dip) { attempt.dip(dip) }
    if attempt.outcome() == :matched { return }
    kept = attempt.dip_count() - hint_for(attempt).undos
    expect is_on_par(attempt, kept)
    expect every made in kept + 1..=attempt.dip_count() { not is_on_par(attempt, made) }
  }
}

test "following the hints wins at par, whatever went before" (
  at: u8,
  wandering: [(Edge, Line); 8],
) {
  set_time_limit(120s)
  var attempt = Attempt(album.letters[at % album.letters.size].puzzle)
  for (edge, line) in wandering {
    dip = Dip { edge, depth: 1 + line % attempt.envelope().sheet.span(edge) }
    if attempt.allows(dip) { attempt.dip(dip) }
  }

  if attempt.outcome() == :matched { return }
  kept = attempt.dip_count() - hint_for(attempt).undos
  expect_par(Attempt.replayed(attempt.puzzle, attempt.trail.dips[..kept]) else panic("not allowed"))
}

test "following the hints wins every envelope at par" {
  set_time_limit(120s)
  expect_par(Attempt(album.letters[each(0..album.letters.size)].puzzle))
}

fn expect_par(take attempt: Attempt) {
  for left in reverse 1..=attempt.puzzle.par() - attempt.dip_count() {
    hint = hint_for(attempt)
    finish = hint.finish else panic("no finish")
    expect (finish.dips, hint.undos) == (left, 0)
    attempt.dip(finish.first)
  }

  expect attempt.outcome() == :matched
}
