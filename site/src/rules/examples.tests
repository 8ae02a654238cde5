// The envelopes, dips and games that several tests use. A mistake in writing one is a panic.
import ./album
import ./attempt { Attempt }
import ./envelope { Envelope }
import ./grid { Dip }
import ./puzzle { Puzzle }
import ./sketch { read_dips, read_envelope }

// Routes that win the album's envelopes.
pub const par_on_2 = "left 1, bottom 3"
pub const par_on_7 = "left 2, top 2, right 4"
pub const par_on_11 = "top 3, bottom 3, left 3, top 1"
pub const five_on_11 = "top 3, bottom 4, left 3, top 1, top 1"

// Envelope 11.
pub fn long_voyage() -> Puzzle { album.letters[10].puzzle }

pub fn dips_of(text: Str) -> List<Dip> { read_dips(text) else panic("the dips can't be read") }

pub fn envelope_of(sketch: Str, glues: Str, ink: Int) -> Envelope {
  read_envelope(sketch, glues, ink) else panic("the sketch can't be read")
}

pub fn attempt_after(puzzle: Puzzle, dips: Str) -> Attempt {
  Attempt.replayed(puzzle, dips_of(dips)) else panic("a dip isn't allowed")
}
