// One player's try at one puzzle.
import ./envelope { Envelope }
import ./floating { places_of }
import ./grid { Dip }
import ./puzzle { Puzzle }
import ./trail { Trail }

pub type Outcome = open | matched | ruined

pub type Attempt { pub readonly puzzle: Puzzle, pub readonly trail: Trail }
  claim @trail.start() == @puzzle.route.start()
  // No dip comes after the picture has been made.
  claim every made in 0..@trail.dips.size {
    places_of(@trail.envelopes[made].stamps) != places_of(@puzzle.picture())
  }

pub fn Attempt.new(puzzle: Puzzle) -> Attempt {
  claim result.puzzle == puzzle and result.trail.dips.is_empty()

  Attempt { puzzle, trail: Trail(puzzle.route.start()) }
}

// Returns none if one of the dips isn't allowed when its turn comes.
pub fn Attempt.replayed(puzzle: Puzzle, dips: [Dip]) -> Attempt? {
  claim if result is some(attempt) { attempt.puzzle == puzzle and attempt.trail.dips == dips }
  claim every played: Attempt {
    if played.puzzle == puzzle and played.trail.dips == dips { result == played }
  }

  var attempt = Attempt(puzzle)
  for made, dip in dips {
    invariant attempt.puzzle == puzzle and attempt.trail.dips == dips[..made]
    invariant every played: Attempt {
      if played.puzzle == puzzle and played.trail.dips == dips {
        every at in 0..=made { attempt.trail.envelopes[at] == played.trail.envelopes[at] }
      }
    }

    if not attempt.allows(dip) { return none }
    attempt.dip(dip)
  }

  attempt
}

pub fn Attempt.envelope(self) -> read Envelope {
  claim result == @trail.envelopes[@trail.envelopes.size - 1]

  @trail.end()
}

pub fn Attempt.dip_count(self) -> Int {
  claim result == @trail.envelopes.size - 1

  @trail.dips.size
}

pub fn Attempt.outcome(self) -> Outcome {
  spec now = @envelope()
  spec is_too_wet = now.wettings > @puzzle.route.start().ink
  spec is_as_pictured = places_of(now.stamps) == places_of(@puzzle.picture())
  claim (result == :matched) == (is_as_pictured and not is_too_wet)
  claim (result == :ruined) == is_too_wet

  // Nobody wins with an address that can't be read.
  claim if result == :matched { now.is_readable() }

  // Every puzzle can be won.
  claim if now == @puzzle.route.end() { result == :matched }

  if @envelope().has_run() { return :ruined }
  if @envelope().stamps.all(stamp => @puzzle.is_in_place(stamp)) { :matched } else { :open }
}

pub fn Attempt.allows(self, dip: Dip) -> Bool {
  claim result == (@outcome() == :open and 1 <= dip.depth <= @envelope().sheet.span(dip.edge))

  @outcome() == :open and @envelope().allows(dip)
}

pub fn Attempt.dip(edit self, dip: Dip) {
  require @allows(dip)
  claim @envelope() == (old @envelope()).dipped(dip)
  claim @dip_count() == old @dip_count() + 1 and @puzzle == old @puzzle

  @trail.add(dip)
}
