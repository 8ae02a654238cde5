// One player's try at one puzzle.
import ./envelope { Envelope }
import ./grid { Dip }
import ./puzzle { Puzzle }
import ./trail { Trail }

pub type Outcome = open | matched | ruined

pub type Hint = dip(Dip) | undo(count: Int)

pub type Attempt { pub readonly puzzle: Puzzle, pub readonly trail: Trail }
  claim @trail.start() == @puzzle.route.start()

pub fn Attempt.new(puzzle: Puzzle) -> Attempt {
  Attempt { puzzle, trail: Trail(puzzle.route.start()) }
}

pub fn Attempt.envelope(self) -> read Envelope { @trail.end() }

pub fn Attempt.dip_count(self) -> Int { @trail.dips.size }

pub fn Attempt.outcome(self) -> Outcome {
  // Nobody wins with an address that can't be read.
  claim if result == :matched { @envelope().is_readable() }

  if @envelope().has_run() { return :ruined }
  if @envelope().stamps.all(stamp => @puzzle.is_in_place(stamp)) { :matched } else { :open }
}

pub fn Attempt.allows(self, dip: Dip) -> Bool { @outcome() == :open and @envelope().allows(dip) }

pub fn Attempt.dip(edit self, dip: Dip) {
  require @allows(dip)

  @trail.add(dip)
}

// Gives the collector's next dip, or else how far back the player left the collector's route. It
// compares envelopes and not dips, since different dips often come to the same thing.
pub fn Attempt.hint(self) -> Hint? {
  if @outcome() == :matched { return none }
  route = @puzzle.route
  for kept, envelope in reverse @trail.envelopes {
    step = route.envelopes.find(envelope) else continue
    return if kept == @dip_count() { :dip(route.dips[step]) } else { :undo(@dip_count() - kept) }
  }

  none
}
