import ./envelope { Envelope }
import ./grid { Dip }
import ./stamp { Stamp }
import ./trail { Trail }

// The collector's route from an envelope to its picture. The picture isn't stored separately, so
// there can't be one that legal dips don't reach.
pub type Puzzle { pub readonly route: Trail }
  claim @route.end().wettings <= @route.end().ink
  claim every stamp in @route.end().stamps { not stamp.place.overlaps(@route.end().address) }

// Returns none if a dip isn't allowed, or if they leave the address unreadable.
pub fn Puzzle.of(start: Envelope, dips: [Dip]) -> Puzzle? {
  claim if result is some(puzzle) { puzzle.route.start() == start and puzzle.route.dips == dips }

  var route = Trail(start)
  for dip in dips {
    if not route.end().allows(dip) { return none }
    route.add(dip)
  }

  if route.end().is_readable() { Puzzle { route } } else { none }
}

pub fn Puzzle.par(self) -> Int {
  claim result == @route.envelopes.size - 1

  @route.dips.size
}

pub fn Puzzle.picture(self) -> [Stamp] {
  claim result == @route.envelopes[@route.envelopes.size - 1].stamps

  @route.end().stamps
}

// Only a stamp's place matters, and not the number that it displays.
pub fn Puzzle.is_in_place(self, stamp: Stamp) -> Bool {
  @picture().any(pictured => pictured.design == stamp.design and pictured.place == stamp.place)
}
