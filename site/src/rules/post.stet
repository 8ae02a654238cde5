// Makes up new puzzles, for when the album isn't enough.
import random { Rng }
import ./envelope { Envelope }
import ./grid { Rect }
import ./puzzle { Puzzle }
import ./search { Find, explore }
import ./stamp { Design, Stamp }

const sheet = Rect(0, 0, 7, 5)
const stamp_count = 5
const least_par = 3

// This keeps the wait for a new envelope to a fraction of a second.
const search_budget = 600

// The same seed always gives the same puzzle, so that a link to one can be shared.
pub fn deliver(seed: Int) -> Puzzle {
  var rng = random.new(seed)
  loop {
    start = random_envelope(edit rng)
    var finds = explore(start, 6, budget: search_budget)
    finds.retain(find => find.dips.size >= least_par and find.envelope.is_readable())
    rng.shuffle(edit finds)
    best = finds.max_by(find => (find.dips.size, count_moved(start, find))) else continue
    return Puzzle.of(start, best.dips) else panic("the search took an unfair route")
  }
}

fn count_moved(start: Envelope, find: Find) -> Int {
  var moved = 0
  for i, stamp in start.stamps {
    if find.envelope.stamps[i].place != stamp.place { moved += 1 }
  }

  moved
}

fn random_envelope(edit rng: Rng) -> Envelope {
  address = Rect(rng.between(1, 3), rng.between(2, 3), 3, 1)
  var stamps = List<Stamp>()
  while stamps.size < stamp_count {
    design = Design.all[rng.below(Design.all.size)]
    place = random_place(edit rng, design)
    is_taken = stamps.any(stamp => stamp.design == design or stamp.place.overlaps(place))
    if is_taken or place.overlaps(address) { continue }

    // The glues go 1, 2, 3, 1, 2, so that every envelope has a mixture.
    stamps.push(Stamp(design, place, stamps.size % 3 + 1))
  }

  Envelope.of(sheet, stamps, address, rng.between(1, 2)) else panic("the stamps overlap")
}

fn random_place(edit rng: Rng, design: Design) -> Rect {
  left = rng.between(0, sheet.width() - design.width)
  top = rng.between(0, sheet.height() - design.height)
  Rect(left, top, design.width, design.height)
}
