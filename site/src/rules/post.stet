// Makes up new puzzles, for when the album isn't enough.
import random { Rng }
import ./attempt { Attempt }
import ./envelope { Envelope }
import ./grid { Edge, Rect }
import ./letter { Letter }
import ./puzzle { Puzzle }
import ./search { Find, explore, is_shortest }
import ./stamp { Design, Stamp }

const sheet = Rect(0, 0, 7, 5)
const stamp_count = 5
const least_par = 3

// This keeps the wait for a new envelope to a fraction of a second.
const search_budget = 1000

const names: List<Text> = [
  "Aunt Winifred", "Col. Mustard-Pott", "Rev. Septimus Gale", "Miss Clara Voss", "Dr. Anil Rao",
  "Mme. Zélie Brun", "Old Tom Puddle",
]

const houses: List<Text> = [
  "The Mill, Much Soaking",
  "3 Quai des Brumes, Brest",
  "Monsoon Villa, Kochi",
  "Weir Cottage, Dripsey",
  "Regnveien 11, Bergen",
]

pub fn letter_for(seed: Int) -> Letter {
  claim result.puzzle.par() >= 3

  // The page says of par that "It can't be done in fewer dips".
  claim every attempt: Attempt {
    if attempt.puzzle == result.puzzle and attempt.outcome() == :matched {
      attempt.dip_count() >= result.puzzle.par()
    }
  }

  name = names[seed.floor_mod(names.size)]
  Letter {
    title: "For {name}",
    note: "This one isn't in the album. Send a friend the page's link, and they'll get it too.",
    address: (name, houses[seed.floor_mod(houses.size)]),
    puzzle: deliver(seed),
  }
}

// The same seed always gives the same puzzle, so that a link to one can be shared. That depends on
// the catalog's order, the search's order and the constants above, so post.tests pins many links.
// It uses only `below` and `shuffle`, which `random` keeps the same between Stet's releases.
fn deliver(seed: Int) -> Puzzle {
  claim result.par() >= least_par
  claim is_shortest(
    Find { envelope: result.route.end(), dips: result.route.dips },
    result.route.start(),
  )

  var rng = random.new(seed)
  loop {
    start = random_envelope(edit rng)
    var finds = explore(start, 6, budget: search_budget)
    finds.retain(find => find.dips.size >= least_par and find.envelope.is_readable())
    rng.shuffle(edit finds)
    best = finds.max_by(find => (find.dips.size, appeal(start, find.envelope))) else continue
    return Puzzle.of(start, best.dips) else panic("the search took an unfair route")
  }
}

// A good picture moves every stamp, and sets them side by side as an album would.
fn appeal(start: Envelope, end: Envelope) -> Int {
  var points = 0
  places = end.places()
  for i, place in places {
    if place != start.stamps[i].place { points += 4 }
    for edge in Edge.all {
      points += places.count(other => place.is_just_under(other, edge))
    }
  }

  points
}

fn random_envelope(edit rng: Rng) -> Envelope {
  address = Rect(1 + rng.below(3), 2 + rng.below(2), 3, 1)
  var stamps = List<Stamp>()
  while stamps.size < stamp_count {
    design = Design.all[rng.below(Design.all.size)]
    place = random_place(edit rng, design)
    is_taken = stamps.any(stamp => stamp.design == design or stamp.place.overlaps(place))
    if is_taken or place.overlaps(address) { continue }

    // The glues go 1, 2, 3, 1, 2, so that every envelope has a mixture.
    stamps.push(Stamp(design, place, stamps.size % 3 + 1))
  }

  Envelope.of(sheet, stamps, address, 1 + rng.below(2)) else panic("the stamps overlap")
}

fn random_place(edit rng: Rng, design: Design) -> Rect {
  left = rng.below(sheet.width() - design.width + 1)
  top = rng.below(sheet.height() - design.height + 1)
  Rect(left, top, design.width, design.height)
}
