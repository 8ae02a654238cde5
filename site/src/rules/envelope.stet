// An envelope, and what one dip does to it.
import ./floating {
  Bath, float, have_floated, is_one_step, is_under, looseness_of, places_of, rose_far_enough,
  rose_no_further, went_straight_up,
}
import ./grid { Dip, Edge, Rect, is_reached }
import ./stamp { Stamp, are_tidy }

// `ink` is how many wettings the address can take and still be read.
pub type Envelope {
  pub readonly sheet: Rect,
  pub readonly stamps: List<Stamp>,
  pub readonly address: Rect,
  pub readonly ink: Int,
  pub readonly wettings: Int,
}
  claim @sheet.contains(@address)
  claim every stamp in @stamps { @sheet.contains(stamp.place) }
  claim every i, stamp in @stamps {
    every j, other in @stamps { i == j or not stamp.place.overlaps(other.place) }
  }
  claim every stamp in @stamps { stamp.soakings_left >= 1 }
  // A picture names its stamps by design, so twins could swap places and match it under par.
  claim @stamps.all_distinct(stamp => stamp.design)

// Returns none unless the address is on the sheet, and every stamp is stuck on it, clear of the
// others and of a different design.
pub fn Envelope.of(sheet: Rect, stamps: [Stamp], address: Rect, ink: Int) -> Envelope? {
  claim if result is some(made) {
    (made.sheet, made.address, made.ink, made.wettings) == (sheet, address, ink, 0)
      and made.stamps == stamps
  }

  has_twins = any i, stamp in stamps { stamps[..i].any(other => other.design == stamp.design) }
  if has_twins or not sheet.contains(address) { return none }
  if not are_tidy(stamps, sheet) or stamps.any(stamp => stamp.is_loose()) { return none }
  Envelope { sheet, stamps, address, ink, wettings: 0 }
}

// These are one envelope at two moments, so only what a dip can change may differ.
pub spec fn is_same_envelope(a: Envelope, b: Envelope) -> Bool {
  (a.sheet, a.address, a.ink) == (b.sheet, b.address, b.ink)
    and a.stamps.size == b.stamps.size
    and every i, stamp in a.stamps { stamp.design == b.stamps[i].design }
}

pub fn Envelope.places(self) -> List<Rect> {
  claim result == places_of(@stamps)

  @stamps.map(stamp => stamp.place)
}

pub fn Envelope.has_run(self) -> Bool { @wettings > @ink }

// Stamps may rest on the address for a while, but then it can't be read until they move on.
pub fn Envelope.is_readable(self) -> Bool {
  not @has_run() and not @stamps.any(stamp => stamp.place.overlaps(@address))
}

// Once the ink has run, there's nothing left to play for.
pub fn Envelope.allows(self, dip: Dip) -> Bool {
  spec width = @sheet.right - @sheet.left
  spec height = @sheet.bottom - @sheet.top
  spec deepest = if dip.edge is :left | :right { width } else { height }
  claim result == (1 <= dip.depth <= deepest and @wettings <= @ink)

  1 <= dip.depth <= @sheet.span(dip.edge) and not @has_run()
}

pub fn Envelope.all_dips(self) -> List<Dip> {
  claim every dip: Dip {
    if 1 <= dip.depth <= @sheet.span(dip.edge) { result.has(dip) }
  }

  var dips = List<Dip>()
  for edge in Edge.all {
    for depth in 1..=@sheet.span(edge) { dips.push(Dip { edge, depth }) }
  }

  dips
}

// A stamp comes loose in a dip that reaches it while it displays 1.
pub spec fn loosened_by(envelope: Envelope, dip: Dip) -> [Bool] {
  envelope.stamps.map(
    stamp => is_reached(stamp.place, envelope.sheet, dip) and stamp.soakings_left == 1
  )
}

// In these places, the loosened stamps have risen as far as they should, and no further.
spec fn has_settled(envelope: Envelope, dip: Dip, places: [Rect]) -> Bool {
  require dip.depth >= 1

  bath = Bath { sheet: envelope.sheet, dip }
  rose_far_enough(places, loosened_by(envelope, dip), bath)
    and rose_no_further(places_of(envelope.stamps), places, bath)
}

// The stamps while they're in the water: first just soaked, and then after each square of rising.
pub fn Envelope.drift(self, dip: Dip) -> List<List<Stamp>> {
  require @allows(dip)
  claim result.size >= 1 and result[0].size == @stamps.size
  claim every i, stamp in @stamps { result[0][i] == stamp.soaked(@sheet.submerged(dip)) }
  claim every frame in result {
    are_tidy(frame, @sheet) and have_floated(result[0], frame, dip.edge)
  }

  claim every at in 1..result.size { is_one_step(result[at - 1], result[at], dip.edge) }
  claim has_settled(self, dip, places_of(result[result.size - 1]))

  water = @sheet.submerged(dip)
  float(@stamps.map(stamp => stamp.soaked(water)), Bath { sheet: @sheet, dip })
}

pub fn Envelope.dipped(self, dip: Dip) -> Envelope {
  require @allows(dip)
  claim terminates
  claim result.sheet == @sheet and result.address == @address and result.ink == @ink
  claim result.wettings == @wettings + (if is_reached(@address, @sheet, dip) { 1 } else { 0 })

  // No stamp is lost, and each keeps its picture, its glue and its shape.
  claim result.stamps.size == @stamps.size
  claim every i, was in @stamps {
    now = result.stamps[i]
    now.design == was.design
      and now.glue == was.glue
      and went_straight_up(was.place, now.place, dip.edge)
  }

  // A stamp stays where it is, counting down its soakings, until it's soaked while it displays 1.
  claim every i, was in @stamps {
    now = result.stamps[i]
    if not is_reached(was.place, @sheet, dip) {
      now == was
    } else if was.soakings_left > 1 {
      now.place == was.place and now.soakings_left == was.soakings_left - 1
    } else {
      now.soakings_left == was.glue
    }
  }

  // No stamp ends up beyond one that was in its way.
  claim every i, lower in @stamps {
    every j, upper in @stamps {
      if is_under(lower.place, upper.place, dip.edge) {
        is_under(result.stamps[i].place, result.stamps[j].place, dip.edge)
      }
    }
  }

  // Each loose stamp rises until it's caught or clear of the water, and further only if it's
  // pushed.
  claim has_settled(self, dip, places_of(result.stamps))

  frames = @drift(dip)
  wets_address = @address.overlaps(@sheet.submerged(dip))
  Envelope {
    ..self,
    stamps: frames[frames.size - 1].map(stamp => stamp.dried()),
    wettings: if wets_address { @wettings + 1 } else { @wettings },
  }
}

// Returns none if the dip isn't allowed. A recursive spec needs this in place of `dipped`, since a
// proof can only see into such a call if its result is optional.
pub fn Envelope.after(self, dip: Dip) -> Envelope? {
  claim (result is not none) == @allows(dip)
  claim if result is some(next) { next == @dipped(dip) }

  if @allows(dip) { @dipped(dip) } else { none }
}
