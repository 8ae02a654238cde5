// Proves that the claims about floating leave no freedom: only one arrangement meets them all. So
// no change to the code can land a stamp on another square, and keep them true.
import ./envelope { Envelope, loosened_by }
import ./floating {
  Bath, height_gained, is_caught, is_under, places_of, presses_on, room_above, rose_far_enough,
  rose_no_further, went_straight_up,
}
import ./grid { Dip, Rect, height_of }

pub proof fn a_dip_has_one_ending(envelope: Envelope, dip: Dip, places: [Rect]) {
  require envelope.allows(dip)

  spec was = places_of(envelope.stamps)
  spec bath = Bath { sheet: envelope.sheet, dip }
  claim is_an_ending(was, places, loosened_by(envelope, dip), bath)
    == (places == places_of(envelope.dipped(dip).stamps))

  ending = places_of(envelope.dipped(dip).stamps)
  are_loose = loosened_by(envelope, dip)
  prove is_an_ending(was, ending, are_loose, bath)
  if is_an_ending(was, places, are_loose, bath) {
    prove every i in 0..was.size { places[i] == ending[i] } by {
      is_no_higher(i, was, places, ending, are_loose, bath)
      is_no_higher(i, was, ending, places, are_loose, bath)
    }
  }
}

// What `Envelope.dipped` claims about where the stamps end up.
spec fn is_an_ending(was: [Rect], now: [Rect], are_loose: [Bool], bath: Bath) -> Bool {
  rose_far_enough(now, are_loose, bath)
    and rose_no_further(was, now, bath)
    and kept_order(was, now, are_loose, bath)
}

// Only loose stamps have moved, straight up and within the sheet, and none has got past another.
spec fn kept_order(was: [Rect], now: [Rect], are_loose: [Bool], bath: Bath) -> Bool {
  now.size == was.size and are_loose.size == was.size and every i, place in was {
    (are_loose[i] or now[i] == place)
      and went_straight_up(place, now[i], bath.dip.edge)
      and room_above(now[i], bath) >= 0
      and height_of(place, bath.sheet, bath.dip.edge) >= 0
      and every j, other in was {
        (i == j or not place.overlaps(other))
          and if is_under(place, other, bath.dip.edge) { is_under(now[i], now[j], bath.dip.edge) }
      }
  }
}

// A stamp that's higher in one ending was either lifted by the water, and so is caught in the
// other, or was pushed by a lower stamp that's higher too.
proof fn is_no_higher(
  at: Int,
  was: [Rect],
  one: [Rect],
  other: [Rect],
  are_loose: [Bool],
  bath: Bath,
) {
  require 0 <= at < was.size
  require is_an_ending(was, one, are_loose, bath) and is_an_ending(was, other, are_loose, bath)
  decreases height_of(one[at], bath.sheet, bath.dip.edge)
  claim height_gained(other[at], one[at], bath.dip.edge) <= 0

  if is_caught(at, other, are_loose, bath) {
    caught_is_highest(at, was, one, other, are_loose, bath)
  }

  prove every j, pusher in one {
    if presses_on(pusher, one[at], bath.dip.edge) {
      height_gained(other[at], one[at], bath.dip.edge) <= 0
    }
  } by {
    is_no_higher(j, was, one, other, are_loose, bath)
  }
}

// A stamp that's caught in `other` couldn't be any higher without passing through something.
proof fn caught_is_highest(
  at: Int,
  was: [Rect],
  one: [Rect],
  other: [Rect],
  are_loose: [Bool],
  bath: Bath,
) {
  require 0 <= at < was.size
  require kept_order(was, one, are_loose, bath) and kept_order(was, other, are_loose, bath)
  require is_caught(at, other, are_loose, bath)
  decreases room_above(other[at], bath)
  claim height_gained(other[at], one[at], bath.dip.edge) <= 0

  prove every j, upper in other {
    if presses_on(other[at], upper, bath.dip.edge) and is_caught(j, other, are_loose, bath) {
      height_gained(other[at], one[at], bath.dip.edge) <= 0
    }
  } by {
    caught_is_highest(j, was, one, other, are_loose, bath)
  }
}
