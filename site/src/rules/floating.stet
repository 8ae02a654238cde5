// How loose stamps float while an envelope is in the water.
import ./grid { Dip, Edge, Rect, height_of, is_reached }
import ./stamp { Stamp, are_tidy }

// A sheet of paper that's being dipped.
pub data Bath { sheet: Rect, dip: Dip } where dip.depth >= 1

// How far up `now` is from `was`.
pub spec fn height_gained(was: Rect, now: Rect, edge: Edge) -> Int {
  match edge {
    :left => now.left - was.left
    :top => now.top - was.top
    :bottom => was.top - now.top
    :right => was.left - now.left
  }
}

// `now` is the same shape as `was`, and is either in the same place or straight above it.
pub spec fn went_straight_up(was: Rect, now: Rect, edge: Edge) -> Bool {
  now.right - now.left == was.right - was.left
    and now.bottom - now.top == was.bottom - was.top
    and (if edge is :left | :right { now.top == was.top } else { now.left == was.left })
    and height_gained(was, now, edge) >= 0
}

// How many squares lie between this place and the sheet's far edge.
pub spec fn room_above(place: Rect, bath: Bath) -> Int {
  match bath.dip.edge {
    :left => bath.sheet.right - place.right
    :top => bath.sheet.bottom - place.bottom
    :bottom => place.top - bath.sheet.top
    :right => place.left - bath.sheet.left
  }
}

// How far the bottom of `upper` is above the top of `lower`.
pub spec fn gap_between(lower: Rect, upper: Rect, edge: Edge) -> Int {
  match edge {
    :left => upper.left - lower.right
    :top => upper.top - lower.bottom
    :bottom => lower.top - upper.bottom
    :right => lower.left - upper.right
  }
}

// `upper` is in the way of `lower`, however far above it.
pub spec fn is_under(lower: Rect, upper: Rect, edge: Edge) -> Bool {
  shares_rows = max(lower.top, upper.top) < min(lower.bottom, upper.bottom)
  shares_columns = max(lower.left, upper.left) < min(lower.right, upper.right)
  (if edge is :left | :right { shares_rows } else { shares_columns })
    and gap_between(lower, upper, edge) >= 0
}

// `lower` couldn't rise at all without pushing `upper`.
pub spec fn presses_on(lower: Rect, upper: Rect, edge: Edge) -> Bool {
  is_under(lower, upper, edge) and gap_between(lower, upper, edge) == 0
}

// Only loose stamps have moved, each has gone straight up, and none has got past another.
pub spec fn have_floated(was: [Stamp], now: [Stamp], edge: Edge) -> Bool {
  now.size == was.size and every i, stamp in was {
    now[i] == Stamp { ..stamp, place: now[i].place }
      and (stamp.is_loose() or now[i].place == stamp.place)
      and went_straight_up(stamp.place, now[i].place, edge)
      and every j, other in was {
        if is_under(stamp.place, other.place, edge) { is_under(now[i].place, now[j].place, edge) }
      }
  }
}

// No stamp has moved by more than one square.
pub spec fn is_one_step(was: [Stamp], now: [Stamp], edge: Edge) -> Bool {
  now.size == was.size
    and every i, stamp in was { 0 <= height_gained(stamp.place, now[i].place, edge) <= 1 }
}

// The stamp at `at` can't rise: it's stuck, or it's at the far edge, or it presses on another
// that's caught. So a loose stamp with room to move never catches one, and is pushed instead.
pub spec fn is_caught(at: Int, places: [Rect], are_loose: [Bool], bath: Bath) -> Bool {
  require 0 <= at < places.size and are_loose.size == places.size
  decreases max(room_above(places[at], bath), 0)

  if not are_loose[at] or room_above(places[at], bath) <= 0 { return true }
  any j, other in places {
    presses_on(places[at], other, bath.dip.edge) and is_caught(j, places, are_loose, bath)
  }
}

// No stamp has stopped early: any that's still in the water is caught.
pub spec fn rose_far_enough(places: [Rect], are_loose: [Bool], bath: Bath) -> Bool {
  are_loose.size == places.size and every i, place in places {
    if is_reached(place, bath.sheet, bath.dip) { is_caught(i, places, are_loose, bath) }
  }
}

// No stamp has gone past the waterline, unless another that has moved is pressing on it.
pub spec fn rose_no_further(was: [Rect], now: [Rect], bath: Bath) -> Bool {
  now.size == was.size and every i, place in now {
    place == was[i]
      or height_of(place, bath.sheet, bath.dip.edge) <= bath.dip.depth
      or any j, pusher in now {
        pusher != was[j] and presses_on(pusher, place, bath.dip.edge)
      }
  }
}

pub spec fn places_of(stamps: [Stamp]) -> [Rect] { stamps.map(stamp => stamp.place) }

pub spec fn looseness_of(stamps: [Stamp]) -> [Bool] {
  stamps.map(stamp => stamp.soakings_left == 0)
}

// How many squares the stamps could rise between them, if nothing were in their way.
spec fn total_room(stamps: [Stamp], bath: Bath) -> Int {
  stamps.sum(stamp => room_above(stamp.place, bath))
}

// Lets the loose stamps rise until nothing more can. Returns each arrangement that they pass
// through, a square apart, from where they start to where they stop.
pub fn float(stamps: [Stamp], bath: Bath) -> List<List<Stamp>> {
  proved require are_tidy(stamps, bath.sheet)
  claim result.size >= 1 and result[0] == stamps
  claim every frame in result {
    are_tidy(frame, bath.sheet) and have_floated(stamps, frame, bath.dip.edge)
  }

  claim every at in 1..result.size { is_one_step(result[at - 1], result[at], bath.dip.edge) }
  claim rose_far_enough(places_of(result[result.size - 1]), looseness_of(stamps), bath)
  claim rose_no_further(places_of(stamps), places_of(result[result.size - 1]), bath)

  var frames: List<List<Stamp>> = [stamps]
  loop {
    decreases total_room(frames[frames.size - 1], bath)

    next = rise_one_square(frames[frames.size - 1], bath) else return frames
    frames.push(next)
  }
}

// Returns none if nothing can rise.
fn rise_one_square(stamps: [Stamp], bath: Bath) -> List<Stamp>? {
  proved require are_tidy(stamps, bath.sheet)
  claim if result is some(next) {
    are_tidy(next, bath.sheet)
      and have_floated(stamps, next, bath.dip.edge)
      and is_one_step(stamps, next, bath.dip.edge)
      and rose_no_further(places_of(stamps), places_of(next), bath)
      and 0 <= total_room(next, bath) < total_room(stamps, bath)
  } else {
    rose_far_enough(places_of(stamps), looseness_of(stamps), bath)
  }

  rising = find_rising(stamps, bath)
  if rising.is_empty() { return none }
  List.filled_by(stamps.size, i => {
    stamp = stamps[i]
    if rising.has(i) { Stamp { ..stamp, place: stamp.place.raised(bath.dip.edge) } } else { stamp }
  })
}

// Whatever is just above a member of this group is in the group too.
spec fn is_whole(group: [Int], stamps: [Stamp], edge: Edge) -> Bool {
  every member in group {
    0 <= member < stamps.size and every j, other in stamps {
      if presses_on(stamps[member].place, other.place, edge) { group.has(j) }
    }
  }
}

// A member of this group presses on the stamp at `at`.
spec fn is_pushed(at: Int, group: [Int], stamps: [Stamp], edge: Edge) -> Bool {
  0 <= at < stamps.size and any j, pusher in stamps {
    group.has(j) and presses_on(pusher.place, stamps[at].place, edge)
  }
}

spec fn is_caught_among(at: Int, stamps: [Stamp], bath: Bath) -> Bool {
  0 <= at < stamps.size and is_caught(at, places_of(stamps), looseness_of(stamps), bath)
}

// If any member of this group is caught, then so is the stamp at `at`.
spec fn is_caught_with(at: Int, group: [Int], stamps: [Stamp], bath: Bath) -> Bool {
  every member in group {
    if is_caught_among(member, stamps, bath) { is_caught_among(at, stamps, bath) }
  }
}

// The positions in `stamps` of those that rise next, some of which may be listed twice. The water
// lifts each wet stamp with its raft, unless any stamp of that raft is held.
fn find_rising(stamps: [Stamp], bath: Bath) -> List<Int> {
  proved require are_tidy(stamps, bath.sheet)
  claim is_whole(result, stamps, bath.dip.edge)
  claim every member in result { not is_held(stamps[member], bath) }
  claim every member in result {
    is_reached(stamps[member].place, bath.sheet, bath.dip)
      or is_pushed(member, result, stamps, bath.dip.edge)
  }

  claim every i, stamp in stamps {
    if is_reached(stamp.place, bath.sheet, bath.dip) {
      result.has(i) or is_caught_among(i, stamps, bath)
    }
  }

  water = bath.sheet.submerged(bath.dip)
  var rising = List<Int>()
  for i, stamp in stamps {
    if is_held(stamp, bath) or not stamp.place.overlaps(water) { continue }
    raft = raft_of(i, stamps, bath)
    if not raft.any(member => is_held(stamps[member], bath)) { rising.append(raft) }
  }

  rising
}

fn is_held(stamp: Stamp, bath: Bath) -> Bool {
  not stamp.is_loose() or stamp.place.is_at_top_of(bath.sheet, bath.dip.edge)
}

// A stamp's raft is itself and everything that it would have to push, directly or through others.
fn raft_of(lowest: Int, stamps: [Stamp], bath: Bath) -> List<Int> {
  proved require 0 <= lowest < stamps.size
  claim result.has(lowest) and is_whole(result, stamps, bath.dip.edge)
  claim every member in result {
    member == lowest or is_pushed(member, result, stamps, bath.dip.edge)
  }

  claim is_caught_with(lowest, result, stamps, bath)

  var raft: List<Int> = [lowest], done = 0
  while done < raft.size {
    decreases stamps.size - done

    // No stamp joins twice, so the raft can't outgrow the stamps.
    proof pigeonhole_in_range(raft, member => member, 0, stamps.size)
    pusher = stamps[raft[done]].place
    for j, other in stamps {
      if pusher.is_just_under(other.place, bath.dip.edge) and not raft.has(j) {
        // So if the newcomer is caught, its pusher is too.
        prove presses_on(places_of(stamps)[raft[done]], places_of(stamps)[j], bath.dip.edge)
        raft.push(j)
      }
    }

    done += 1
  }

  raft
}
