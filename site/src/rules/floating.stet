// How loose stamps float while an envelope is in the water.
import ./grid { Edge, Rect }
import ./stamp { Stamp, are_tidy }

// A sheet of paper with one edge down, and the part of it that's under water.
pub data Bath { sheet: Rect, edge: Edge, water: Rect }

// How far up `now` is from `was`.
pub spec fn height_gained(was: Rect, now: Rect, edge: Edge) -> Int {
  match edge {
    :left => now.left - was.left
    :top => now.top - was.top
    :bottom => was.top - now.top
    :right => was.left - now.left
  }
}

// `now` is the same shape as `was`, and is either in the same place or straight above it.
pub spec fn went_straight_up(was: Rect, now: Rect, edge: Edge) -> Bool {
  now.right - now.left == was.right - was.left
    and now.bottom - now.top == was.bottom - was.top
    and (if edge is :left | :right { now.top == was.top } else { now.left == was.left })
    and height_gained(was, now, edge) >= 0
}

// `upper` is in the way of `lower`, however far above it.
pub spec fn is_under(lower: Rect, upper: Rect, edge: Edge) -> Bool {
  shares_rows = max(lower.top, upper.top) < min(lower.bottom, upper.bottom)
  shares_columns = max(lower.left, upper.left) < min(lower.right, upper.right)
  match edge {
    :left => shares_rows and lower.right <= upper.left
    :top => shares_columns and lower.bottom <= upper.top
    :bottom => shares_columns and lower.top >= upper.bottom
    :right => shares_rows and lower.left >= upper.right
  }
}

// Only loose stamps have moved, each has gone straight up, and none has got past another.
pub spec fn have_floated(was: [Stamp], now: [Stamp], edge: Edge) -> Bool {
  now.size == was.size and every i, stamp in was {
    now[i] == Stamp { ..stamp, place: now[i].place }
      and (stamp.is_loose() or now[i].place == stamp.place)
      and went_straight_up(stamp.place, now[i].place, edge)
      and every j, other in was {
        if is_under(stamp.place, other.place, edge) { is_under(now[i].place, now[j].place, edge) }
      }
  }
}

// This stamp is loose and in the water, with nothing just above it.
pub spec fn is_free_to_rise(stamp: Stamp, stamps: [Stamp], bath: Bath) -> Bool {
  stamp.is_loose()
    and stamp.place.overlaps(bath.water)
    and not stamp.place.is_at_top_of(bath.sheet, bath.edge)
    and every other in stamps { not stamp.place.is_just_under(other.place, bath.edge) }
}

// Lets the loose stamps rise until nothing more can. Returns each arrangement that they pass
// through, a square apart, from where they start to where they stop.
pub fn float(stamps: [Stamp], bath: Bath) -> List<List<Stamp>> {
  proved require are_tidy(stamps, bath.sheet)
  claim result.size >= 1 and result[0] == stamps
  claim every frame in result {
    are_tidy(frame, bath.sheet) and have_floated(stamps, frame, bath.edge)
  }

  claim every stamp in result[result.size - 1] {
    not is_free_to_rise(stamp, result[result.size - 1], bath)
  }

  var frames: List<List<Stamp>> = [stamps]
  loop {
    next = rise_one_square(frames[frames.size - 1], bath) else return frames
    frames.push(next)
  }
}

// Returns none if nothing can rise.
fn rise_one_square(stamps: [Stamp], bath: Bath) -> List<Stamp>? {
  proved require are_tidy(stamps, bath.sheet)
  claim if result is some(next) {
    are_tidy(next, bath.sheet) and have_floated(stamps, next, bath.edge)
  } else {
    every stamp in stamps { not is_free_to_rise(stamp, stamps, bath) }
  }

  rising = find_rising(stamps, bath)
  if rising.is_empty() { return none }
  List.filled_by(stamps.size, i => {
    stamp = stamps[i]
    if rising.has(i) { Stamp { ..stamp, place: stamp.place.raised(bath.edge) } } else { stamp }
  })
}

// Whatever is just above a member of this group is in the group too.
spec fn is_whole(group: [Int], stamps: [Stamp], edge: Edge) -> Bool {
  every member in group {
    0 <= member < stamps.size and every j, other in stamps {
      if stamps[member].place.is_just_under(other.place, edge) { group.has(j) }
    }
  }
}

// The positions in `stamps` of those that rise next, some of which may be listed twice. The water
// lifts each wet stamp with its raft, unless any stamp of that raft is held.
fn find_rising(stamps: [Stamp], bath: Bath) -> List<Int> {
  claim is_whole(result, stamps, bath.edge)
  claim every member in result { not is_held(stamps[member], bath) }
  claim every i, stamp in stamps {
    if is_free_to_rise(stamp, stamps, bath) { result.has(i) }
  }

  var rising = List<Int>()
  for i, stamp in stamps {
    if is_held(stamp, bath) or not stamp.place.overlaps(bath.water) { continue }
    raft = raft_of(i, stamps, bath.edge)
    if not raft.any(member => is_held(stamps[member], bath)) { rising.append(raft) }
  }

  rising
}

fn is_held(stamp: Stamp, bath: Bath) -> Bool {
  not stamp.is_loose() or stamp.place.is_at_top_of(bath.sheet, bath.edge)
}

// A stamp's raft is itself and everything that it would have to push, directly or through others.
fn raft_of(lowest: Int, stamps: [Stamp], edge: Edge) -> List<Int> {
  proved require 0 <= lowest < stamps.size
  claim result.has(lowest) and is_whole(result, stamps, edge)
  claim result == [lowest]
    or any other in stamps { stamps[lowest].place.is_just_under(other.place, edge) }

  var raft: List<Int> = [lowest], done = 0
  while done < raft.size {
    pusher = stamps[raft[done]].place
    for j, other in stamps {
      if pusher.is_just_under(other.place, edge) and not raft.has(j) { raft.push(j) }
    }

    done += 1
  }

  raft
}
