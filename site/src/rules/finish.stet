// The search for the shortest way from an envelope to its picture.
import ./envelope { Envelope }
import ./floating { places_of }
import ./grid { Dip, Edge, Rect }
import ./stamp { Stamp }
import ./trail { Trail }

part proofs/finish

// How many dips it takes, and the first of them.
pub data Finish { dips: Int, first: Dip }

// Some `count` legal dips, or fewer, put the stamps in the picture's places without the ink
// running.
pub spec fn can_finish(envelope: Envelope, picture: [Rect], count: Int) -> Bool {
  decreases max(count, 0)

  if count < 0 or envelope.wettings > envelope.ink { return false }
  if places_of(envelope.stamps) == picture { return true }
  count >= 1 and any dip: Dip {
    envelope.after(dip) is some(next) and can_finish(next, picture, count - 1)
  }
}

// This dip is allowed, and is the first of `count` or fewer that finish.
pub spec fn starts_finish(dip: Dip, envelope: Envelope, picture: [Rect], count: Int) -> Bool {
  envelope.after(dip) is some(next) and can_finish(next, picture, count - 1)
}

spec fn rank_of(edge: Edge) -> Int {
  match edge {
    :left => 1
    :top => 2
    :bottom => 3
    :right => 4
  }
}

// This dip starts a finish of `count` dips, and wins a tie with any other that does.
pub spec fn is_preferred(dip: Dip, envelope: Envelope, picture: [Rect], count: Int) -> Bool {
  starts_finish(dip, envelope, picture, count) and every other: Dip {
    if starts_finish(other, envelope, picture, count) {
      rank_of(dip.edge) < rank_of(other.edge)
        or (dip.edge == other.edge and dip.depth <= other.depth)
    }
  }
}

// `dead_ends` has the envelopes that have been tried, each with a number of dips that was too few.
pub type Finder { pub readonly picture: List<Rect>, dead_ends: Map<Envelope, Int> }
  claim every envelope, count in @dead_ends { not can_finish(envelope, @picture, count) }

pub fn Finder.new(picture: [Rect]) -> Finder {
  claim result.picture == picture

  Finder { picture, dead_ends: Map() }
}

// Returns none if the picture can't be made in `max_dips`.
pub fn Finder.shortest(edit self, envelope: Envelope, max_dips: Int) -> Finish? {
  proved require envelope.stamps.size == @picture.size and not can_finish(envelope, @picture, 0)
  claim @picture == old @picture
  claim if result is some(finish) {
    1 <= finish.dips <= max_dips
      and is_preferred(finish.first, envelope, @picture, finish.dips)
      and not can_finish(envelope, @picture, finish.dips - 1)
  } else {
    not can_finish(envelope, @picture, max_dips)
  }

  for dips in 1..=max_dips {
    if @first_dip(envelope, dips) is some(first) { return Finish { dips, first } }
  }

  none
}

pub fn Finder.finishes(edit self, envelope: Envelope, count: Int) -> Bool {
  proved require envelope.stamps.size == @picture.size
  claim @picture == old @picture
  claim result == can_finish(envelope, @picture, count)

  proof none_is_shorter(envelope, @picture, count)
  if envelope.has_run() or is_too_far(envelope, @picture, count) { return false }
  if every i, stamp in envelope.stamps { stamp.place == @picture[i] } { return true }
  if @dead_ends.get(envelope) is some(too_few) and too_few >= count {
    proof more_dips_will_do(envelope, @picture, count, too_few)
    return false
  }

  if @first_dip(envelope, count) is not none { return true }
  @dead_ends[envelope] = count
  false
}

fn Finder.first_dip(edit self, envelope: Envelope, count: Int) -> Dip? {
  proved require envelope.stamps.size == @picture.size and count >= 1
  claim @picture == old @picture
  claim if result is some(dip) {
    is_preferred(dip, envelope, @picture, count)
  } else {
    every dip: Dip { not starts_finish(dip, envelope, @picture, count) }
  }

  for at, edge in Edge.all {
    for depth in 1..envelope.sheet.span(edge) + 1 {
      invariant all_fail_before(at + 1, depth, envelope, @picture, count)

      dip = Dip { edge, depth }
      if envelope.after(dip) is some(next) and @finishes(next, count - 1) { return dip }
    }
  }

  none
}

// A dip soaks a stamp only once, and floats stamps only one way. Allowing for that leaves about ten
// thousand positions to try, of the millions that the last envelopes have.
fn is_too_far(envelope: Envelope, picture: [Rect], count: Int) -> Bool {
  proved require envelope.stamps.size == picture.size
  claim result == not has_enough(envelope, picture, count)

  edges_needed(envelope, picture) > count
    or any i, stamp in envelope.stamps { soakings_needed(stamp, picture[i]) > count }
}

fn edges_needed(envelope: Envelope, picture: [Rect]) -> Int {
  proved require envelope.stamps.size == picture.size

  var needed = 0
  for edge in Edge.all {
    if is_edge_needed(edge, envelope, picture) { needed += 1 }
  }

  needed
}

// Some stamp has to float away from this edge.
fn is_edge_needed(edge: Edge, envelope: Envelope, picture: [Rect]) -> Bool {
  proved require envelope.stamps.size == picture.size

  any i, stamp in envelope.stamps {
    match edge {
      :left => stamp.place.left < picture[i].left
      :top => stamp.place.top < picture[i].top
      :bottom => stamp.place.bottom > picture[i].bottom
      :right => stamp.place.right > picture[i].right
    }
  }
}

// A stamp that's in the wrong row and the wrong column has to come loose twice.
fn soakings_needed(stamp: Stamp, mount: Rect) -> Int {
  claim result == exact_soakings(stamp, mount)

  if stamp.place == mount { return 0 }
  floats_twice = stamp.place.left != mount.left and stamp.place.top != mount.top
  stamp.soakings_left + (if floats_twice { stamp.glue } else { 0 })
}
