// Why the search may skip what it does, and why it misses no finish that a player could make.
part of finish

// No finish starts from an edge of a lower rank, or less deeply from this one.
spec fn all_fail_before(
  rank: Int,
  depth: Int,
  envelope: Envelope,
  picture: [Rect],
  count: Int,
) -> Bool {
  every dip: Dip {
    if starts_finish(dip, envelope, picture, count) {
      rank < rank_of(dip.edge) or (rank == rank_of(dip.edge) and depth <= dip.depth)
    }
  }
}

pub proof fn more_dips_will_do(envelope: Envelope, picture: [Rect], fewer: Int, more: Int) {
  require fewer <= more
  decreases max(fewer, 0)
  claim if can_finish(envelope, picture, fewer) { can_finish(envelope, picture, more) }

  if fewer >= 1 {
    prove every dip: Dip {
      if starts_finish(dip, envelope, picture, fewer) {
        starts_finish(dip, envelope, picture, more)
      }
    } by {
      if envelope.after(dip) is some(next) { more_dips_will_do(next, picture, fewer - 1, more - 1) }
    }
  }
}

spec fn exact_soakings(stamp: Stamp, mount: Rect) -> Int {
  if stamp.place == mount {
    0
  } else if stamp.place.left == mount.left or stamp.place.top == mount.top {
    stamp.soakings_left
  } else {
    stamp.soakings_left + stamp.glue
  }
}

spec fn has_enough(envelope: Envelope, picture: [Rect], count: Int) -> Bool {
  envelope.stamps.size == picture.size
    and edges_needed(envelope, picture) <= count
    and every i, stamp in envelope.stamps { exact_soakings(stamp, picture[i]) <= count }
}

// A dip takes at most one off each of the needs, and the picture has none.
proof fn none_is_shorter(envelope: Envelope, picture: [Rect], count: Int) {
  require envelope.stamps.size == picture.size
  decreases max(count, 0)
  claim if can_finish(envelope, picture, count) { has_enough(envelope, picture, count) }

  if count >= 1 {
    prove every dip: Dip {
      if starts_finish(dip, envelope, picture, count) { has_enough(envelope, picture, count) }
    } by {
      if envelope.after(dip) is some(next) {
        none_is_shorter(next, picture, count - 1)
        one_need_at_a_time(envelope, next, picture, dip, count)
      }
    }
  }
}

proof fn one_need_at_a_time(
  envelope: Envelope,
  next: Envelope,
  picture: [Rect],
  dip: Dip,
  count: Int,
) {
  require envelope.stamps.size == picture.size and envelope.after(dip) == next
  require has_enough(next, picture, count - 1)
  claim has_enough(envelope, picture, count)

  prove every edge: Edge {
    if edge != dip.edge and is_edge_needed(edge, envelope, picture) {
      is_edge_needed(edge, next, picture)
    }
  }

  prove edges_needed(envelope, picture) <= edges_needed(next, picture) + 1 by { cases dip.edge }
  prove every i, stamp in envelope.stamps {
    exact_soakings(stamp, picture[i]) <= exact_soakings(next.stamps[i], picture[i]) + 1
  }
}

// Whoever makes the picture by legal dips could finish from each envelope on the way.
pub proof fn trail_finishes(trail: Trail, made: Int, picture: [Rect]) {
  require 0 <= made <= trail.dips.size and trail.end().wettings <= trail.end().ink
  require places_of(trail.end().stamps) == picture
  decreases trail.dips.size - made
  claim can_finish(trail.envelopes[made], picture, trail.dips.size - made)

  if made < trail.dips.size {
    trail_finishes(trail, made + 1, picture)
    one_dip_earlier(trail.envelopes[made], trail.dips[made], picture, trail.dips.size - made)
  }
}

pub proof fn one_dip_earlier(envelope: Envelope, dip: Dip, picture: [Rect], count: Int) {
  require starts_finish(dip, envelope, picture, count)
  claim can_finish(envelope, picture, count)
}
