// Why a breadth-first search finds the shortest routes, even if its budget stops it early.
part of search

// The routes in the queue are true and never get shorter, and none is more than one dip longer than
// the next to be tried.
spec fn is_in_order(queue: [Find], done: Int, start: Envelope) -> Bool {
  queue.size >= 1
    and 0 <= done <= queue.size
    and queue[0].envelope == start
    and queue[0].dips.size == 0
    and every i, find in queue {
      is_same_envelope(find.envelope, start)
        and is_true_route(find, start)
        and (done == queue.size or find.dips.size <= queue[done].dips.size + 1)
        and every j in 0..i { queue[j].dips.size <= find.dips.size }
    }
}

spec fn are_queued(seen: Set<(List<Stamp>, Int)>, queue: [Find]) -> Bool {
  every state in seen {
    any find in queue {
      find.envelope.stamps == state.0 and find.envelope.wettings == state.1
    }
  }
}

// The queue has a route to this envelope that takes no more than `count` dips.
spec fn has_route(queue: [Find], envelope: Envelope, count: Int) -> Bool {
  any find in queue { find.envelope == envelope and find.dips.size <= count }
}

// Each of these dips has been tried on the find at `at`.
spec fn is_expanded(queue: [Find], at: Int, dips: [Dip]) -> Bool {
  0 <= at < queue.size and every dip in dips {
    if queue[at].envelope.allows(dip) {
      next = queue[at].envelope.dipped(dip)
      next.wettings > next.ink or has_route(queue, next, queue[at].dips.size + 1)
    }
  }
}

spec fn are_expanded(queue: [Find], done: Int, dips: [Dip]) -> Bool {
  every at in 0..done { is_expanded(queue, at, dips) }
}

// The search has reached this envelope within `count` dips, or hasn't gone beyond that many.
spec fn has_passed(queue: [Find], envelope: Envelope, count: Int) -> Bool {
  has_route(queue, envelope, count) or every find in queue { find.dips.size <= count }
}

// The search keeps up with any trail, dip for dip, until it stops.
proof fn follow(trail: Trail, count: Int, queue: [Find], done: Int, dips: [Dip], start: Envelope) {
  require keeps_ink(trail, start) and 0 <= count <= trail.dips.size
  require is_in_order(queue, done, start) and are_expanded(queue, done, dips)
  require every dip in trail.dips { dips.has(dip) }
  claim has_passed(queue, trail.envelopes[count], count)

  // If the envelope before this one has been tried, this one is queued. If it's still waiting, no
  // route in the queue is more than one dip longer.
  if count > 0 { follow(trail, count - 1, queue, done, dips, start) }
}

// This is one of the finds, and none before it has its stamps in the same places.
spec fn is_first(kept: Find, finds: [Find]) -> Bool {
  any at, find in finds {
    find == kept and every j in 0..at {
      places_of(finds[j].envelope.stamps) != places_of(kept.envelope.stamps)
    }
  }
}
