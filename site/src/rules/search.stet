// A breadth-first search of what can be made of an envelope.
import ./envelope { Envelope, is_same_envelope }
import ./floating { places_of }
import ./grid { Dip, Rect }
import ./stamp { Stamp }
import ./trail { Trail }

part proofs/search

pub data Find { envelope: Envelope, dips: List<Dip> }

// Whoever begins with this find's dips has its envelope after them.
pub spec fn is_true_route(find: Find, start: Envelope) -> Bool {
  every trail: Trail {
    if trail.start() == start
        and find.dips.size <= trail.dips.size
        and trail.dips[..find.dips.size] == find.dips {
      trail.envelopes[find.dips.size] == find.envelope
    }
  }
}

// No legal dips put the stamps in this find's places sooner, unless they make the ink run.
pub spec fn is_shortest(find: Find, start: Envelope) -> Bool {
  every trail: Trail {
    if keeps_ink(trail, start)
        and places_of(trail.end().stamps) == places_of(find.envelope.stamps) {
      trail.dips.size >= find.dips.size
    }
  }
}

pub spec fn keeps_ink(trail: Trail, start: Envelope) -> Bool {
  trail.start() == start and trail.end().wettings <= start.ink
}

// One shortest route to each arrangement of the stamps, nearest first, leaving out any route that
// makes the ink run. The search stops once it has tried every dip on `budget` envelopes.
pub fn explore(start: Envelope, max_dips: Int, budget: Int = Int.max_value()) -> List<Find> {
  claim every find in result { is_true_route(find, start) and is_shortest(find, start) }

  all_dips = start.all_dips()
  var queue: List<Find> = [Find { envelope: start, dips: [] }], done = 0
  var seen = Set<(List<Stamp>, Int)>()
  seen.add((copy start.stamps, start.wettings))
  while done < min(queue.size, budget) and queue[done].dips.size < max_dips {
    invariant is_in_order(queue, done, start) and are_queued(seen, queue)
    invariant are_expanded(queue, done, all_dips)

    for tried, dip in all_dips {
      invariant is_in_order(queue, done, start) and are_queued(seen, queue)
      invariant are_expanded(queue, done, all_dips)
      invariant is_expanded(queue, done, all_dips[..tried])

      envelope = queue[done].envelope.dipped(dip)
      if not envelope.has_run() and seen.add((envelope.stamps, envelope.wettings)) {
        queue.push(Find { envelope, dips: queue[done].dips + [dip] })
      }
    }

    done += 1
  }

  prove every trail: Trail {
    if keeps_ink(trail, start) { has_passed(queue, trail.end(), trail.dips.size) }
  } by {
    follow(trail, trail.dips.size, queue, done, all_dips, start)
  }

  first_of_each(queue)
}

// Keeps the first find of each arrangement.
fn first_of_each(take finds: List<Find>) -> List<Find> {
  claim every kept in result { is_first(kept, old finds) }

  var arrangements = Set<List<Rect>>(), firsts = List<Find>()
  for at, find in take finds {
    invariant every earlier in (old finds)[..at] { arrangements.has(earlier.envelope.places()) }
    invariant every kept in firsts { is_first(kept, old finds) }

    if arrangements.add(find.envelope.places()) { firsts.push(find) }
  }

  firsts
}
