// A breadth-first search of what can be made of an envelope.
import ./envelope { Envelope }
import ./grid { Dip, Rect }
import ./stamp { Stamp }

pub data Find { envelope: Envelope, dips: List<Dip> }

// One shortest route to each arrangement of the stamps, nearest first, leaving out any route that
// makes the ink run. The search stops once it has tried every dip on `budget` envelopes.
pub fn explore(start: Envelope, max_dips: Int, budget: Int = Int.max_value()) -> List<Find> {
  all_dips = start.all_dips()
  var queue: List<Find> = [Find { envelope: start, dips: [] }], done = 0
  var seen = Set<(List<Stamp>, Int)>()
  seen.add((copy start.stamps, start.wettings))
  while done < min(queue.size, budget) and queue[done].dips.size < max_dips {
    for dip in all_dips {
      envelope = queue[done].envelope.dipped(dip)
      if not envelope.has_run() and seen.add((envelope.stamps, envelope.wettings)) {
        queue.push(Find { envelope, dips: queue[done].dips + [dip] })
      }
    }

    done += 1
  }

  var arrangements = Set<List<Rect>>()
  queue.retain(find => arrangements.add(find.envelope.places()))
  queue
}
