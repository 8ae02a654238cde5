// Where a player stands.
import ./attempt { Attempt }
import ./finish {
  Finder, Finish, can_finish, is_preferred, more_dips_will_do, one_dip_earlier, trail_finishes,
}
import ./floating { places_of }

// `finish` is the shortest one, if par more dips are enough. `undos` is the fewest that get back on
// par, so it's 0 for a player who's on par.
pub data Hint { finish: Finish?, undos: Int }

// After the attempt's first `made` dips, what's left of par is enough to finish.
spec fn was_on_par(attempt: Attempt, made: Int) -> Bool {
  (picture, par) = (places_of(attempt.puzzle.picture()), attempt.puzzle.par())
  0 <= made <= attempt.dip_count()
    and can_finish(attempt.trail.envelopes[made], picture, par - made)
}

pub fn hint_for(attempt: Attempt) -> Hint {
  require attempt.outcome() != :matched

  spec now = attempt.envelope()
  spec picture = places_of(attempt.puzzle.picture())
  claim if result.finish is some(finish) {
    1 <= finish.dips <= attempt.puzzle.par()
      and attempt.allows(finish.first)
      and is_preferred(finish.first, now, picture, finish.dips)
      and not can_finish(now, picture, finish.dips - 1)
  } else {
    not can_finish(now, picture, attempt.puzzle.par())
  }

  claim was_on_par(attempt, attempt.dip_count() - result.undos)
  claim every fewer in 0..result.undos { not was_on_par(attempt, attempt.dip_count() - fewer) }

  // Go back always has something to undo, and nobody is sent back who could finish at par.
  claim (result.undos == 0)
    == (result.finish is some(finish) and attempt.dip_count() + finish.dips <= attempt.puzzle.par())

  par = attempt.puzzle.par()
  var finder = Finder(attempt.puzzle.route.end().places())
  finish = finder.shortest(attempt.envelope(), par)
  var made = attempt.dip_count()

  // The start needs no search, since the collector's route is on par.
  proof trail_finishes(attempt.puzzle.route, 0, finder.picture)
  while made > 0 and not finder.finishes(attempt.trail.envelopes[made], par - made) { made -= 1 }

  // What's left of par is enough just when the shortest finish fits into it.
  spec left = par - attempt.dip_count()
  proof if finish is some(found) {
    one_dip_earlier(now, found.first, picture, found.dips)
    if found.dips <= left {
      more_dips_will_do(now, picture, found.dips, left)
    } else {
      more_dips_will_do(now, picture, left, found.dips - 1)
    }
  } else {
    more_dips_will_do(now, picture, left, par)
  }

  Hint { finish, undos: attempt.dip_count() - made }
}
