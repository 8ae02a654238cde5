import ./attempt { Attempt }
import ./envelope { Envelope }
import ./grid { Dip }
import ./model { searched_par }
import ./stamp { Stamp }

test "no envelope of the album can be done in less than its par" {
  set_time_limit(120s)
  puzzle = letters[each(0..letters.size)].puzzle
  expect searched_par(puzzle) == puzzle.par()
}

test "every stamp of the album is the size that the catalog gives" {
  for letter in letters {
    for stamp in letter.puzzle.picture() {
      expect (stamp.place.width(), stamp.place.height())
        == (stamp.design.width, stamp.design.height)
    }
  }
}

test "the envelopes never get shorter" {
  pars = letters.map(letter => letter.puzzle.par())
  expect pars == pars.sorted()
}

// Scores and links go by an envelope's number, so a new envelope has to go at the end.
test "each envelope keeps its number and its par" {
  expect letters[..24].map(letter => "{letter.title} {letter.puzzle.par()}").join(", ")
    == "First Flight 1, Any Side Up 2, Shunting 2, Stubborn Gum 2, Caught Underneath 2, "
      + "Mind the Ink 3, Sealed Orders 3, Not a Drop 3, Par Avion 3, Seed Catalog 3, "
      + "Long Voyage 4, Harbour Dues 4, Mountain Railway 4, All One Gum 4, Night Mail 4, "
      + "Gone to Sea 5, Tall Stories 5, Redirected 5, Small Change 5, Diplomatic Bag 6, "
      + "Invisible Ink 6, Family Reunion 6, Dead Letter 7, The Crown Jewel 7"
}

test "the Butterfly stops a stamp on the fifth envelope, as its note says" {
  route = letters[4].puzzle.route
  start = route.start()
  others = start.stamps.filter(stamp => stamp.design != :butterfly)
  var without = Envelope.of(start.sheet, others, start.address, start.ink) else panic("untidy")
  for dip in route.dips { without = without.dipped(dip) }
  expect without.stamps.any(stamp => not letters[4].puzzle.is_in_place(stamp))
}

// What the first six envelopes teach, in their order.
type Lesson = floating | any_edge | pushing | strong_glue | catching | ink

fn shows(lesson: Lesson, before: Envelope, dip: Dip) -> Bool {
  after = before.dipped(dip)
  var moved = List<Stamp>()
  for i, stamp in after.stamps {
    if stamp.place != before.stamps[i].place { moved.push(stamp) }
  }

  match lesson {
    :floating => not moved.is_empty()
    :any_edge => not moved.is_empty() and dip.edge != :bottom
    :pushing => moved.any(stamp => is_past_waterline(stamp, before, dip))
    :strong_glue => moved.any(stamp => stamp.glue > 1)
    :catching => moved.any(stamp => is_caught_by_stuck(stamp, before, dip))
    :ink => after.wettings > before.wettings and after.wettings == after.ink
  }
}

fn is_past_waterline(stamp: Stamp, envelope: Envelope, dip: Dip) -> Bool {
  not stamp.place.overlaps(envelope.sheet.submerged(Dip { ..dip, depth: dip.depth + 1 }))
}

fn is_caught_by_stuck(stamp: Stamp, before: Envelope, dip: Dip) -> Bool {
  water = before.sheet.submerged(dip)
  stuck = before.stamps.filter(other => not other.soaked(water).is_loose())
  stamp.place.overlaps(water)
    and stuck.any(other => stamp.place.is_just_under(other.place, dip.edge))
}

// Every way to go on from here that makes the picture at par.
fn wins_at_par(attempt: Attempt) -> List<Attempt> {
  if attempt.outcome() == :matched { return [attempt] }
  if attempt.dip_count() == attempt.puzzle.par() { return [] }
  attempt.envelope().all_dips().filter(dip => attempt.allows(dip)).flat_map(dip => {
    var next = copy attempt
    next.dip(dip)
    wins_at_par(next)
  })
}

test "no lesson can be done at par without the rule that it teaches" {
  lesson = Lesson.all[each(0..Lesson.all.size)]
  wins = wins_at_par(Attempt(letters[Int(lesson)].puzzle))
  expect not wins.is_empty()
  for win in wins {
    expect any i, dip in win.trail.dips { shows(lesson, win.trail.envelopes[i], dip) }
  }
}
