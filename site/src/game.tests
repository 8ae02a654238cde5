import random
import test_tabs
import ./helpers { open_from_album, open_small, title_of }
import ./rules/album

// Making this many dips in the page would take minutes.
test "the history can take back more than a thousand dips" {
  start = Attempt(album.letters[0].puzzle)
  var played = copy start
  for _ in 0..1001 { played.dip(Dip { edge: :left, depth: 1 }) }
  var steps = history_of(played)
  while steps.can_undo() { steps.undo(edit played) }
  expect played == start
}

type Move = visit | choose | finish_one | reload | back | forward

// The model is the envelope that was on show at each step of the browser's history.
test "a reload, Back or Forward always returns to the envelope that was on show there"
    with test_tabs {
  set_time_limit(120s)
  tab = open_small("envelope=24")
  var rng = random.new(each(1, 2)), shown: List<Int> = [24], at = 0, finished = 0
  for turn in 0..40 {
    var arrival: Int? = none
    match Move.all[rng.below(Move.all.size)] {
      :visit => {
        // A browser takes a visit to the address that it's at for a reload, so each one differs.
        tab.visit("/?from={turn}")
        arrival = finished + 1
      }
      :choose => {
        number = shown[at] % 24 + 1
        open_from_album(tab, number)
        arrival = number
      }
      :finish_one => {
        finished += 1
        scores = List.filled_by(finished, i => "[{i + 1},8]").join(",")
        tab.store(:local, "scores", "\{\"fewest_dips\":[{scores}]}")
      }
      :reload => tab.reload()
      :back => if at > 0 {
        tab.back()
        at -= 1
      }
      :forward => if at + 1 < shown.size {
        tab.forward()
        at += 1
      }
    }

    if arrival is some(number) {
      at += 1
      shown.truncate(at)
      shown.push(number)
    }

    expect title_of(tab) == album.letters[shown[at] - 1].title
  }

  // No visit took an extra step.
  for number in reverse shown[..at] {
    tab.back()
    expect title_of(tab) == album.letters[number - 1].title
  }
}
