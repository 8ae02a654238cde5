import random
import test_tabs
import ./helpers {
  canvas, dip, offer, open_from_album, open_game, open_small, opening_words, press_each, pull,
  status_of, store_scores, title_of, win,
}
import ./rules/album

with test_tabs

const link_notice = "That link doesn't lead to an envelope, so here is one from your album."

test "an address that names no envelope opens the first, and says so" {
  query = each("envelope=0", "envelope=25", "envelope=two", "post=5.", "post=", "post")
  tab = open_game(address: "/?{query}")
  expect title_of(tab) == "First Flight" and status_of(tab) == link_notice
}

test "an address that asks for no envelope, or also has a good one, isn't damaged" {
  (query, title) = each(("from=friend", "First Flight"), ("post=x&envelope=3", "Shunting"))
  tab = open_game(address: "/?{query}")
  expect title_of(tab) == title and status_of(tab).starts_with("Pull a drop in")
}

test "a link that names a post and an album's envelope opens the post" {
  tab = open_game(address: "/?envelope=3&post=20270109")
  expect title_of(tab) == "For Old Tom Puddle" and status_of(tab) == opening_words
}

test "once the whole album is finished, a bare address opens the first envelope" {
  tab = open_game(address: "/?envelope=2")
  store_scores(tab, 24)
  tab.visit("/")
  expect title_of(tab) == "First Flight" and tab.address() == "/?envelope=1"
}

test "a bare address comes to name its envelope, and a damaged link stays as it is" {
  tab = open_game(address: "/?from=friend")
  expect tab.address() == "/?envelope=1&from=friend"
  tab.visit("/?envelope=25")
  dip(tab, "Bottom", 2)
  tab.reload()
  expect tab.address() == "/?envelope=25"
  expect title_of(tab) == "Any Side Up" and status_of(tab) == link_notice
}

test "the notice of a damaged link stays until the player aims or uses a control" {
  set_time_limit(120s)
  tab = open_game()
  dip(tab, "Bottom", 2)
  tab.visit("/?envelope=2")
  dip(tab, "Right", 1)
  tab.visit("/?post=5.")
  for label in ["Mute", "How to play", "Close", canvas()] { tab.click(label) }
  press_each(tab, "escape y enter")
  expect title_of(tab) == "Any Side Up" and status_of(tab) == link_notice
  match each("Top", "Undo", "Reset", "Hint", "arrow", "pull") {
    "arrow" => tab.press("up")
    "pull" => pull(tab, (3.0, 4.5), (3.0, 3.0))
    label => tab.click(label)
  }

  expect status_of(tab) != link_notice
  tab.press("escape")
  expect status_of(tab) != link_notice
}

test "the notice of a damaged link goes with another envelope, and returns with the link" {
  tab = open_game(address: "/?envelope=25")
  open_from_album(tab, 3)
  expect status_of(tab).starts_with("Pull a drop in")
  tab.back()
  expect title_of(tab) == "First Flight" and status_of(tab) == link_notice
}

test "at the bare address, a reload after a win stays on that envelope, and a new visit moves on" {
  tab = open_game(address: "/")
  win(tab, "bottom 2")
  tab.reload()
  expect title_of(tab) == "First Flight" and status_of(tab) == offer("1 dip")
  expect title_of(open_game(address: "/")) == "Any Side Up"
}

test "Back after a reload finds the win that was made at the bare address, which took one step" {
  tab = open_game(address: "/?envelope=4")
  tab.visit("/")
  win(tab, "bottom 2")
  tab.click("Next envelope")
  tab.reload()
  tab.back()
  expect title_of(tab) == "First Flight" and status_of(tab) == offer("1 dip")
  tab.forward()
  expect title_of(tab) == "Any Side Up"
  for _ in 0..2 { tab.back() }
  expect tab.address() == "/?envelope=4"
}

type Move = visit | choose | finish_one | reload | back | forward

// The model is the envelope that was on show at each step of the browser's history.
test "a reload, Back or Forward always returns to the envelope that was on show there" {
  set_time_limit(120s)
  tab = open_small(address: "/?envelope=24")
  var rng = random.new(each(1, 2)), shown: List<Int> = [24], at = 0, finished = 0
  for turn in 0..40 {
    var arrival: Int? = none
    match Move.all[rng.below(Move.all.size)] {
      :visit => {
        // A browser takes a visit to the address that it's at for a reload, so each one differs.
        tab.visit("/?from={turn}")
        arrival = finished + 1
      }
      :choose => {
        number = shown[at] % 24 + 1
        open_from_album(tab, number)
        arrival = number
      }
      :finish_one => {
        finished += 1
        store_scores(tab, finished)
      }
      :reload => tab.reload()
      :back => if at > 0 {
        tab.back()
        at -= 1
      }
      :forward => if at + 1 < shown.size {
        tab.forward()
        at += 1
      }
    }

    if arrival is some(number) {
      at += 1
      shown.truncate(at)
      shown.push(number)
    }

    expect title_of(tab) == album.letters[shown[at] - 1].title
  }

  // No visit took an extra step.
  for number in reverse shown[..at] {
    tab.back()
    expect title_of(tab) == album.letters[number - 1].title
  }
}
