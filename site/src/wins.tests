import test_tabs { BrowserTab, css }
import ./helpers {
  album_total, best_of, dip, dips_made, get_help, hint_of, is_helped, offer, open_from_album,
  open_small, opening_words, play, press_each, slip_stars, stamps_of, status_of, win,
}
import ./rules/examples { five_on_11, par_on_11, par_on_2, par_on_7 }

with test_tabs

fn helped_offer(dips: Str) -> Text {
  "{opening_words} Redo retraces your helped win in {dips}, and limits this one to two stars."
}

// Presses Redo until it's disabled, and gives the number of dips that are then made.
fn retrace(tab: BrowserTab) -> Int {
  while tab.is_enabled("Redo") { tab.click("Redo") }
  dips_made(tab)
}

test "a win waits under Redo after a reload, and its last dip brings up the slip" {
  tab = open_small(address: "/?envelope=11")
  win(tab, par_on_11)
  tab.reload()
  expect dips_made(tab) == 0 and tab.is_disabled("Undo")
  expect status_of(tab)
    == "Pull a drop in from any edge, and let go to dip. Redo retraces your win in 4 dips."
  for made in 1..=4 {
    expect slip_stars(tab) == ""
    tab.click("Redo")
    expect dips_made(tab) == made
  }

  expect slip_stars(tab) == "★★★" and tab.is_disabled("Redo")
  expect album_total(tab) == "3 of 72 stars"
}

test "turning off empties Redo, and a shorter win is kept but a longer one isn't" {
  set_time_limit(120s)
  tab = open_small(address: "/?envelope=11")
  win(tab, five_on_11)
  tab.reload()
  expect status_of(tab) == offer("5 dips")
  tab.click("Redo")
  dip(tab, "Bottom", 3)
  expect tab.is_disabled("Redo")
  win(tab, "left 3, top 1")
  expect slip_stars(tab) == "★★★" and best_of(tab) == "★★★"
  tab.reload()
  expect status_of(tab) == offer("4 dips")
  win(tab, five_on_11)
  tab.reload()
  expect status_of(tab) == offer("4 dips")
}

test "a half-retraced win comes back half played, and waits again once it opens fresh" {
  tab = open_small(address: "/?envelope=11")
  win(tab, par_on_11)
  tab.reload()
  for _ in 0..2 { tab.click("Redo") }
  tab.reload()
  expect dips_made(tab) == 2 and tab.is_disabled("Redo")
  tab.click("Reset")
  expect status_of(tab) == opening_words
  tab.reload()
  expect status_of(tab) == offer("4 dips")
}

test "the offer outlasts Undo, Reset and a hint, but not a dip of the player's own" {
  tab = open_small(address: "/?envelope=2")
  win(tab, par_on_2)
  tab.reload()
  tab.click("Redo")
  expect status_of(tab).ends_with("of 2 stamps in place.")
  expect hint_of(tab) == "You're on par, with 1 dip to go."
  for keys in ["z", "y y r", "up escape"] {
    press_each(tab, keys)
    expect status_of(tab) == offer("2 dips")
  }

  dip(tab, "Left", 1)
  tab.click("Undo")
  expect status_of(tab) == opening_words and retrace(tab) == 1
}

test "a win waits after Back, Forward and the album, on the post too" {
  set_time_limit(120s)
  tab = open_small(address: "/?post=20270109")
  win(tab, "left 2, top 2, right 3, right 1, right 2")
  open_from_album(tab, 1)
  expect tab.is_disabled("Redo") and status_of(tab) == opening_words
  win(tab, "bottom 2")
  tab.back()
  expect status_of(tab) == offer("5 dips")
  tab.forward()
  expect status_of(tab) == offer("1 dip")
  tab.back()
  expect retrace(tab) == 5 and slip_stars(tab) == "★★★"
  open_from_album(tab, 1)
  expect status_of(tab) == offer("1 dip")
}

test "stars from before have no dips to retrace, and outlast a win's dips that are damaged" {
  set_time_limit(120s)
  tab = open_small(address: "/?envelope=1")
  tab.store(:local, "scores", `{"fewest_dips":[[11,4]]}`)
  tab.visit("/?envelope=11")
  for _ in 0..2 {
    expect tab.is_disabled("Redo") and status_of(tab) == opening_words and best_of(tab) == "★★★"
    win(tab, five_on_11)
    tab.reload()
    expect status_of(tab) == offer("5 dips") and best_of(tab) == "★★★"
    tab.store(:local, "wins/envelope/11", `{"dips":[{"edge":"top","depth":3},{"ed`)
    tab.reload()
  }
}

test "nothing is said if a win's dips are refused, and the earlier win stays" {
  tab = open_small(address: "/?envelope=1")
  tab.store(:local, "scores", `{"fewest_dips":[[1,1]]}`)
  win(tab, "bottom 1, bottom 2")
  tab.reload()
  tab.set_storage_full(true)
  win(tab, "bottom 2")
  expect status_of(tab) == "That's the picture, in 1 dip." and tab.count(css("[role=alert]")) == 0
  tab.reload()
  expect status_of(tab) == offer("2 dips")
}

test "of two equal wins, Redo retraces the latest" {
  tab = open_small(address: "/?envelope=2")
  win(tab, par_on_2)
  tab.reload()
  win(tab, "bottom 3, left 1")
  tab.reload()
  tab.click("Redo")
  expect stamps_of(tab).split_text(", row 1,").list().size == 3
}

fn return_to_helped_win() -> BrowserTab {
  tab = open_small(address: "/?envelope=11")
  get_help(tab)
  win(tab, five_on_11)
  tab.reload()
  tab
}

test "the offer of a helped win warns of its cost, until the leaf says Helped" {
  tab = return_to_helped_win()
  expect status_of(tab)
    == "Pull a drop in from any edge, and let go to dip. "
      + "Redo retraces your helped win in 5 dips, and limits this one to two stars."
  for label in ["Redo", "Undo"] { tab.click(label) }
  expect is_helped(tab) and status_of(tab) == offer("5 dips")
}

test "a player who's warned, and leaves Redo alone, can earn three stars" {
  tab = return_to_helped_win()
  expect status_of(tab) == helped_offer("5 dips")
  win(tab, par_on_11)
  expect slip_stars(tab) == "★★★"
  tab.reload()
  expect status_of(tab) == offer("4 dips")
}

test "a forecast hides that warning, and Redo still costs the star" {
  tab = return_to_helped_win()
  tab.click("Left")
  expect status_of(tab) == "Left edge, 1 deep. No stamp will get wet." and not is_helped(tab)
  tab.click("Redo")
  expect dips_made(tab) == 1 and tab.is_disabled("Dip") and is_helped(tab)
}

test "all of that warning shows on a small phone, with no scrolling" {
  tab = return_to_helped_win()
  tab.resize(320, 568)
  tab.reload()
  words = tab.bounding_box(css("#status span"))
  expect status_of(tab) == helped_offer("5 dips")
  expect tab.bounding_box(css("html")).y == 0.0 and words.y + words.height <= 568.0
  expect not tab.overflows_horizontally(css("html, #status span"))
  expect not tab.bounding_boxes(css(".leaf, .buttons")).any(other => other.overlaps(words))
}

test "a helped win doesn't replace an unaided one of the same length" {
  set_time_limit(120s)
  tab = open_small(address: "/?envelope=11")
  win(tab, par_on_11)
  tab.reload()
  get_help(tab)
  win(tab, par_on_11)
  tab.reload()
  expect status_of(tab) == offer("4 dips")
  expect retrace(tab) == 4 and slip_stars(tab) == "★★★" and not is_helped(tab)
}

test "a helped win replaces a longer unaided one, and gives way to an unaided equal" {
  set_time_limit(120s)
  tab = open_small(address: "/?envelope=11")
  win(tab, five_on_11)
  tab.reload()
  get_help(tab)
  win(tab, par_on_11)
  tab.reload()
  expect status_of(tab) == helped_offer("4 dips")
  win(tab, par_on_11)
  tab.reload()
  expect status_of(tab) == offer("4 dips")
}

test "a helped win is still helped when it's retraced, however it's finished" {
  set_time_limit(120s)
  tab = open_small(address: "/?envelope=7")
  get_help(tab)
  win(tab, par_on_7)
  for keys in ["y y y", "y y", "y y y z", "y r y y"] {
    tab.reload()
    expect not is_helped(tab)
    press_each(tab, keys)
    expect is_helped(tab)
    if keys != "y y y" {
      tab.reload()
      win(tab, "right 4")
    }

    expect slip_stars(tab) == "★★☆" and tab.is_visible("This win was helped.")
    expect best_of(tab) == "★★☆"
  }
}

test "a helped win costs nothing while it only waits, and Try it unaided empties Redo" {
  set_time_limit(120s)
  tab = open_small(address: "/?envelope=7")
  get_help(tab)
  win(tab, par_on_7)
  tab.reload()
  expect retrace(tab) == 3
  tab.click("Try it unaided")
  expect tab.is_disabled("Redo") and not is_helped(tab) and status_of(tab) == opening_words
  tab.reload()
  expect status_of(tab) == helped_offer("3 dips")
  dip(tab, "Left", 2)
  press_each(tab, "z y")
  win(tab, "top 2, right 4")
  expect best_of(tab) == "★★★"
  tab.reload()
  expect retrace(tab) == 3 and slip_stars(tab) == "★★★" and not is_helped(tab)
}

test "an unaided win that's retraced after Show me is helped that once" {
  tab = open_small(address: "/?envelope=7")
  win(tab, par_on_7)
  tab.reload()
  get_help(tab)
  expect retrace(tab) == 3 and slip_stars(tab) == "★★☆" and best_of(tab) == "★★★"
  tab.reload()
  expect retrace(tab) == 3 and slip_stars(tab) == "★★★"
}

test "tabs that play at once keep the shortest win, and each envelope keeps its own" {
  set_time_limit(120s)
  (slow, quick) = (open_small(address: "/?envelope=11"), open_small(address: "/?envelope=11"))
  other = open_small(address: "/?envelope=1")
  play(slow, "top 3, bottom 4, left 3, top 1")
  win(quick, par_on_11)
  win(other, "bottom 2")
  win(slow, "top 1")
  for (tab, dips) in [(slow, 4), (quick, 4), (other, 1)] {
    tab.reload()
    expect retrace(tab) == dips
  }

  other.visit("/?post=1")
  expect other.is_disabled("Redo")
}

test "a win that's undone and reset is still kept, and waits after Next envelope" {
  tab = open_small(address: "/?envelope=2")
  win(tab, par_on_2)
  tab.click("Reset")
  open_from_album(tab, 1)
  win(tab, "bottom 2")
  tab.click("Next envelope")
  expect retrace(tab) == 2 and slip_stars(tab) == "★★★"
}

test "a held Y retraces a win as far as its slip, and a held Enter presses Redo once" {
  tab = open_small(address: "/?envelope=2")
  win(tab, par_on_2)
  (key, dips, stars) = each(("y", 2, "★★★"), ("enter", 1, ""))
  tab.reload()
  tab.focus("Redo")
  tab.key_down(key)
  for _ in 0..4 { tab.key_repeat(key) }
  tab.key_up(key)
  expect tab.address() == "/?envelope=2" and dips_made(tab) == dips and slip_stars(tab) == stars
}
