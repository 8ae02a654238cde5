import test_tabs { BrowserTab }
import ./helpers {
  album_total, best_of, dip, get_help, is_helped, open_from_album, open_small, par_on_11, play,
  slip_stars, stamps_of, tally_of, win,
}

with test_tabs

// Presses Redo until it's disabled, and gives the number of dips that are then made.
fn retrace(tab: BrowserTab) -> Text {
  while tab.is_enabled("Redo") { tab.click("Redo") }
  tally_of(tab)[0]
}

test "a win waits under Redo after a reload, and its last dip brings up the slip" {
  tab = open_small("envelope=11")
  win(tab, par_on_11)
  tab.reload()
  expect tally_of(tab)[0] == "0" and tab.is_disabled("Undo")
  for made in 1..=4 {
    expect slip_stars(tab) == ""
    tab.click("Redo")
    expect tally_of(tab)[0] == "{made}"
  }

  expect slip_stars(tab) == "★★★" and tab.is_disabled("Redo")
  expect album_total(tab) == "3 of 72 stars"
}

test "of two equal wins, Redo retraces the latest" {
  tab = open_small("envelope=2")
  win(tab, "left 1, bottom 3")
  tab.reload()
  win(tab, "bottom 3, left 1")
  tab.reload()
  tab.click("Redo")
  expect stamps_of(tab).split_text(", row 1,").list().size == 3
}

test "a helped win is still helped when it's retraced, however it's finished" {
  set_time_limit(120s)
  tab = open_small("envelope=7")
  get_help(tab)
  win(tab, "left 2, top 2, right 4")
  for keys in ["y y y", "y y", "y y y z", "y r y y"] {
    tab.reload()
    expect not is_helped(tab)
    for key in keys.words() { tab.press(key) }
    expect is_helped(tab)
    if keys != "y y y" {
      tab.reload()
      win(tab, "right 4")
    }

    expect slip_stars(tab) == "★★☆" and tab.is_visible("This win was helped.")
    expect best_of(tab) == "★★☆"
  }
}

test "a helped win costs nothing while it only waits, and Try it unaided empties Redo" {
  set_time_limit(120s)
  tab = open_small("envelope=7")
  get_help(tab)
  win(tab, "left 2, top 2, right 4")
  tab.reload()
  expect retrace(tab) == "3"
  tab.click("Try it unaided")
  expect tab.is_disabled("Redo") and not is_helped(tab)
  tab.reload()
  expect tab.is_enabled("Redo")
  dip(tab, "Left", 2)
  for key in ["z", "y"] { tab.press(key) }
  win(tab, "top 2, right 4")
  expect best_of(tab) == "★★★"
  tab.reload()
  expect retrace(tab) == "3" and slip_stars(tab) == "★★★" and not is_helped(tab)
}

test "an unaided win that's retraced after Show me is helped that once" {
  tab = open_small("envelope=7")
  win(tab, "left 2, top 2, right 4")
  tab.reload()
  get_help(tab)
  expect retrace(tab) == "3" and slip_stars(tab) == "★★☆" and best_of(tab) == "★★★"
  tab.reload()
  expect retrace(tab) == "3" and slip_stars(tab) == "★★★"
}

test "tabs that play at once keep the shortest win, and each envelope keeps its own" {
  set_time_limit(120s)
  (slow, quick) = (open_small("envelope=11"), open_small("envelope=11"))
  other = open_small("envelope=1")
  play(slow, "top 3, bottom 4, left 3, top 1")
  win(quick, par_on_11)
  win(other, "bottom 2")
  win(slow, "top 1")
  for (tab, dips) in [(slow, "4"), (quick, "4"), (other, "1")] {
    tab.reload()
    expect retrace(tab) == dips
  }

  other.visit("/?post=1")
  expect other.is_disabled("Redo")
}

test "a win that's undone and reset is still kept, and waits after Next envelope" {
  tab = open_small("envelope=2")
  win(tab, "left 1, bottom 3")
  tab.click("Reset")
  open_from_album(tab, 1)
  win(tab, "bottom 2")
  tab.click("Next envelope")
  expect retrace(tab) == "2" and slip_stars(tab) == "★★★"
}
