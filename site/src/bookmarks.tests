import test_tabs { BrowserTab, css, wait }
import ./helpers {
  aim, balloon_gold, best_of, color_on_envelope, dip, dips_made, hint_of, is_near, open_from_album,
  open_game, play, press_each, result_of, stamps_of, status_of, tally_of,
}

with test_tabs

test "a reload keeps the dips, and a won envelope opens fresh" {
  tab = open_game(address: "/?envelope=11")
  dip(tab, "Top", 3)
  expect stamps_of(tab).starts_with("Whale at column 4, row 3, 2 wide and 1 tall, needs 1 of 2.")
  dip(tab, "Bottom", 3)
  tab.reload()
  expect tally_of(tab) == ["2", "4", "0"]
  expect stamps_of(tab).ends_with("Moon at column 3, row 3, 1 wide and 1 tall, needs 1 of 3.")
  dip(tab, "Left", 3)
  dip(tab, "Top", 1)
  expect result_of(tab) == "That's the picture, in 4 dips."
  tab.reload()
  expect tally_of(tab) == ["0", "4", "1"] and best_of(tab) == "★★★"
}

test "each envelope comes back as it was left, without its undone dips" {
  tab = open_game(address: "/?envelope=11")
  dip(tab, "Top", 3)
  dip(tab, "Bottom", 3)
  tab.click("Undo")
  open_from_album(tab, 8)
  dip(tab, "Top", 4)
  tab.back()
  expect tally_of(tab) == ["1", "4", "1"] and tab.is_disabled("Redo")
  tab.click("Reset")
  tab.reload()
  expect tally_of(tab) == ["0", "4", "1"]
  open_from_album(tab, 8)
  expect tally_of(tab) == ["1", "3", "Too wet"] and tab.is_visible("Take it back")
  tab.click("Undo")
  expect tally_of(tab) == ["0", "3", "0"]
}

test "an envelope comes back at rest, with no aim" {
  tab = open_game()
  dip(tab, "Left", 2)
  aim(tab, "Top", 1)
  tab.reload()
  expect status_of(tab) == "0 of 1 stamp in place." and tab.is_disabled("Dip")
  expect is_near(color_on_envelope(tab, 2.25, 3.55), balloon_gold)
}

test "the slip for run ink arrives after a dip, and is already there on a return" {
  tab = open_game(address: "/?envelope=8")
  dip(tab, "Top", 4)
  tab.press("escape")
  expect tab.count(css(".verdict:not(.still)")) == 1
  tab.reload()
  expect tab.count(css(".verdict.still")) == 1
}

test "Hint, Undo and Redo work on the dips that came back to the post" {
  tab = open_game(address: "/?post=5")
  play(tab, "left 1, right 2")
  on_route = stamps_of(tab)
  dip(tab, "Top", 1)
  tab.visit("/?envelope=5")
  expect dips_made(tab) == 0
  tab.visit("/?post=05")
  expect hint_of(tab).contains("Undo 1 dip to get back on par.")
  for label in ["Undo", "Undo", "Redo"] { tab.click(label) }
  tab.reload()
  expect dips_made(tab) == 2 and stamps_of(tab) == on_route
}

test "a win that's undone is half played again, and one that's redone opens fresh" {
  tab = open_game(address: "/?envelope=1")
  dip(tab, "Bottom", 1)
  dip(tab, "Bottom", 2)
  (keys, dips) = each(("z", 1), ("z y", 0))
  press_each(tab, keys)
  tab.reload()
  expect dips_made(tab) == dips
}

test "two tabs keep their own envelopes' dips" {
  (first, second) = (open_game(address: "/?envelope=11"), open_game(address: "/?envelope=2"))
  dip(first, "Top", 3)
  dip(second, "Left", 1)
  for tab in [first, second] {
    tab.reload()
    expect dips_made(tab) == 1
  }
}

test "a tab that changes nothing leaves another tab's dips on the same envelope" {
  (player, idler) = (open_game(address: "/?envelope=11"), open_game(address: "/?envelope=11"))
  dip(player, "Top", 3)
  press_each(idler, "z y r h escape")
  open_from_album(idler, 2)
  idler.back()
  expect dips_made(idler) == 1
}

test "kept dips that are damaged, not allowed or winning open fresh, and change no score" {
  tab = open_game()
  dip(tab, "Bottom", 2)
  top = `{"edge":"top","depth":3}`
  (rest, dips) = each(
    (`]}`, 1),
    (`,{"edge":"top","depth":6}]}`, 0),
    (`,{"ed`, 0),
    (`,{"edge":"bottom","depth":3},{"edge":"left","depth":3},{"edge":"top","depth":1}]}`, 0),
  )
  tab.store(:local, "dips/envelope/11", `{"dips":[` + top + rest)
  tab.visit("/?envelope=11")
  expect dips_made(tab) == dips
  tab.click("Album")
  expect tab.texts(css("#stars")) == ["3 of 72 stars"]
}

test "the status says when the dips can't be kept, and the game goes on" {
  tab = open_game()
  tab.set_storage_full(true)
  dip(tab, "Left", 1)
  expect result_of(tab) == "0 of 1 stamp in place. This browser won't keep your dips."
  tab.set_storage_full(false)
  dip(tab, "Left", 1)
  expect result_of(tab) == "0 of 1 stamp in place."
  tab.reload()
  expect dips_made(tab) == 2
}

test "a dip that was undone doesn't come back because the storage was full" {
  tab = open_game()
  dip(tab, "Left", 1)
  dip(tab, "Top", 2)
  tab.set_storage_full(true)
  tab.click("Undo")
  tab.reload()
  expect tally_of(tab) == ["0", "1", "1"]
}
