import test_tabs { css }
import ../helpers { aim, dip, dips_made, open_game, result_of, stamps_of, status_of, tally_of }

with test_tabs

// Envelope 4 has a Whale with glue 1 and an Engine with glue 2, and its address takes one wetting.
const at_first = "Whale at column 4, row 2, 2 wide and 1 tall, needs 1 of 1. "
  + "Engine at column 1, row 4, 2 wide and 1 tall, needs 2 of 2."

test "the buttons aim a dip, and nothing changes until it's made" {
  tab = open_game(address: "/?envelope=4")
  expect tab.is_disabled("Dip")
  aim(tab, "Top", 4)
  expect status_of(tab)
    == "Top edge, 4 deep. Whale will float. Engine will soften. The address will get wet."
  expect stamps_of(tab) == at_first and tally_of(tab) == ["0", "2", "1"]
  tab.click("Dip 4 deep")
  expect stamps_of(tab)
    == "Whale at column 4, row 4, 2 wide and 1 tall, needs 1 of 1. "
      + "Engine at column 1, row 4, 2 wide and 1 tall, needs 1 of 2."
  expect result_of(tab) == "1 of 2 stamps in place." and tally_of(tab) == ["1", "2", "0"]
  dip(tab, "Left", 1)
  expect result_of(tab) == "That's the picture, in 2 dips." and tab.is_disabled("Left")
}

test "another edge starts from one square deep, and going past the far side cancels" {
  tab = open_game(address: "/?envelope=4")
  aim(tab, "Left", 3)
  aim(tab, "Top", 1)
  expect tab.is_enabled("Dip 1 deep")
  aim(tab, "Top", 4)
  expect tab.is_disabled("Dip")
}

test "a double click on Dip dips once" {
  tab = open_game(address: "/?envelope=4")
  aim(tab, "Left", 1)
  tab.double_click(css("#dip"))
  expect dips_made(tab) == 1
}

test "one wetting too many stops the game until it's undone" {
  tab = open_game(address: "/?envelope=4")
  dip(tab, "Right", 2)
  dip(tab, "Right", 2)
  expect result_of(tab) == "The ink has run, and the address can't be read."
  expect tally_of(tab) == ["2", "2", "Too wet"] and tab.is_disabled("Top")
  tab.click("Undo")
  expect tally_of(tab) == ["1", "2", "0"] and tab.is_enabled("Top")
}

test "Reset takes back every dip, and Redo makes them again until there's a new one" {
  tab = open_game(address: "/?envelope=4")
  dip(tab, "Right", 2)
  after_one = stamps_of(tab)
  dip(tab, "Bottom", 1)
  aim(tab, "Top", 1)
  tab.click("Reset")
  expect stamps_of(tab) == at_first and tab.is_disabled("Undo") and tab.is_disabled("Dip")
  tab.click("Redo")
  expect stamps_of(tab) == after_one and tab.is_enabled("Redo")
  dip(tab, "Top", 1)
  expect tab.is_disabled("Redo")
}
