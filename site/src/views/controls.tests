import test_tabs { css }
import ../helpers {
  aim, canvas, dip, dips_made, open_game, press_each, pull, result_of, stamps_of, status_of,
  tally_of, title_of,
}

with test_tabs

// Envelope 4 has a Whale with glue 1 and an Engine with glue 2, and its address takes one wetting.
const at_first = "Whale at column 4, row 2, 2 wide and 1 tall, needs 1 of 1. "
  + "Engine at column 1, row 4, 2 wide and 1 tall, needs 2 of 2."

test "the buttons aim a dip, and nothing changes until it's made" {
  tab = open_game(address: "/?envelope=4")
  expect tab.is_disabled("Dip")
  aim(tab, "Top", 4)
  expect status_of(tab)
    == "Top edge, 4 deep. Whale will float. Engine will soften. The address will get wet."
  expect stamps_of(tab) == at_first and tally_of(tab) == ["0", "2", "1"]
  tab.click("Dip 4 deep")
  expect stamps_of(tab)
    == "Whale at column 4, row 4, 2 wide and 1 tall, needs 1 of 1. "
      + "Engine at column 1, row 4, 2 wide and 1 tall, needs 1 of 2."
  expect result_of(tab) == "1 of 2 stamps in place." and tally_of(tab) == ["1", "2", "0"]
  dip(tab, "Left", 1)
  expect result_of(tab) == "That's the picture, in 2 dips." and tab.is_disabled("Left")
}

test "another edge starts from one square deep, and going past the far side cancels" {
  tab = open_game(address: "/?envelope=4")
  aim(tab, "Left", 3)
  aim(tab, "Top", 1)
  expect tab.is_enabled("Dip 1 deep")
  aim(tab, "Top", 4)
  expect tab.is_disabled("Dip")
}

test "a double click on Dip dips once" {
  tab = open_game(address: "/?envelope=4")
  aim(tab, "Left", 1)
  tab.double_click(css("#dip"))
  expect dips_made(tab) == 1
}

test "one wetting too many stops the game until it's undone" {
  tab = open_game(address: "/?envelope=4")
  dip(tab, "Right", 2)
  dip(tab, "Right", 2)
  expect result_of(tab) == "The ink has run, and the address can't be read."
  expect tally_of(tab) == ["2", "2", "Too wet"] and tab.is_disabled("Top")
  tab.click("Undo")
  expect tally_of(tab) == ["1", "2", "0"] and tab.is_enabled("Top")
}

test "Reset takes back every dip, and Redo makes them again until there's a new one" {
  tab = open_game(address: "/?envelope=4")
  dip(tab, "Right", 2)
  after_one = stamps_of(tab)
  dip(tab, "Bottom", 1)
  aim(tab, "Top", 1)
  tab.click("Reset")
  expect stamps_of(tab) == at_first and tab.is_disabled("Undo") and tab.is_disabled("Dip")
  tab.click("Redo")
  expect stamps_of(tab) == after_one and tab.is_enabled("Redo")
  dip(tab, "Top", 1)
  expect tab.is_disabled("Redo")
}

const link_notice = "That link doesn't lead to an envelope, so here is one from your album."

test "an address that names no envelope opens the first, and says so" {
  query = each("envelope=0", "envelope=25", "envelope=two", "post=5.", "post=", "post")
  tab = open_game(address: "/?{query}")
  expect title_of(tab) == "First Flight" and status_of(tab) == link_notice
}

test "an address that asks for no envelope, or also has a good one, isn't damaged" {
  (query, title) = each(("from=friend", "First Flight"), ("post=x&envelope=3", "Shunting"))
  tab = open_game(address: "/?{query}")
  expect title_of(tab) == title and status_of(tab).starts_with("Pull a drop in")
}

test "a bare address comes to name its envelope, and a damaged link stays as it is" {
  tab = open_game(address: "/?from=friend")
  expect tab.address() == "/?envelope=1&from=friend"
  tab.visit("/?envelope=25")
  dip(tab, "Bottom", 2)
  tab.reload()
  expect tab.address() == "/?envelope=25"
  expect title_of(tab) == "Any Side Up" and status_of(tab) == link_notice
}

test "the notice of a damaged link stays until the player aims or uses a control" {
  set_time_limit(120s)
  tab = open_game()
  dip(tab, "Bottom", 2)
  tab.visit("/?envelope=2")
  dip(tab, "Right", 1)
  tab.visit("/?post=5.")
  for label in ["Mute", "How to play", "Close", canvas()] { tab.click(label) }
  press_each(tab, "escape y enter")
  expect title_of(tab) == "Any Side Up" and status_of(tab) == link_notice
  match each("Top", "Undo", "Reset", "Hint", "arrow", "pull") {
    "arrow" => tab.press("up")
    "pull" => pull(tab, (3.0, 4.5), (3.0, 3.0))
    label => tab.click(label)
  }

  expect status_of(tab) != link_notice
  tab.press("escape")
  expect status_of(tab) != link_notice
}

test "the notice of a damaged link goes with another envelope, and returns with the link" {
  tab = open_game(address: "/?envelope=25")
  tab.click("Album")
  tab.click(css(".pages li:nth-child(3) button"))
  expect status_of(tab).starts_with("Pull a drop in")
  tab.back()
  expect title_of(tab) == "First Flight" and status_of(tab) == link_notice
}
