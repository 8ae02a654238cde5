import test_tabs { BrowserTab, css, wait }
import ../helpers {
  canvas, dip, open_game, open_small, press_each, slip_stars, tally_of, title_of, win,
}

with test_tabs

fn verdict_of(tab: BrowserTab) -> List<Text> {
  wait(4s)
  tab.texts(css(".postmark span, .summary"))
}

test "the verdict waits for the dip to end, and leads on to a fresh envelope" {
  tab = open_game()
  dip(tab, "Bottom", 2)
  expect not tab.is_visible("Next envelope")
  expect verdict_of(tab) == ["★★★", "It can't be done in fewer dips."]
  tab.press("enter")
  expect title_of(tab) == "Any Side Up" and tab.address() == "/?envelope=2"
  expect tally_of(tab) == ["0", "2", "1"] and tab.is_disabled("Undo")
  tab.back()
  expect title_of(tab) == "First Flight"
}

test "a longer way round earns fewer stars" {
  tab = open_game()
  dip(tab, "Bottom", 1)
  dip(tab, "Bottom", 2)
  expect verdict_of(tab) == ["★★☆", "You took 2 dips. It can be done in 1."]
}

test "a washed-out address is returned to sender, and earns nothing" {
  tab = open_game()
  dip(tab, "Top", 2)
  dip(tab, "Bottom", 3)
  expect verdict_of(tab) == ["Return to", "That was one wetting too many."]
  tab.click("Take it back")
  expect tally_of(tab) == ["1", "1", "0"]
  tab.visit("/")
  expect title_of(tab) == "First Flight"
}

test "a finish is saved at once, and the next visit starts after it" {
  tab = open_game()
  dip(tab, "Bottom", 2)
  tab.visit("/")
  expect title_of(tab) == "Any Side Up"
}

test "a tap that skips the dip doesn't press the button that appears under it" {
  tab = open_game()
  dip(tab, "Bottom", 2)
  wait(4s)
  (button, stage) = (tab.bounding_box("Next envelope"), tab.bounding_box(canvas()))
  tab.click("Undo")
  dip(tab, "Bottom", 2)
  tab.finger_down(canvas(), button.x + 40.0 - stage.x, button.y + 25.0 - stage.y)
  wait(200ms)
  tab.finger_up()
  expect title_of(tab) == "First Flight" and tab.is_visible("Next envelope")
}

test "the Space that made the winning dip doesn't go on to the next envelope" {
  tab = open_game()
  tab.set_reduced_motion(true)
  press_each(tab, "up up")
  tab.key_down("space")
  wait(500ms)
  tab.key_repeat("space")
  tab.key_up("space")
  expect title_of(tab) == "First Flight"
}

test "each kind of verdict outlasts the key that brought it, and answers to the next press" {
  set_time_limit(120s)
  key = each("enter", "space")
  (address, keys) = each(
    ("/?envelope=1", "up up"),
    ("/?post=0", "right enter down down down enter {"left ".repeat(7)}enter up up"),
    ("/?envelope=8", "up up"),
  )
  tab = open_game(address: address)
  press_each(tab, keys)
  tab.key_down(key)
  verdict = verdict_of(tab)
  tab.key_repeat(key)
  tab.key_up(key)
  expect verdict.size == 2 and tab.texts(css(".postmark span, .summary")) == verdict
  tab.press(key)
  expect tab.count(css(".verdict")) == 0
}

test "the album's last envelope leads on to a lucky dip alone" {
  tab = open_small(address: "/?envelope=24")
  win(tab, "top 3, left 2, right 2, right 5, top 1, bottom 1, bottom 2")
  expect slip_stars(tab) == "★★★" and tab.texts(css(".verdict button")) == ["Lucky dip"]
}
