import test_tabs { wait }
import ./helpers { dip, dips_made, open_game, point_at, press_each, pull, result_of, status_of }

with test_tabs

test "an envelope can be played with the keys alone" {
  tab = open_game(address: "/?envelope=2")
  press_each(tab, "right right left")
  expect status_of(tab) == "Left edge, 1 deep. Lighthouse will float."
  press_each(tab, "enter up up up space")
  expect result_of(tab) == "That's the picture, in 2 dips."
  for (name, dips) in [("z", 1), ("y", 2), ("ctrl+z", 1), ("r", 0)] {
    tab.press(name)
    expect dips_made(tab) == dips
  }
}

test "Enter dips after an arrow, and doesn't press the button that was last clicked" {
  tab = open_game()
  dip(tab, "Left", 1)
  dip(tab, "Left", 1)
  tab.click("Undo")
  press_each(tab, "down enter")
  expect dips_made(tab) == 2
}

test "a pull that a key interrupts makes no dip when it's let go" {
  tab = open_game()
  dip(tab, "Left", 1)
  pull(tab, (3.0, 4.5), (3.0, 3.0))
  (name, dips) = each(("escape", 1), ("z", 0))
  tab.press(name)
  point_at(tab, 3.0, 2.0)
  tab.pointer_up()
  expect dips_made(tab) == dips
}

test "letting go after asking for a hint doesn't make the hint's dip" {
  tab = open_game(address: "/?envelope=2")
  pull(tab, (3.0, 4.5), (3.0, 3.0))
  tab.press("h")
  wait(100ms)
  tab.press("h")
  tab.pointer_up()
  expect dips_made(tab) == 0 and status_of(tab).starts_with("Try this: Left edge, 1 deep.")
}

test "after any shortcut, the rest of a pull changes nothing" {
  set_time_limit(120s)
  (has_dipped, moves_on) = (each(false, true), each(false, true))
  tab = open_game(address: "/?envelope=2")
  for command in commands {
    tab.press("r")
    if has_dipped { press_each(tab, "down enter escape") }
    pull(tab, (3.0, 4.5), (3.0, 3.0))
    tab.press(command.keys.replace("mod", "ctrl"))
    after_key = tab.screen()
    if moves_on { point_at(tab, 3.0, 2.0) }
    tab.pointer_up()
    expect tab.screen() == after_key
  }
}

test "keys don't reach the game from behind the help" {
  tab = open_game()
  dip(tab, "Left", 1)
  tab.click("How to play")
  expect tab.is_visible("Pull the water up")
  press_each(tab, "r up escape")
  expect not tab.is_visible("Pull the water up")
  expect dips_made(tab) == 1 and tab.is_disabled("Dip")
}
