import test_tabs { wait }
import ./helpers { balloon_gold, bare_paper, color_on_envelope, dip, is_near, open_game, status_of }

with test_tabs

test "the envelope goes into the water, and comes back with its stamp moved" {
  tab = open_game()
  dip(tab, "Bottom", 1)
  wait(700ms)
  under_water = color_on_envelope(tab, 4.0, 3.6)
  expect under_water.g > under_water.r
  wait(2s)
  expect is_near(color_on_envelope(tab, 1.25, 2.55), balloon_gold)
  expect is_near(color_on_envelope(tab, 1.25, 3.55), bare_paper)
}

test "Undo in the middle of a dip shows the old envelope at once, and it stays" {
  tab = open_game()
  dip(tab, "Left", 2)
  wait(1s)
  tab.click("Undo")
  for _ in 0..4 {
    expect is_near(color_on_envelope(tab, 1.25, 3.55), balloon_gold)
    wait(400ms)
  }
}

test "someone who asks for less motion sees the result straight away" {
  tab = open_game()
  tab.set_reduced_motion(true)
  dip(tab, "Left", 2)
  expect is_near(color_on_envelope(tab, 2.25, 3.55), balloon_gold)
}

test "the status doesn't give the win away while the Balloon is under water" {
  tab = open_game()
  dip(tab, "Bottom", 2)
  wait(1s)
  expect not status_of(tab).contains("That's the picture")
  tab.press("escape")
  expect status_of(tab) == "That's the picture, in 1 dip."
}
