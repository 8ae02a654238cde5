import test_tabs { wait }
import ./helpers {
  balloon_gold, bare_paper, canvas, color_on_envelope, dip, is_near, open_game, status_of,
}

with test_tabs

test "the envelope goes into the water, and comes back with its stamp moved" {
  tab = open_game()
  dip(tab, "Bottom", 1)
  wait(700ms)
  under_water = color_on_envelope(tab, 4.0, 3.6)
  expect under_water.g > under_water.r
  wait(2s)
  expect is_near(color_on_envelope(tab, 1.25, 2.55), balloon_gold)
  expect is_near(color_on_envelope(tab, 1.25, 3.55), bare_paper)
}

test "Undo in the middle of a dip shows the old envelope at once, and it stays" {
  tab = open_game()
  dip(tab, "Left", 2)
  wait(1s)
  tab.click("Undo")
  for _ in 0..4 {
    expect is_near(color_on_envelope(tab, 1.25, 3.55), balloon_gold)
    wait(400ms)
  }
}

test "someone who asks for less motion sees the result straight away" {
  tab = open_game()
  tab.set_reduced_motion(true)
  dip(tab, "Left", 2)
  expect is_near(color_on_envelope(tab, 2.25, 3.55), balloon_gold)
}

test "the status doesn't give the win away while the Balloon is under water" {
  tab = open_game()
  dip(tab, "Bottom", 2)
  wait(1s)
  expect not status_of(tab).contains("That's the picture")
  tab.press("escape")
  expect status_of(tab) == "That's the picture, in 1 dip."
}

test "each kind of result waits until its showing ends or is cut short" {
  set_time_limit(120s)
  (number, edge, depth, result_words) = each(
    (1, "Bottom", 1, "0 of 1 stamp in place."),
    (1, "Bottom", 2, "That's the picture, in 1 dip."),
    (8, "Top", 4, "The ink has run, and the address can't be read."),
  )
  tab = open_game(address: "/?envelope={number}")
  tab.set_frame_rate(4)
  for ending in ["wait", "escape", "click"] {
    dip(tab, edge, depth)

    // The shortest of these showings takes 1.99 seconds.
    always(() => status_of(tab) == "Soaking…", () => wait(1900ms))
    match ending {
      "wait" => wait(2s)
      "escape" => tab.press("escape")
      else => tab.click(canvas())
    }

    expect status_of(tab) == result_words
    tab.click("Undo")
  }
}
