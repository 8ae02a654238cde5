import test_tabs { BrowserTab, css, wait }
import ./helpers {
  aim, best_of, dip, dips_made, hint_of, is_helped, open_from_album, open_game, play, result_of,
  show_me, status_of, tally_of, warning, win,
}

with test_tabs

fn label_of(tab: BrowserTab) -> Text { tab.texts(css("#hint")).join("") }

test "a hint finds a finish that the collector didn't use, and aims it only when asked again" {
  tab = open_game(address: "/?envelope=2")
  dip(tab, "Bottom", 3)
  aim(tab, "Top", 1)
  expect hint_of(tab) == "You're on par, with 1 dip to go." and tab.is_disabled("Dip")
  tab.click("Show me")
  expect status_of(tab) == "Try this: Left edge, 1 deep. Lighthouse will float."
  expect label_of(tab) == "Hint" and not is_helped(tab)
  tab.click("Dip 1 deep")
  expect result_of(tab) == "That's the picture, in 2 dips." and best_of(tab) == "★★★"
  tab.press("h")
  wait(100ms)
  expect status_of(tab) == "That's the picture, in 2 dips." and tab.is_disabled("Hint")
}

test "a player who's lost can go back for free, and Redo brings the dips back" {
  tab = open_game(address: "/?envelope=11")
  play(tab, "top 3, left 2, bottom 1")
  expect hint_of(tab) == "The picture can't be made in 4 more dips. Undo 2 dips to get back on par."
  tab.click("Go back")
  expect dips_made(tab) == 1 and label_of(tab) == "Hint"
  for label in ["Redo", "Redo"] { tab.click(label) }
  expect dips_made(tab) == 3
  _ = hint_of(tab)
  tab.press("h")
  tab.reload()
  expect hint_of(tab) == "You're on par, with 3 dips to go.{warning}"
  tab.press("escape")
  win(tab, "bottom 3, left 3, top 1")
  expect best_of(tab) == "★★★"
}

test "a finish that's over par comes with the way back to par" {
  tab = open_game(address: "/?envelope=11")
  play(tab, "{"left 1, ".repeat(6)}top 3, bottom 3, left 3")
  expect hint_of(tab)
    == "You can finish in 1 more dip, 6 over par. Undo 9 dips to get back on par.{warning}"
  tab.click("Show me")
  expect status_of(tab).starts_with("Try this: Top edge, 1 deep.")
  tab.click("Dip 1 deep")
  expect result_of(tab) == "That's the picture, in 10 dips." and best_of(tab) == "★☆☆"
}

test "once the ink has run, a hint says how far to go back" {
  tab = open_game(address: "/?envelope=8")
  play(tab, "top 1, left 2, top 4")
  expect hint_of(tab) == "The ink has run. Undo 1 dip to get back on par."
  tab.click("Go back")
  expect tally_of(tab) == ["2", "3", "0"]
}

test "the last envelope has hints too, and a tie goes to Top before Right" {
  tab = open_game(address: "/?envelope=24")
  expect hint_of(tab).starts_with("You're on par, with 7 dips to go.")
  dip(tab, "Left", 1)
  expect hint_of(tab).starts_with("The picture can't be made in 7 more dips.")
  tab.click("Go back")
  dip(tab, "Left", 2)
  expect hint_of(tab).starts_with("You can finish in 7 more dips, 1 over par.")
  tab.press("h")
  expect status_of(tab).starts_with("Try this: Top edge, 1 deep.")
}

test "a dip that the player aims after Show me isn't offered as the hint's" {
  tab = open_game()
  expect show_me(tab).starts_with("Try this: Bottom edge, 2 deep.")
  tab.click("Bottom")
  expect status_of(tab).starts_with("Bottom edge, 3 deep.")
}

test "while it's thinking, another press does nothing" {
  tab = open_game(address: "/?envelope=2")
  tab.click("Hint")
  tab.click("Hint")
  tab.press("h")
  expect status_of(tab) == "Thinking…"
  wait(100ms)
  expect status_of(tab) == "You're on par, with 2 dips to go." and label_of(tab) == "Show me"
}

test "Undo cancels a hint that hasn't come yet" {
  tab = open_game(address: "/?envelope=24")
  dip(tab, "Left", 2)
  tab.click("Hint")
  tab.click("Undo")
  wait(3s)
  expect status_of(tab).starts_with("Pull a drop in") and label_of(tab) == "Hint"
}

test "each thing that clears an answer also cancels one that's coming" {
  set_time_limit(120s)
  has_come = each(false, true)
  tab = open_game(address: "/?envelope=3")
  tab.set_frame_rate(1)
  open_from_album(tab, 11)
  play(tab, "top 3, bottom 3")
  for key in ["up", "z", "y", "r", "escape", "back"] {
    tab.click("Hint")
    if has_come { wait(100ms) }
    expect status_of(tab).starts_with(if has_come { "You're on par" } else { "Thinking…" })
    if key == "back" { tab.back() } else { tab.press(key) }
    wait(100ms)
    expect label_of(tab) == "Hint" and not status_of(tab).contains("par")
    expect status_of(tab) != "Thinking…"
  }
}

test "a held key takes one step of a hint, and no more" {
  key = each("h", "enter", "space")
  tab = open_game(address: "/?envelope=11")
  tab.set_frame_rate(1)
  for (label, words) in [("Show me", "You're on par"), ("Hint", "Try this: Top edge, 3 deep.")] {
    tab.focus(css("#hint"))
    tab.key_down(key)
    for _ in 0..5 {
      wait(600ms)
      tab.key_repeat(key)
    }

    tab.key_up(key)
    wait(100ms)
    expect label_of(tab) == label and status_of(tab).starts_with(words)
    expect is_helped(tab) == (label == "Hint")
  }
}

test "a double click takes one step of a hint, and no more" {
  tab = open_game(address: "/?envelope=11")
  tab.double_click("Hint")
  wait(100ms)
  expect label_of(tab) == "Show me" and tab.is_disabled("Dip") and not is_helped(tab)
  tab.double_click(css("#hint"))
  wait(100ms)
  expect status_of(tab).starts_with("Try this: Top edge, 3 deep.")
}
