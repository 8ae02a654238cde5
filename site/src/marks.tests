import json
import random
import test_tabs { BrowserTab, css, wait }
import ./helpers {
  album_total, best_of, dip, dips_made, get_help, hint_of, is_helped, open_from_album, open_small,
  play, press_each, show_me, slip_stars, status_of, warning, win,
}
import ./rules/examples { dips_of, five_on_11, par_on_11, par_on_7 }

with test_tabs

test "a helped win earns two stars, and an unaided one can then earn the third" {
  set_time_limit(120s)
  tab = open_small(address: "/?envelope=11")
  expect show_me(tab).starts_with("Try this: Top edge, 3 deep.")
  tab.press("escape")
  tab.reload()
  expect is_helped(tab) and hint_of(tab) == "You're on par, with 4 dips to go."
  win(tab, par_on_11)
  expect slip_stars(tab) == "★★☆" and tab.is_visible("This win was helped.")
  tab.click("Undo")
  win(tab, "top 1")
  expect slip_stars(tab) == "★★☆" and best_of(tab) == "★★☆"
  expect album_total(tab) == "2 of 72 stars"

  tab.click("Try it unaided")
  expect dips_made(tab) == 0 and tab.is_disabled("Redo") and not is_helped(tab)
  win(tab, five_on_11)
  expect best_of(tab) == "★★☆"
  expect not tab.is_visible("This win was helped.") and not tab.is_visible("Try it unaided")
  tab.reload()
  win(tab, par_on_11)
  expect best_of(tab) == "★★★"
  tab.reload()
  get_help(tab)
  win(tab, par_on_11)
  expect slip_stars(tab) == "★★☆" and best_of(tab) == "★★★"
}

test "Show me is free on the sixth envelope, but not on the seventh or on the post's sixth" {
  (address, costs) = each(("/?envelope=6", false), ("/?envelope=7", true), ("/?post=6", true))
  tab = open_small(address: address)
  expect hint_of(tab).ends_with(warning) == costs and not is_helped(tab)
  tab.click("Show me")
  expect is_helped(tab) == costs and tab.is_enabled(css("#dip"))
}

test "the mark survives Undo, Reset and damaged dips, and belongs to one envelope" {
  tab = open_small(address: "/?envelope=11")
  get_help(tab)
  for key in ["z", "r"] {
    dip(tab, "Top", 3)
    tab.press(key)
    tab.reload()
    expect is_helped(tab)
  }

  dip(tab, "Top", 3)
  tab.store(:local, "dips/envelope/11", `{"dips":[{"ed`)
  tab.reload()
  expect dips_made(tab) == 0 and is_helped(tab)
  open_from_album(tab, 12)
  expect not is_helped(tab)
  tab.visit("/?post=11")
  expect not is_helped(tab)
}

test "a return ends the mark only if the envelope was left won" {
  set_time_limit(120s)
  (keys, lasts) = each(("", false), ("z", true), ("r", true), ("z y", false))
  tab = open_small(address: "/?envelope=7")
  for way in ["reload", "album"] {
    tab.press("r")
    get_help(tab)
    win(tab, par_on_7)
    press_each(tab, keys)
    expect is_helped(tab)
    if way == "reload" {
      tab.reload()
    } else {
      open_from_album(tab, 8)
      tab.back()
    }

    expect is_helped(tab) == lasts and best_of(tab) == "★★☆"
  }
}

test "a mark that the browser refuses lasts for the visit, until a win is left" {
  tab = open_small(address: "/?envelope=7")
  tab.set_storage_full(true)
  get_help(tab)
  open_from_album(tab, 8)
  tab.back()
  expect is_helped(tab)
  win(tab, par_on_7)
  expect slip_stars(tab) == "★★☆"
  open_from_album(tab, 8)
  tab.back()
  expect not is_helped(tab)
}

test "a win that's undone keeps its mark, though the storage has filled" {
  tab = open_small(address: "/?envelope=7")
  get_help(tab)
  win(tab, par_on_7)
  tab.set_storage_full(true)
  tab.click("Undo")
  tab.reload()
  expect is_helped(tab)
}

test "the mark applies in every tab, and ends in every tab" {
  set_time_limit(120s)
  (first, second) = (open_small(address: "/?post=20270109"), open_small(address: "/?post=20270109"))
  dip(first, "Left", 1)
  expect hint_of(first)
    == "You can finish in 5 more dips, 1 over par. Undo 1 dip to get back on par.{warning}"
  first.click("Show me")
  expect status_of(first).starts_with("Try this: Left edge, 2 deep.")
  wait(100ms)
  expect is_helped(second) and dips_made(second) == 0
  win(second, "left 2, top 2, right 3, right 1, right 2")
  expect slip_stars(second) == "★★☆" and best_of(second) == "★★☆" and best_of(first) == "★★☆"
  second.click("Try it unaided")
  wait(100ms)
  expect not is_helped(first) and first.is_disabled("Dip")
}

test "a mark that this tab hasn't heard of still limits its win" {
  tab = open_small(address: "/?envelope=7")
  play(tab, "left 2, top 2")
  tab.store(:local, "helped/envelope/7", "yes", is_heard: false)
  win(tab, "right 4")
  expect slip_stars(tab) == "★★☆" and best_of(tab) == "★★☆"
}

test "opening a second tab doesn't turn a helped game into an unaided one" {
  tab = open_small(address: "/?envelope=7")
  get_help(tab)
  win(tab, par_on_7)
  expect not is_helped(open_small(address: "/?envelope=7")) and slip_stars(tab) == "★★☆"
  tab.click("Undo")
  if each(false, true) { tab.reload() }
  win(tab, "right 4")
  expect slip_stars(tab) == "★★☆" and best_of(tab) == "★★☆"
}

test "help in another tab doesn't change a win that came before it, and outlasts it" {
  (winner, other) = (open_small(address: "/?envelope=7"), open_small(address: "/?envelope=7"))
  win(winner, par_on_7)
  get_help(other)
  wait(100ms)
  expect slip_stars(winner) == "★★★" and best_of(winner) == "★★★"
  winner.reload()
  expect is_helped(winner)
}

type Step = redo | undo | reset | own_dip | show_me | reload | mark_elsewhere | unmark_elsewhere

// A step that the status warns of marks the envelope, and no other step in this tab does.
fn take_step(tab: BrowserTab, step: Step) {
  was_helped = is_helped(tab)
  var is_warned = false
  match step {
    :redo => {
      is_warned = status_of(tab).contains("two stars")
      tab.press("y")
    }
    :show_me => if tab.is_enabled("Hint") {
      is_warned = hint_of(tab).contains("two stars")
      tab.press("h")
    }
    :undo => tab.press("z")
    :reset => tab.press("r")
    :own_dip => press_each(tab, "right enter")
    :reload => tab.reload()
    :mark_elsewhere => return tab.store(:local, "helped/envelope/7", "yes")
    :unmark_elsewhere => return tab.store(:local, "helped/envelope/7", none)
  }

  tab.press("escape")
  expect is_warned == (is_helped(tab) and not was_helped)
}

// The steps come from a seed, since the hundreds of runs that parameters get would take minutes.
test "a press costs a star just when the status has warned of it" {
  set_time_limit(120s)
  tab = open_small(address: "/?envelope=7")
  dips = json.encode(dips_of(par_on_7))
  tab.store(:local, "wins/envelope/7", "\{\"dips\":{dips},\"is_helped\":{each(false, true)}}")
  var rng = random.new(1)
  for first in Step.all {
    for step in [Step.reset, :unmark_elsewhere, :reload, first] { take_step(tab, step) }
    for _ in 0..3 { take_step(tab, Step.all[rng.below(Step.all.size)]) }
    take_step(tab, :redo)
  }
}

test "a helped win that was saved earlier keeps its stars, and its mark ends on a return" {
  tab = open_small(address: "/?envelope=1")
  tab.store(:local, "helped_scores", `{"fewest_dips":[[7,3]]}`)
  tab.store(:local, "muted", "true")
  keys = ["helped/envelope/7", "helped/envelope/7/won"]
  for key in keys { tab.store(:local, key, "yes") }
  tab.visit("/?envelope=7")
  expect best_of(tab) == "★★☆" and not is_helped(tab) and tab.is_enabled("Unmute")
  expect keys.all(key => tab.stored(:local, key) is none)
}
