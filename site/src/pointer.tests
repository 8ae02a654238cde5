import random
import test_tabs { BrowserTab, css, open_blank_tab }
import ./helpers {
  bare_paper, canvas, color_on_envelope, dips_made, is_near, on_canvas, open_from_album, open_game,
  point_at, result_of, status_of, title_of,
}

with test_tabs

const bottom_drop = (3.0, 4.5)

test "the first envelope is solved just as its note says" {
  tab = open_game()
  helpers.pull(tab, bottom_drop, (3.0, 2.2))
  expect status_of(tab) == "Bottom edge, 2 deep. Balloon will float."
  tab.pointer_up()
  expect result_of(tab) == "That's the picture, in 1 dip."
}

test "a drop keeps its edge wherever it's pulled, and the water is drawn up to its line" {
  (from, to, words, wet, dry) = each(
    ((-0.5, 2.0), (0.9, -0.5), "Left edge, 1 deep.", (0.9, 1.0), (2.2, 0.5)),
    ((3.0, -0.5), (6.5, 2.8), "Top edge, 3 deep.", (4.5, 2.9), (4.5, 3.1)),
    ((6.5, 2.0), (4.3, 2.0), "Right edge, 2 deep.", (4.1, 3.5), (3.9, 3.5)),
    ((3.0, 4.5), (3.0, 3.4), "Bottom edge, 1 deep.", (4.5, 3.1), (4.5, 2.9)),
  )
  tab = open_game()
  helpers.pull(tab, from, to)
  expect status_of(tab).starts_with(words)
  expect is_near(color_on_envelope(tab, wet.0, wet.1), 0xacc8bb)
  expect is_near(color_on_envelope(tab, dry.0, dry.1), bare_paper)
}

test "a swipe across the paper brings the water from behind it, no further than the far edge" {
  tab = open_game()
  helpers.pull(tab, (2.0, 3.0), (2.8, 3.1))
  expect status_of(tab).starts_with("Left edge, 3 deep.")
  point_at(tab, 7.4, 0.0)
  expect status_of(tab).starts_with("Left edge, 6 deep.")
}

test "a drop that's put back makes no dip" {
  tab = open_game()
  helpers.pull(tab, bottom_drop, (3.0, 2.0))
  point_at(tab, 3.0, 4.4)
  tab.pointer_up()
  expect dips_made(tab) == 0 and tab.is_disabled("Dip")
}

fn click_at(tab: BrowserTab, point: (F64, F64)) {
  helpers.pull(tab, point, (point.0 + 0.05, point.1))
  tab.pointer_up()
}

test "clicks on a drop aim deeper without dipping, and a click elsewhere cancels" {
  tab = open_game()
  click_at(tab, bottom_drop)
  click_at(tab, (3.0, 3.0))
  expect tab.is_enabled("Dip 2 deep")
  click_at(tab, (5.0, 0.5))
  expect dips_made(tab) == 0 and tab.is_disabled("Dip")
}

test "a touch that's interrupted makes no dip" {
  tab = open_game()
  (x, y) = on_canvas(tab, 3.0, 4.5)
  tab.finger_down(canvas(), x, y)
  tab.finger_move(canvas(), x, on_canvas(tab, 3.0, 2.0).1)
  expect tab.is_enabled("Dip 2 deep")
  tab.cancel_touch()
  expect dips_made(tab) == 0 and tab.is_disabled("Dip")
}

fn open_phone() -> BrowserTab {
  tab = open_blank_tab()
  tab.add_touch_screen()
  tab.resize(390, 800)
  tab.set_frame_rate(1)
  tab.visit("/?envelope=11")
  tab
}

// These three take a point of envelope 11.
fn move_mouse(tab: BrowserTab, column: F64, row: F64) {
  (x, y) = on_canvas(tab, column, row, size: (7.0, 5.0))
  tab.point_at(canvas(), x, y)
}

fn touch(tab: BrowserTab, finger: Int, column: F64, row: F64) {
  (x, y) = on_canvas(tab, column, row, size: (7.0, 5.0))
  tab.finger_down(canvas(), x, y, finger: finger)
}

fn slide(tab: BrowserTab, finger: Int, column: F64, row: F64) {
  (x, y) = on_canvas(tab, column, row, size: (7.0, 5.0))
  tab.finger_move(canvas(), x, y, finger: finger)
}

// Pulls the top drop 3 deep, and after the interruption moves on to 4 deep and lets go.
fn interrupt_pull(tab: BrowserTab, interrupt: fn()) {
  move_mouse(tab, 3.5, -0.5)
  tab.pointer_down()
  move_mouse(tab, 3.5, 3.0)
  expect status_of(tab).starts_with("Top edge, 3 deep.")
  interrupt()
  move_mouse(tab, 3.5, 4.0)
  tab.pointer_up()
}

test "Enter in the middle of a pull makes its dip, and the rest of the pull does nothing" {
  tab = open_game(address: "/?envelope=11")
  interrupt_pull(tab, () => tab.press("enter"))
  expect dips_made(tab) == 1 and tab.is_disabled("Dip")
}

test "Back in the middle of a pull dips neither envelope" {
  tab = open_game(address: "/?envelope=12")
  open_from_album(tab, 11)
  interrupt_pull(tab, () => tab.back())
  expect title_of(tab) == "Harbour Dues" and dips_made(tab) == 0 and tab.is_disabled("Dip")
  tab.forward()
  expect title_of(tab) == "Long Voyage" and dips_made(tab) == 0
}

test "a pinch makes no dip, whichever finger lifts first" {
  tab = open_phone()
  touch(tab, 1, 3.0, 2.5)
  touch(tab, 2, 4.0, 2.5)
  slide(tab, 1, 1.0, 2.5)
  slide(tab, 2, 6.0, 2.5)
  for finger in each([1, 2], [2, 1]) { tab.finger_up(finger: finger) }
  expect dips_made(tab) == 0 and tab.is_disabled("Dip")
}

fn pull_top_3(tab: BrowserTab) {
  touch(tab, 1, 3.5, -0.5)
  slide(tab, 1, 3.5, 3.0)
  expect status_of(tab).starts_with("Top edge, 3 deep.")
}

test "a second finger ends a pull for good, and one finger can then make it again" {
  tab = open_phone()
  at_rest = tab.screen()
  pull_top_3(tab)
  touch(tab, 2, 6.0, 4.0)
  expect tab.screen() == at_rest
  tab.finger_up(finger: 2)
  slide(tab, 1, 3.5, 4.0)
  expect tab.screen() == at_rest
  tab.finger_up()
  expect tab.screen() == at_rest
  pull_top_3(tab)
  tab.finger_up()
  expect tab.stored(:local, "dips/envelope/11") == `{"dips":[{"edge":"top","depth":3}]}`
}

type Start = resting | pulling | stopped_by_key

// A touch lasts from when a finger lands on the empty basin until the last one has left. Each pull
// here aims Left 1, which wets nothing, so the game stays open.
test "whatever two or three fingers do, they aim and dip nothing, and one can pull afterward" {
  set_time_limit(120s)
  start = each(Start.resting, :pulling, :stopped_by_key)
  tab = open_phone()
  var rng = random.new(Int(start))
  for dips in 0..3 {
    touch(tab, 1, 0.1, 0.5)
    if start == :pulling { slide(tab, 1, 1.0, 0.5) }
    if start == :stopped_by_key { tab.press("escape") }
    touch(tab, 2, 0.1, 1.0)
    var down = Set.of([1, 2])
    for _ in 0..6 {
      finger = 1 + rng.below(3)
      row = F64(finger) * 0.5
      if not down.has(finger) {
        touch(tab, finger, 0.1, row)
        down.add(finger)
      } else if down.size > 1 and rng.below(2) == 0 {
        tab.finger_up(finger: finger)
        _ = down.swap_remove(finger)
      } else {
        slide(tab, finger, 1.0, row)
      }

      expect dips_made(tab) == dips and tab.is_disabled(css("#dip"))
    }

    if dips == 1 {
      tab.cancel_touch()
    } else {
      for finger in down { tab.finger_up(finger: finger) }
    }

    expect dips_made(tab) == dips and tab.is_disabled(css("#dip"))
    touch(tab, 1, 0.1, 0.5)
    slide(tab, 1, 1.0, 0.5)
    tab.finger_up()
    expect dips_made(tab) == dips + 1
  }
}
