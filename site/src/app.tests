import test_tabs { BoundingBox, BrowserTab, css }
import ./helpers {
  aim, balloon_gold, bare_paper, canvas, color_on_envelope, dip, hint_of, is_helped, is_near,
  open_game, status_of, warning, win,
}
import ./rules/examples { par_on_7 }

with test_tabs

test "the first envelope has its stamp at the bottom, and its picture has it at the top" {
  tab = open_game()
  expect tab.name_of(canvas())
    == "An envelope of 6 by 4 squares, addressed in columns 3 to 5 of row 2. "
      + "Balloon at column 2, row 3, 1 wide and 2 tall, needs 1 of 1."
  expect is_near(color_on_envelope(tab, 1.25, 3.55), balloon_gold)
  expect is_near(color_on_envelope(tab, 2.25, 3.55), bare_paper)

  picture = css(".leaf canvas")
  square = tab.bounding_box(picture).width / 6.0
  expect tab.name_of(picture) == "Balloon at column 2, row 1."
  expect is_near(tab.color_at(picture, 1.27 * square, 1.7 * square), balloon_gold)
  expect is_near(tab.color_at(picture, 1.27 * square, 3.7 * square), 0x2a2523)
}

test "the sound stays off once it has been muted" {
  tab = open_game()
  tab.click("Mute")
  tab.reload()
  tab.click("Unmute")
  expect tab.is_enabled("Mute")
}

test "the envelope and its controls fit a phone, and aiming doesn't move them" {
  (width, height) = each((360, 740), (390, 844), (844, 390))
  tab = open_game(address: "/?envelope=24")
  tab.resize(width, height)
  before = tab.bounding_box(canvas())
  aim(tab, "Top", 5)
  controls = tab.bounding_box(css(".controls"))
  expect tab.bounding_box(canvas()) == before and controls.y + controls.height <= F64(height) + 1.0
  expect not tab.overflows_horizontally(css("html"))
}

// This is the longest forecast on any of the album's routes, and its warning comes last.
fn open_long_forecast() -> BrowserTab {
  tab = open_game(address: "/?envelope=22")
  dip(tab, "Top", 1)
  aim(tab, "Bottom", 5)
  expect status_of(tab).size > 130 and status_of(tab).ends_with("The address will get wet.")
  tab
}

test "a long forecast keeps its warning on a phone that's on its side" {
  tab = open_long_forecast()
  tab.resize(568, 320)
  forecast = tab.bounding_box(css("#status span"))
  expect not forecast.overlaps(tab.bounding_box(css(".buttons")))
}

test "the controls stay off the album's leaf in a small window" {
  tab = open_game()
  tab.resize(640, 560)
  expect not tab.bounding_box("Hint").overlaps(tab.bounding_box(css(".leaf")))
}

test "in a window of any size, the whole forecast shows and nothing spills onto another part" {
  set_time_limit(120s)
  tab = open_long_forecast()
  tab.set_frame_rate(1)
  height = each(256, 540, 541, 1100)
  for width in 320..=1040 by 40 {
    tab.resize(width, height)
    expect not tab.overflows_horizontally(css("html, .study > header, main, .leaf"))
    boxes = tab.bounding_boxes(css("button, #status span, .leaf"))
    for i, box in boxes { expect not boxes[..i].any(other => other.overlaps(box)) }

    // Pointing fails if the forecast is covered or cut off there.
    forecast = tab.bounding_box(css("#status span"))
    for y in [2.0, forecast.height - 2.0] {
      tab.point_at(css("#status span"), forecast.width / 2.0, y)
    }
  }
}

// These are the ends of each of the page's three layouts.
const windows: List<(Int, Int)> = [
  (320, 256), (320, 640), (559, 540), (560, 256), (1040, 540), (720, 541), (900, 1100), (1280, 800),
]

test "the longest answer fits, and neither step of a hint moves the basin or a button" {
  set_time_limit(120s)
  tab = open_game(address: "/?post=20270109")
  tab.set_frame_rate(1)
  dip(tab, "Left", 1)
  parts = css("#envelope, .controls button")
  for (width, height) in windows {
    tab.store(:local, "helped/post/20270109", none)
    tab.resize(width, height)
    tab.press("escape")
    tab.hover("Hint")
    before = tab.bounding_boxes(parts)
    expect hint_of(tab).ends_with("get back on par.{warning}")
      and tab.bounding_boxes(parts) == before
    expect not tab.overflows_horizontally(css("html, main, #hint"))
    expect not tab.bounding_box(css("#status span")).overlaps(tab.bounding_box(css(".buttons")))
    tab.click("Show me")
    expect is_helped(tab) and tab.bounding_boxes(parts) == before
  }
}

fn is_inside(inner: BoundingBox, outer: BoundingBox) -> Bool {
  outer.x <= inner.x
    and inner.x + inner.width <= outer.x + outer.width
    and outer.y <= inner.y
    and inner.y + inner.height <= outer.y + outer.height
}

test "the Helped tag and a helped win's slip fit any window, and the tag covers nothing" {
  set_time_limit(120s)
  tab = open_game(address: "/?envelope=7")
  tab.set_frame_rate(1)
  tab.set_reduced_motion(true)
  tab.store(:local, "helped/envelope/7", "yes")
  win(tab, par_on_7)
  for (width, height) in windows {
    tab.resize(width, height)
    expect not tab.overflows_horizontally(css("html, main, .leaf, .verdict"))
    expect is_inside(tab.bounding_box(css(".verdict")), tab.bounding_box(canvas()))
    tag = tab.bounding_box(css(".helped"))
    expect is_inside(tag, tab.bounding_box(css(".leaf")))
    others = tab.bounding_boxes(css(".leaf hgroup, .leaf canvas, .tally, .note"))
    expect not others.any(other => other.overlaps(tag))
  }
}

test "nothing that's pressed at random breaks the page" {
  set_time_limit(120s)
  open_game(address: "/?envelope=11").run_random_steps(40)
}
