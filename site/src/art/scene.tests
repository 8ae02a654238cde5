// These read back the parts of the drawing that a player relies on.
import test_tabs { BrowserTab, css, wait }
import ../helpers {
  aim, bare_paper, canvas, color_on_envelope, dip, is_near, on_canvas, open_game, rgb_of,
}
import ../rules/stamp { Design }

with test_tabs

// Envelope 4 has a blue Whale above its address, and a green Engine in its bottom left corner.
fn open_fourth() -> BrowserTab {
  tab = open_game(address: "/?envelope=4")
  tab.set_reduced_motion(true)
  tab.resize(1280, 800, pixel_ratio: 2.0)
  tab
}

fn shows(tab: BrowserTab, at: (F64, F64), rgb: Int) -> Bool {
  is_near(color_on_envelope(tab, at.0, at.1), rgb)
}

test "each mount is tinted with its own stamp's color" {
  tab = open_fourth()
  expect shows(tab, (2.7, 3.25), 0xcfc9a0) and shows(tab, (4.8, 3.25), 0xcfcdb5)
  expect not shows(tab, (4.8, 3.25), bare_paper) and shows(tab, (5.2, 3.25), bare_paper)
}

test "a faint stamp shows where one will land" {
  tab = open_fourth()
  expect shows(tab, (3.2, 0.25), bare_paper)
  aim(tab, "Bottom", 3)
  expect shows(tab, (3.2, 0.25), 0x8fb1c2)
}

test "a dip uses up part of a stamp's ring and a drop of ink, and ticks a stamp that's in place" {
  tab = open_fourth()
  ring = (1.655, 3.2)
  drop = (3.5, 2.84)
  tick = (3.12, 3.1)
  expect shows(tab, ring, 0x2c6b3a) and shows(tab, drop, 0x23367d)
  expect not shows(tab, (3.12, 1.1), 0x237a45)
  dip(tab, "Top", 4)
  expect not shows(tab, ring, 0x2c6b3a) and not shows(tab, drop, 0x23367d)
  expect shows(tab, tick, 0x237a45)
}

test "the address is edged in amber for a wetting that it can take, and in red for one too many" {
  tab = open_fourth()
  aim(tab, "Right", 2)
  expect shows(tab, (2.05, 2.5), 0xe08a12)
  tab.click("Dip 2 deep")
  aim(tab, "Right", 2)
  expect shows(tab, (2.05, 2.5), 0xd0281c)
}

// Reads a 7 by 5 layout off a canvas, as a sketch. `corner` and `side` are in the canvas's pixels.
fn sketch_of(tab: BrowserTab, target: Str, corner: (F64, F64), side: F64) -> Text {
  rows = List.filled_by(
    5,
    row => List
      .filled_by(7, column => {
        letter_at(tab, target, (corner.0 + F64(column) * side, corner.1 + F64(row) * side), side)
      })
      .join(""),
  )
  rows.join("\n")
}

// A square belongs to the stamp whose color is at the most of 16 points in it, if that's three or
// more.
fn letter_at(tab: BrowserTab, target: Str, corner: (F64, F64), side: F64) -> Text {
  colors = List.filled_by(16, i => {
    tab.color_at(
      target,
      corner.0 + F64(i % 4 + 1) * side / 5.0,
      corner.1 + F64(i / 4 + 1) * side / 5.0,
    )
  })

  votes = Design.all.map(design => {
    rgb = rgb_of(design)
    (colors.count(color => is_near(color, rgb)), design.letter)
  })

  (count, letter) = votes.max() else panic("no designs")
  if count >= 3 { "{Char(letter)}" } else { "." }
}

test "a new letter's envelope and picture are drawn with every stamp on its own squares" {
  set_time_limit(120s)
  tab = open_fourth()
  tab.click("Album")
  tab.click("Today's post")
  wait(200ms)
  corner = on_canvas(tab, 0.0, 0.0, size: (7.0, 5.0))
  expect sketch_of(tab, canvas(), corner, tab.bounding_box(canvas()).height / 8.5) == """
    L......
    L...EE.
    .....M.
    .......
    ...Y.WW
    """

  picture = css(".leaf canvas")
  expect sketch_of(tab, picture, (0.0, 0.0), tab.bounding_box(picture).width / 7.0) == """
    ....LEE
    ....LMY
    .....WW
    .......
    .......
    """
}
