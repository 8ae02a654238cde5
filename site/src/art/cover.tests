// test/mount_names.py checks the names, since a page test can't tell where text was written.
import test_tabs { BrowserTab, wait }
import ../helpers { canvas, is_near, make_dips, on_canvas, open_game, rgb_of }
import ../rules/album
import ../rules/envelope { Envelope }
import ../rules/grid { Rect }

with test_tabs

test "the Anchor's mount shows through the Lighthouse that covers it" {
  tab = open_game(address: "/?envelope=24")
  tab.resize(1280, 800, pixel_ratio: 2.0)
  wait(150ms)
  expect any step in 20..80 {
    (x, y) = on_canvas(tab, 1.0 + F64(step) / 100.0, 1.08, size: (7.0, 5.0))
    is_near(tab.color_at(canvas(), x, y), 0x1f4587)
  }
}

// For each side of a place, 15 points in a row, this many squares in from that side. They span one
// dash and one gap, away from the corners where a number may be.
fn sides_of(place: Rect, inset: F64) -> List<List<(F64, F64)>> {
  (left, right) = (F64(place.left) + inset, F64(place.right) - inset)
  (top, bottom) = (F64(place.top) + inset, F64(place.bottom) - inset)
  steps = List.filled_by(15, i => 0.45 - inset + F64(i) / 100.0)
  [
    steps.map(step => (left, top + step)),
    steps.map(step => (right, top + step)),
    steps.map(step => (left + step, top)),
    steps.map(step => (left + step, bottom)),
  ]
}

// How many of these points have a stamp's color.
fn count_marks(tab: BrowserTab, sheet: Rect, points: [(F64, F64)], stamp: Stamp) -> Int {
  rgb = rgb_of(stamp.design)
  size = (F64(sheet.width()), F64(sheet.height()))
  (corner, next) = (on_canvas(tab, 0.0, 0.0, size: size), on_canvas(tab, 1.0, 0.0, size: size))
  pixels = next.0 - corner.0
  points.count(((column, row)) => {
    is_near(tab.color_at(canvas(), corner.0 + column * pixels, corner.1 + row * pixels), rgb)
  })
}

fn expect_mounts(tab: BrowserTab, envelope: Envelope, picture: [Stamp]) {
  sheet = envelope.sheet
  for i, mount in picture {
    // An unfilled mount has dashes on every side, and a filled one has none.
    is_filled = envelope.stamps[i].place == mount.place
    for side in sides_of(mount.place, 0.08) {
      marks = count_marks(tab, sheet, side, mount)
      expect if is_filled { marks == 0 } else { 4 <= marks <= 12 }
    }

    // No dash crosses a number.
    for stamp in envelope.stamps.filter(it => it.place.overlaps(mount.place)) {
      (x, y) = (F64(stamp.place.right) - 0.2, F64(stamp.place.top) + 0.2)
      rim = [-0.03, 0.0, 0.03].flat_map(step => [(x + step, y - 0.115), (x + 0.115, y + step)])
      expect count_marks(tab, sheet, rim, mount) == 0
    }
  }
}

test "every mount in the album starts with its dashes showing, and no number is crossed" {
  set_time_limit(120s)
  first = each(1, 7, 13, 19)
  tab = open_game()
  tab.set_frame_rate(1)
  tab.resize(1280, 800, pixel_ratio: 2.0)
  for number in first..first + 6 {
    tab.visit("/?envelope={number}")
    wait(1s)
    puzzle = album.letters[number - 1].puzzle
    expect_mounts(tab, puzzle.route.start(), puzzle.picture())
  }
}

test "a mount's dashes show after each dip, until its own stamp fills it" {
  set_time_limit(120s)
  puzzle = album.letters[23].puzzle
  tab = open_game(address: "/?envelope=24")
  tab.set_frame_rate(1)
  tab.resize(1280, 800, pixel_ratio: 2.0)
  for made, envelope in puzzle.route.envelopes[1..] {
    make_dips(tab, puzzle.route.dips[made..made + 1])
    tab.press("escape")
    wait(1s)
    expect_mounts(tab, envelope, puzzle.picture())
  }
}
