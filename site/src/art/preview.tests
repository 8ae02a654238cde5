import test_tabs { BrowserTab, css, wait }
import ../helpers { aim, canvas, dip, is_near, on_canvas, open_game, rgb_of }
import ../rules/album
import ../rules/grid { Dip, Rect }
import ../rules/stamp { Stamp }
import ./digits { read_digit }

with test_tabs

test "the drop rides on the waterline, and displays the depth of the dip" {
  set_time_limit(120s)
  tab = open_game(address: "/?envelope=24")
  tab.resize(1280, 800, pixel_ratio: 2.0)
  pixels = tab.bounding_box(canvas()).height / 8.5

  // This envelope is 7 by 5. Each press of an edge's button goes one square deeper.
  (edge, drops) = each(
    ("Left", List.filled_by(7, i => (F64(i + 1), 2.5))),
    ("Top", List.filled_by(2, i => (3.5, F64(i + 1)))),
    ("Bottom", List.filled_by(2, i => (3.5, F64(4 - i)))),
    ("Right", List.filled_by(2, i => (F64(6 - i), 2.5))),
  )
  for i, (column, row) in drops {
    tab.click(edge)
    wait(150ms)
    expect read_digit(tab, on_canvas(tab, column, row, size: (7.0, 5.0)), pixels) == i + 1
  }
}

// The Crown will push the Ship down, and stop on a square that the Ship is still covering.
test "a stamp's landing shows even where another stamp now is" {
  tab = open_game(address: "/?envelope=7")
  dip(tab, "Left", 2)
  aim(tab, "Top", 2)
  wait(150ms)
  expect any step in 0..100 {
    (x, y) = on_canvas(tab, 3.0 + F64(step) / 100.0, 1.6)
    is_near(tab.color_at(canvas(), x, y), 0xb9282f)
  }
}

// Whether each side of a stamp's place has its color at the middle. A side that's under the drop is
// left out, since the drop's digit has shades of the Anchor's blue.
fn marks_around(tab: BrowserTab, stamp: Stamp, sheet: Rect, aimed: Dip) -> List<Bool> {
  (left, right) = (F64(stamp.place.left) + 0.03, F64(stamp.place.right) - 0.03)
  (top, bottom) = (F64(stamp.place.top) + 0.03, F64(stamp.place.bottom) - 0.03)
  (across, down) = ((left + right) / 2.0, (top + bottom) / 2.0)
  drop = drop_position(sheet, aimed.edge, aimed)
  rgb = rgb_of(stamp.design)
  [(left, down), (right, down), (across, top), (across, bottom)]
    .filter(((column, row)) => (column - drop.x).hypot(row - drop.y) > 0.3)
    .map(((column, row)) => {
      (x, y) = on_canvas(tab, column, row, size: (F64(sheet.width()), F64(sheet.height())))
      is_near(tab.color_at(canvas(), x, y), rgb)
    })
}

// Between them, these routes have stamps of every shape, and dip all four edges.
test "a stamp's landing is outlined in its color just when it will move" {
  set_time_limit(120s)
  number = each(5, 6, 7, 12, 14)
  route = album.letters[number - 1].puzzle.route
  tab = open_game(address: "/?envelope={number}")
  tab.set_frame_rate(1)
  for made, aimed in route.dips {
    aim(tab, aimed.edge.label, aimed.depth)
    wait(1s)
    for i, stamp in route.envelopes[made + 1].stamps {
      will_move = stamp.place != route.envelopes[made].stamps[i].place
      expect marks_around(tab, stamp, route.start().sheet, aimed)
        .all(is_marked => is_marked == will_move)
    }

    tab.click(css("#dip"))
  }
}
