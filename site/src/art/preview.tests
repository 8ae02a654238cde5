import test_tabs { wait }
import ../helpers { aim, canvas, dip, is_near, on_canvas, open_game }
import ./digits { read_digit }

with test_tabs

test "the drop rides on the waterline, and displays the depth of the dip" {
  set_time_limit(120s)
  tab = open_game(address: "/?envelope=24")
  tab.resize(1280, 800, pixel_ratio: 2.0)
  pixels = tab.bounding_box(canvas()).height / 8.5

  // This envelope is 7 by 5. Each press of an edge's button goes one square deeper.
  (edge, drops) = each(
    ("Left", List.filled_by(7, i => (F64(i + 1), 2.5))),
    ("Top", List.filled_by(2, i => (3.5, F64(i + 1)))),
    ("Bottom", List.filled_by(2, i => (3.5, F64(4 - i)))),
    ("Right", List.filled_by(2, i => (F64(6 - i), 2.5))),
  )
  for i, (column, row) in drops {
    tab.click(edge)
    wait(150ms)
    expect read_digit(tab, on_canvas(tab, column, row, size: (7.0, 5.0)), pixels) == i + 1
  }
}

// The Crown will push the Ship down, and stop on a square that the Ship is still covering.
test "a stamp's landing shows even where another stamp now is" {
  tab = open_game(address: "/?envelope=7")
  dip(tab, "Left", 2)
  aim(tab, "Top", 2)
  wait(150ms)
  expect any step in 0..100 {
    (x, y) = on_canvas(tab, 3.0 + F64(step) / 100.0, 1.6)
    is_near(tab.color_at(canvas(), x, y), 0xb9282f)
  }
}
