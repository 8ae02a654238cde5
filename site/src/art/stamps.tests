import test_tabs { BrowserTab, wait }
import ../helpers { canvas, dip, on_canvas, open_game }
import ./digits { read_digit }

with test_tabs

fn open_envelope(number: Int) -> BrowserTab {
  tab = open_game(address: "/?envelope={number}")
  tab.resize(1280, 800, pixel_ratio: 2.0)
  tab
}

// The number on the stamp whose top right square is this one, on a 6 by 4 envelope.
fn number_at(tab: BrowserTab, column: Int, row: Int) -> Int? {
  wait(150ms)
  square = tab.bounding_box(canvas()).height / 7.5
  read_digit(tab, on_canvas(tab, F64(column) + 0.8, F64(row) + 0.2), square)
}

// Envelope 9 has a Balloon with glue 3 in column 1, and a Moon with glue 2 that stays dry.
test "a stamp displays how many soakings it still needs, and floats after just that many" {
  set_time_limit(120s)
  tab = open_envelope(9)
  tab.set_reduced_motion(true)
  for displayed in [3, 2, 1] {
    expect number_at(tab, 1, 2) == displayed
    dip(tab, "Left", 2)
  }

  expect number_at(tab, 1, 2) is none and number_at(tab, 2, 2) == 3 and number_at(tab, 4, 3) == 2
  tab.click("Undo")
  expect number_at(tab, 1, 2) == 1
}

// Envelope 4's Engine starts at 2, and envelope 1's Balloon comes loose with nowhere to go. The
// turn takes each one's number this many squares across and down from the envelope's middle.
test "in the water, a number has counted down and is still upright" {
  set_time_limit(120s)
  (number, edge, depth, across, down, displayed) =
    each((4, "Left", 1, 1.2, 1.2, 1), (1, "Top", 3, 1.2, -0.2, 0))
  tab = open_envelope(number)
  dip(tab, edge, depth)
  wait(1300ms)

  // The camera has backed away to show 9.3 squares, and the envelope's middle is 3.75 down.
  box = tab.bounding_box(canvas())
  square = box.height / 9.3
  middle = (box.width / 2.0 + across * square, (3.75 + down) * square)
  expect read_digit(tab, middle, square) == displayed
}
