// test/mount_names.py checks the names, since a page test can't tell where text was written.
import test_tabs { wait }
import ../helpers { canvas, is_near, on_canvas, open_game }

with test_tabs

test "the Anchor's mount shows through the Lighthouse that covers it" {
  tab = open_game(address: "/?envelope=24")
  tab.resize(1280, 800, pixel_ratio: 2.0)
  wait(150ms)
  expect any step in 20..80 {
    (x, y) = on_canvas(tab, 1.0 + F64(step) / 100.0, 1.08, size: (7.0, 5.0))
    is_near(tab.color_at(canvas(), x, y), 0x1f4587)
  }
}
