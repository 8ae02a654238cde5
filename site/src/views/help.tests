import test_tabs { css }
import ../helpers { open_game }

with test_tabs

test "How to play explains both steps, the cost and retracing, and still fits a laptop's window" {
  tab = open_game()
  tab.resize(1280, 720)
  tab.click("How to play")
  for words in ["where you stand", "Show me", "Go back", "two stars at most", "Redo retraces"] {
    expect tab.has_text(css(".help"), words)
  }

  (sheet, shortcuts) = (tab.bounding_box(css(".help")), tab.bounding_box(css(".help dl")))
  expect shortcuts.y + shortcuts.height <= sheet.y + sheet.height - 24.0
}
