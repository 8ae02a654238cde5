import test_tabs { open_tab, role }

test "a picture has its stamp where its description says" with test_tabs {
  tab = open_tab("/")
  picture = role(:img, "Balloon at column 2, row 1.")
  expect tab.color_at(picture, 125.0, 130.0).r > 150
  expect tab.color_at(picture, 150.0, 330.0).r < 60
}
