import test_tabs { css, open_tab }

with test_tabs

test "the map has the sea to the west, and land to the east" {
  tab = open_tab("/")
  box = tab.bounding_box(css("#county"))
  sea = tab.color_at(css("#county"), box.width * 0.02, box.height * 0.7)
  land = tab.color_at(css("#county"), box.width * 0.99, box.height * 0.45)
  expect sea.b > sea.r and land.r > land.b
}
