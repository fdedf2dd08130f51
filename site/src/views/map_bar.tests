import test_tabs { css }
import ../helpers/games { flying_by_default }
import ../helpers/page { open_game }

test "on a small phone, the key to the colors is on one line" with test_tabs {
  tab = open_game(flying_by_default(2, 1, 1))
  for width in [320, 340, 360] {
    tab.resize(width, 640)
    boxes = tab.bounding_boxes(css(".key li"))
    expect boxes.size == 4 and boxes.all(box => box.y == boxes[0].y and box.height < 26.0)
    expect not tab.overflows_horizontally(css(".map-bar"))
  }
}
