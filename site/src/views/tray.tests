import test_tabs { css }
import ../helpers { open_with, stamp_and_skip }
import ../rules/borders { known_border }

with test_tabs

test "at 1280 by 800, all thirteen of the palace's blocks show without scrolling" {
  set_time_limit(2m)
  tab = open_with(known_border(:palace))
  tab.resize(1280, 800)

  // This brings up "Back to my best print", which takes some of the tray's room.
  if each(false, true) {
    stamp_and_skip(tab)
    for control in ["Rework the border", "Clear"] { tab.click(control) }
  }

  tray = tab.bounding_box(css(".tray"))
  blocks = tab.bounding_boxes(css(".blocks button"))
  expect blocks.size == 13 and tray.y + tray.height <= 800.0
  for block in blocks {
    expect tray.y <= block.y <= tray.y + tray.height - block.height
  }
}
