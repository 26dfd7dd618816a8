// test/labels.py tries the longest labels, in many more windows and fonts.
import test_tabs { BrowserTab, css, open_tab }
import ../helpers { open_with }
import ../rules/borders { known_border }
import ../rules/cloths { Stock }

with test_tabs

fn expect_labels_apart(tab: BrowserTab) {
  labels = tab.bounding_boxes(css(".report > *"))
  expect labels.size == 9
  for i, label in labels { expect not labels[..i].any(other => other.overlaps(label)) }
}

test "on a phone, no labels overlap on the first cloth as it opens" {
  tab = open_tab("/")
  (width, height) = each((320, 640), (390, 700))
  tab.resize(width, height)
  expect_labels_apart(tab)
}

test "on the narrowest phone, no labels overlap on a known border" {
  set_time_limit(2m)
  tab = open_with(known_border(each(Stock.all)))
  tab.resize(320, 640)
  expect_labels_apart(tab)
}
