import test_tabs { BrowserTab, css, open_tab }
import ../helpers { open_with }
import ../rules/borders { known_border }
import ../rules/cloths { Cloth }

with test_tabs

fn expect_labels_apart(tab: BrowserTab) {
  labels = tab.bounding_boxes(css(".report > *"))
  expect labels.size == 9
  for i, label in labels { expect not labels[..i].any(other => other.overlaps(label)) }
}

test "on the narrowest phone, no labels overlap on the first cloth as it opens" {
  tab = open_tab("/")
  tab.resize(320, 640)
  expect_labels_apart(tab)
}

test "on the narrowest phone, no labels overlap on a known border" {
  set_time_limit(2m)
  tab = open_with(known_border(each(Cloth.all)))
  tab.resize(320, 640)
  expect_labels_apart(tab)
}
