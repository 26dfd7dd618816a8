import test_tabs { TestColor, css, open_tab }

test "the vine is drawn in the outer lane, under the first elephant" with test_tabs {
  tab = open_tab("/")
  expect tab.color_at(css("#cloth"), 330.0, 660.0) == TestColor { r: 181, g: 224, b: 122, a: 255 }
}
