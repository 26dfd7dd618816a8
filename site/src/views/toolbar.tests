import test_tabs { BrowserTab, css, open_tab }

with test_tabs

// The toolbar's rows, with a bar for each divider. A test can't ask for an element's style, so a
// divider is told by the pixel that it adds beside a group's buttons.
fn drawn_rows(tab: BrowserTab) -> List<Text> {
  var rows = List<Text>(), top = -1.0
  for i, group in tab.bounding_boxes(css(".toolbar > div")) {
    buttons = tab.bounding_boxes(css(".toolbar > :nth-child({i + 1}) button"))
    last = buttons[buttons.size - 1]
    (before, after) = (buttons[0].x - group.x, group.x + group.width - last.x - last.width)
    if group.y != top { rows.push("") }
    top = group.y
    edit row = rows[rows.size - 1]
    if before > after + 0.5 { row.add("|") }
    row.add("{buttons.size}")
    if after > before + 0.5 { row.add("|") }
  }

  rows
}

test "dividers part the toolbar's groups, and no row begins or ends with one" {
  set_time_limit(2m)
  tab = open_tab("/")
  for width in 320..=400 by 4 {
    tab.resize(width, 640)
    expect drawn_rows(tab).all(row => not row.starts_with("|") and not row.ends_with("|"))
    expect not tab.overflows_horizontally(css("html"))
  }

  tab.resize(320, 640)
  expect drawn_rows(tab) == ["4|2", "3"]
  for width in [390, 1280] {
    tab.resize(width, 800)
    expect drawn_rows(tab) == ["4|2|3"]
  }
}
