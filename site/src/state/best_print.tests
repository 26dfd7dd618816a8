// Back to my best print.
import test_tabs { BrowserTab, css, open_tab }
import ../helpers {
  choose_cloth, color_at, go_back, open_with, printed_vine, saved_ledger, saved_picture,
  spoil_a_print, stamp_and_skip, tallies, wishes,
}
import ../rules/benches { Bench }
import ../rules/samples { lesser_border, own_border, tray }

with test_tabs

fn stars_on_shelf(tab: BrowserTab) -> Text {
  tab.click("Cloths")
  stars = tab.name_of(css(".swatch-tray .stars"))
  tab.click("Close")
  stars
}

test "going back is offered just when this cloth's best print is of another border" {
  set_time_limit(2m)
  expect not open_tab("/").is_visible(go_back)
  tab = open_with(own_border())
  stamp_and_skip(tab)
  expect not tab.is_visible(go_back)
  tab.click("Rework the border")
  expect not tab.is_visible(go_back)
  tab.click("Clear")
  expect tab.is_visible(go_back)
  tab.click("Undo")
  expect not tab.is_visible(go_back)
  tab.click("Redo")
  choose_cloth(tab, "tea")
  expect not tab.is_visible(go_back)
}

test "a best print comes back finished after a reload, can be saved, and is one move to undo" {
  set_time_limit(2m)
  tab = open_with(own_border())
  stamp_and_skip(tab)
  picture = saved_picture(tab).body
  for control in ["Rework the border", "Clear"] { tab.click(control) }
  tab.reload()
  expect stars_on_shelf(tab) == "3 of 3 stars"

  tab.click(go_back)
  expect tab.name_of(css(".outcome .stars")) == "3 of 3 stars" and not tab.is_visible(go_back)
  expect color_at(tab, 1.0, 8.0) == printed_vine and saved_picture(tab).body == picture
  expect saved_ledger(tab).draft(tray) == own_border() and stars_on_shelf(tab) == "3 of 3 stars"

  for control in ["Rework the border", "Undo"] { tab.click(control) }
  expect tallies(tab) == ["0 of 30", "22 of 22", "30 of 30", "22 of 22"] and tab.is_disabled("Undo")
  expect saved_ledger(tab).draft(tray) == Bench(own_border()).clear_side().border
  expect stars_on_shelf(tab) == "3 of 3 stars"
}

test "going back waits for a worse print's stamping, and then takes its place" {
  set_time_limit(2m)
  tab = spoil_a_print()
  for laid in lesser_border().row(:bottom).laid {
    tab.click("{laid.block.label}, {laid.block.length} long")
  }

  expect tab.is_visible("Skip to the end") and not tab.is_visible(go_back)
  tab.click("Skip to the end")
  expect tab.name_of(css(".outcome .stars")) == "2 of 3 stars"
  tab.click(go_back)
  expect tab.name_of(css(".outcome .stars")) == "3 of 3 stars"
  tab.reload()
  expect wishes(tab) == ["closed", "4 of 4", "10 of 10"]
  expect saved_ledger(tab).draft(tray) == own_border() and tab.is_visible("Rework the border")
}

test "another tab follows one that goes back" {
  set_time_limit(2m)
  one = spoil_a_print()
  other = open_tab("/")
  one.click(go_back)
  expect other.name_of(css(".outcome .stars")) == "3 of 3 stars" and not other.is_visible(go_back)
}
