import test_tabs { BrowserTab, TestColor, css, open_tab }
import ../helpers {
  choose_cloth, color_at, go_back, joins, open_with, print_the_first_cloth, printed_vine,
  saved_ledger, saved_picture, spoil_a_print, stamp_and_skip, tallies, wishes,
}
import ../rules/samples { lesser_border, own_border, tray }

with test_tabs

fn middle(tab: BrowserTab, selector: Str) -> TestColor {
  box = tab.bounding_box(css(selector))
  tab.color_at(css(selector), box.width / 2.0, box.height / 2.0)
}

test "each cloth keeps its own blocks through a reload, and Undo doesn't cross between them" {
  tab = open_tab("/")
  tab.click("Sprig, 3 long")
  choose_cloth(tab, "picnic")
  expect tab.is_disabled("Undo") and tab.is_visible("No gaps are allowed.")
  expect joins(tab).all(join => join == "Open corner")
  for control in ["Sunflower, 5 long", "Jasmine, 3 long", "Undo"] { tab.click(control) }
  tab.reload()
  expect tallies(tab) == ["5 of 33", "0 of 26", "0 of 33", "0 of 26"]
  choose_cloth(tab, "tray")
  expect tallies(tab)[0] == "24 of 30"
}

test "a finished cloth stays printed, and its stars go on the shelf" {
  tab = open_tab("/")
  print_the_first_cloth(tab)
  tab.reload()
  expect color_at(tab, 1.0, 8.0) == printed_vine
  tab.click("Next cloth")
  expect tallies(tab) == ["0 of 29", "0 of 24", "0 of 29", "0 of 24"]
  tab.click("Cloths")
  expect tab.name_of(css(".swatch-tray .stars")) == "3 of 3 stars"
  expect tab.name_of(css(".swatch-tea .stars")) == "0 of 3 stars"

  // The middle of a print is its medallion's red heart, and the bare tea cloth is indigo.
  expect middle(tab, ".swatch-tray canvas").r > 150 and middle(tab, ".swatch-tray canvas").g < 110
  expect middle(tab, ".swatch-tea canvas").r < 50
}

test "two tabs share a cloth, and neither can undo the other's work" {
  (one, other) = (open_tab("/"), open_tab("/"))
  one.click("Sprig, 3 long")
  other.click("Tendril, 2 long")
  expect tallies(one)[0] == "26 of 30" and tallies(other)[0] == "26 of 30"
  expect one.is_disabled("Undo")
}

test "a cloth can still be finished when nothing can be saved" {
  tab = open_tab("/")
  tab.set_storage_full(true)
  print_the_first_cloth(tab)
  expect tab.name_of(css(".outcome .stars")) == "3 of 3 stars"
}

test "a saved side with another cloth's block opens bare, and the other sides are kept" {
  tab = open_tab("/")
  tab.store(
    :local,
    "ledger",
    `{"drafts": {"tray": [[{"block": "mother", "at": 6}], [{"block": "sprig", "at": 6}]]}}`,
  )
  tab.reload()
  expect tallies(tab) == ["0 of 30", "3 of 22", "0 of 30", "0 of 22"]
}

test "moves that couldn't be saved stay on the table, and are saved with the next that can be" {
  tab = open_tab("/")
  tab.set_storage_full(true)
  for _ in 0..2 { tab.click("Sprig, 3 long") }
  tab.set_storage_full(false)
  tab.click("Tendril, 2 long")
  tab.reload()
  expect tallies(tab)[0] == "29 + 1 gap = 30"
}

test "a saved block that doesn't exist costs its side, and not every cloth's work" {
  tab = open_tab("/")
  print_the_first_cloth(tab)
  for control in ["Next cloth", "Jasmine, 3 long", css(".on-right"), "Tendril, 2 long"] {
    tab.click(control)
  }

  damaged = tab.stored(:local, "ledger").map(it => it.replace("jasmine", "peacock"))
  tab.store(:local, "ledger", damaged, is_heard: false)
  tab.reload()
  expect tallies(tab) == ["0 of 29", "2 of 24", "0 of 29", "0 of 24"]
  tab.click("Cloths")
  expect tab.name_of(css(".swatch-tray .stars")) == "3 of 3 stars"
}

test "saved text that can't all be read is set aside before a move saves over it" {
  (text, copy_key) = each(
    (`{"drafts":{"tea":[[{"block":"peacock","at":6}]]}}`, "ledger.replaced"),
    (`{"drafts":{"tea":[[`, "ledger.unread"),
  )
  tab = open_tab("/")
  tab.store(:local, "ledger", text, is_heard: false)
  tab.reload()
  tab.click("Sprig, 3 long")
  expect tab.stored(:local, copy_key) == text
  tab.reload()
  expect tallies(tab)[0] == "24 of 30"
}

fn stars_on_shelf(tab: BrowserTab) -> Text {
  tab.click("Cloths")
  stars = tab.name_of(css(".swatch-tray .stars"))
  tab.click("Close")
  stars
}

test "going back is offered just when this cloth's best print is of another border" {
  set_time_limit(2m)
  expect not open_tab("/").is_visible(go_back)
  tab = open_with(own_border())
  stamp_and_skip(tab)
  expect not tab.is_visible(go_back)
  tab.click("Rework the border")
  expect not tab.is_visible(go_back)
  tab.click("Clear")
  expect tab.is_visible(go_back)
  tab.click("Undo")
  expect not tab.is_visible(go_back)
  tab.click("Redo")
  choose_cloth(tab, "tea")
  expect not tab.is_visible(go_back)
}

test "a best print comes back finished after a reload, can be saved, and is one move to undo" {
  set_time_limit(2m)
  tab = open_with(own_border())
  stamp_and_skip(tab)
  picture = saved_picture(tab).body
  for control in ["Rework the border", "Clear"] { tab.click(control) }
  tab.reload()
  expect stars_on_shelf(tab) == "3 of 3 stars"

  tab.click(go_back)
  expect tab.name_of(css(".outcome .stars")) == "3 of 3 stars" and not tab.is_visible(go_back)
  expect color_at(tab, 1.0, 8.0) == printed_vine and saved_picture(tab).body == picture
  expect saved_ledger(tab).draft(tray) == own_border() and stars_on_shelf(tab) == "3 of 3 stars"

  for control in ["Rework the border", "Undo"] { tab.click(control) }
  expect tallies(tab) == ["0 of 30", "22 of 22", "30 of 30", "22 of 22"] and tab.is_disabled("Undo")
  expect saved_ledger(tab).draft(tray) == Bench(own_border()).clear_side().border
  expect stars_on_shelf(tab) == "3 of 3 stars"
}

test "going back waits for a worse print's stamping, and then takes its place" {
  set_time_limit(2m)
  tab = spoil_a_print()
  for laid in lesser_border().row(:bottom).laid {
    tab.click("{laid.block.label}, {laid.block.length} long")
  }

  expect tab.is_visible("Skip to the end") and not tab.is_visible(go_back)
  tab.click("Skip to the end")
  expect tab.name_of(css(".outcome .stars")) == "2 of 3 stars"
  tab.click(go_back)
  expect tab.name_of(css(".outcome .stars")) == "3 of 3 stars"
  tab.reload()
  expect wishes(tab) == ["closed", "4 of 4", "10 of 10"]
  expect saved_ledger(tab).draft(tray) == own_border() and tab.is_visible("Rework the border")
}

test "another tab follows one that goes back" {
  set_time_limit(2m)
  one = spoil_a_print()
  other = open_tab("/")
  one.click(go_back)
  expect other.name_of(css(".outcome .stars")) == "3 of 3 stars" and not other.is_visible(go_back)
}
