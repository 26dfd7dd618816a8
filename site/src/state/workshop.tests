// Which cloth is on the table, and what's kept of each through a reload and between tabs.
import test_tabs { BrowserTab, TestColor, css, open_tab }
import ../helpers {
  choose_cloth, color_at, joins, on_table, open_form, open_ledger, print_the_first_cloth,
  printed_vine, tallies, tray_cloth,
}
import ../rules/samples { red_choices }

with test_tabs

fn middle(tab: BrowserTab, selector: Str) -> TestColor {
  box = tab.bounding_box(css(selector))
  tab.color_at(css(selector), box.width / 2.0, box.height / 2.0)
}

test "each cloth keeps its own blocks through a reload, and Undo doesn't cross between them" {
  tab = open_tab("/")
  tab.click("Sprig, 3 long")
  choose_cloth(tab, "picnic")
  expect tab.is_disabled("Undo") and tab.is_visible("No gaps are allowed.")
  expect joins(tab).all(join => join == "Open corner")
  for control in ["Sunflower, 5 long", "Jasmine, 3 long", "Undo"] { tab.click(control) }
  tab.reload()
  expect tallies(tab) == ["5 of 33", "0 of 26", "0 of 33", "0 of 26"]
  choose_cloth(tab, "tray")
  expect tallies(tab)[0] == "24 of 30"
}

test "a finished cloth stays printed, and its stars go on the shelf" {
  tab = open_tab("/")
  print_the_first_cloth(tab)
  tab.reload()
  expect color_at(tab, 1.0, 8.0) == printed_vine
  tab.click("Next cloth")
  expect tallies(tab) == ["0 of 29", "0 of 24", "0 of 29", "0 of 24"]
  tab.click("Cloths")
  expect tab.name_of(css(".swatch-tray .stars")) == "3 of 3 stars"
  expect tab.name_of(css(".swatch-tea .stars")) == "0 of 3 stars"

  // The middle of a print is its medallion's red heart, and the bare tea cloth is indigo.
  expect middle(tab, ".swatch-tray canvas").r > 150 and middle(tab, ".swatch-tray canvas").g < 110
  expect middle(tab, ".swatch-tea canvas").r < 50
}

test "two tabs share a cloth, and neither can undo the other's work" {
  (one, other) = (open_tab("/"), open_tab("/"))
  one.click("Sprig, 3 long")
  other.click("Tendril, 2 long")
  expect tallies(one)[0] == "26 of 30" and tallies(other)[0] == "26 of 30"
  expect one.is_disabled("Undo")
}

test "choosing the cloth that's on the table counts as choosing it, for a reload" {
  set_time_limit(2m)
  one = open_tab("/")
  choose_cloth(one, "tea")
  other = open_tab("/")
  choose_cloth(other, "palace")
  other.close()
  choose_cloth(one, "tea")
  one.click("Jasmine, 3 long")
  one.reload()
  expect on_table(one) == "Tea cloth, 29 by 24" and tallies(one)[0] == "3 of 29"
}

test "choosing the cloth that's on the table leaves the table and Undo as they are" {
  set_time_limit(2m)
  tab = open_tab("/")
  choose_cloth(tab, "tea")
  tab.click("Jasmine, 3 long")
  choose_cloth(tab, "tea")
  expect tallies(tab)[0] == "3 of 29" and tab.is_enabled("Flip")
  tab.click("Undo")
  expect tallies(tab)[0] == "0 of 29"
}

// Each is a swatch, and its cloth.
const some_cloths: List<(Text, Text)> = [
  ("tray", tray_cloth),
  ("tea", "Tea cloth, 29 by 24"),
  ("mine", "My cloth, 36 by 26"),
]

test "a visit opens the cloth that was chosen last, and choosing the one in hand keeps its Undo" {
  set_time_limit(3m)
  var with_red = Ledger()
  _ = with_red.order(red_choices([]))
  (tab, other) = (open_ledger(with_red), open_tab("/"))
  held = each(some_cloths).0
  for (swatch, name) in some_cloths {
    choose_cloth(tab, held)
    tab.click("Tendril, 2 long")
    choose_cloth(other, "palace")
    choose_cloth(tab, swatch)
    expect on_table(tab) == name and tab.is_enabled("Undo") == (swatch == held)
    other.reload()
    expect on_table(other) == name
  }

  // The form starts from the cloth on the table, so this orders that cloth again.
  tab.click("Tendril, 2 long")
  choose_cloth(other, "palace")
  open_form(tab)
  tab.click("Take the order")
  other.reload()
  expect on_table(other) == "My cloth, 36 by 26" and tab.is_enabled("Undo")
}
