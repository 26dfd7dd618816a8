import test_tabs { open_tab }
import ./helpers { click_at, color_at, wood_vine }

with test_tabs

test "a block from the tray goes on the side that was clicked" {
  tab = open_tab("/")
  click_at(tab, 28.0, 10.0)
  tab.click("Sprig, 3 long")
  tab.click("Elephant, 5 long")
  expect color_at(tab, 29.0, 16.0) == wood_vine
  tab.click("Lift")
  expect color_at(tab, 29.0, 16.0) != wood_vine and tab.is_disabled("Lift")
  tab.press("ctrl+z")
  expect color_at(tab, 29.0, 16.0) == wood_vine
  tab.click("Repeat")
  expect color_at(tab, 1.0, 6.0) == wood_vine
}

test "a block that's too long for the side is refused" {
  tab = open_tab("/")
  tab.press("s")
  for _ in 0..5 { tab.click("Elephant, 5 long") }
  expect tab.is_visible("That block is 5 long, and the right side has 2 to spare.")
}
