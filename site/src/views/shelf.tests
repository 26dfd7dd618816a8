import test_tabs { BrowserTab, TestColor, css, open_tab }
import ../helpers {
  choose_cloth, my_sizes, on_table, open_form, open_ledger, order_size, saved_ledger, shelved,
  tallies, throw_away, tray_cloth, wishes,
}
import ../rules/borders { Border }
import ../rules/ledgers { Ledger }
import ../rules/samples { finest_print, nth_choices, red_choices, reworking }

with test_tabs

test "a full shelf refuses a new cloth, opens an old one, and has room once that's thrown away" {
  set_time_limit(5m)
  var ledger = Ledger()
  mine = List.filled_by(12, n => ledger.order(nth_choices(n)))
  expect ledger.keep_draft(Bench(Border(mine[2])).add(:sprig).border, Border(mine[2]))
  for cloth in mine[1..=3] { ledger.keep_print(finest_print(cloth)) }
  expect ledger.choose(mine[0])
  sizes = mine.map(it => "{it.width} × 30")

  tab = open_ledger(ledger)
  open_form(tab)
  order_size(tab, "42", "30")
  expect tab.has_text(css(".refusal"), "The shelf is full.") and saved_ledger(tab) == ledger
  order_size(tab, "32", "30")
  expect tallies(tab)[0] == "3 of 32"

  throw_away(tab, "32 by 30")
  expect on_table(tab) == tray_cloth and shelved(tab) == sizes[..2] + sizes[3..]
  after = saved_ledger(tab)
  expect after.shelf()
    .all(it => after.draft(it) == ledger.draft(it) and after.best(it) == ledger.best(it))

  open_form(tab)
  tab.click("Wedding cloth")
  order_size(tab, "32", "30")
  expect tallies(tab) == ["0 of 32", "0 of 30", "0 of 32", "0 of 30"]
  expect shelved(tab) == sizes[..2] + sizes[3..] + [sizes[2]]
  tab.click("Cloths")
  expect tab.name_of(css(".swatches > :last-child .stars")) == "0 of 3 stars"
}

test "only my own cloths can be thrown away, and only once I've said that I'm sure" {
  set_time_limit(2m)
  tab = open_ledger(reworking())
  tab.click("Cloths")
  expect tab.texts(css(".swatches .ghost")) == ["Change the blocks", "Throw away"]
  for control in ["Throw away my 36 by 26 cloth", "Keep it"] { tab.click(control) }
  expect my_sizes(tab) == ["36 × 26"] and saved_ledger(tab) == reworking()
}

test "Escape closes just the question, and my copy of the tray cloth stays beside the real one" {
  set_time_limit(2m)
  tab = open_tab("/")
  open_form(tab)
  tab.click("Take the order")
  expect on_table(tab) == "My cloth, 30 by 22" and wishes(tab)[2] == "0 of 10"
  expect tallies(tab) == ["0 of 30", "0 of 22", "0 of 30", "0 of 22"]

  for control in ["Cloths", "Throw away my 30 by 22 cloth"] { tab.click(control) }
  expect tab.is_visible("Throw away your 30 by 22 cloth?")
  tab.press("escape")
  expect not tab.is_visible("Throw away your 30 by 22 cloth?") and tab.is_visible("Choose a cloth")
  expect my_sizes(tab) == ["30 × 22"]
  tab.click(css(".swatch-tray"))
  expect on_table(tab) == tray_cloth and tallies(tab)[0] == "21 of 30"
}

test "throwing away a cloth sends just the tabs that show it to the tray cloth" {
  set_time_limit(2m)
  one = open_ledger(reworking())
  other = open_tab("/")
  choose_cloth(one, "tea")
  one.click("Jasmine, 3 long")
  expect on_table(other) == "My cloth, 36 by 26"
  throw_away(one, "36 by 26")
  expect on_table(other) == tray_cloth and shelved(other).is_empty()
  expect tallies(one)[0] == "3 of 29" and one.is_enabled("Undo")
}

// Some of a picture's colors, along the bottom side and in the middle of its cloth.
fn glimpse(tab: BrowserTab, swatch: Str) -> List<TestColor> {
  picture = css(".swatch-{swatch} canvas")
  box = tab.bounding_box(picture)
  List.filled_by(8, i => tab.color_at(picture, F64(i + 1) * box.width / 10.0, 0.87 * box.height))
    + [tab.color_at(picture, box.width / 2.0, box.height / 2.0)]
}

test "whatever another tab does to a cloth, an open shelf shows what a newly opened one does" {
  set_time_limit(3m)
  (swatch, acts) = each<(Text, List<List<Text>>)>(
    ("tray", [["Sprig, 3 long"], ["Undo"], ["Clear"], List.filled(10, "Hint")]),
    ("mine", [["Elephant, 5 long"], ["Flip"], ["Lift"]]),
  )

  var ledger = Ledger()
  _ = ledger.order(red_choices([]))
  (player, watcher) = (open_ledger(ledger), open_tab("/"))
  choose_cloth(player, swatch)
  watcher.click("Cloths")
  for controls in acts {
    before = glimpse(watcher, swatch)
    for control in controls {
      if player.is_enabled(control) { player.click(control) }
    }

    player.click("Cloths")
    fresh = glimpse(player, swatch)
    expect glimpse(watcher, swatch) == fresh and fresh != before
    player.click("Close")
  }
}
