// When the browser's storage is full, or what it holds has been damaged.
import json
import test_tabs { css, open_tab }
import ../helpers { on_table, open_ledger, print_the_first_cloth, shelved, tallies, tray_cloth }
import ../rules/samples { reworking }

with test_tabs

test "a cloth can still be finished when nothing can be saved" {
  tab = open_tab("/")
  tab.set_storage_full(true)
  print_the_first_cloth(tab)
  expect tab.name_of(css(".outcome .stars")) == "3 of 3 stars"
}

test "moves that couldn't be saved stay on the table, and are saved with the next that can be" {
  tab = open_tab("/")
  tab.set_storage_full(true)
  for _ in 0..2 { tab.click("Sprig, 3 long") }
  tab.set_storage_full(false)
  tab.click("Tendril, 2 long")
  tab.reload()
  expect tallies(tab)[0] == "29 + 1 gap = 30"
}

test "a saved side with another cloth's block opens bare, and the other sides are kept" {
  tab = open_tab("/")
  tab.store(
    :local,
    "ledger",
    `{"drafts": {"tray": [[{"block": "mother", "at": 6}], [{"block": "sprig", "at": 6}]]}}`,
  )
  tab.reload()
  expect tallies(tab) == ["0 of 30", "3 of 22", "0 of 30", "0 of 22"]
}

test "a saved block that doesn't exist costs its side, and not every cloth's work" {
  tab = open_tab("/")
  print_the_first_cloth(tab)
  for control in ["Next cloth", "Jasmine, 3 long", css(".on-right"), "Tendril, 2 long"] {
    tab.click(control)
  }

  damaged = tab.stored(:local, "ledger").map(it => it.replace("jasmine", "peacock"))
  tab.store(:local, "ledger", damaged, is_heard: false)
  tab.reload()
  expect tallies(tab) == ["0 of 29", "2 of 24", "0 of 29", "0 of 24"]
  tab.click("Cloths")
  expect tab.name_of(css(".swatch-tray .stars")) == "3 of 3 stars"
}

test "saved text that can't all be read is set aside before a move saves over it" {
  (text, copy_key) = each(
    (`{"drafts":{"tea":[[{"block":"peacock","at":6}]]}}`, "ledger.replaced"),
    (`{"drafts":{"tea":[[`, "ledger.unread"),
  )
  tab = open_tab("/")
  tab.store(:local, "ledger", text, is_heard: false)
  tab.reload()
  tab.click("Sprig, 3 long")
  expect tab.stored(:local, copy_key) == text
  tab.reload()
  expect tallies(tab)[0] == "24 of 30"
}

test "a visit opens the tray cloth if the one that was left on the table would be refused" {
  tab = open_ledger(reworking())
  tab.store(
    :local,
    "ledger",
    json.encode(reworking()).replace(`"tendril","sprig"]`, `"sprig"]`),
    is_heard: false,
  )
  tab.reload()
  expect on_table(tab) == tray_cloth and shelved(tab).is_empty()
}
