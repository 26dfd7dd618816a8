import json
import test_tabs { BrowserTab, TestColor, css, open_tab }
import ../helpers {
  choose_cloth, click_at, in_tray, miss, my_sizes, on_table, open_form, open_ledger, order_size,
  saved_ledger, store_ledger, tallies, wishes,
}
import ../rules/borders { Border }
import ../rules/ledgers { Ledger }
import ../rules/samples { finest_print, nth_choices, red_and, red_choices }

with test_tabs

const tray_cloth = "Tray cloth, 30 by 22"

fn throw_away(tab: BrowserTab, size: Str) {
  for control in ["Cloths", "Throw away my {size} cloth", "Throw it away", "Close"] {
    tab.click(control)
  }
}

fn shelved(tab: BrowserTab) -> List<Text> {
  tab.click("Cloths")
  sizes = my_sizes(tab)
  tab.click("Close")
  sizes
}

test "a full shelf refuses a new cloth, opens an old one, and has room once that's thrown away" {
  set_time_limit(5m)
  var ledger = Ledger()
  mine = List.filled_by(12, n => ledger.order(nth_choices(n)))
  expect ledger.keep_draft(Bench(Border(mine[2])).add(:sprig).border, Border(mine[2]))
  for cloth in mine[1..=3] { ledger.keep_print(finest_print(cloth)) }
  expect ledger.choose(mine[0])
  sizes = mine.map(it => "{it.width} × 30")

  tab = open_ledger(ledger)
  open_form(tab)
  order_size(tab, "42", "30")
  expect tab.has_text(css(".refusal"), "The shelf is full.") and saved_ledger(tab) == ledger
  order_size(tab, "32", "30")
  expect tallies(tab)[0] == "3 of 32"

  throw_away(tab, "32 by 30")
  expect on_table(tab) == tray_cloth and shelved(tab) == sizes[..2] + sizes[3..]
  after = saved_ledger(tab)
  expect after.shelf()
    .all(it => after.draft(it) == ledger.draft(it) and after.best(it) == ledger.best(it))

  open_form(tab)
  tab.click("Wedding cloth")
  order_size(tab, "32", "30")
  expect tallies(tab) == ["0 of 32", "0 of 30", "0 of 32", "0 of 30"]
  expect shelved(tab) == sizes[..2] + sizes[3..] + [sizes[2]]
  tab.click("Cloths")
  expect tab.name_of(css(".swatches > :last-child .stars")) == "0 of 3 stars"
}

// It has one cloth of mine, whose best print is being reworked: an elephant has been flipped.
fn reworking() -> Ledger {
  var ledger = Ledger()
  cloth = ledger.order(red_choices([]))
  print = finest_print(cloth)
  ledger.keep_print(print)
  expect ledger.keep_draft(Bench(print.border).choose_at(:bottom, 18).flip().border, Border(cloth))
  expect ledger.choose(cloth)
  ledger
}

test "only my own cloths can be thrown away, and only once I've said that I'm sure" {
  set_time_limit(2m)
  tab = open_ledger(reworking())
  tab.click("Cloths")
  expect tab.texts(css(".swatches .ghost")) == ["Change the blocks", "Throw away"]
  for control in ["Throw away my 36 by 26 cloth", "Keep it"] { tab.click(control) }
  expect my_sizes(tab) == ["36 × 26"] and saved_ledger(tab) == reworking()
}

test "Escape closes just the question, and my copy of the tray cloth stays beside the real one" {
  set_time_limit(2m)
  tab = open_tab("/")
  open_form(tab)
  tab.click("Take the order")
  expect on_table(tab) == "My cloth, 30 by 22" and wishes(tab)[2] == "0 of 10"
  expect tallies(tab) == ["0 of 30", "0 of 22", "0 of 30", "0 of 22"]

  for control in ["Cloths", "Throw away my 30 by 22 cloth"] { tab.click(control) }
  expect tab.is_visible("Throw away your 30 by 22 cloth?")
  tab.press("escape")
  expect not tab.is_visible("Throw away your 30 by 22 cloth?") and tab.is_visible("Choose a cloth")
  expect my_sizes(tab) == ["30 × 22"]
  tab.click(css(".swatch-tray"))
  expect on_table(tab) == tray_cloth and tallies(tab)[0] == "21 of 30"
}

test "throwing away a cloth sends just the tabs that show it to the tray cloth" {
  set_time_limit(2m)
  one = open_ledger(reworking())
  other = open_tab("/")
  choose_cloth(one, "tea")
  one.click("Jasmine, 3 long")
  expect on_table(other) == "My cloth, 36 by 26"
  throw_away(one, "36 by 26")
  expect on_table(other) == tray_cloth and shelved(other).is_empty()
  expect tallies(one)[0] == "3 of 29" and one.is_enabled("Undo")
}

test "two tabs that each order a cloth both get theirs, though one missed the other's" {
  set_time_limit(2m)
  tab = open_tab("/")
  open_form(tab)
  miss(tab, reworking())
  order_size(tab, "31", "22")
  expect on_table(tab) == "My cloth, 31 by 22" and shelved(tab) == ["36 × 26", "31 × 22"]
  expect saved_ledger(tab).stars(reworking().last_chosen()) == 3
}

test "nothing is done to a cloth by a tab that missed its being thrown away" {
  set_time_limit(5m)
  (act, is_ordered_again) = each(
    ("Lift", false),
    ("Hint", false),
    ("Undo", false),
    ("Back to my best print", false),
    ("Stamp the cloth", false),
    ("Stamp the cloth", true),
  )

  tab = open_ledger(reworking())
  click_at(tab, 18.0, 24.0)
  for _ in 0..2 { tab.click("Flip") }
  var theirs = saved_ledger(tab)
  theirs.throw_away(theirs.last_chosen())
  if is_ordered_again { _ = theirs.order(red_choices([])) }

  miss(tab, theirs)

  tab.click(act)
  expect tab.is_visible("Another tab had thrown that cloth away, so that move wasn't made.")
  expect on_table(tab) == tray_cloth and tallies(tab)[0] == "21 of 30" and tab.is_disabled("Undo")
  tab.reload()
  expect saved_ledger(tab) == theirs and on_table(tab) == tray_cloth
  expect shelved(tab).size == if is_ordered_again { 1 } else { 0 }
}

test "a cloth can't be taken from the shelf of a tab that missed its being thrown away" {
  set_time_limit(2m)
  tab = open_ledger(reworking())
  choose_cloth(tab, "tea")
  tab.click("Cloths")
  var theirs = saved_ledger(tab)
  theirs.throw_away(reworking().last_chosen())
  miss(tab, theirs)
  tab.click(css(".swatch-mine"))
  expect tab.is_visible("Another tab had thrown that cloth away.")
  expect on_table(tab) == "Tea cloth, 29 by 24" and saved_ledger(tab) == theirs
}

test "a visit opens the tray cloth if the one that was left on the table would be refused" {
  tab = open_ledger(reworking())
  tab.store(
    :local,
    "ledger",
    json.encode(reworking()).replace(`"tendril","sprig"]`, `"sprig"]`),
    is_heard: false,
  )
  tab.reload()
  expect on_table(tab) == tray_cloth and shelved(tab).is_empty()
}

test "choosing the cloth that's on the table counts as choosing it, for a reload" {
  set_time_limit(2m)
  one = open_tab("/")
  choose_cloth(one, "tea")
  other = open_tab("/")
  choose_cloth(other, "palace")
  other.close()
  choose_cloth(one, "tea")
  one.click("Jasmine, 3 long")
  one.reload()
  expect on_table(one) == "Tea cloth, 29 by 24" and tallies(one)[0] == "3 of 29"
}

test "choosing the cloth that's on the table leaves the table and Undo as they are" {
  set_time_limit(2m)
  tab = open_tab("/")
  choose_cloth(tab, "tea")
  tab.click("Jasmine, 3 long")
  choose_cloth(tab, "tea")
  expect tallies(tab)[0] == "3 of 29" and tab.is_enabled("Flip")
  tab.click("Undo")
  expect tallies(tab)[0] == "0 of 29"
}

// Each is a swatch, and its cloth.
const some_cloths: List<(Text, Text)> = [
  ("tray", tray_cloth),
  ("tea", "Tea cloth, 29 by 24"),
  ("mine", "My cloth, 36 by 26"),
]

test "a visit opens the cloth that was chosen last, and choosing the one in hand keeps its Undo" {
  set_time_limit(3m)
  var ledger = Ledger()
  _ = ledger.order(red_choices([]))
  (tab, other) = (open_ledger(ledger), open_tab("/"))
  held = each(some_cloths).0
  for (swatch, name) in some_cloths {
    choose_cloth(tab, held)
    tab.click("Tendril, 2 long")
    choose_cloth(other, "palace")
    choose_cloth(tab, swatch)
    expect on_table(tab) == name and tab.is_enabled("Undo") == (swatch == held)
    other.reload()
    expect on_table(other) == name
  }

  // The form starts from the cloth on the table, so this orders that cloth again.
  tab.click("Tendril, 2 long")
  choose_cloth(other, "palace")
  open_form(tab)
  tab.click("Take the order")
  other.reload()
  expect on_table(other) == "My cloth, 36 by 26" and tab.is_enabled("Undo")
}

// Some of a picture's colors, along the bottom side and in the middle of its cloth.
fn glimpse(tab: BrowserTab, swatch: Str) -> List<TestColor> {
  picture = css(".swatch-{swatch} canvas")
  box = tab.bounding_box(picture)
  List.filled_by(8, i => tab.color_at(picture, F64(i + 1) * box.width / 10.0, 0.87 * box.height))
    + [tab.color_at(picture, box.width / 2.0, box.height / 2.0)]
}

test "whatever another tab does to a cloth, an open shelf shows what a newly opened one does" {
  set_time_limit(3m)
  (swatch, acts) = each<(Text, List<List<Text>>)>(
    ("tray", [["Sprig, 3 long"], ["Undo"], ["Clear"], List.filled(10, "Hint")]),
    ("mine", [["Elephant, 5 long"], ["Flip"], ["Lift"]]),
  )

  var ledger = Ledger()
  _ = ledger.order(red_choices([]))
  (player, watcher) = (open_ledger(ledger), open_tab("/"))
  choose_cloth(player, swatch)
  watcher.click("Cloths")
  for controls in acts {
    before = glimpse(watcher, swatch)
    for control in controls {
      if player.is_enabled(control) { player.click(control) }
    }

    player.click("Cloths")
    fresh = glimpse(player, swatch)
    expect glimpse(watcher, swatch) == fresh and fresh != before
    player.click("Close")
  }
}

// Another tab gives the cloth of `reworking` the curl, and this one doesn't hear of it.
fn miss_the_curl(tab: BrowserTab) -> Ledger {
  var theirs = saved_ledger(tab)
  _ = theirs.change_blocks(reworking().last_chosen(), red_and([:curl]))
  miss(tab, theirs)
  theirs
}

test "a tab that missed a change of blocks makes no move, and then has the blocks and its history" {
  set_time_limit(5m)
  act = each("Lift", "Hint", "Undo", "Redo", "Back to my best print", "Stamp the cloth")
  tab = open_ledger(reworking())
  click_at(tab, 18.0, 24.0)
  for control in ["Flip", "Flip", "Lift", "Undo"] { tab.click(control) }
  theirs = miss_the_curl(tab)

  tab.click(act)
  expect tab.is_visible("Another tab had changed this cloth, so that move wasn't made.")
  expect saved_ledger(tab) == theirs and on_table(tab) == "My cloth, 36 by 26"
  expect in_tray(tab).has("Curl2") and tallies(tab)[0] == "36 of 36"
  tab.click("Redo")
  expect tallies(tab)[0] == "31 of 36" and tab.is_disabled("Redo")
  for _ in 0..3 { tab.click("Undo") }
  expect saved_ledger(tab) == theirs and tab.is_disabled("Undo")
}

test "a tab that missed a change of blocks can still choose the cloth, or throw it away" {
  set_time_limit(2m)
  tab = open_ledger(reworking())
  if each(false, true) {
    choose_cloth(tab, "tea")
    tab.click("Cloths")
    _ = miss_the_curl(tab)
    tab.click(css(".swatch-mine"))
    expect on_table(tab) == "My cloth, 36 by 26" and in_tray(tab).has("Curl2")
  } else {
    _ = miss_the_curl(tab)
    throw_away(tab, "36 by 26")
    expect on_table(tab) == tray_cloth and shelved(tab).is_empty()
  }
}

test "choosing the cloth on the table keeps its Undo in a tab that missed a change of its blocks" {
  set_time_limit(2m)
  tab = open_ledger(reworking())
  for control in ["Clear", "Cloths"] { tab.click(control) }
  _ = miss_the_curl(tab)
  tab.click(css(".swatch-mine"))
  expect in_tray(tab).has("Curl2") and tallies(tab)[0] == "0 of 36"
  tab.click("Undo")
  expect tallies(tab)[0] == "36 of 36"
}

test "a tab that missed a block's being lifted and then unticked shows the newer border" {
  set_time_limit(2m)
  var theirs = Ledger()
  red = theirs.order(red_choices([:curl]))
  expect theirs.choose(red)
  tab = open_ledger(theirs)
  tab.click("Curl, 2 long")
  _ = theirs.change_blocks(red, red_and([]))
  store_ledger(tab, theirs)
  expect tallies(tab)[0] == "0 of 36" and not in_tray(tab).has("Curl2") and tab.is_disabled("Undo")
}
