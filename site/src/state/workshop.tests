import test_tabs { BrowserTab, TestColor, css, open_tab }
import ../helpers {
  choose_cloth, click_at, color_at, joins, miss, open_with, point_at, print_the_first_cloth,
  printed_vine, saved_ledger, saved_picture, stamp_and_skip, tallies, wishes,
}
import ../rules/borders { known_border }
import ../rules/rows { Laid }
import ../rules/samples { lesser_border, own_border, palace, print_of, tea, tray }

with test_tabs

fn middle(tab: BrowserTab, selector: Str) -> TestColor {
  box = tab.bounding_box(css(selector))
  tab.color_at(css(selector), box.width / 2.0, box.height / 2.0)
}

test "each cloth keeps its own blocks through a reload, and Undo doesn't cross between them" {
  tab = open_tab("/")
  tab.click("Sprig, 3 long")
  choose_cloth(tab, "picnic")
  expect tab.is_disabled("Undo") and tab.is_visible("No gaps are allowed.")
  expect joins(tab).all(join => join == "Open corner")
  for control in ["Sunflower, 5 long", "Jasmine, 3 long", "Undo"] { tab.click(control) }
  tab.reload()
  expect tallies(tab) == ["5 of 33", "0 of 26", "0 of 33", "0 of 26"]
  choose_cloth(tab, "tray")
  expect tallies(tab)[0] == "24 of 30"
}

test "a finished cloth stays printed, and its stars go on the shelf" {
  tab = open_tab("/")
  print_the_first_cloth(tab)
  tab.reload()
  expect color_at(tab, 1.0, 8.0) == printed_vine
  tab.click("Next cloth")
  expect tallies(tab) == ["0 of 29", "0 of 24", "0 of 29", "0 of 24"]
  tab.click("Cloths")
  expect tab.name_of(css(".swatch-tray .stars")) == "3 of 3 stars"
  expect tab.name_of(css(".swatch-tea .stars")) == "0 of 3 stars"

  // The middle of a print is its medallion's red heart, and the bare tea cloth is indigo.
  expect middle(tab, ".swatch-tray canvas").r > 150 and middle(tab, ".swatch-tray canvas").g < 110
  expect middle(tab, ".swatch-tea canvas").r < 50
}

test "two tabs share a cloth, and neither can undo the other's work" {
  (one, other) = (open_tab("/"), open_tab("/"))
  one.click("Sprig, 3 long")
  other.click("Tendril, 2 long")
  expect tallies(one)[0] == "26 of 30" and tallies(other)[0] == "26 of 30"
  expect one.is_disabled("Undo")
}

test "a cloth can still be finished when nothing can be saved" {
  tab = open_tab("/")
  tab.set_storage_full(true)
  print_the_first_cloth(tab)
  expect tab.name_of(css(".outcome .stars")) == "3 of 3 stars"
}

test "a worse print doesn't take a star away, even in a tab that missed the better one" {
  tab = open_tab("/")
  print_the_first_cloth(tab)
  three_stars = tab.stored(:local, "ledger")

  // This tab goes on as if nothing had been printed, and doesn't hear when the print comes back.
  tab.store(:local, "ledger", three_stars.map(it => it.replace("best_prints", "forgotten")))
  tab.reload()
  click_at(tab, 8.0, 20.0)
  tab.click("Flip")
  tab.store(:local, "ledger", three_stars, is_heard: false)
  tab.click("Stamp the cloth")
  tab.reload()
  tab.click("Cloths")
  expect tab.name_of(css(".swatch-tray .stars")) == "3 of 3 stars"
}

test "a saved side with another cloth's block opens bare, and the other sides are kept" {
  tab = open_tab("/")
  tab.store(
    :local,
    "ledger",
    `{"drafts": {"tray": [[{"block": "mother", "at": 6}], [{"block": "sprig", "at": 6}]]}}`,
  )
  tab.reload()
  expect tallies(tab) == ["0 of 30", "3 of 22", "0 of 30", "0 of 22"]
}

test "a move in a tab that missed another's work doesn't erase that work" {
  tab = open_tab("/")
  untouched = tab.stored(:local, "ledger")
  tab.click("Sprig, 3 long")
  with_sprig = tab.stored(:local, "ledger")
  tab.store(:local, "ledger", untouched)
  tab.store(:local, "ledger", with_sprig, is_heard: false)
  expect tallies(tab)[0] == "21 of 30"

  for key in ["s", "c"] { tab.press(key) }
  expect tab.is_visible("Another tab had changed this cloth, so that move wasn't made.")
  shown = tallies(tab)
  tab.reload()
  expect tallies(tab)[0] == "24 of 30" and tallies(tab) == shown
}

test "whatever a tab does after missing another's work, it keeps that work and shows it" {
  set_time_limit(3m)
  act = each(
    "Back",
    "Forward",
    "Flip",
    "Lift",
    "Repeat",
    "Clear",
    "Undo",
    "Redo",
    "Hint",
    "Stamp the cloth",
    "Poppy, 2 long",
    "a drag",
  )

  // The border is closed, and has a chosen block, an elephant out of step and moves both ways.
  tab = open_with(known_border(:palace))
  click_at(tab, 20.0, 28.0)
  for control in ["Flip", "Lift"] { tab.click(control) }
  if act != "Poppy, 2 long" { tab.click("Undo") }

  newer = Border.of(palace, _ => [Laid { block: :sprig, at: 9 }])
  var theirs = Ledger()
  expect theirs.choose(palace)
  expect theirs.keep_draft(newer, Border(palace))
  miss(tab, theirs)

  if act == "a drag" {
    point_at(tab, 20.0, 28.0)
    tab.pointer_down()
    point_at(tab, 20.0, 15.0)
    tab.pointer_up()
  } else {
    tab.click(act)
  }

  expect saved_ledger(tab).draft(palace) == newer
  expect tallies(tab) == ["3 of 44", "3 of 30", "3 of 44", "3 of 30"]
}

test "a move shows in a tab that only missed work on another cloth" {
  tab = open_with(Border(tray))
  var theirs = saved_ledger(tab)
  expect theirs.keep_draft(known_border(:tea), Border(tea))
  miss(tab, theirs)
  tab.click("Sprig, 3 long")
  expect tallies(tab)[0] == "3 of 30" and tab.is_enabled("Undo")
}

// That the table shows what's saved is checked after each of these steps.
test "whatever a tab does after missing work on another cloth is done, and can be undone" {
  set_time_limit(3m)
  tab = open_with(known_border(:palace))
  click_at(tab, 37.0, 28.0)
  acts = [
    "Forward", "Back", "Flip", "Lift", "Undo", "Redo", "Poppy, 2 long", "Repeat", "Clear", "Hint",
  ]
  for i, act in acts {
    var theirs = saved_ledger(tab)
    on_tea = Border.of(tea, _ => [Laid { block: :tendril, at: i }])
    expect theirs.keep_draft(on_tea, theirs.draft(tea))
    miss(tab, theirs)
    tab.click(act)
    if act == "Back" {
      for control in ["Skip to the end", "Rework the border"] { tab.click(control) }
    }

    ours = saved_ledger(tab)
    expect ours.draft(palace) != theirs.draft(palace) and ours.draft(tea) == on_tea
  }

  for _ in 0..8 { tab.click("Undo") }
  expect saved_ledger(tab).draft(palace) == known_border(:palace) and tab.is_disabled("Undo")
}

test "moves that couldn't be saved stay on the table, and are saved with the next that can be" {
  tab = open_tab("/")
  tab.set_storage_full(true)
  for _ in 0..2 { tab.click("Sprig, 3 long") }
  tab.set_storage_full(false)
  tab.click("Tendril, 2 long")
  tab.reload()
  expect tallies(tab)[0] == "29 + 1 gap = 30"
}

test "a saved block that doesn't exist costs its side, and not every cloth's work" {
  tab = open_tab("/")
  print_the_first_cloth(tab)
  for control in ["Next cloth", "Jasmine, 3 long", css(".on-right"), "Tendril, 2 long"] {
    tab.click(control)
  }

  damaged = tab.stored(:local, "ledger").map(it => it.replace("jasmine", "peacock"))
  tab.store(:local, "ledger", damaged, is_heard: false)
  tab.reload()
  expect tallies(tab) == ["0 of 29", "2 of 24", "0 of 29", "0 of 24"]
  tab.click("Cloths")
  expect tab.name_of(css(".swatch-tray .stars")) == "3 of 3 stars"
}

test "saved text that can't all be read is set aside before a move saves over it" {
  (text, copy_key) = each(
    (`{"drafts":{"tea":[[{"block":"peacock","at":6}]]}}`, "ledger.replaced"),
    (`{"drafts":{"tea":[[`, "ledger.unread"),
  )
  tab = open_tab("/")
  tab.store(:local, "ledger", text, is_heard: false)
  tab.reload()
  tab.click("Sprig, 3 long")
  expect tab.stored(:local, copy_key) == text
  tab.reload()
  expect tallies(tab)[0] == "24 of 30"
}

const go_back = "Back to my best print"

fn stars_on_shelf(tab: BrowserTab) -> Text {
  tab.click("Cloths")
  stars = tab.name_of(css(".swatch-tray .stars"))
  tab.click("Close")
  stars
}

// The tray cloth's best print is of `own_border`, and its bottom side has since been cleared.
fn spoil_a_print() -> BrowserTab {
  tab = open_with(own_border())
  stamp_and_skip(tab)
  for control in ["Rework the border", "Clear"] { tab.click(control) }
  tab
}

test "going back is offered just when this cloth's best print is of another border" {
  set_time_limit(2m)
  expect not open_tab("/").is_visible(go_back)
  tab = open_with(own_border())
  stamp_and_skip(tab)
  expect not tab.is_visible(go_back)
  tab.click("Rework the border")
  expect not tab.is_visible(go_back)
  tab.click("Clear")
  expect tab.is_visible(go_back)
  tab.click("Undo")
  expect not tab.is_visible(go_back)
  tab.click("Redo")
  choose_cloth(tab, "tea")
  expect not tab.is_visible(go_back)
}

test "a best print comes back finished after a reload, can be saved, and is one move to undo" {
  set_time_limit(2m)
  tab = open_with(own_border())
  stamp_and_skip(tab)
  picture = saved_picture(tab).body
  for control in ["Rework the border", "Clear"] { tab.click(control) }
  tab.reload()
  expect stars_on_shelf(tab) == "3 of 3 stars"

  tab.click(go_back)
  expect tab.name_of(css(".outcome .stars")) == "3 of 3 stars" and not tab.is_visible(go_back)
  expect color_at(tab, 1.0, 8.0) == printed_vine and saved_picture(tab).body == picture
  expect saved_ledger(tab).draft(tray) == own_border() and stars_on_shelf(tab) == "3 of 3 stars"

  for control in ["Rework the border", "Undo"] { tab.click(control) }
  expect tallies(tab) == ["0 of 30", "22 of 22", "30 of 30", "22 of 22"] and tab.is_disabled("Undo")
  expect saved_ledger(tab).draft(tray) == Bench(own_border()).clear_side().border
  expect stars_on_shelf(tab) == "3 of 3 stars"
}

test "going back waits for a worse print's stamping, and then takes its place" {
  set_time_limit(2m)
  tab = spoil_a_print()
  for laid in lesser_border().row(:bottom).laid {
    tab.click("{laid.block.label}, {laid.block.length} long")
  }

  expect tab.is_visible("Skip to the end") and not tab.is_visible(go_back)
  tab.click("Skip to the end")
  expect tab.name_of(css(".outcome .stars")) == "2 of 3 stars"
  tab.click(go_back)
  expect tab.name_of(css(".outcome .stars")) == "3 of 3 stars"
  tab.reload()
  expect wishes(tab) == ["closed", "4 of 4", "10 of 10"]
  expect saved_ledger(tab).draft(tray) == own_border() and tab.is_visible("Rework the border")
}

test "going back isn't done in a tab that missed another's move" {
  set_time_limit(2m)
  tab = spoil_a_print()
  var theirs = saved_ledger(tab)
  cleared = theirs.draft(tray)
  expect theirs.keep_draft(Bench(cleared).add(:sprig).border, cleared)
  miss(tab, theirs)

  tab.click(go_back)
  expect tab.is_visible("Another tab had changed this cloth, so that move wasn't made.")
  expect tallies(tab)[0] == "3 of 30" and tab.count(css(".outcome")) == 0
  expect saved_ledger(tab) == theirs and tab.is_disabled("Undo")
}

test "a tab that missed a newer best print never brings back the old one" {
  set_time_limit(2m)
  tab = spoil_a_print()
  var theirs = saved_ledger(tab)
  theirs.keep_print(print_of(known_border(:tray)))
  miss(tab, theirs)

  tab.click(go_back)
  expect tab.is_visible("Another tab had changed this cloth, so that move wasn't made.")
  expect tallies(tab)[0] == "0 of 30" and saved_ledger(tab) == theirs
  tab.click(go_back)
  expect saved_ledger(tab).draft(tray) == known_border(:tray)
}

test "going back keeps the moves before it, though the tab missed work on another cloth" {
  set_time_limit(2m)
  tab = spoil_a_print()
  var theirs = saved_ledger(tab)
  expect theirs.keep_draft(known_border(:tea), Border(tea))
  miss(tab, theirs)

  for control in [go_back, "Rework the border", "Undo"] { tab.click(control) }
  expect tallies(tab)[0] == "0 of 30"
  tab.click("Undo")
  expect tallies(tab)[0] == "30 of 30" and saved_ledger(tab).draft(tea) == known_border(:tea)
}

test "another tab follows one that goes back" {
  set_time_limit(2m)
  one = spoil_a_print()
  other = open_tab("/")
  one.click(go_back)
  expect other.name_of(css(".outcome .stars")) == "3 of 3 stars" and not other.is_visible(go_back)
}
