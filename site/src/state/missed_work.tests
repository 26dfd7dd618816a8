// A tab that has been asleep doesn't hear what other tabs have saved, until it next saves something
// itself. These tests go by what it missed.
import test_tabs { BrowserTab, css, open_tab }
import ../helpers {
  choose_cloth, click_at, go_back, in_tray, miss, on_table, open_change, open_form, open_ledger,
  open_with, order_size, point_at, print_the_first_cloth, refusal, saved_ledger, shelved,
  spoil_a_print, store_ledger, tallies, throw_away, ticked, tray_cloth, use_these,
}
import ../rules/benches { Bench }
import ../rules/borders { Border, known_border }
import ../rules/ledgers { Ledger }
import ../rules/rows { Laid }
import ../rules/samples {
  own_border, palace, print_of, red_and, red_blocks, red_choices, red_ledger, reworking, tea, tray,
}

with test_tabs

const was_changed = "Another tab had changed this cloth, so that move wasn't made."

// It missed a move on the same cloth.

test "a move in a tab that missed another's work doesn't erase that work" {
  tab = open_tab("/")
  untouched = tab.stored(:local, "ledger")
  tab.click("Sprig, 3 long")
  with_sprig = tab.stored(:local, "ledger")
  tab.store(:local, "ledger", untouched)
  tab.store(:local, "ledger", with_sprig, is_heard: false)
  expect tallies(tab)[0] == "21 of 30"

  for key in ["s", "c"] { tab.press(key) }
  expect tab.is_visible(was_changed)
  shown = tallies(tab)
  tab.reload()
  expect tallies(tab)[0] == "24 of 30" and tallies(tab) == shown
}

test "whatever a tab does after missing another's work, it keeps that work and shows it" {
  set_time_limit(3m)
  act = each(
    "Back",
    "Forward",
    "Flip",
    "Lift",
    "Repeat",
    "Clear",
    "Undo",
    "Redo",
    "Hint",
    "Stamp the cloth",
    "Poppy, 2 long",
    "a drag",
  )

  // The border is closed, and has a chosen block, an elephant out of step and moves both ways.
  tab = open_with(known_border(:palace))
  click_at(tab, 20.0, 28.0)
  for control in ["Flip", "Lift"] { tab.click(control) }
  if act != "Poppy, 2 long" { tab.click("Undo") }

  newer = Border.of(palace, _ => [Laid { block: :sprig, at: 9 }])
  var theirs = Ledger()
  expect theirs.choose(palace)
  expect theirs.keep_draft(newer, Border(palace))
  miss(tab, theirs)

  if act == "a drag" {
    point_at(tab, 20.0, 28.0)
    tab.pointer_down()
    point_at(tab, 20.0, 15.0)
    tab.pointer_up()
  } else {
    tab.click(act)
  }

  expect saved_ledger(tab).draft(palace) == newer
  expect tallies(tab) == ["3 of 44", "3 of 30", "3 of 44", "3 of 30"]
}

test "going back isn't done in a tab that missed another's move" {
  set_time_limit(2m)
  tab = spoil_a_print()
  var theirs = saved_ledger(tab)
  cleared = theirs.draft(tray)
  expect theirs.keep_draft(Bench(cleared).add(:sprig).border, cleared)
  miss(tab, theirs)

  tab.click(go_back)
  expect tab.is_visible(was_changed)
  expect tallies(tab)[0] == "3 of 30" and tab.count(css(".outcome")) == 0
  expect saved_ledger(tab) == theirs and tab.is_disabled("Undo")
}

test "a tab that stamps after missing a move keeps its print, and quietly shows the newer border" {
  set_time_limit(2m)
  tab = open_with(own_border())
  var theirs = saved_ledger(tab)
  cleared = Bench(own_border()).clear_side().border
  expect theirs.keep_draft(cleared, own_border())

  // Its print even replaces one with as many stars, which the other tab made meanwhile.
  if each(false, true) { theirs.keep_print(print_of(known_border(:tray))) }
  miss(tab, theirs)

  tab.click("Stamp the cloth")
  expect tallies(tab)[0] == "0 of 30" and tab.count(css(".outcome")) == 0
  expect not tab.is_visible(was_changed) and tab.is_visible(go_back)
  ours = saved_ledger(tab)
  expect ours.draft(tray) == cleared and ours.best(tray) == print_of(own_border())
}

// It missed a print.

test "a worse print doesn't take a star away, even in a tab that missed the better one" {
  tab = open_tab("/")
  print_the_first_cloth(tab)
  three_stars = tab.stored(:local, "ledger")

  // This tab goes on as if nothing had been printed, and doesn't hear when the print comes back.
  tab.store(:local, "ledger", three_stars.map(it => it.replace("best_prints", "forgotten")))
  tab.reload()
  click_at(tab, 8.0, 20.0)
  tab.click("Flip")
  tab.store(:local, "ledger", three_stars, is_heard: false)
  tab.click("Stamp the cloth")
  tab.reload()
  tab.click("Cloths")
  expect tab.name_of(css(".swatch-tray .stars")) == "3 of 3 stars"
}

test "a tab that missed a newer best print never brings back the old one" {
  set_time_limit(2m)
  tab = spoil_a_print()
  var theirs = saved_ledger(tab)
  theirs.keep_print(print_of(known_border(:tray)))
  miss(tab, theirs)

  tab.click(go_back)
  expect tab.is_visible(was_changed)
  expect tallies(tab)[0] == "0 of 30" and saved_ledger(tab) == theirs
  tab.click(go_back)
  expect saved_ledger(tab).draft(tray) == known_border(:tray)
}

// It missed work on another cloth.

test "a move shows in a tab that only missed work on another cloth" {
  tab = open_with(Border(tray))
  var theirs = saved_ledger(tab)
  expect theirs.keep_draft(known_border(:tea), Border(tea))
  miss(tab, theirs)
  tab.click("Sprig, 3 long")
  expect tallies(tab)[0] == "3 of 30" and tab.is_enabled("Undo")
}

// That the table shows what's saved is checked after each of these steps.
test "whatever a tab does after missing work on another cloth is done, and can be undone" {
  set_time_limit(3m)
  tab = open_with(known_border(:palace))
  click_at(tab, 37.0, 28.0)
  acts = [
    "Forward", "Back", "Flip", "Lift", "Undo", "Redo", "Poppy, 2 long", "Repeat", "Clear", "Hint",
  ]
  for i, act in acts {
    var theirs = saved_ledger(tab)
    on_tea = Border.of(tea, _ => [Laid { block: :tendril, at: i }])
    expect theirs.keep_draft(on_tea, theirs.draft(tea))
    miss(tab, theirs)
    tab.click(act)
    if act == "Back" {
      for control in ["Skip to the end", "Rework the border"] { tab.click(control) }
    }

    ours = saved_ledger(tab)
    expect ours.draft(palace) != theirs.draft(palace) and ours.draft(tea) == on_tea
  }

  for _ in 0..8 { tab.click("Undo") }
  expect saved_ledger(tab).draft(palace) == known_border(:palace) and tab.is_disabled("Undo")
}

test "going back keeps the moves before it, though the tab missed work on another cloth" {
  set_time_limit(2m)
  tab = spoil_a_print()
  var theirs = saved_ledger(tab)
  expect theirs.keep_draft(known_border(:tea), Border(tea))
  miss(tab, theirs)

  for control in [go_back, "Rework the border", "Undo"] { tab.click(control) }
  expect tallies(tab)[0] == "0 of 30"
  tab.click("Undo")
  expect tallies(tab)[0] == "30 of 30" and saved_ledger(tab).draft(tea) == known_border(:tea)
}

test "two tabs that each order a cloth both get theirs, though one missed the other's" {
  set_time_limit(2m)
  tab = open_tab("/")
  open_form(tab)
  miss(tab, reworking())
  order_size(tab, "31", "22")
  expect on_table(tab) == "My cloth, 31 by 22" and shelved(tab) == ["36 × 26", "31 × 22"]
  expect saved_ledger(tab).stars(reworking().last_chosen()) == 3
}

// It missed that the cloth was thrown away.

test "nothing is done to a cloth by a tab that missed its being thrown away" {
  set_time_limit(5m)
  (act, is_ordered_again) = each(
    ("Lift", false),
    ("Hint", false),
    ("Undo", false),
    (go_back, false),
    ("Stamp the cloth", false),
    ("Stamp the cloth", true),
  )

  tab = open_ledger(reworking())
  click_at(tab, 18.0, 24.0)
  for _ in 0..2 { tab.click("Flip") }
  var theirs = saved_ledger(tab)
  theirs.throw_away(theirs.last_chosen())
  if is_ordered_again { _ = theirs.order(red_choices([])) }

  miss(tab, theirs)

  tab.click(act)
  expect tab.is_visible("Another tab had thrown that cloth away, so that move wasn't made.")
  expect on_table(tab) == tray_cloth and tallies(tab)[0] == "21 of 30" and tab.is_disabled("Undo")
  tab.reload()
  expect saved_ledger(tab) == theirs and on_table(tab) == tray_cloth
  expect shelved(tab).size == if is_ordered_again { 1 } else { 0 }
}

test "a cloth can't be taken from the shelf of a tab that missed its being thrown away" {
  set_time_limit(2m)
  tab = open_ledger(reworking())
  choose_cloth(tab, "tea")
  tab.click("Cloths")
  var theirs = saved_ledger(tab)
  theirs.throw_away(reworking().last_chosen())
  miss(tab, theirs)
  tab.click(css(".swatch-mine"))
  expect tab.is_visible("Another tab had thrown that cloth away.")
  expect on_table(tab) == "Tea cloth, 29 by 24" and saved_ledger(tab) == theirs
}

// It missed a change of blocks, or something that bears on one.

// Another tab gives the cloth of `reworking` the curl, and this one doesn't hear of it.
fn miss_the_curl(tab: BrowserTab) -> Ledger {
  var theirs = saved_ledger(tab)
  _ = theirs.change_blocks(reworking().last_chosen(), red_and([:curl]))
  miss(tab, theirs)
  theirs
}

test "a tab that missed a change of blocks makes no move, and then has the blocks and its history" {
  set_time_limit(5m)
  act = each("Lift", "Hint", "Undo", "Redo", go_back, "Stamp the cloth")
  tab = open_ledger(reworking())
  click_at(tab, 18.0, 24.0)
  for control in ["Flip", "Flip", "Lift", "Undo"] { tab.click(control) }
  theirs = miss_the_curl(tab)

  tab.click(act)
  expect tab.is_visible(was_changed)
  expect saved_ledger(tab) == theirs and on_table(tab) == "My cloth, 36 by 26"
  expect in_tray(tab).has("Curl2") and tallies(tab)[0] == "36 of 36"
  tab.click("Redo")
  expect tallies(tab)[0] == "31 of 36" and tab.is_disabled("Redo")
  for _ in 0..3 { tab.click("Undo") }
  expect saved_ledger(tab) == theirs and tab.is_disabled("Undo")
}

test "a tab that missed a change of blocks can still choose the cloth, or throw it away" {
  set_time_limit(2m)
  tab = open_ledger(reworking())
  if each(false, true) {
    choose_cloth(tab, "tea")
    tab.click("Cloths")
    _ = miss_the_curl(tab)
    tab.click(css(".swatch-mine"))
    expect on_table(tab) == "My cloth, 36 by 26" and in_tray(tab).has("Curl2")
  } else {
    _ = miss_the_curl(tab)
    throw_away(tab, "36 by 26")
    expect on_table(tab) == tray_cloth and shelved(tab).is_empty()
  }
}

test "choosing the cloth on the table keeps its Undo in a tab that missed a change of its blocks" {
  set_time_limit(2m)
  tab = open_ledger(reworking())
  for control in ["Clear", "Cloths"] { tab.click(control) }
  _ = miss_the_curl(tab)
  tab.click(css(".swatch-mine"))
  expect in_tray(tab).has("Curl2") and tallies(tab)[0] == "0 of 36"
  tab.click("Undo")
  expect tallies(tab)[0] == "36 of 36"
}

test "a tab that missed a block's being lifted and then unticked shows the newer border" {
  set_time_limit(2m)
  var theirs = Ledger()
  red = theirs.order(red_choices([:curl]))
  expect theirs.choose(red)
  tab = open_ledger(theirs)
  tab.click("Curl, 2 long")
  _ = theirs.change_blocks(red, red_and([]))
  store_ledger(tab, theirs)
  expect tallies(tab)[0] == "0 of 36" and not in_tray(tab).has("Curl2") and tab.is_disabled("Undo")
}

test "a change is judged by what another tab has done since the form opened, heard or not" {
  set_time_limit(3m)
  (deed, is_heard) = (each("lay", "throw away", "change"), each(true, false))
  var theirs = red_ledger()
  red = theirs.last_chosen()
  tab = open_ledger(theirs)
  open_change(tab)
  tab.click("Sprig")
  match deed {
    "lay" => expect theirs.keep_draft(Bench(Border(red)).add(:sprig).border, Border(red))
    "throw away" => theirs.throw_away(red)
    else => _ = theirs.change_blocks(red, red_and([:curl]))
  }

  store_ledger(tab, theirs, is_heard: is_heard)
  tab.click(use_these)
  if deed == "change" {
    tab.click("Close")
    expect in_tray(tab) == ["Elephant5", "Marigold4", "Tendril2"]
  } else {
    expect refusal(tab).starts_with(if deed == "lay" { "You've laid" } else { "Another tab has" })
    expect saved_ledger(tab) == theirs and ticked(tab) == red_blocks[..3]
  }
}
