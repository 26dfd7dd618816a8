import test_tabs { BrowserTab, css, open_tab }
import ../helpers {
  colors_at, my_sizes, on_table, open_form, open_ledger, order_size, refusal, tallies, tick_just,
  wishes,
}
import ../rules/blocks { Block }
import ../rules/ledgers { Ledger }
import ../rules/samples { finest_print, nth_choices }

with test_tabs

// What the form shows: the width, the height, and then whatever is ticked.
fn entered(tab: BrowserTab) -> List<Text> {
  [tab.value("Width"), tab.value("Height")]
    + tab.texts(css(".gaps .pick:has(:checked)"))
    + Block.all.filter(it => tab.is_checked(it.label)).map(it => "{it.name}")
    + tab.texts(css(".colors .pick:has(:checked)"))
}

test "a cloth is ordered, finished by hints alone, and kept ninth on the shelf" {
  set_time_limit(3m)
  tab = open_tab("/")
  tab.set_reduced_motion(true)
  open_form(tab)
  expect entered(tab)
    == ["30", "22", "One gap", "elephant", "marigold", "tendril", "sprig", "Tray cloth"]
  for control in ["No gaps", "Wedding cloth"] { tab.click(control) }
  order_size(tab, "36", "26")
  expect tab.count(css("dialog")) == 0 and tab.is_visible("No gaps are allowed.")
  expect tallies(tab) == ["0 of 36", "0 of 26", "0 of 36", "0 of 26"]
  expect wishes(tab) == ["open", "0 of 4", "0 of 12"]
  expect tab.texts(css(".blocks span")) == ["Elephant5", "Marigold4", "Tendril2", "Sprig3"]
  ground = colors_at(tab, [(10.0, 8.0)])[0]
  expect ground.r > 120 and ground.g < 50 and ground.b < 60

  while tab.is_enabled("Hint") { tab.press("h") }
  tab.reload()
  expect on_table(tab) == "My cloth, 36 by 26"
  expect tab.name_of(css(".outcome .stars")) == "3 of 3 stars"
  tab.click("Cloths")
  expect my_sizes(tab) == ["36 × 26"] and tab.name_of(css(".swatch-mine .stars")) == "3 of 3 stars"
  for control in ["Close", "Next cloth"] { tab.click(control) }
  expect entered(tab)
    == ["36", "26", "No gaps", "elephant", "marigold", "tendril", "sprig", "Wedding cloth"]
}

test "a refused order changes nothing, and a button fills in the nearest size that works" {
  set_time_limit(2m)
  tab = open_tab("/")
  open_form(tab)
  tick_just(tab, [:mother, :poppy])
  tab.click("No gaps")
  order_size(tab, "31", "25")
  expect refusal(tab).ends_with("The nearest that works is 30 by 24.")
  expect entered(tab) == ["31", "25", "No gaps", "mother", "poppy", "Tray cloth"]
  expect tab.stored(:local, "ledger") is none and on_table(tab) == "Tray cloth, 30 by 22"

  tab.click("Use 30 by 24")
  expect entered(tab) == ["30", "24", "No gaps", "mother", "poppy", "Tray cloth"]
  expect refusal(tab) == "" and tab.is_focused("Take the order")
  tab.click("Take the order")
  expect on_table(tab) == "My cloth, 30 by 24" and wishes(tab)[2] == "0 of 20"
}

test "the form says when no size works, until a choice changes" {
  set_time_limit(2m)
  tab = open_tab("/")
  open_form(tab)
  lists: List<List<Block>> = [
    [:elephant, :tendril, :sprig],
    [:marigold, :sprig],
    [:elephant, :marigold],
    [],
  ]
  for blocks in lists {
    tick_just(tab, blocks)
    expect refusal(tab) == ""
    tab.click("Take the order")
    expect refusal(tab).starts_with("No size works.") and tab.count(css(".refusal button")) == 0
  }
}

test "a size that isn't allowed is refused with the limits" {
  set_time_limit(2m)
  tab = open_tab("/")
  open_form(tab)
  for (width, height) in [
    ("22", "21"), ("49", "40"), ("24", "30"), ("34", "22"), ("30.5", "22"), ("", "22"),
  ] {
    order_size(tab, width, height)
    expect refusal(tab).contains("from 22 to 48") and refusal(tab).contains("one and a half times")
    expect tab.value("Width") == width and tab.value("Height") == height
  }

  expect tab.stored(:local, "ledger") is none
}

test "a full shelf is given as the reason before the blocks are, and the size before either" {
  set_time_limit(3m)
  var ledger = Ledger()
  for n in 0..12 { _ = ledger.order(nth_choices(n)) }
  tab = open_ledger(ledger)
  open_form(tab)
  tick_just(tab, [])
  order_size(tab, "30", "22")
  expect refusal(tab) == "The shelf is full. Throw away one of your 12 cloths to make room."
  order_size(tab, "49", "22")
  expect refusal(tab)
    == "Width and height have to be whole numbers from 22 to 48. The width has to be at least the height, and at most one and a half times it."
}

test "keys in the form don't reach the cloth behind it" {
  tab = open_tab("/")
  tab.press("n")
  open_form(tab)
  tab.press_in("Width", "backspace")
  tab.press_in("Sprig", "c")
  tab.press("escape")
  expect tab.count(css("dialog")) == 0 and tallies(tab)[0] == "21 of 30"
  expect tab.is_focused("Cloths")
}

test "Next cloth goes from the palace to each of my cloths, and then to the form" {
  set_time_limit(2m)
  var ledger = Ledger()
  for cloth in [ledger.order(nth_choices(5)), ledger.order(nth_choices(1)), Stock.palace.cloth()] {
    print = finest_print(cloth)
    expect ledger.keep_draft(print.border, ledger.draft(cloth)) and ledger.choose(cloth)
    ledger.keep_print(print)
  }

  tab = open_ledger(ledger)
  for name in ["My cloth, 35 by 30", "My cloth, 31 by 30"] {
    tab.click("Next cloth")
    expect on_table(tab) == name and not tab.is_visible("Take the order")
  }

  tab.click("Next cloth")
  expect tab.value("Width") == "31" and tab.is_visible("Take the order")
}

test "on the narrowest phone, the form fits, and its answer and its button are in sight" {
  set_time_limit(2m)
  tab = open_tab("/")
  tab.resize(320, 640)
  open_form(tab)
  tick_just(tab, [:mother, :poppy])
  tab.click("No gaps")
  order_size(tab, "31", "25")
  expect not tab.overflows_horizontally(css("dialog"))
  for box in tab.bounding_boxes(css("dialog, .refusal, #take-order")) {
    expect 0.0 <= box.x <= 320.0 - box.width and 0.0 <= box.y <= 640.0 - box.height
  }
}
