import test_tabs { BrowserTab, css, open_tab }
import ../helpers {
  change_red, color_at, in_tray, my_sizes, on_table, open_change, open_form, open_ledger, refusal,
  saved_ledger, tallies, tick_just, ticked, use_these, wishes,
}
import ../rules/benches { Bench }
import ../rules/borders { Border }
import ../rules/ledgers { Ledger }
import ../rules/samples { begun, nth_choices, red_blocks, red_choices, red_ledger, red_print, tea }

with test_tabs

const gold_vine = "f2cf7c"
const with_curl: List<Text> = ["Elephant5", "Marigold4", "Tendril2", "Curl2", "Sprig3"]

fn open_begun() -> BrowserTab {
  tab = open_ledger(red_ledger())
  for control in ["Marigold, 4 long", "Tendril, 2 long", "Elephant, 5 long"] { tab.click(control) }
  tab
}

// The red cloth shows its three-star print.
fn printed_ledger() -> Ledger {
  var ledger = red_ledger()
  red = ledger.last_chosen()
  expect ledger.keep_draft(red_print(red).border, Border(red))
  ledger.keep_print(red_print(red))
  ledger
}

// Ticks or unticks these blocks for the red cloth, and goes back to the table.
fn toggle(tab: BrowserTab, labels: [Str]) {
  open_change(tab)
  for control in labels + [use_these, "Close"] { tab.click(control) }
}

fn is_back_at_the_shelf(tab: BrowserTab) -> Bool {
  tab.count(css("dialog")) == 1 and tab.is_focused(change_red)
}

test "a cloth is given the curl and keeps its border, on the narrowest phone too" {
  set_time_limit(2m)
  tab = open_begun()
  (width, height) = each((1280, 800), (320, 640))
  tab.resize(width, height)
  tab.click("Cloths")
  expect not tab.overflows_horizontally(css(".shelf"))
  expect not tab.overflows_horizontally(css(".swatches > :last-child"))
  tab.click(change_red)
  expect ticked(tab) == red_blocks and tab.count(css(".change-blocks .face")) == 13
  expect not tab.overflows_horizontally(css(".change-blocks"))
  for control in ["Curl", use_these] { tab.click(control) }
  expect is_back_at_the_shelf(tab) and my_sizes(tab) == ["36 × 26"]
  tab.click("Close")
  expect in_tray(tab) == with_curl and tallies(tab)[0] == "11 of 36"
  tab.reload()
  expect in_tray(tab) == with_curl and tallies(tab)[0] == "11 of 36"
  tab.click("Curl, 2 long")
  expect tallies(tab)[0] == "13 of 36" and not tab.overflows_horizontally(css("html"))
}

test "a finished print stays finished, with its stars, in every tab" {
  set_time_limit(2m)
  one = open_ledger(printed_ledger())
  other = open_tab("/")
  open_change(one)
  for control in ["Sprig", "Curl", use_these] { one.click(control) }
  expect one.name_of(css(".swatch-mine .stars")) == "3 of 3 stars"
  one.click("Close")
  for tab in [one, other] {
    expect tab.name_of(css(".outcome .stars")) == "3 of 3 stars"
    expect color_at(tab, 1.0, 13.0) == gold_vine and not tab.is_visible("Back to my best print")
    tab.click("Rework the border")
    expect in_tray(tab) == ["Elephant5", "Marigold4", "Tendril2", "Curl2"]
  }
}

test "closing the form in any other way changes nothing, and nor does using the same blocks" {
  set_time_limit(2m)
  tab = open_ledger(red_ledger())
  tab.click("Cloths")
  for way in ["escape", "the button", "outside"] {
    tab.click(change_red)
    expect ticked(tab) == red_blocks
    tab.click("Curl")
    match way {
      "escape" => tab.press("escape")
      "the button" => tab.click(css(".change-blocks header button"))
      else => {
        tab.point_at(css(".change-blocks"), -8.0, 8.0)
        tab.pointer_down()
        tab.pointer_up()
      }
    }

    expect is_back_at_the_shelf(tab) and saved_ledger(tab) == red_ledger()
  }

  tab.click(change_red)
  expect ticked(tab) == red_blocks
  tab.click(use_these)
  expect is_back_at_the_shelf(tab) and saved_ledger(tab) == red_ledger()
}

test "on a full shelf the cloth keeps its place, and the one on the table stays with its moves" {
  set_time_limit(3m)
  var ledger = Ledger()
  mine =
    List.filled_by(12, n => ledger.order(if n == 2 { red_choices([]) } else { nth_choices(n) }))
  for cloth in mine { expect ledger.keep_draft(begun(cloth), Border(cloth)) }
  expect ledger.choose(tea)
  tab = open_ledger(ledger)
  tab.click("Jasmine, 3 long")
  toggle(tab, ["Curl"])
  expect on_table(tab) == "Tea cloth, 29 by 24" and tallies(tab)[0] == "3 of 29"
  tab.click("Undo")
  expect tallies(tab)[0] == "0 of 29"

  after = saved_ledger(tab)
  shelved = after.shelf()[8..]
  expect shelved == mine[..2] + [red_choices([:curl]).cloth(mine[2].name, 12)] + mine[3..]
  expect shelved.all(it => after.draft(it) == begun(it)) and after.last_chosen() == tea
}

test "an order for the new blocks opens the cloth, and one for the old blocks makes another" {
  set_time_limit(2m)
  tab = open_begun()
  toggle(tab, ["Curl"])
  open_form(tab)
  expect ticked(tab).has(:curl)
  tab.click("Take the order")
  expect tallies(tab)[0] == "11 of 36"
  open_form(tab)
  for control in ["Curl", "Take the order"] { tab.click(control) }
  expect tallies(tab) == ["0 of 36", "0 of 26", "0 of 36", "0 of 26"]
  tab.click("Cloths")
  expect my_sizes(tab) == ["36 × 26", "36 × 26"]
}

test "another tab offers the curl at once, with the same border" {
  set_time_limit(2m)
  one = open_begun()
  other = open_tab("/")
  toggle(one, ["Curl"])
  expect in_tray(other) == with_curl and tallies(other)[0] == "11 of 36"
  other.click("Curl, 2 long")
  expect tallies(other)[0] == "13 of 36" and tallies(one)[0] == "13 of 36"
}

test "Undo takes back moves and not the change, and stops short of a block that has gone" {
  set_time_limit(2m)
  tab = open_begun()
  for control in ["Sprig, 3 long", "Lift", "Elephant, 5 long"] { tab.click(control) }
  toggle(tab, ["Curl"])
  for _ in 0..2 { tab.click("Undo") }
  expect tallies(tab)[0] == "14 of 36" and in_tray(tab) == with_curl
  for _ in 0..2 { tab.click("Redo") }
  toggle(tab, ["Sprig"])
  expect tab.is_enabled("Lift")
  tab.click("Undo")
  expect tallies(tab)[0] == "11 of 36"
    and tab.is_disabled("Undo")
    and in_tray(tab) == with_curl[..4]
}

test "a change starts no stamping, ends none, and doesn't bring back a print that's being reworked" {
  set_time_limit(2m)
  var ledger = red_ledger()
  red = ledger.last_chosen()
  expect ledger.keep_draft(red_print(red).border, Border(red))
  tab = open_ledger(ledger)
  toggle(tab, ["Curl"])
  expect saved_ledger(tab).stars(saved_ledger(tab).last_chosen()) == 0
  tab.click("Stamp the cloth")
  toggle(tab, ["Sprig"])
  for control in ["Skip to the end", "Rework the border"] { tab.click(control) }
  toggle(tab, ["Poppy"])
  expect tab.is_visible("Stamp the cloth") and tab.count(css(".outcome")) == 0
}

test "the order and the hints follow the new blocks" {
  set_time_limit(3m)
  tab = open_begun()
  tab.set_reduced_motion(true)
  expect wishes(tab)[2] == "1 of 12"
  toggle(tab, ["Mother and calf"])
  expect wishes(tab)[2] == "1 of 16"
  while tab.is_enabled("Hint") { tab.press("h") }
  expect wishes(tab) == ["closed", "4 of 4", "16 of 16"]
}

test "a refusal gives its reason in sight on the narrowest phone, keeps my ticks and changes nothing" {
  set_time_limit(3m)
  var ledger = printed_ledger()
  red = ledger.last_chosen()
  expect ledger.keep_draft(Bench(Border(red)).add(:sprig).border, ledger.draft(red))
  _ = ledger.order(red_choices([:curl]))
  tab = open_ledger(ledger)
  tab.resize(320, 640)
  for control in ["Cloths", css(".swatches > :nth-child(9) .upkeep > :first-child")] {
    tab.click(control)
  }

  cases: List<(List<Block>, Str)> = [
    (
      [],
      "Your best print has the elephant, the marigold and the tendril, which can't be unticked.",
    ),
    (red_blocks[..3], "You've laid the sprig on this cloth. Lift a block before you untick it."),
    (
      [:elephant, :mother, :marigold, :tendril, :sprig],
      "With these blocks the customer would ask for 16 elephants, so your best print would lose a star.",
    ),
    (
      [:elephant, :marigold, :tendril, :curl, :sprig],
      "Another of your cloths already has this size, gaps, colors and blocks.",
    ),
  ]

  for (blocks, reason) in cases {
    tick_just(tab, blocks)
    expect refusal(tab) == ""
    tab.click(use_these)
    expect refusal(tab) == reason and ticked(tab) == blocks and saved_ledger(tab) == ledger
    for box in tab.bounding_boxes(css(".change-blocks, .refusal, .change-blocks .primary")) {
      expect 0.0 <= box.x <= 320.0 - box.width and 0.0 <= box.y <= 640.0 - box.height
    }
  }
}

test "blocks that close no border are refused" {
  tab = open_ledger(red_ledger())
  open_change(tab)
  for control in ["Marigold", use_these] { tab.click(control) }
  expect refusal(tab).starts_with("These blocks can't close a border")
  expect saved_ledger(tab) == red_ledger()
}
