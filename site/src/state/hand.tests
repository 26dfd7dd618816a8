import random
import test_tabs { BrowserTab, css, open_tab }
import ../helpers {
  advice, choose_cloth, color_at, joins, on_cloth, open_with, point_at, print_the_first_cloth,
  saved_ledger, tallies, touch_at, wishes, wood_vine,
}
import ../rules/borders { Border, known_border }
import ../rules/cloths { Side }
import ../rules/rows { Laid }
import ../rules/samples { palace }

with test_tabs

fn carry_from_tray(tab: BrowserTab, block: Str, x: F64, y: F64) {
  tab.hover(block)
  tab.pointer_down()
  point_at(tab, x, y)
}

// Picks up the bottom side's half of the two-headed elephant.
fn carry_the_elephant(tab: BrowserTab, x: F64, y: F64) {
  point_at(tab, 25.0, 20.0)
  tab.pointer_down()
  point_at(tab, x, y)
}

test "a block that's dragged from the tray lands once, under the pointer" {
  tab = open_tab("/")
  carry_from_tray(tab, "Sprig, 3 long", 20.5, 20.0)
  tab.pointer_up()
  expect tallies(tab)[0] == "24 of 30"
  expect [18.7, 19.3, 21.7, 22.3].map(x => color_at(tab, x, 20.0) == wood_vine)
    == [false, true, true, false]
  tab.press_in("Sprig, 3 long", "enter")
  tab.click("Sprig, 3 long")
  expect tallies(tab)[0] == "30 of 30"
}

test "a corner is judged while a block slides, and the whole drag is one move" {
  tab = open_tab("/")
  carry_the_elephant(tab, 24.0, 20.0)
  expect joins(tab)[1] == "Two-headed elephant"
  point_at(tab, 23.0, 20.0)
  expect joins(tab)[1] == "Cut elephant"
  tab.pointer_up()
  tab.click("Undo")
  expect joins(tab)[1] == "Two-headed elephant" and tab.is_disabled("Undo")
}

test "a block that's dragged to another side leaves its own, and one Undo puts both back" {
  tab = open_tab("/")
  for control in [css(".on-right"), "Clear"] { tab.click(control) }
  point_at(tab, 13.5, 20.0)
  tab.pointer_down()
  point_at(tab, 28.0, 11.0)
  tab.pointer_up()
  expect tallies(tab)[..2] == ["16 of 30", "5 of 22"]
  expect advice(tab) == "The bottom right diagonal cuts an elephant. Give it more room."
  tab.click("Undo")
  expect tallies(tab)[..2] == ["21 of 30", "0 of 22"]
}

test "a block that's dragged off the border is lifted" {
  tab = open_tab("/")
  carry_the_elephant(tab, 15.0, 11.0)
  expect tab.count(css(".carried")) == 1
  tab.pointer_up()
  expect tab.count(css(".carried")) == 0 and tallies(tab)[0] == "16 of 30"
}

test "a block that's dropped on a full side goes back where it was" {
  tab = open_tab("/")
  carry_the_elephant(tab, 15.0, 2.0)
  tab.pointer_up()
  expect tab.is_visible("That block is 5 long, and the top side has 0 to spare.")
  expect tallies(tab)[0] == "21 of 30" and tab.is_disabled("Undo")
}

test "Escape abandons a drag, and so does a key that makes another move" {
  tab = open_tab("/")
  for (key, join) in [("escape", "Two-headed elephant"), ("f", "Bent elephant")] {
    carry_the_elephant(tab, 15.0, 11.0)
    tab.press(key)
    tab.pointer_up()
    expect tallies(tab)[0] == "21 of 30" and joins(tab)[1] == join
  }
}

test "an abandoned drag that's let go on its block in the tray lays nothing, and the next click does" {
  tab = open_tab("/")
  carry_from_tray(tab, "Sprig, 3 long", 20.5, 20.0)
  expect tallies(tab)[0] == "24 of 30"
  tab.press("escape")
  tab.point_at("Sprig, 3 long", 20.0, 20.0)
  tab.pointer_up()
  expect tallies(tab)[0] == "21 of 30" and tab.is_disabled("Undo")
  tab.click("Sprig, 3 long")
  expect tallies(tab)[0] == "24 of 30"
}

test "an interrupted touch changes nothing" {
  tab = open_tab("/")
  tab.finger_down(css("#cloth"), 715.0, 577.0)
  tab.finger_move(css("#cloth"), 440.0, 420.0)
  expect tallies(tab)[0] == "16 of 30" and tab.is_disabled("Undo")
  tab.cancel_touch()
  expect tallies(tab)[0] == "21 of 30" and tab.is_disabled("Undo")
}

test "a block that's being carried is put back when the stamping starts" {
  set_time_limit(2m)
  tab = open_tab("/")
  print_the_first_cloth(tab)
  tab.click("Rework the border")
  carry_from_tray(tab, "Sprig, 3 long", 9.0, 8.0)
  expect tab.count(css(".carried")) == 1
  tab.press_in("Stamp the cloth", "enter")
  tab.pointer_up()
  expect tab.count(css(".carried")) == 0
}

test "a tap on a tray's block lays it, though the finger rolls a little" {
  tab = open_tab("/")
  tab.finger_down("Sprig, 3 long", 20.0, 20.0)
  tab.finger_move("Sprig, 3 long", 27.0, 20.0)
  tab.finger_up()
  expect tallies(tab)[0] == "24 of 30"
}

test "a click anywhere on a tray's block lays it once, unless the pointer has left it" {
  set_time_limit(2m)
  (x, y, has_left) = each(
    (22.0, 20.0, false),
    (2.0, 20.0, false),
    (40.0, 2.0, false),
    (20.0, 80.0, false),
    (-30.0, 20.0, true),
    (20.0, 140.0, true),
  )

  // In the taller window, the tray's first block is within reach of the cloth's right side.
  tab = open_tab("/")
  tab.resize(2560, each(800, 2000))
  tab.point_at("Elephant, 5 long", 20.0, 20.0)
  tab.pointer_down()
  tab.point_at("Elephant, 5 long", x, y)
  if has_left { tab.point_at("Elephant, 5 long", 80.0, 20.0) }
  tab.pointer_up()
  expect tallies(tab)[0] == if has_left { "21 of 30" } else { "26 of 30" }
}

// A unit of this cloth is just over eight pixels, and its bottom side's last mother and calf covers
// (37, 28).
fn palace_on_a_phone() -> BrowserTab {
  tab = open_with(known_border(:palace))
  tab.resize(390, 700)
  tab
}

test "a tap on the cloth chooses a block and doesn't slide it, though the finger rolls" {
  tab = palace_on_a_phone()
  touch_at(tab, 37.0, 28.0, [(7.0, 0.0)])
  expect wishes(tab)[1] == "4 of 4" and tab.is_disabled("Undo")
  tab.click("Forward")
  expect joins(tab)[1] == "Cut elephant"
}

test "a finger that has gone further is dragging, even once it has come back" {
  tab = palace_on_a_phone()
  touch_at(tab, 37.0, 28.0, [(20.0, 0.0), (8.0, 0.0)])
  expect joins(tab)[1] == "Cut elephant"
  tab.click("Back")
  expect wishes(tab) == ["closed", "4 of 4", "30 of 30"]
}

test "a tap on a block chooses it though a tag is near, and a tap on the tag turns to its side" {
  tab = palace_on_a_phone()
  for side in Side.all {
    (x, y) = on_cloth(palace, side, 20.0, 3.7)
    touch_at(tab, x, y, [])
    expect tab.is_enabled("Lift") and tab.is_visible("for the {side.name} side")
    tab.tap(css(".on-{side.opposite().name}"))
    expect tab.is_disabled("Lift") and tab.is_visible("for the {side.opposite().name} side")
  }
}

test "wherever a tap lands and however it rolls, it chooses that block and changes no border" {
  set_time_limit(3m)

  // This cloth has the smallest units, and room for a block to slide on every side.
  known = known_border(:palace)
  tab = open_with(known)
  tab.resize(320, 640)
  var rng = random.new(1)
  for side in Side.all {
    for _ in 0..5 {
      // This keeps clear of the block's ends, and of the masks.
      row = known.row(side)
      laid = row.laid[1 + rng.below(row.laid.size - 2)]
      along = F64(laid.at) + 0.2 + rng.float() * (F64(laid.block.length) - 0.4)
      depth = rng.float() * (min(4.0, min(along, F64(row.length) - along)) - 0.3)
      (x, y) = on_cloth(palace, side, along, depth)
      touch_at(tab, x, y, List.filled_by(2, _ => {
        angle = rng.float() * 6.3
        (9.9 * angle.cos(), 9.9 * angle.sin())
      }))

      expect saved_ledger(tab).draft(palace) == known

      // Flipping shows which block was chosen.
      tab.press("f")
      expect saved_ledger(tab).draft(palace).row(side).laid
        == row.laid.map(it => Laid { ..it, is_flipped: it.is_flipped != (it == laid) })
      tab.press("ctrl+z")
    }
  }

  expect tab.is_disabled("Undo")
}

test "a finger drags once it's more than ten pixels away, in any direction" {
  set_time_limit(2m)
  tab = palace_on_a_phone()
  for (across, down, is_drag) in [
    (10.0, 0.0, false),
    (6.0, -8.0, false),
    (10.5, 0.0, true),
    (8.0, 8.0, true),
    (0.0, -10.5, true),
  ] {
    touch_at(tab, 37.0, 28.0, [(across, down), (8.0, 0.0)])
    expect (joins(tab)[1] == "Cut elephant") == is_drag
    tab.press("ctrl+z")
  }
}

test "a mouse drags a block by a single unit, though that's under ten pixels" {
  tab = palace_on_a_phone()
  point_at(tab, 37.0, 28.0)
  tab.pointer_down()
  point_at(tab, 37.8, 28.0)
  tab.pointer_up()
  expect joins(tab)[1] == "Cut elephant"
}

fn first_visit_on_a_phone() -> BrowserTab {
  tab = open_tab("/")
  tab.resize(390, 844)
  tab
}

// These are in pixels from the canvas's top left corner, on that phone.
const elephant = (170.0, 245.0)
const middle = (187.0, 120.0)
const bare_stretch = (245.0, 245.0)

fn put_finger(tab: BrowserTab, finger: Int, at: (F64, F64)) {
  tab.finger_down(css("#cloth"), at.0, at.1, finger: finger)
}

fn move_finger(tab: BrowserTab, finger: Int, to: (F64, F64)) {
  tab.finger_move(css("#cloth"), to.0, to.1, finger: finger)
}

test "a pinch lifts no block, whichever finger lands first" {
  set_time_limit(2m)
  tab = first_visit_on_a_phone()
  for finger in each([1, 2], [2, 1]) {
    put_finger(tab, finger, if finger == 1 { elephant } else { middle })
  }

  move_finger(tab, 1, (elephant.0, elephant.1 + 80.0))
  move_finger(tab, 2, (middle.0, middle.1 - 80.0))
  for finger in [1, 2] { tab.finger_up(finger: finger) }
  expect tallies(tab)[0] == "21 of 30" and tab.is_disabled("Undo")
}

test "a second finger on the title abandons a drag for good, and the next drag is made" {
  set_time_limit(2m)
  tab = first_visit_on_a_phone()
  put_finger(tab, 1, elephant)
  move_finger(tab, 1, middle)
  expect tallies(tab)[0] == "16 of 30"
  tab.finger_down(css("h1"), 20.0, 10.0, finger: 2)
  expect tallies(tab)[0] == "21 of 30" and tab.count(css(".carried")) == 0
  tab.finger_up(finger: 2)
  move_finger(tab, 1, (middle.0 + 15.0, middle.1))
  tab.finger_up()
  expect tallies(tab)[0] == "21 of 30" and tab.is_disabled("Undo")

  put_finger(tab, 1, elephant)
  move_finger(tab, 1, middle)
  tab.finger_up()
  expect tallies(tab)[0] == "16 of 30"
}

test "a second finger abandons a drag from the tray" {
  set_time_limit(2m)
  tab = first_visit_on_a_phone()
  tab.finger_down("Marigold, 4 long", 25.0, 25.0)
  move_finger(tab, 1, bare_stretch)
  expect tallies(tab)[0] == "25 of 30"
  put_finger(tab, 2, middle)
  for finger in each([1, 2], [2, 1]) { tab.finger_up(finger: finger) }
  expect tallies(tab)[0] == "21 of 30" and tab.is_disabled("Undo")
}

test "a second finger keeps a press on the tray from laying its block, and the next tap lays it" {
  set_time_limit(2m)
  tab = first_visit_on_a_phone()
  tab.finger_down("Marigold, 4 long", 25.0, 25.0)
  tab.finger_down(css("h1"), 20.0, 10.0, finger: 2)
  for finger in each([1, 2], [2, 1]) { tab.finger_up(finger: finger) }
  expect tallies(tab)[0] == "21 of 30"
  tab.tap("Marigold, 4 long")
  expect tallies(tab)[0] == "25 of 30"
}

// Each is a target, and a point in it.
const places: List<(Text, F64, F64)> = [
  (css("#cloth"), elephant.0, elephant.1),
  (css("#cloth"), 130.0, 35.0),
  (css("#cloth"), middle.0, middle.1),
  (css("#cloth"), bare_stretch.0, bare_stretch.1),
  ("Marigold, 4 long", 25.0, 25.0),
  ("Sprig, 3 long", 20.0, 70.0),
  (css(".on-top"), 20.0, 8.0),
  ("Clear", 15.0, 5.0),
  (css(".toolbar > :last-child"), 20.0, 5.0),
  (css("h1"), 20.0, 10.0),
]

test "no touch of two or more fingers changes a border, wherever they land, move and lift" {
  set_time_limit(3m)
  var rng = random.new(each(1, 2, 3))
  tab = first_visit_on_a_phone()
  untouched = tallies(tab)
  for _ in 0..8 {
    // A finger may come and go, but the touch lasts until they have all lifted.
    var down = List<Int>(), landings = 0
    while landings < 2 or not down.is_empty() {
      finger = if landings < 4 { 1 + rng.below(3) } else { down[0] }
      (target, x, y) = places[rng.below(places.size)]
      if not down.has(finger) {
        tab.finger_down(target, x, y, finger: finger)
        down.push(finger)
        landings += 1
      } else if landings < 2 or rng.below(2) == 0 {
        tab.finger_move(target, x, y, finger: finger)
      } else {
        tab.finger_up(finger: finger)
        down.retain(other => other != finger)
      }

      if landings >= 2 {
        expect tallies(tab) == untouched and tab.count(css(".carried")) == 0
      }
    }

    expect tab.is_disabled("Undo")
  }
}

test "two fingers abandon a mouse's drag too, and none begins until both have lifted" {
  set_time_limit(2m)
  tab = open_tab("/")
  carry_the_elephant(tab, 15.0, 11.0)
  for finger in [1, 2] {
    tab.finger_down(css("h1"), 20.0 * F64(finger), 10.0, finger: finger)
  }

  tab.pointer_up()
  for finger in [1, 2] {
    carry_from_tray(tab, "Sprig, 3 long", 20.5, 20.0)
    tab.pointer_up()
    carry_the_elephant(tab, 15.0, 11.0)
    tab.pointer_up()
    expect tallies(tab)[0] == "21 of 30" and tab.is_disabled("Undo")
    tab.finger_up(finger: finger)
  }

  carry_the_elephant(tab, 15.0, 11.0)
  tab.pointer_up()
  expect tallies(tab)[0] == "16 of 30"
}

test "a drag is made after a pinch whose last finger was on something that has since gone" {
  set_time_limit(2m)
  tab = open_tab("/")
  tab.finger_down(css("h1"), 20.0, 10.0)
  tab.finger_down(css(".blocks > :last-child canvas"), 20.0, 20.0, finger: 2)
  tab.finger_up()
  for swatch in ["tea", "tray"] { choose_cloth(tab, swatch) }
  tab.finger_up(finger: 2)
  carry_the_elephant(tab, 15.0, 11.0)
  tab.pointer_up()
  expect tallies(tab)[0] == "16 of 30"
}

// A test can't see the browser's highlight, or ask for an element's style.
const style_sheet: Str = embed "../../style.css"

test "the browser is told not to dim the cloth when it's tapped" {
  rule = (style_sheet.cut_text("#cloth \{").1 else "").cut('}').0
  expect rule.contains("-webkit-tap-highlight-color: transparent")
}
