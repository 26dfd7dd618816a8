import test_tabs { css, open_tab, wait }
import ./helpers {
  advice, click_at, color_at, joins, lift_the_blunder, loose_end, open_with, printed_vine, tallies,
  wishes, wood_vine,
}
import ./rules/borders { Border }
import ./rules/rows { Laid }
import ./rules/samples { lesser_border, own_border, palace_but_one, tray }

with test_tabs

test "the first cloth opens with a two-headed elephant to mend" {
  tab = open_tab("/")
  expect tallies(tab) == ["21 of 30", "21 + 1 gap = 22", "30 of 30", "22 of 22"]
  expect joins(tab) == ["Rosette", "Two-headed elephant", "Rosette", "Rosette"]
  expect advice(tab).starts_with("The bottom right corner makes a two-headed elephant!")
  expect wishes(tab) == ["open", "3 of 4", "9 of 10"]
  expect tab.is_visible("A side may have 1 gap of one unit.")
}

test "the example in README.md stamps the tray cloth, with the figures that it gives" {
  set_time_limit(2m)
  tab = open_tab("/")
  lift_the_blunder(tab)
  expect tallies(tab)[..2] == ["16 of 30", "16 of 22"]
  for control in [css(".on-right"), "Marigold, 4 long", "Tendril, 2 long"] { tab.click(control) }
  expect tallies(tab)[..2] == ["16 of 30", "22 of 22"]
  for control in [css(".on-bottom"), "Elephant, 5 long", "Tendril, 2 long", "Flip"] {
    tab.click(control)
  }

  for control in ["Sprig, 3 long", "Marigold, 4 long"] { tab.click(control) }
  expect tab.is_visible("Stamping 28 blocks…")
  tab.click("Skip to the end")
  expect tab.name_of(css(".outcome .stars")) == "3 of 3 stars"
}

test "a block from the tray goes on the chosen side, and each move can be undone" {
  tab = open_tab("/")
  lift_the_blunder(tab)
  expect tab.is_disabled("Lift") and advice(tab) == "The bottom side has 14 units left to fill."
  tab.click(css(".on-right"))
  tab.click("Sprig, 3 long")
  expect tallies(tab) == ["16 of 30", "19 of 22", "30 of 30", "22 of 22"]
  expect color_at(tab, 28.0, 19.3) == wood_vine
  tab.press("ctrl+z")
  expect color_at(tab, 28.0, 19.3) != wood_vine
  tab.click("Redo")
  tab.click("Repeat")
  expect color_at(tab, 2.0, 2.7) == wood_vine
  tab.click("Clear")
  expect tallies(tab) == ["16 of 30", "0 of 22", "30 of 30", "19 of 22"]
}

test "the tray gives each block's length" {
  tab = open_tab("/")
  expect tab.texts(css(".blocks b")) == ["5", "4", "2", "3"]
}

test "a block is drawn up to the diagonal, and no further" {
  tab = open_tab("/")
  click_at(tab, 28.0, 17.0)
  tab.click("Lift")
  tab.click("Sprig, 3 long")
  expect color_at(tab, 28.0, 19.6) == wood_vine and color_at(tab, 28.0, 20.4) != wood_vine
}

test "a flipped block is drawn as its mirror image" {
  tab = open_tab("/")
  tab.click("Tendril, 2 long")
  expect color_at(tab, 17.8, 20.98) == wood_vine
  tab.click("Flip")
  expect color_at(tab, 17.8, 20.98) != wood_vine and color_at(tab, 17.8, 20.02) == wood_vine
}

test "only as many gaps are bridged as the cloth allows" {
  tab = open_with(Border.of(tray, _ => [4, 8, 12].map(at => Laid { block: :sprig, at })))
  expect [7.5, 11.5].map(x => color_at(tab, x, 20.0) == printed_vine) == [true, false]
}

test "a block that's too long for the side is refused" {
  tab = open_tab("/")
  tab.press("s")
  tab.click("Tendril, 2 long")
  expect tab.is_visible("That block is 2 long, and the right side has 1 to spare.")
  expect tab.is_disabled("Undo")
}

test "a broken vine has its ends marked until a flip mends it" {
  tab = open_tab("/")
  lift_the_blunder(tab)
  tab.click("Tendril, 2 long")
  expect advice(tab).starts_with("The vine is broken on the bottom side.")
  expect color_at(tab, 16.0, 21.0) == loose_end and color_at(tab, 16.0, 20.0) == loose_end
  tab.click("Flip")
  expect advice(tab) == "The bottom side has 12 units left to fill."
  expect color_at(tab, 16.0, 21.0) != loose_end
}

test "sliding an elephant out of the corner spares it, and vines that miss are marked" {
  tab = open_tab("/")
  click_at(tab, 28.0, 17.0)
  tab.click("Lift")
  tab.click("Marigold, 4 long")
  click_at(tab, 25.0, 20.0)
  tab.click("Back")
  expect joins(tab)[1] == "Cut elephant"
  tab.click("Back")
  expect joins(tab)[1] == "Open corner"
  tab.click("Tendril, 2 long")
  for _ in 0..8 { tab.click("Forward") }
  tab.click("Flip")
  click_at(tab, 25.0, 20.0)
  tab.click("Lift")
  expect joins(tab)[1] == "Vines miss"
  expect color_at(tab, 28.0, 20.0) == loose_end and color_at(tab, 28.67, 20.67) == loose_end
}

test "flipping the two-headed elephant's halves bends it, and then gives it two tails" {
  tab = open_tab("/")
  click_at(tab, 25.0, 20.0)
  tab.click("Flip")
  expect advice(tab) == "Elephants don't bend. Move both away from the bottom right corner."
  click_at(tab, 28.0, 17.0)
  tab.click("Flip")
  expect advice(tab) == "The elephant in the bottom right corner has two tails and no head."
}

test "hints mend the first cloth, a block at a time" {
  tab = open_tab("/")
  tab.click("Hint")
  expect tallies(tab)[0] == "26 of 30"
  for _ in 0..5 { tab.click("Hint") }
  expect wishes(tab) == ["closed", "4 of 4", "10 of 10"] and tab.is_disabled("Hint")
}

test "Hint leaves a player's own three-star border alone" {
  tab = open_with(own_border())
  tab.press("h")
  expect wishes(tab) == ["closed", "4 of 4", "10 of 10"]
  expect tab.is_disabled("Hint") and tab.is_disabled("Undo")
  click_at(tab, 5.5, 20.0)
  tab.click("Lift")
  expect tallies(tab)[0] == "27 of 30" and tab.is_enabled("Hint")
  tab.click("Undo")
  expect tab.is_disabled("Hint")
}

test "Hint still works on a closed border that earns fewer" {
  tab = open_with(lesser_border())
  expect wishes(tab) == ["closed", "4 of 4", "7 of 10"]
  tab.click("Hint")
  expect tallies(tab)[0] == "29 + 1 gap = 30"
}

test "one hint closes a player's own border that lacks one block" {
  tab = open_with(palace_but_one())
  expect tallies(tab) == ["41 of 44", "30 of 30", "43 + 1 gap = 44", "30 of 30"]
  tab.click("Hint")
  expect tab.is_visible("Stamping 28 blocks…")
  expect wishes(tab) == ["closed", "4 of 4", "30 of 30"]
}

test "the keys choose a block, slide it the way that they point, and lift it" {
  tab = open_tab("/")
  for key in ["s", "n", "n", "delete", "n", "up", "up"] { tab.press(key) }
  expect tallies(tab)[1] == "16 of 22" and joins(tab)[1] == "Cut elephant"
  tab.press("down")
  expect joins(tab)[1] == "Two-headed elephant"
  tab.press("backspace")
  expect tallies(tab)[1] == "11 of 22"
}

test "the browser's own Ctrl+Shift+Delete doesn't lift a block" {
  tab = open_tab("/")
  for key in ["n", "ctrl+shift+delete"] { tab.press(key) }
  expect tallies(tab)[0] == "21 of 30"
}

test "an arrow key scrolls the page, unless there's a block for it to slide" {
  is_chosen = each(false, true)
  tab = open_tab("/")
  tab.resize(600, 400)
  tab.press("s")
  if is_chosen { tab.press("n") }
  tab.press("down")
  wait(1s)
  expect (tab.bounding_box(css("main")).y == 0.0) == is_chosen
}

test "the help shows four kinds of corner, and keeps keys from the cloth behind it" {
  tab = open_tab("/")
  tab.click("How to play")
  expect tab.texts(css("figcaption"))
    == ["Rosette", "Ragged flower", "Vines miss", "Two-headed elephant"]
  tab.press("c")
  tab.click("Close")
  expect tallies(tab)[0] == "21 of 30"
}

test "on a phone, the cloth and its blocks fit on one screen, and a finger can drag between them" {
  tab = open_tab("/")
  tab.resize(390, 700)
  expect not tab.overflows_horizontally(css("html"))
  blocks = tab.bounding_box(css(".blocks"))
  expect blocks.y + blocks.height <= 700.0
  tab.finger_down("Sprig, 3 long", 22.0, 25.0)
  tab.finger_move(css("#cloth"), 245.0, 245.0)
  tab.finger_up()
  tab.tap("Tendril, 2 long")
  expect tallies(tab)[0] == "26 of 30"
}

test "nothing that a person might do makes the page panic" {
  set_time_limit(2m)
  tab = open_tab("/")
  tab.set_frame_rate(4)
  tab.run_random_steps(60)
}
