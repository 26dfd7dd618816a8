// Steps and questions that the page tests share. Points on the cloth are in units from the top left
// corner of its border.
import json
import test_tabs { BrowserTab, TestColor, TestFile, becomes_true, css, open_blank_tab }
import ./rules/blocks { Block }
import ./rules/borders { Border }
import ./rules/cloths { Cloth, Side }
import ./rules/ledgers { Ledger }
import ./rules/samples { own_border }

pub const wood_vine = "b5e07a"
pub const printed_vine = "35622f"
pub const loose_end = "ff3b30"

pub const tray_cloth = "Tray cloth, 30 by 22"
pub const go_back = "Back to my best print"
pub const change_red = "Change the blocks on my 36 by 26 cloth"
pub const use_these = "Use these blocks"

// Opens the page as it would be if this border, of a cloth in stock, had been left on the table.
pub fn open_with(border: Border) -> BrowserTab {
  var ledger = Ledger()
  expect ledger.choose(border.cloth)
  expect ledger.keep_draft(border, ledger.draft(border.cloth))
  open_ledger(ledger)
}

pub fn open_ledger(ledger: Ledger) -> BrowserTab {
  tab = open_blank_tab()
  store_ledger(tab, ledger)
  tab.visit("/")
  tab
}

// Saves a ledger as another tab would.
pub fn store_ledger(tab: BrowserTab, ledger: Ledger, is_heard: Bool = true) {
  tab.store(:local, "ledger", json.encode(ledger), is_heard: is_heard)
}

// Another tab saves its ledger while this one is asleep, so this one isn't told.
pub fn miss(tab: BrowserTab, theirs: Ledger) { store_ledger(tab, theirs, is_heard: false) }

pub fn saved_ledger(tab: BrowserTab) -> Ledger {
  json.decode<Ledger>(tab.stored(:local, "ledger") else "")
}

pub fn on_cloth(cloth: Cloth, side: Side, along: F64, depth: F64) -> (F64, F64) {
  match side {
    :bottom => (along, F64(cloth.height) - depth)
    :right => (F64(cloth.width) - depth, F64(cloth.height) - along)
    :top => (F64(cloth.width) - along, depth)
    :left => (depth, along)
  }
}

fn unit(tab: BrowserTab) -> F64 {
  width = tab.name_of(css("#cloth")).words().list()[2].to_float() else panic("it has no width")
  tab.bounding_box(css("#cloth")).width / (width + 2.0)
}

pub fn point_at(tab: BrowserTab, x: F64, y: F64) {
  pixels = unit(tab)
  tab.point_at(css("#cloth"), (x + 1.0) * pixels, (y + 1.0) * pixels)
}

// Puts a finger down at the pixel nearest to a point, and lifts it at the end of a path. That's in
// pixels from where it went down.
pub fn touch_at(tab: BrowserTab, x: F64, y: F64, path: [(F64, F64)]) {
  pixels = unit(tab)
  (left, top) = (((x + 1.0) * pixels).round(), ((y + 1.0) * pixels).round())
  tab.finger_down(css("#cloth"), left, top)
  for (across, down) in path { tab.finger_move(css("#cloth"), left + across, top + down) }
  tab.finger_up()
}

pub fn click_at(tab: BrowserTab, x: F64, y: F64) {
  point_at(tab, x, y)
  tab.pointer_down()
  tab.pointer_up()
}

pub fn colors_at(tab: BrowserTab, points: [(F64, F64)]) -> List<TestColor> {
  pixels = unit(tab)
  points.map(((x, y)) => tab.color_at(css("#cloth"), (x + 1.0) * pixels, (y + 1.0) * pixels))
}

pub fn color_at(tab: BrowserTab, x: F64, y: F64) -> Text {
  color = colors_at(tab, [(x, y)])[0]
  "{color.r.hex(2)}{color.g.hex(2)}{color.b.hex(2)}"
}

// These two go counterclockwise, from the bottom side and the bottom left corner.
pub fn tallies(tab: BrowserTab) -> List<Text> { tab.texts(css(".edge .verdict")) }

pub fn joins(tab: BrowserTab) -> List<Text> { tab.texts(css(".corner .verdict")) }

pub fn advice(tab: BrowserTab) -> Text { tab.texts(css(".advice p")).join("") }

// The size of each cloth that follows the eight on the open shelf.
pub fn my_sizes(tab: BrowserTab) -> List<Text> { tab.texts(css(".swatches small"))[8..] }

pub fn on_table(tab: BrowserTab) -> Text { tab.name_of(css("#cloth")) }

pub fn in_tray(tab: BrowserTab) -> List<Text> { tab.texts(css(".blocks span")) }

// Takes a cloth from the shelf. Its swatch is the name of one of the eight, or "mine".
pub fn choose_cloth(tab: BrowserTab, swatch: Str) {
  for control in ["Cloths", css(".swatch-{swatch}")] { tab.click(control) }
}

pub fn shelved(tab: BrowserTab) -> List<Text> {
  tab.click("Cloths")
  sizes = my_sizes(tab)
  tab.click("Close")
  sizes
}

pub fn throw_away(tab: BrowserTab, size: Str) {
  for control in ["Cloths", "Throw away my {size} cloth", "Throw it away", "Close"] {
    tab.click(control)
  }
}

pub fn open_form(tab: BrowserTab) {
  for control in ["Cloths", "Made to measure"] { tab.click(control) }
}

pub fn open_change(tab: BrowserTab) {
  for control in ["Cloths", change_red] { tab.click(control) }
}

pub fn order_size(tab: BrowserTab, width: Str, height: Str) {
  tab.type("Width", width)
  tab.type("Height", height)
  tab.click("Take the order")
}

pub fn ticked(tab: BrowserTab) -> List<Block> { Block.all.filter(it => tab.is_checked(it.label)) }

pub fn tick_just(tab: BrowserTab, blocks: [Block]) {
  for block in Block.all {
    if tab.is_checked(block.label) != blocks.has(block) { tab.click(block.label) }
  }
}

pub fn refusal(tab: BrowserTab) -> Text { tab.texts(css(".refusal p")).join("") }

pub fn wishes(tab: BrowserTab) -> List<Text> { tab.texts(css(".order b")) }

pub fn stamp_and_skip(tab: BrowserTab) {
  for control in ["Stamp the cloth", "Skip to the end"] { tab.click(control) }
}

pub fn saved_picture(tab: BrowserTab) -> TestFile {
  count = tab.downloads().size
  tab.click("Save a picture")
  expect becomes_true(10s, () => tab.downloads().size == count + 1)
  tab.downloads()[count]
}

// Takes both halves of the two-headed elephant off the first cloth, and turns to its bottom side.
pub fn lift_the_blunder(tab: BrowserTab) {
  click_at(tab, 28.0, 17.0)
  tab.click("Lift")
  click_at(tab, 25.0, 20.0)
  tab.click("Lift")
}

// Lays all that the first cloth needs for three stars, except its last marigold.
pub fn all_but_finish(tab: BrowserTab) {
  lift_the_blunder(tab)
  tab.click(css(".on-right"))
  for control in ["Marigold, 4 long", "Tendril, 2 long"] { tab.click(control) }
  tab.click(css(".on-bottom"))
  for control in ["Elephant, 5 long", "Tendril, 2 long", "Flip", "Sprig, 3 long"] {
    tab.click(control)
  }
}

pub fn print_the_first_cloth(tab: BrowserTab) {
  all_but_finish(tab)
  tab.click("Marigold, 4 long")
  tab.click("Skip to the end")
}

// The tray cloth's best print is of `own_border`, and its bottom side has since been cleared.
pub fn spoil_a_print() -> BrowserTab {
  tab = open_with(own_border())
  stamp_and_skip(tab)
  for control in ["Rework the border", "Clear"] { tab.click(control) }
  tab
}
