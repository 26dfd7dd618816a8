import test_tabs { BrowserTab, css, open_tab }
import ../helpers { joins, open_with, tallies }
import ../rules/borders { known_border }
import ../rules/cloths { Cloth, Stock }
import ../rules/rows { Laid }
import ../rules/samples { finest_print, made_with_everything }

with test_tabs

fn expect_labels_apart(tab: BrowserTab) {
  labels = tab.bounding_boxes(css(".report > *"))
  expect labels.size == 9
  for i, label in labels { expect not labels[..i].any(other => other.overlaps(label)) }
}

test "on the narrowest phone, no labels overlap on the first cloth as it opens" {
  tab = open_tab("/")
  tab.resize(320, 640)
  expect_labels_apart(tab)
}

test "on the narrowest phone, no labels overlap on a known border" {
  set_time_limit(2m)
  tab = open_with(known_border(each(Stock.all)))
  tab.resize(320, 640)
  expect_labels_apart(tab)
}

// Blocks that cover just the cloth between these two marks.
fn filling(cloth: Cloth, from: Int, to: Int) -> List<Laid>? {
  if from == to { return [] }
  for block in cloth.offered().filter(it => from + it.length <= to) {
    rest = filling(cloth, from + block.length, to) else continue
    return [Laid { block, at: from }] + rest
  }

  none
}

// It has a two-headed elephant in each corner and every gap that's allowed, which make for the
// longest tags and the longest advice.
fn wordiest_border(cloth: Cloth) -> Border {
  elephant = cloth.offered()[0]
  Border.of(cloth, side => {
    first = Laid { block: elephant, at: min(cloth.gaps, 1) }
    last = Laid { block: elephant, at: cloth.gaps / 2 }.mirrored(cloth.length(side))
    [first] + (filling(cloth, first.end(), last.at) else panic("nothing fits")) + [last]
  })
}

// Some of these are just either side of a width at which the styles change.
const windows: List<(Int, Int)> = [
  (320, 640), (360, 640), (390, 700), (568, 320), (559, 1200), (560, 1200), (640, 1200),
  (719, 1200), (720, 1200), (896, 576), (1280, 800),
]

test "in any window, the longest labels keep clear of each other and of the blocks" {
  set_time_limit(3m)
  expect_longest_labels_clear(each(Stock.all).cloth())
}

test "so they do on the smallest, the widest and the largest cloths that can be ordered" {
  set_time_limit(3m)
  (width, height) = each((22, 22), (30, 22), (33, 22), (48, 32), (48, 48))
  expect_longest_labels_clear(made_with_everything(width, height))
}

test "so does the button that stamps a small cloth" {
  set_time_limit(3m)
  cloth = made_with_everything(each(22, 33), 22)
  tab = open_with(finest_print(cloth).border)
  expect tab.is_visible("Stamp the cloth")
  expect_labels_clear(tab, cloth)
}

fn expect_longest_labels_clear(cloth: Cloth) {
  tab = open_with(wordiest_border(cloth))
  expect joins(tab).all(join => join == "Two-headed elephant")
  expect tallies(tab).all(tally => tally.contains("gap") == (cloth.gaps > 0))
  expect_labels_clear(tab, cloth)
}

fn expect_labels_clear(tab: BrowserTab, cloth: Cloth) {
  for (width, height) in windows {
    tab.resize(width, height)
    expect_labels_apart(tab)

    // The canvas has a unit of margin, and then the blocks, which are four deep.
    canvas = tab.bounding_box(css("#cloth"))
    edge = 5.0 * canvas.width / F64(cloth.width + 2)
    for label in tab.bounding_boxes(css(".report > *")) {
      expect canvas.x + edge <= label.x <= canvas.x + canvas.width - edge - label.width
      expect canvas.y + edge <= label.y <= canvas.y + canvas.height - edge - label.height
    }
  }
}
