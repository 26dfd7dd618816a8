#!/usr/bin/env python3
"""The labels on the cloth cover nothing, in any window and with any size of font."""
import re

from chromium import FONTS, USUAL_FONT, open_tab

# Some of these are just either side of a width at which the layout changes, with one font or
# another. A cloth is 16 pixels narrower than a tall window, so its labels change at 560 and 720.
PHONES = [(320, 640), (360, 740), (390, 844), (568, 320), (560, 1200), (720, 1200)]
DESKTOPS = [
    (320, 640), (320, 256), (441, 962), (896, 576), (952, 500), (1120, 720), (1280, 800), (1344, 864),
]
WITHOUT_SCROLL_BARS = [
    (320, 640), (360, 640), (390, 700), (568, 320), (559, 1200), (560, 1200), (640, 1200),
    (719, 1200), (720, 1200), (896, 576), (1280, 800),
]

FOUR_BLOCKS = ["elephant", "marigold", "tendril", "sprig"]

# Gives the size of each label and of its type, and says what's wrong with where they are.
MEASURE_LABELS = """units => {
  const box = element => element.getBoundingClientRect()
  const overlap = (a, b) => a.left < b.right && b.left < a.right && a.top < b.bottom && b.top < a.bottom
  const holds = (a, b) => a.left <= b.left && b.right <= a.right && a.top <= b.top && b.bottom <= a.bottom

  // The canvas has a unit of margin, and then the blocks, which are four deep.
  const { x, y, width, height } = box(document.querySelector('#cloth'))
  const edge = 5 * width / units
  const field = new DOMRect(x + edge, y + edge, width - 2 * edge, height - 2 * edge)

  const labels = [...document.querySelectorAll('.report > *')]
  const faults = labels.length == 9 ? [] : [`there are ${labels.length} labels`]
  for (const label of labels) {
    if (!holds(field, box(label))) faults.push(`"${label.textContent}" isn't inside the border`)
    for (const other of document.querySelectorAll('.report > *, button')) {
      if (!label.contains(other) && overlap(box(label), box(other))) {
        faults.push(`"${label.textContent}" covers "${other.textContent}"`)
      }
    }
  }

  const advice = document.querySelector('.advice'), words = new Range()
  words.selectNodeContents(advice)
  if (!holds(box(advice), box(words))) faults.push('the advice spills out of its frame')

  const type = label => parseFloat(getComputedStyle(label).fontSize)
  return { faults, types: labels.map(type), tags: labels.slice(0, -1).map(it => box(it).height) }
}"""


def texts(tab, selector):
    """What a screen reader would call each of these elements."""
    return tab.run("""selector => [...document.querySelectorAll(selector)]
      .map(it => it.ariaLabel ?? it.textContent)""", selector)


def cloth_size(tab):
    return [int(number) for number in re.findall(r"\d+", texts(tab, "#cloth")[0])]


def blocks_in_tray(tab):
    """Each one's length, by the name that it's saved under, which is the first word of its label."""
    buttons = [re.fullmatch(r"(\w+).*, (\d) long", it) for it in texts(tab, ".blocks button")]
    return {it[1].lower(): int(it[2]) for it in buttons}


def cloths_in_stock(tab):
    tab.visit()
    tab.click("Cloths")
    names = re.findall(r"swatch-(\w+)", tab.run("() => document.querySelector('.swatches').innerHTML"))
    assert len(names) == 8, names
    return names


def made_to_measure(width, height, blocks):
    """A ledger whose cloth on the table has this size, these blocks and two gaps."""
    order = {"size": {"width": width, "height": height}, "gaps": 2, "blocks": blocks, "colors": "tray"}
    return {"current_made": "made-1", "made": {"made-1": order}}


def filling(blocks, start, end):
    """Blocks that cover just the cloth between these two marks, or None."""
    if start >= end:
        return [] if start == end else None
    for block, length in blocks.items():
        rest = filling(blocks, start + length, end)
        if rest is not None:
            return [{"block": block, "at": start}] + rest
    return None


def wordiest_side(length, gaps, blocks):
    """Every gap that's allowed, and an elephant in each corner, make for the longest tags and advice."""
    elephant, size = next(iter(blocks.items()))
    first, last = min(gaps, 1), length - gaps // 2 - size
    return [
        {"block": elephant, "at": first},
        *filling(blocks, first + size, last),
        {"block": elephant, "at": last, "is_flipped": True},
    ]


def open_wordiest(tab, ledger):
    """Reads this ledger's cloth from the page, and opens it again with the wordiest border."""
    tab.visit(ledger)
    gaps = int(re.search(r"have (\d)|$", texts(tab, ".order p")[0])[1] or 0)
    blocks = blocks_in_tray(tab)
    draft = [wordiest_side(length, gaps, blocks) for length in 2 * cloth_size(tab)]
    tab.visit({**ledger, "drafts": {ledger.get("current_made") or ledger["current"]: draft}})

    assert texts(tab, ".corner .verdict") == 4 * ["Two-headed elephant"]
    assert "two-headed elephant!" in texts(tab, ".advice p")[0]
    tallies = texts(tab, ".edge .verdict")
    assert all(f"+ {gaps} gap" in it if gaps else "gap" not in it for it in tallies), tallies


def close_the_border(tab):
    """The advice of a closed border has a button."""
    while tab.is_enabled("Hint"):
        tab.click("Hint")
    tab.click("Skip to the end", "Rework the border")
    assert tab.is_enabled("Stamp the cloth")


def expect_labels_clear(tab, window, fonts):
    """The fonts begin with the usual one, and no label is ever smaller than it is with that."""
    width, height = cloth_size(tab)
    for font in fonts:
        tab.set_font(font)
        seen = tab.run(MEASURE_LABELS, width + 2)
        where = f"with font {font} at {window}, on a cloth of {width} by {height}"
        assert not seen["faults"], f"{where}: {seen['faults']}"
        if font == USUAL_FONT:
            usual = seen
            assert min(usual["types"]) >= 10.08 and usual["types"][-1] >= 12, f"{where}: {usual}"

        sizes = zip(seen["types"] + seen["tags"], usual["types"] + usual["tags"])
        assert all(size > was - 0.05 for size, was in sizes), f"{where}: {seen} is under {usual}"


def every_cloth_with_the_usual_font(tab):
    def try_each_window():
        for window in WITHOUT_SCROLL_BARS:
            tab.resize(*window, hides_scroll_bars=True)
            expect_labels_clear(tab, window, [USUAL_FONT])

    for name in cloths_in_stock(tab):
        open_wordiest(tab, {"current": name})
        try_each_window()

    tab.visit({"current": "palace"})
    every_block = list(blocks_in_tray(tab))

    # These are the smallest, the widest and the largest cloths that can be ordered.
    for size in [(22, 22), (30, 22), (33, 22), (48, 32), (48, 48)]:
        open_wordiest(tab, made_to_measure(*size, every_block))
        try_each_window()

    for width in [22, 33]:
        tab.visit(made_to_measure(width, 22, every_block))
        close_the_border(tab)
        try_each_window()


def some_cloths_with_every_font(tab):
    def try_each_window():
        for window in [(*size, True) for size in PHONES] + DESKTOPS:
            tab.resize(*window)
            expect_labels_clear(tab, window, FONTS)

    tab.visit()
    try_each_window()

    for size in [(48, 48), (22, 22), (33, 22)]:
        open_wordiest(tab, made_to_measure(*size, FOUR_BLOCKS))
        try_each_window()

    for width in [22, 33]:
        open_wordiest(tab, made_to_measure(width, 22, FOUR_BLOCKS))
        close_the_border(tab)
        try_each_window()


def a_tap_chooses_the_elephant(tab):
    for font, width, height in [(20, 320, 640), (24, 320, 640), (24, 360, 740), (24, 390, 844)]:
        tab.visit()
        tab.set_font(font)
        tab.resize(width, height, is_phone=True)
        tab.touch("touchStart", [tab.elephant()])
        tab.touch("touchEnd", [])
        assert tab.is_enabled("Flip"), f"nothing was chosen, with font {font} at {width} by {height}"


with open_tab() as tab:
    every_cloth_with_the_usual_font(tab)
    some_cloths_with_every_font(tab)
    a_tap_chooses_the_elephant(tab)
