#!/usr/bin/env python3
"""The labels and the toolbar, with the browser's font size set from 16 to 24 pixels."""
from chromium import open_tab

FONTS = range(16, 25)

# Some of these are just past a width at which the layout changes, with one font or another.
PHONES = [(320, 640), (360, 740), (390, 844), (568, 320), (560, 1200), (720, 1200)]
DESKTOPS = [
    (320, 640), (320, 256), (441, 962), (896, 576), (952, 500), (1120, 720), (1280, 800), (1344, 864),
]

# Gives the size of each label and of its type, and says what's wrong with where they are.
MEASURE_LABELS = """units => {
  const box = element => element.getBoundingClientRect()
  const overlap = (a, b) => a.left < b.right && b.left < a.right && a.top < b.bottom && b.top < a.bottom
  const holds = (a, b) => a.left <= b.left && b.right <= a.right && a.top <= b.top && b.bottom <= a.bottom

  // The canvas has a unit of margin, and then the blocks, which are four deep.
  const { x, y, width, height } = box(document.querySelector('#cloth'))
  const edge = 5 * width / units
  const field = new DOMRect(x + edge, y + edge, width - 2 * edge, height - 2 * edge)

  const labels = [...document.querySelectorAll('.report > *')]
  const faults = []
  for (const label of labels) {
    if (!holds(field, box(label))) faults.push(`"${label.textContent}" isn't inside the border`)
    for (const other of document.querySelectorAll('.report > *, button')) {
      if (!label.contains(other) && overlap(box(label), box(other))) {
        faults.push(`"${label.textContent}" covers "${other.textContent}"`)
      }
    }
  }

  const advice = document.querySelector('.advice'), words = new Range()
  words.selectNodeContents(advice)
  if (!holds(box(advice), box(words))) faults.push('the advice spills out of its frame')

  const type = label => parseFloat(getComputedStyle(label).fontSize)
  return { faults, types: labels.map(type), tags: labels.slice(0, -1).map(it => box(it).height) }
}"""

# The toolbar's rows, with a bar for each divider, as in ["4|2", "3"].
DRAWN_ROWS = """() => {
  const groups = [...document.querySelectorAll('.toolbar > div')]
  return [...Map.groupBy(groups, it => it.offsetTop).values()].map(row => row.map(group => {
    const bar = edge => parseFloat(getComputedStyle(group)[`border${edge}Width`]) ? '|' : ''
    return bar('Left') + group.children.length + bar('Right')
  }).join(''))
}"""


def set_font(tab, pixels):
    tab.send("Page.setFontSizes", fontSizes={"standard": pixels})
    tab.wait_for("size => getComputedStyle(document.documentElement).fontSize == size", f"{pixels}px")


def a_tap_chooses_the_elephant(tab):
    for font, width, height in [(20, 320, 640), (24, 320, 640), (24, 360, 740), (24, 390, 844)]:
        tab.visit()
        set_font(tab, font)
        tab.resize(width, height, is_phone=True)
        tab.touch("touchStart", [tab.elephant()])
        tab.touch("touchEnd", [])
        assert tab.is_enabled("Flip"), f"nothing was chosen, with font {font} at {width} by {height}"


def no_row_begins_or_ends_with_a_divider(tab):
    for width in [*range(320, 400, 6), *range(400, 600, 20)]:
        tab.resize(width, 640)
        for font in FONTS:
            set_font(tab, font)
            rows = tab.run(DRAWN_ROWS)
            assert all(row == row.strip("|") for row in rows), f"{rows}, with font {font} at {width}"


def wordiest_side(length):
    """Two gaps, and an elephant in each corner, make for the longest tags and advice."""
    laid = [{"block": "elephant", "at": 1}]
    at, end = 6, length - 6
    while at < end:
        block, size = ("sprig", 3) if (end - at) % 2 else ("tendril", 2)
        laid.append({"block": block, "at": at})
        at += size
    return laid + [{"block": "elephant", "at": end, "is_flipped": True}]


def open_wordiest(tab, width, height):
    order = {
        "size": {"width": width, "height": height},
        "gaps": 2,
        "blocks": ["elephant", "marigold", "tendril", "sprig"],
        "colors": "tray",
    }
    draft = [wordiest_side(length) for length in [width, height, width, height]]
    tab.visit({"current_made": "made-1", "made": {"made-1": order}, "drafts": {"made-1": draft}})
    shown = tab.run("() => document.querySelector('.report').textContent")
    assert f"2 gaps = {width}" in shown and "two-headed elephant!" in shown, shown


def expect_labels_clear(tab, cloth_width):
    for window in [(*size, True) for size in PHONES] + DESKTOPS:
        tab.resize(*window)
        for font in FONTS:
            set_font(tab, font)
            seen = tab.run(MEASURE_LABELS, cloth_width + 2)
            where = f"with font {font} at {window}, on a cloth {cloth_width} wide"
            assert not seen["faults"], f"{where}: {seen['faults']}"
            if font == 16:
                usual = seen
                assert min(usual["types"]) >= 10.08 and usual["types"][-1] >= 12, f"{where}: {usual}"

            sizes = zip(seen["types"] + seen["tags"], usual["types"] + usual["tags"])
            assert all(size > was - 0.05 for size, was in sizes), f"{where}: {seen} is under {usual}"


def labels_cover_nothing_and_never_shrink(tab):
    tab.visit()
    expect_labels_clear(tab, 30)

    # These are the smallest, the widest and the largest cloths that can be ordered.
    for width, height in [(48, 48), (22, 22), (33, 22)]:
        open_wordiest(tab, width, height)
        expect_labels_clear(tab, width)

    # The advice of a closed border has a button.
    for width in [22, 33]:
        open_wordiest(tab, width, 22)
        while tab.is_enabled("Hint"):
            tab.click("Hint")
        tab.click("Skip to the end", "Rework the border")
        assert tab.is_enabled("Stamp the cloth")
        expect_labels_clear(tab, width)


with open_tab() as tab:
    labels_cover_nothing_and_never_shrink(tab)
    a_tap_chooses_the_elephant(tab)
    no_row_begins_or_ends_with_a_divider(tab)
