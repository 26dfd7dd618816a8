#!/usr/bin/env python3
"""The labels and the toolbar, with the browser's font size set from 16 to 24 pixels."""
from chromium import open_tab

# The toolbar's rows, with a bar for each divider, as in ["4|2", "3"].
DRAWN_ROWS = """() => {
  const groups = [...document.querySelectorAll('.toolbar > div')]
  return [...Map.groupBy(groups, it => it.offsetTop).values()].map(row => row.map(group => {
    const bar = edge => parseFloat(getComputedStyle(group)[`border${edge}Width`]) ? '|' : ''
    return bar('Left') + group.children.length + bar('Right')
  }).join(''))
}"""


def set_font(tab, pixels):
    tab.send("Page.setFontSizes", fontSizes={"standard": pixels})
    tab.wait_for("size => getComputedStyle(document.documentElement).fontSize == size", f"{pixels}px")


def a_tap_chooses_the_elephant(tab):
    for font, width, height in [(20, 320, 640), (24, 320, 640), (24, 360, 740), (24, 390, 844)]:
        tab.visit()
        set_font(tab, font)
        tab.resize(width, height, is_phone=True)
        tab.touch("touchStart", [tab.elephant()])
        tab.touch("touchEnd", [])
        assert tab.is_enabled("Flip"), f"nothing was chosen, with font {font} at {width} by {height}"


def no_row_begins_or_ends_with_a_divider(tab):
    set_font(tab, 24)
    tab.resize(320, 640)
    rows = tab.run(DRAWN_ROWS)
    assert all(row == row.strip("|") for row in rows), rows


with open_tab() as tab:
    a_tap_chooses_the_elephant(tab)
    no_row_begins_or_ends_with_a_divider(tab)
