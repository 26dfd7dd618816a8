#!/usr/bin/env python3
"""Dividers part the toolbar's groups, and no row begins or ends with one."""
from chromium import FONTS, open_tab

# The toolbar's rows, with a bar for each divider, as in ["4|2", "3"].
DRAWN_ROWS = """() => {
  const groups = [...document.querySelectorAll('.toolbar > div')]
  return [...Map.groupBy(groups, it => it.offsetTop).values()].map(row => row.map(group => {
    const bar = edge => parseFloat(getComputedStyle(group)[`border${edge}Width`]) ? '|' : ''
    return bar('Left') + group.children.length + bar('Right')
  }).join(''))
}"""


def expect_no_stray_divider(tab, where):
    rows = tab.run(DRAWN_ROWS)
    assert all(row == row.strip("|") for row in rows), f"{rows}, {where}"


def with_the_usual_font(tab):
    for width in range(320, 401, 4):
        tab.resize(width, 640, hides_scroll_bars=True)
        expect_no_stray_divider(tab, f"at {width}")
        assert tab.run("() => document.documentElement.scrollWidth") <= width, f"it overflows {width}"

    for window, rows in [((320, 640), ["4|2", "3"]), ((390, 800), ["4|2|3"]), ((1280, 800), ["4|2|3"])]:
        tab.resize(*window, hides_scroll_bars=True)
        assert tab.run(DRAWN_ROWS) == rows, f"{tab.run(DRAWN_ROWS)}, at {window}"


def with_every_font(tab):
    for width in [*range(320, 400, 6), *range(400, 600, 20)]:
        tab.resize(width, 640)
        for font in FONTS:
            tab.set_font(font)
            expect_no_stray_divider(tab, f"with font {font} at {width}")


with open_tab() as tab:
    with_the_usual_font(tab)
    with_every_font(tab)
