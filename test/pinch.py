#!/usr/bin/env python3
"""A pinch zooms the page wherever it lands, and moves no block."""
import math

from chromium import open_tab


def expect_zoom(tab, one, other):
    tab.touch("touchStart", [one])
    tab.touch("touchStart", [one, other])

    # Each finger moves 80 pixels away from the other.
    for pixels in range(10, 90, 10):
        share = pixels / math.dist(one, other)
        tab.touch("touchMove", [
            [own + share * (own - theirs) for own, theirs in zip(*pair)]
            for pair in [(one, other), (other, one)]
        ])

    tab.touch("touchEnd", [])
    assert tab.run("() => visualViewport.scale") > 1.2, f"a pinch of {one} and {other} didn't zoom"
    assert tab.run("() => document.querySelector('.on-bottom .verdict').textContent") == "21 of 30"
    assert not tab.is_enabled("Undo")
    tab.send("Emulation.setPageScaleFactor", pageScaleFactor=1)
    tab.settle()


with open_tab() as tab:
    tab.resize(390, 844, is_phone=True)
    middle = tab.point_in("#cloth")
    others = [".blocks canvas", ".blocks span", ".on-top", ".tool-hint", "h1"]
    for other in [tab.elephant(), *map(tab.point_in, others)]:
        expect_zoom(tab, other, middle)
        expect_zoom(tab, middle, other)
