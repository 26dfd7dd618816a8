#!/usr/bin/env python3
"""Every picture comes back by itself when the browser restarts its graphics."""
from chromium import open_tab

# These give the canvases a GPU that's drawn in software, and let it crash any number of times.
ACCELERATED = [
    "--use-gl=angle", "--use-angle=swiftshader", "--enable-unsafe-swiftshader",
    "--ignore-gpu-blocklist", "--enable-gpu-rasterization", "--disable-gpu-process-crash-limit",
]

PICTURES = "() => [...document.querySelectorAll('canvas')].map(it => it.toDataURL())"

NOTE_RESTORED = """() => {
  window.restored = new Set()
  document.addEventListener('contextrestored', event => restored.add(event.target), true)
}"""

ALL_RESTORED = "() => [...document.querySelectorAll('canvas')].every(it => restored.has(it))"


def expect_pictures_back(tab, count):
    before = tab.run(PICTURES)
    assert len(before) == count, f"there are {len(before)} pictures, and not {count}"
    tab.run(NOTE_RESTORED)
    tab.send("Browser.crashGpuProcess")
    tab.wait_for(ALL_RESTORED)
    tab.settle()
    changed = [i for i, picture in enumerate(tab.run(PICTURES)) if picture != before[i]]
    assert not changed, f"of {count} pictures, these didn't come back: {changed}"


with open_tab(*ACCELERATED) as tab:
    expect_pictures_back(tab, 1 + 4)

    while tab.is_enabled("Hint"):
        tab.click("Hint")
    tab.click("Skip to the end")
    expect_pictures_back(tab, 1)
    assert tab.is_enabled("Next cloth"), "it's being stamped again"

    tab.click("Cloths")
    expect_pictures_back(tab, 1 + 8)
    tab.click("Made to measure")
    expect_pictures_back(tab, 1 + 13 + 8)
    tab.click("Take the order", "Cloths", "Change the blocks")
    expect_pictures_back(tab, 1 + 4 + 9 + 13)
    tab.click("Use these blocks", "Close", "How to play")
    expect_pictures_back(tab, 1 + 4 + 4)

    # A block that's being carried is a picture too.
    tab.click("Close", "Elephant")
    tab.resize(1280, 800, is_phone=True)
    tab.touch("touchStart", [tab.point_in("#cloth", 4 / 32, 22 / 24)])
    tab.touch("touchMove", [tab.point_in("#cloth")])
    expect_pictures_back(tab, 1 + 4 + 1)
