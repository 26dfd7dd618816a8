#!/usr/bin/env python3
"""Every picture comes back by itself when the browser restarts its graphics."""
from chromium import open_tab

# These give the canvases a GPU that's drawn in software, and let it crash any number of times.
ACCELERATED = [
    "--use-gl=angle", "--use-angle=swiftshader", "--enable-unsafe-swiftshader",
    "--ignore-gpu-blocklist", "--enable-gpu-rasterization", "--disable-gpu-process-crash-limit",
]

# Notes every canvas's pixels, and then which canvases the browser restores. Returns their number.
WATCH = """async () => {
  // It reads a copy, since a canvas whose own pixels are read stops using the GPU.
  window.pixelsOf = async canvas => {
    const { width, height } = canvas
    const pen = new OffscreenCanvas(width, height).getContext('2d', { willReadFrequently: true })
    pen.drawImage(await createImageBitmap(canvas), 0, 0)
    return pen.getImageData(0, 0, width, height).data
  }

  window.canvases = [...document.querySelectorAll('canvas')]
  window.before = await Promise.all(canvases.map(pixelsOf))
  window.restored = new Set()
  document.addEventListener('contextrestored', event => restored.add(event.target), true)
  return canvases.length
}"""

# Just after a restart, Chromium may smooth the same drawing's edges a little differently. That
# comes to about a hundredth of a level, on average.
CHANGED = """async () => (await Promise.all(canvases.map(pixelsOf))).flatMap((pixels, i) => {
  const difference = pixels.reduce((sum, level, at) => sum + Math.abs(level - before[i][at]), 0)
  return difference / pixels.length < 0.1 ? [] : [i]
})"""


def expect_pictures_back(tab, count):
    found = tab.run(WATCH)
    assert found == count, f"there are {found} pictures, and not {count}"
    tab.send("Browser.crashGpuProcess")
    tab.wait_for("() => canvases.every(it => restored.has(it))")
    tab.settle()
    changed = tab.run(CHANGED)
    assert not changed, f"of {count} pictures, these didn't come back: {changed}"


with open_tab(*ACCELERATED) as tab:
    expect_pictures_back(tab, 1 + 4)

    while tab.is_enabled("Hint"):
        tab.click("Hint")
    tab.click("Skip to the end")
    expect_pictures_back(tab, 1)
    assert tab.is_enabled("Next cloth"), "it's being stamped again"

    tab.click("Cloths")
    expect_pictures_back(tab, 1 + 8)
    tab.click("Made to measure")
    expect_pictures_back(tab, 1 + 13 + 8)
    tab.click("Take the order", "Cloths", "Change the blocks")
    expect_pictures_back(tab, 1 + 4 + 9 + 13)
    tab.click("Use these blocks", "Close", "How to play")
    expect_pictures_back(tab, 1 + 4 + 4)

    # A block that's being carried is a picture too.
    tab.click("Close", "Elephant")
    tab.resize(1280, 800, is_phone=True)
    tab.touch("touchStart", [tab.point_in("#cloth", 4 / 32, 22 / 24)])
    tab.touch("touchMove", [tab.point_in("#cloth")])
    expect_pictures_back(tab, 1 + 4 + 1)
