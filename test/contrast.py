#!/usr/bin/env python3
"""Every word and icon can be read with forced colors, in the light scheme and in the dark."""
from chromium import open_tab

# Defines what the checks below use to read a screenshot.
READ_SCREEN = """async png => {
  const picture = await createImageBitmap(new Blob([Uint8Array.from(atob(png), it => it.charCodeAt())]))
  const pen = new OffscreenCanvas(picture.width, picture.height).getContext('2d')
  const scale = picture.width / innerWidth
  pen.drawImage(picture, 0, 0)

  const linear = level => level <= 10 ? level / 3294 : ((level / 255 + 0.055) / 1.055) ** 2.4
  window.luminances = ({ x, y, width, height }) => {
    const { data } = pen.getImageData(x * scale, y * scale, width * scale, height * scale)
    return Array.from({ length: data.length / 4 }, (_, i) =>
      0.2126 * linear(data[4 * i]) + 0.7152 * linear(data[4 * i + 1]) + 0.0722 * linear(data[4 * i + 2]))
  }

  // WCAG's ratio, between the lightest and the darkest.
  window.contrast = levels =>
    (levels.reduce((a, b) => Math.max(a, b)) + 0.05) / (levels.reduce((a, b) => Math.min(a, b)) + 0.05)
}"""

# The words and icons inside an element that are too faint, by WCAG's ratio for enhanced contrast.
FAINT = """selector => {
  const walker = document.createTreeWalker([...document.querySelectorAll(selector)].at(-1))
  const faint = [], range = new Range()
  let seen = 0
  while (walker.nextNode()) {
    const node = walker.currentNode, parent = node.parentElement
    const is_words = node instanceof Text && node.data.trim()
    if (!(is_words || node instanceof SVGSVGElement) || parent.closest(':disabled, .sr-only')) continue
    range.selectNode(node)
    const box = range.getClientRects()[0]
    if (!box?.width || !parent.checkVisibility()) continue
    seen += 1
    const ratio = contrast(luminances(box))
    if (ratio < 7) faint.push(`${node.data ?? 'an icon'} (${ratio.toFixed(1)})`)
  }

  return seen ? faint : ['nothing was there']
}"""

# The cloths whose edge, just inside a plain border, stands out from the shelf.
MARKED = """() => {
  const at = (x, y) => luminances({ x, y, width: 1, height: 1 })[0]
  return [...document.querySelectorAll('.swatches .plain')].filter(swatch => {
    const { x, y, height } = swatch.getBoundingClientRect()
    return contrast([at(x - 3, y + height / 2), at(x + 2, y + height / 2)]) >= 3
  }).map(swatch => swatch.querySelector('b').textContent)
}"""


def expect_readable(tab, selector):
    tab.run("() => document.getAnimations().forEach(it => it.finish())")
    tab.run(READ_SCREEN, tab.send("Page.captureScreenshot")["data"])
    faint = tab.run(FAINT, selector)
    assert not faint, f"in {selector}, these are too faint: {faint}"


with open_tab() as tab:
    # Thin strokes only reach their full color on a sharp screen.
    tab.send("Emulation.setDeviceMetricsOverride", width=1280, height=1000, deviceScaleFactor=2, mobile=False)
    for scheme in ["light", "dark"]:
        tab.send("Emulation.setEmulatedMedia", features=[
            {"name": "forced-colors", "value": "active"},
            {"name": "prefers-color-scheme", "value": scheme},
        ])
        tab.visit()
        expect_readable(tab, "main")
        tab.click("Cloths")
        expect_readable(tab, "dialog[open]")
        assert tab.run(MARKED) == ["Tray cloth"]

        # From here on there are stars that have been earned.
        tab.click("Close")
        while tab.is_enabled("Hint"):
            tab.click("Hint")
        tab.click("Skip to the end")
        expect_readable(tab, "main")
        for controls in [
            ["Cloths"],
            ["Made to measure"],
            ["Take the order", "Cloths"],
            ["Change the blocks"],
            ["Use these blocks", "Close", "How to play"],
        ]:
            tab.click(*controls)
            expect_readable(tab, "dialog[open]")
