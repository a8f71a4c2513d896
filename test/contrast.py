#!/usr/bin/env -S python3 -B
"""Looks at the page's pixels with forced colors on, which a page test can't turn on."""
from chromium import open_tab

INKS = "[aria-label=Ink] button"

# Keeps a picture of the window, with two pixels to each of the page's.
LOOK = """async png => {
  const bytes = Uint8Array.from(atob(png), letter => letter.charCodeAt(0))
  const picture = await createImageBitmap(new Blob([bytes]))
  const canvas = new OffscreenCanvas(picture.width, picture.height).getContext("2d")
  canvas.drawImage(picture, 0, 0)
  window.colorsIn = (x, y, width, height) => {
    const { data } = canvas.getImageData(2 * x, 2 * y, 2 * width, 2 * height)
    return Array.from({ length: data.length / 4 }, (_, i) => [...data.slice(4 * i, 4 * i + 3)])
  }
  const light = color => color.reduce((sum, channel, i) =>
    sum + [0.2126, 0.7152, 0.0722][i] * ((channel / 255 + 0.055) / 1.055) ** 2.4, 0.05)
  window.contrastOf = colors => {
    const lights = colors.map(light).sort((a, b) => a - b)
    return lights.at(-1) / lights[0]
  }
}"""

# Gives the contrast between the lightest and darkest pixels of each piece of text.
CONTRASTS = """{
  const texts = document.createTreeWalker(it, NodeFilter.SHOW_TEXT), found = []
  while (texts.nextNode()) {
    const text = texts.currentNode, range = new Range()
    range.selectNode(text)
    const [box] = range.getClientRects()
    const isExempt = text.parentElement.closest("svg, :disabled, .sr-only")
    if (box && text.data.trim() && !isExempt) {
      found.push([text.data, contrastOf(colorsIn(box.x, box.y, box.width, box.height))])
    }
  }
  return found
}"""


def each(tab, selector, script):
    return tab.run(f"""[...document.querySelectorAll(`{selector}`)].map(it => {{
      const box = it.getBoundingClientRect()
      return {script}
    }})""")


def set_height(tab, height):
    size = {"width": 1280, "height": height, "deviceScaleFactor": 2, "mobile": False}
    tab.call("Emulation.setDeviceMetricsOverride", **size)


def look(tab):
    """Takes the picture once neither the pointer nor the focus is marking anything."""
    tab.click("h1")
    tab.run("Promise.allSettled(document.getAnimations().map(it => it.finished))")
    tab.run(f"({LOOK})('{tab.call('Page.captureScreenshot')['data']}')")


def expect_readable(tab, selector):
    contrasts = tab.on(selector, CONTRASTS)
    faint = [text for text, contrast in contrasts if contrast < 4.5]
    assert contrasts and not faint, f"these can't be read: {faint}"


def expect_mark_moves(tab, selector, places):
    """Chooses each place in turn, and expects its top edge to stand out only while it's chosen."""
    edges = {}
    for place in places:
        tab.click(f"{selector}:nth-child({place + 1})")
        look(tab)
        edges[place] = each(tab, selector, "colorsIn(box.x + box.width / 2, box.y - 4, 0.5, 8)")
    for place in places:
        for other in set(places) - {place}:
            pairs = [list(pair) for pair in zip(edges[place][place], edges[other][place])]
            changed = sum(contrast >= 3 for contrast in tab.run(f"{pairs}.map(contrastOf)"))
            assert changed >= 3, f"{selector} {place} looks the same while {other} is chosen"


def the_chosen_card_and_ink_can_be_seen(tab):
    look(tab)
    expect_readable(tab, ".candidate[aria-pressed=true]")
    own = each(tab, INKS, r"it.style.backgroundColor.match(/\d+/g).map(Number)")
    shown = each(tab, INKS, "colorsIn(box.x + box.width / 2, box.y + box.height / 2, 1, 1)[0]")
    assert shown == own and len(set(map(tuple, shown))) == 12, f"the inks are {shown}"
    expect_mark_moves(tab, ".candidate", [0, 1])
    expect_mark_moves(tab, INKS, [0, 1])


def every_word_and_choice_can_be_seen(tab):
    groups = each(tab, "[role=group]:has(> [aria-pressed])", "[it.ariaLabel, it.children.length]")
    assert len(groups) >= 3
    for label, size in groups:
        expect_mark_moves(tab, f"[aria-label='{label}'] > button", range(size))

    # The examples have both kinds of chart and their warnings, and the paste adds the page's advice.
    set_height(tab, 3200)
    for example in range(4):
        tab.click(".masthead [aria-haspopup]")
        tab.click(f"[role=menuitem]:nth-child({example + 1})")
        look(tab)
        expect_readable(tab, ".desk")
    tab.select("[aria-label='Value 1']")
    tab.paste("soon\n")
    look(tab)
    expect_readable(tab, ".desk")


for theme in ["light", "dark"]:
    with open_tab() as tab:
        set_height(tab, 900)
        media = {"forced-colors": "active", "prefers-color-scheme": theme}
        features = [{"name": name, "value": value} for name, value in media.items()]
        tab.call("Emulation.setEmulatedMedia", features=features)
        the_chosen_card_and_ink_can_be_seen(tab)
        every_word_and_choice_can_be_seen(tab)
