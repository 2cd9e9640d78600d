#!/usr/bin/env python3
"""Reads the legend, the logbook and the wind rose off the screen, in dark and light high-contrast themes."""
import random
from collections import Counter

from chromium import open_tab
from player import TINTS, drop_mail, name_wind, open_voyage


def luminance(color):
    levels = [n / 3294.6 if n <= 10 else ((n / 255 + 0.055) / 1.055) ** 2.4 for n in color]
    return 0.2126 * levels[0] + 0.7152 * levels[1] + 0.0722 * levels[2]


def contrast(one, other):
    dark, light = sorted([luminance(one), luminance(other)])
    return (light + 0.05) / (dark + 0.05)


def pictures(tab, selector):
    """The pixels of each element that matches, and the color of the page behind them all."""
    tab.evaluate("document.getAnimations().forEach(it => it.finish())")
    screen = tab.pixels("body")
    boxes = [(round(x), round(y), round(x + w), round(y + h)) for x, y, w, h in tab.boxes(selector)]
    return [[row[left:right] for row in screen[top:bottom]] for left, top, right, bottom in boxes], screen[0][0]


def commonest(picture):
    return Counter(pixel for row in picture for pixel in row).most_common(1)[0][0]


def expect_tints(tab):
    chips, _ = pictures(tab, ".height")
    for height, chip in zip(tab.texts(".height"), chips, strict=True):
        tint = commonest(chip)
        assert tint == TINTS[int(height)], f"height {height} is on {tint}"
        digit = [pixel for row in chip[4:-4] for pixel in row[4:-4] if contrast(pixel, tint) >= 3]
        assert len(digit) >= 10, f"height {height} can't be read"


def mark(button, page):
    if contrast(commonest(button), page) >= 3:
        return "filled"
    across, down = button[len(button) // 2], [row[len(row) // 2] for row in button]
    edges = [across[:2], across[-2:], down[:2], down[-2:]]
    return "ringed" if all(any(contrast(pixel, page) >= 3 for pixel in edge) for edge in edges) else "plain"


def marked_winds(tab):
    buttons, page = pictures(tab, ".rose button")
    marks = zip(tab.each(".rose button", "it.dataset.tip"), (mark(button, page) for button in buttons))
    return {wind: look for wind, look in marks if look != "plain"}


def try_the_first_voyage(tab):
    open_voyage(tab, 1, "breeze")
    tab.press("lqlclel")
    assert "".join(tab.texts(".height")) == "0123456789" + "2130"
    expect_tints(tab)
    tab.click(".sounding")
    expect_tints(tab)

    fitting = dict.fromkeys(["1 east, 1 north", "1 east", "1 south", "1 east, 1 south"], "ringed")
    assert marked_winds(tab) == fitting
    name_wind(tab, "1 east")
    assert marked_winds(tab) == fitting | {"1 east": "filled"}
    tab.press("o")
    assert marked_winds(tab) == {"1 east": "filled"}


def try_a_random_voyage(tab, rng, weather):
    """Each wind looks as a screen reader is told that it is, and each height has its tint to the end."""
    open_voyage(tab, rng.randrange(2, 10000), weather)

    # The pointer rests on a control while it's read, and a tooltip would cover the next one.
    tab.evaluate("document.styleSheets[0].insertRule('.tip { display: none !important }')")
    for _ in range(6):
        tab.press("l" + rng.choice("qwedcxzas") + rng.choice(["", "", "o"]))
        for controls in [".rose button", ".sounding"]:
            tab.click(controls, which=rng.randrange(len(tab.texts(controls))))
        x, y, width, height = rng.choice(tab.boxes(".rose button, .sounding"))
        tab.point_at(x + width / 2, y + height / 2)
        expected = dict.fromkeys(tab.each(".rose [aria-description]", "it.dataset.tip"), "ringed")
        expected[tab.texts("#wind")[0]] = "filled"
        assert marked_winds(tab) == expected
        expect_tints(tab)

    drop_mail(tab)
    expect_tints(tab)


for theme in ["dark", "light"]:
    with open_tab() as tab:
        tab.set_media({"forced-colors": "active", "prefers-color-scheme": theme, "prefers-reduced-motion": "reduce"})
        try_the_first_voyage(tab)
        tab.press("o")
        for weather in ["breeze", "gale"]:
            try_a_random_voyage(tab, random.Random(f"{theme} {weather}"), weather)
