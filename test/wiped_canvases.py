#!/usr/bin/env python3
"""All through random voyages, wipes every canvas as a reset of the graphics does, and expects each back.

slow/graphics_reset.py has Chromium do the real thing.
"""
import random

from chromium import open_tab
from player import CHART, drop_mail, open_voyage

WIPE = """(it.getContext("2d").reset(), it.dispatchEvent(new Event("contextrestored")))"""


def pictures(tab, canvases):
    return dict(tab.each(canvases, "[it.id, it.toDataURL()]"))


def expect_to_recover(tab, canvases="canvas"):
    before = pictures(tab, canvases)
    tab.each("canvas", WIPE)
    tab.next_frames()
    after = pictures(tab, canvases)
    changed = [name for name in before if after[name] != before[name]]
    assert not changed, f"these didn't come back as they were: {changed}"


def take_a_step(tab, rng):
    kind = rng.randrange(6)
    if kind == 0:
        tab.click(CHART, rng.random(), rng.random())
    elif kind == 1:
        tab.click(rng.choice([".sounding", "[aria-label='Zoom in']", "[aria-label='Zoom out']"]))
    elif kind == 2:
        tab.press(rng.choice("ohu"))
    else:
        tab.press(rng.choice("qwedcxzas") + rng.choice(["", "l"]))
    if rng.randrange(3) == 0:
        tab.point_at(rng.randrange(500, 1100), rng.randrange(100, 500))
    tab.next_frames()


with open_tab() as tab:
    tab.set_media({"prefers-reduced-motion": "reduce"})
    for seed, weather in enumerate(["breeze", "gale"]):
        rng = random.Random(seed)
        open_voyage(tab, rng.randrange(1, 10000), weather)
        expect_to_recover(tab)
        tab.press("l")
        for _ in range(10):
            take_a_step(tab, rng)
            expect_to_recover(tab)
        drop_mail(tab)
        expect_to_recover(tab)

# With motion, the last change isn't played again, since it shows answers that have been ruled out.
with open_tab() as tab:
    tab.set_media({"prefers-reduced-motion": "no-preference"})
    tab.visit("/")
    for steps in [lambda: tab.press("lq"), lambda: tab.press("l"), lambda: drop_mail(tab)]:
        steps()
        tab.evaluate("new Promise(go => setTimeout(go, 3000))")
        tab.next_frames()
        expect_to_recover(tab, "canvas:not(#sky)")
        assert tab.each("#sky", "it.getContext('2d').getImageData(0, 0, 1, 1).data[3]") == [255]
