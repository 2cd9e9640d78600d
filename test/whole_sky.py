#!/usr/bin/env python3
"""Finds the city, the whale and the sounding on the screen, and expects each to be whole."""
import math
import random

from chromium import TINTS, open_tab

SKIN, SPIRE, LEAD, GAUGE = (0x41, 0x64, 0x9B), (0xB4, 0x48, 0x3A), (0xFF, 0xD2, 0x4D), (0xB4, 0xC0, 0xDC)
PARACHUTE = (0xC8, 0x37, 0x2D)


def find(picture, color, name, across=(0, 1), down=(0, 1)):
    """The columns and rows that have a color, in part of the picture. None may be at its edge."""
    width, height = len(picture[0]), len(picture)
    points = [
        (x, y)
        for y in range(int(down[0] * height), int(down[1] * height))
        for x in range(int(across[0] * width), int(across[1] * width))
        if math.dist(picture[y][x], color) < 16
    ]
    assert points, f"the {name} is out of view"
    columns, rows = (sorted(set(places)) for places in zip(*points))
    assert 1 < columns[0] and columns[-1] < width - 2, f"a side of the {name} is cut off"
    assert 1 < rows[0] and rows[-1] < height - 2, f"the top or bottom of the {name} is cut off"
    return columns, rows


def expect_whole_city(picture):
    find(picture, SKIN, "whale", down=(0.22, 0.5))
    find(picture, SPIRE, "tallest spire", down=(0, 0.2))


def expect_whole_sounding(picture, height):
    below_clouds = (0.755, 1)
    find(picture, LEAD, "lead", across=(0.47, 0.53), down=(0.7, 1))

    beside_core = 0.5 + 0.1 * len(picture) / len(picture[0])
    columns, rows = find(picture, TINTS[height], "badge", across=(beside_core, 1), down=below_clouds)
    assert abs(len(columns) - len(rows)) <= 2, "the badge isn't round"

    _, rows = find(picture, GAUGE, "gauge", across=(0, 0.4), down=below_clouds)
    gaps = [after - before for before, after in zip(rows, rows[1:]) if after - before > len(picture) / 60]
    assert len(gaps) == 3, "the gauge hasn't four digits"

    # The clouds reach both sides, so the picture fills its frame.
    for side in [2, -3]:
        assert any(row[side][0] > 220 for row in picture[len(picture) * 65 // 100 :]), "a side is bare"


def look(tab, width, height):
    tab.resize(width, height)

    # A phone's touch screen makes the masthead's buttons taller.
    tab.call("Emulation.setTouchEmulationEnabled", enabled=min(width, height) < 500)
    tab.evaluate("scrollTo(0, 0)")
    tab.next_frames()
    _, top, _, frame_height = tab.boxes(".lookout")[0]
    assert top + frame_height <= height, "the sky runs off the screen"
    return tab.pixels(".lookout", scale=2)


def any_window(rng):
    """A phone held either way, or a window from a short laptop's to a tall monitor's."""
    phone = (rng.randrange(320, 431), rng.randrange(568, 933))
    short = (rng.randrange(1024, 1921), rng.randrange(680, 760))
    tall = (rng.randrange(961, 2561), rng.randrange(760, 1441))
    return rng.choice([phone, phone[::-1], short, short, tall, tall])


def try_a_random_voyage(tab, rng, weather):
    tab.visit(f"/?voyage={rng.randrange(2, 10000)}&weather={weather}")
    for _ in range(6):
        tab.press("l")
        picture = look(tab, *any_window(rng))
        expect_whole_city(picture)
        expect_whole_sounding(picture, int(tab.texts(".log .height")[-1]))
        tab.press(rng.choices("qwedcxzas", k=2))

    # The postcard leaves the frame another shape. The country fills it, and lost mail has left it.
    look(tab, 1280, 680)
    for control in ["#tracing", "[aria-label='Wind: calm']", ".fix .primary"]:
        tab.click(control)
    assert tab.texts(".postcard.lost")
    for window in [(1280, 680), any_window(rng)]:
        picture = look(tab, *window)
        expect_whole_city(picture)
        assert set(picture[-3][30:-30]) == {TINTS[0]}, "the sea stops short"
        assert not any(PARACHUTE in row for row in picture[len(picture) * 2 // 3 :]), "lost mail is in view"


with open_tab() as tab:
    tab.set_media({"prefers-reduced-motion": "reduce"})
    tab.visit("/?voyage=1&weather=breeze")
    tab.press("lqlclel")
    for width, height in [(1280, 680), (1366, 680), (1536, 730), (390, 844)]:
        picture = look(tab, width, height)
        expect_whole_city(picture)
        expect_whole_sounding(picture, 0)
        assert width == 390 or tab.evaluate("document.documentElement.scrollHeight") == height
        assert width != 1280 or round(tab.boxes("#tracing")[0][2]) == 705

    for seed, weather in enumerate(["breeze", "gale"] * 2):
        try_a_random_voyage(tab, random.Random(seed), weather)
