#!/usr/bin/env python3
"""Finds the city, the whale and the sounding on the screen, and expects each to be whole."""
import math
import random

from chromium import open_tab
from player import SKY, TINTS, WHALE_SKIN, drop_mail, open_voyage

SPIRE, LEAD, GAUGE = (0xB4, 0x48, 0x3A), (0xFF, 0xD2, 0x4D), (0xB4, 0xC0, 0xDC)
PARACHUTE = (0xC8, 0x37, 0x2D)

# Several parts of the picture share a color, so each is only looked for where it should be. These
# are shares of the frame, from its top or its left. The comments give places in the scene, which is
# 720 high and about fills the frame's height (see site/src/sky/).
SPIRE_ROWS = (0, 0.2)  # Down to 144, which is above the whale's red harness.
WHALE_ROWS = (0.22, 0.5)  # From 158 to 360, since the whale's middle is at 248.
NEAR_CLOUDS_TOP = 0.65  # 468, where the nearest and brightest bank has begun.
FALLEN_MAIL_TOP = 2 / 3  # 480. The navigator's coat is the same red, but higher up than that.
LEAD_ROWS = (0.7, 1)  # From 504. On a summit the lead's top is at 540.
SOUNDING_ROWS = (0.755, 1)  # From 544. The clouds end at 542, and the gauge's 9 begins at about 550.
LEAD_COLUMNS = (0.47, 0.53)  # The line hangs in the middle.
GAUGE_COLUMNS = (0, 0.4)  # Its digits are left of the core of ground that the line has found.

# These two are shares of the frame's height.
PAST_CORE = 0.1  # 72 right of the middle. The core ends at 60, and its badge, in the same tint, begins at 82.
DIGIT_GAP = 1 / 60  # 12, which is about half of the space between two of the gauge's digits.


def find(picture, color, name, across=(0, 1), down=(0, 1)):
    """The columns and rows that have a color, in part of the picture. None may be at its edge."""
    width, height = len(picture[0]), len(picture)
    points = [
        (x, y)
        for y in range(int(down[0] * height), int(down[1] * height))
        for x in range(int(across[0] * width), int(across[1] * width))
        if math.dist(picture[y][x], color) < 16
    ]
    assert points, f"the {name} is out of view"
    columns, rows = (sorted(set(places)) for places in zip(*points))
    assert 1 < columns[0] and columns[-1] < width - 2, f"a side of the {name} is cut off"
    assert 1 < rows[0] and rows[-1] < height - 2, f"the top or bottom of the {name} is cut off"
    return columns, rows


def below(picture, share):
    return picture[int(share * len(picture)) :]


def expect_whole_city(picture):
    find(picture, WHALE_SKIN, "whale", down=WHALE_ROWS)
    find(picture, SPIRE, "tallest spire", down=SPIRE_ROWS)


def expect_whole_sounding(picture, height):
    find(picture, LEAD, "lead", across=LEAD_COLUMNS, down=LEAD_ROWS)

    beside_core = 0.5 + PAST_CORE * len(picture) / len(picture[0])
    columns, rows = find(picture, TINTS[height], "badge", across=(beside_core, 1), down=SOUNDING_ROWS)
    assert abs(len(columns) - len(rows)) <= 2, "the badge isn't round"

    _, rows = find(picture, GAUGE, "gauge", across=GAUGE_COLUMNS, down=SOUNDING_ROWS)
    gaps = [after - before for before, after in zip(rows, rows[1:]) if after - before > DIGIT_GAP * len(picture)]
    assert len(gaps) == 3, "the gauge hasn't four digits"

    # The clouds reach both sides, so the picture fills its frame. Nothing behind it is so bright.
    for side in [2, -3]:
        assert any(row[side][0] > 220 for row in below(picture, NEAR_CLOUDS_TOP)), "a side is bare"


def look(tab, width, height):
    tab.resize(width, height)

    # A phone's touch screen makes the masthead's buttons taller.
    tab.call("Emulation.setTouchEmulationEnabled", enabled=min(width, height) < 500)
    tab.evaluate("scrollTo(0, 0)")
    tab.next_frames()
    _, top, _, frame_height = tab.boxes(SKY)[0]
    assert top + frame_height <= height, "the sky runs off the screen"
    return tab.pixels(SKY, scale=2)


def any_window(rng):
    """A phone held either way, or a window from a short laptop's to a tall monitor's."""
    phone = (rng.randrange(320, 431), rng.randrange(568, 933))
    short = (rng.randrange(1024, 1921), rng.randrange(680, 760))
    tall = (rng.randrange(961, 2561), rng.randrange(760, 1441))
    return rng.choice([phone, phone[::-1], short, short, tall, tall])


def try_a_random_voyage(tab, rng, weather):
    open_voyage(tab, rng.randrange(2, 10000), weather)
    for _ in range(6):
        tab.press("l")
        picture = look(tab, *any_window(rng))
        expect_whole_city(picture)
        expect_whole_sounding(picture, int(tab.texts(".log .height")[-1]))
        tab.press(rng.choices("qwedcxzas", k=2))

    # The postcard leaves the frame another shape. The country fills it, and lost mail has left it.
    look(tab, 1280, 680)
    drop_mail(tab)
    assert tab.texts(".postcard.lost")
    for window in [(1280, 680), any_window(rng)]:
        picture = look(tab, *window)
        expect_whole_city(picture)
        # The frame's corners are rounded, so the ends of its last rows are left out.
        assert set(picture[-3][30:-30]) == {TINTS[0]}, "the sea stops short"
        assert not any(PARACHUTE in row for row in below(picture, FALLEN_MAIL_TOP)), "lost mail is in view"


with open_tab() as tab:
    tab.set_media({"prefers-reduced-motion": "reduce"})
    open_voyage(tab, 1, "breeze")
    tab.press("lqlclel")
    for width, height in [(1280, 680), (1366, 680), (1536, 730), (390, 844)]:
        picture = look(tab, width, height)
        expect_whole_city(picture)
        expect_whole_sounding(picture, 0)

        # The sky makes no laptop scroll, and takes no room from the chart.
        assert width == 390 or tab.evaluate("document.documentElement.scrollHeight") == height
        assert width != 1280 or round(tab.boxes("#tracing")[0][2]) == 705

    for seed, weather in enumerate(["breeze", "gale"] * 2):
        try_a_random_voyage(tab, random.Random(seed), weather)
