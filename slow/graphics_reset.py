#!/usr/bin/env python3
"""Has Chromium restart its GPU process, which wipes every canvas, and expects the same picture back.

It takes over a minute. Run it from the project's top, after `stet build`.
"""
import math
import sys
import time

sys.path.insert(0, "test")
from chromium import open_tab, wait_until
from player import CHART, PILOTS_KEYS, SKY, WHALE_SKIN, drop_mail, open_voyage, pin

# These put the canvases on a GPU that's drawn in software, and may be reset any number of times.
GPU_FLAGS = [
    "--enable-gpu",
    "--use-gl=angle",
    "--use-angle=swiftshader",
    "--enable-unsafe-swiftshader",
    "--ignore-gpu-blocklist",
    "--enable-gpu-rasterization",
    "--disable-gpu-process-crash-limit",
    # This keeps a smoothed edge from depending on what was drawn there before.
    "--disable-partial-raster",
    # Chromium has two ways to smooth edges, and picks one for each batch of strokes. Where a batch
    # ends varies from run to run, so the overlay's frames could differ by 10. These leave it one way.
    "--msaa_is_slow",
    "--msaa_is_slow_2",
]


def begin(tab, motion):
    tab.set_media({"prefers-reduced-motion": motion})
    open_voyage(tab, 1, "breeze")


def at_rest(tab, selector):
    while True:
        before = tab.pixels(selector)
        time.sleep(0.5)
        tab.next_frames()
        if tab.pixels(selector) == before:
            return before


def reset(tab):
    tab.evaluate("""
        window.restored = new Set();
        document.addEventListener("contextrestored", event => restored.add(event.target), true)
    """)
    tab.call("Browser.crashGpuProcess")
    wait_until(lambda: all(tab.each("canvas", "restored.has(it)")), "every canvas was restored")


def is_alike(picture, other):
    # A fresh GPU process can round a smoothed edge the other way.
    rows = (pair for pair in zip(picture, other, strict=True) if pair[0] != pair[1])
    return all(math.dist(*pixels) < 4 for pair in rows for pixels in zip(*pair))


def has_whale(tab):
    return sum(row.count(WHALE_SKIN) for row in tab.pixels(SKY)) > 200


def pictures_at_rest(tab, motion):
    assert all(tab.each("canvas", f"!!it.closest('{CHART}, {SKY}')")), "a canvas isn't looked at"

    # With motion the sky never rests, so it's only looked at for its whale.
    return {part: at_rest(tab, part) for part in ([CHART, SKY] if motion == "reduce" else [CHART])}


def is_back(tab, pictures):
    return has_whale(tab) and all(is_alike(tab.pixels(part), was) for part, was in pictures.items())


def expect_to_recover(tab, motion):
    pictures = pictures_at_rest(tab, motion)
    words_and_saves = "[document.body.innerText, JSON.stringify(Object.entries(localStorage).sort())]"
    before = tab.evaluate(words_and_saves)
    reset(tab)
    wait_until(lambda: is_back(tab, pictures), "the chart and the sky came back")
    assert tab.evaluate(words_and_saves) == before


def expect_to_notice_blanks(tab, motion, canvases):
    """The checks above would fail if any one of these canvases stayed blank."""
    pictures = pictures_at_rest(tab, motion)
    for canvas in canvases:
        tab.each(canvas, "it.style.opacity = 0")
        tab.next_frames()
        assert not is_back(tab, pictures), f"a blank {canvas} would go unnoticed"
        tab.each(canvas, "it.style.opacity = ''")
        wait_until(lambda: is_back(tab, pictures), f"{canvas} was shown again")


for motion in ["reduce", "no-preference"]:
    with open_tab(GPU_FLAGS) as tab:
        begin(tab, motion)
        tab.press("l")
        pin(tab, "T14")
        expect_to_recover(tab, motion)
        assert tab.texts("#tally, #soundings-left") == ["130 places and 9 winds fit.", "7"]
        expect_to_notice_blanks(tab, motion, ["#sky", "#country", "#lanterns", "#tracing"])

        tab.press("h")
        tab.click("[aria-label='Zoom in']")
        for _ in range(2):
            expect_to_recover(tab, motion)

        tab.click("[aria-label='Show all']")
        tab.press(PILOTS_KEYS[1:])
        drop_mail(tab, "T14", "1 east")
        assert tab.texts(".postcard h2") == ["Delivered to Heathergate"]
        expect_to_recover(tab, motion)
        expect_to_notice_blanks(tab, motion, ["#reveal"])
