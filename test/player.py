"""How the scripts play the game, and the colors that they look for."""

# The map's, from the sea to the summit.
TINTS = [
    tuple(bytes.fromhex(tint))
    for tint in "a5cddb 74a97c 9fc284 cbd996 f3e9ad efc985 de9f66 bf7657 87586a fdfbf7".split()
]
WHALE_SKIN = (0x41, 0x64, 0x9B)

CHART, SKY = ".zoomable-frame", ".lookout"

# On voyage 1 in a breeze, these keys leave the whale over T14, in a wind of 1 east.
PILOTS_KEYS = "lqlclelalql"

# The chart's sheet, in its own pixels.
SQUARE, MARGIN = 48, 44
SHEET_WIDTH, SHEET_HEIGHT = 36 * SQUARE + 2 * MARGIN, 24 * SQUARE + 2 * MARGIN


def open_voyage(tab, number, weather):
    tab.visit(f"/?voyage={number}&weather={weather}")


def pin(tab, square):
    """Clicks a square that's in view, such as "T14"."""
    column, row = int(square[1:]) - 1, ord(square[0]) - ord("A")
    x, y = (MARGIN + SQUARE * (band + 0.5) for band in (column, row))
    tab.click("#tracing", x / SHEET_WIDTH, y / SHEET_HEIGHT)
    assert tab.texts("#position") == [square]


def name_wind(tab, wind):
    tab.click(f"[aria-label='Wind: {wind}']")


def drop_mail(tab, square=None, wind="calm"):
    """With no square, it pins whichever is in the middle of the chart's frame."""
    if square:
        pin(tab, square)
    else:
        tab.click(CHART)
    name_wind(tab, wind)
    tab.click(".fix .primary")
    assert tab.texts(".postcard")
