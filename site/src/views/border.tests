import test_tabs { BoundingBox, BrowserTab, css, wait }
import ../pixels { box_of, chart_box, color_on, inside_border }
import ../player { click_square, open_game, play, point_at_square, sail_like_the_pilot }
import ../rules/grid { Square, square, square_at }

with test_tabs

// Each side has a name for just the rows or columns in view. Each name is in line with its own,
// inside the frame, and off the map.
fn expect_lettered(tab: BrowserTab) {
  (chart, inside) = (chart_box(tab), inside_border(tab))
  frame = tab.bounding_box(css(".zoomable-frame"))
  for side in ["north", "south", "west", "east"] {
    is_row = side is "west" | "east"
    bands = List
      .filled_by(if is_row { rows } else { columns }, i => if is_row {
        (
          grid.row_letter(i),
          BoundingBox { ..box_of(chart, square_at(0, i)), x: frame.x, width: frame.width },
        )
      } else {
        (
          "{i + 1}",
          BoundingBox { ..box_of(chart, square_at(i, 0)), y: frame.y, height: frame.height },
        )
      })
      .filter(((_, band)) => band.overlaps(inside))

    expect tab.texts(css(".chart-border .{side}")) == bands.map(((name, _)) => name)
    for i, name in tab.bounding_boxes(css(".chart-border .{side}")) {
      (x, y) = (name.x + name.width / 2.0, name.y + name.height / 2.0)
      middle = BoundingBox { x, y, width: 0.01, height: 0.01 }
      expect middle.overlaps(bands[i].1) and not name.overlaps(inside)
    }
  }
}

test "a zoomed chart keeps its letters and numbers, in line and off the pin, as it's panned" {
  set_time_limit(120s)
  tab = open_game()
  sail_like_the_pilot(tab)
  for _ in 0..2 { tab.click("Zoom in") }
  click_square(tab, square("L18"))
  expect_lettered(tab)
  expect tab.texts(css(".chart-border .west")) == ["J", "K", "L", "M", "N", "O"]

  wait(1s)
  tab.pointer_down()
  point_at_square(tab, square("M20"))
  expect_lettered(tab)
  tab.pointer_up()
  expect tab.texts(css(".chart-border .west"))[0] == "I"

  for presses in 1..=18 {
    tab.press("left")
    pin = box_of(chart_box(tab), square("L18").moved(-presses, 0))
    expect tab.bounding_boxes(css(".chart-border text")).all(name => not name.overlaps(pin))
    expect_lettered(tab)
  }
}

test "the border is lettered at each zoom, on a phone too, and goes when all is shown" {
  set_time_limit(120s)
  tab = open_game(moves: true)
  if each(false, true) { tab.resize(390, 1400) }
  for button in ["Zoom in", "Zoom in", "Zoom out"] {
    tab.click(button)
    expect_lettered(tab)
  }

  tab.click("Show all")
  expect tab.count(css(".chart-border")) == 0
}

test "a click on the border doesn't pin the square that's under it" {
  tab = open_game()
  tab.press("l")
  tab.click("Zoom in")
  tab.point_at(css(".zoomable-frame"), 200.0, 10.0)
  tab.pointer_down()
  tab.pointer_up()
  expect tab.texts(css("#position")) == ["pin the chart"]
}

test "the border hides no label: that keeps inside it, or goes on it if the overlay leaves no room" {
  set_time_limit(120s)
  tab = open_game()
  for _ in 0..2 { tab.click("Zoom in") }

  // J is the top row, so the label goes below it.
  point_at_square(tab, square("J18"))
  below = sheet.center_of(square("J18")).shifted(0.0, 1.15)
  expect color_on(tab, "#tracing", below) == inks.night
  expect tab.count(css(".border-label")) == 0

  play(tab, "l s s")
  expect tab.texts(css(".border-label")) == ["J18 · height 2"]
  expect not tab.bounding_box(css(".border-label")).overlaps(inside_border(tab))
  if each(false, true) { tab.hover("Drift") } else { tab.press_in("Zoom out", "enter") }
  expect tab.count(css(".border-label")) == 0
}
