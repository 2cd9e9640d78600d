import random
import test_tabs { BoundingBox, BrowserTab, css, role, wait }
import ./pixels { box_of, chart_box, inside_border }
import ./player { click_square, deliver, heights, name_fix, open_game, play, sail_like_the_pilot }
import ./rules/grid { Square, Wind, square, square_at }
import ./words

with test_tabs

test "a whole voyage can be sailed from the keyboard" {
  set_time_limit(120s)
  tab = open_game()
  sail_like_the_pilot(tab)
  tab.press("up")
  expect heights(tab) == [2, 1, 3, 0, 1, 1]
  expect tab.texts(css("#position")) == ["M19"]
  play(tab, "down ".repeat(7) + "left ".repeat(5))

  // The second press would be too strong for a breeze.
  play(tab, "shift+right shift+right")
  tab.press_in("Drop the mail", "enter")
  expect tab.is_visible("Delivered to Heathergate")
}

test "the arrow keys move a pin that was placed by a click" {
  tab = open_game()
  tab.press("l")
  click_square(tab, square("F1"))
  tab.press("left")
  expect tab.texts(css("#position")) == ["F36"]
}

test "Shift with an arrow turns the wind as far as the weather allows, and pins nothing" {
  tab = open_game()
  tab.press("l")
  for (keys, wind) in [
    ("shift+left", "1 west"),
    ("shift+up shift+up", "1 west, 1 north"),
    ("shift+right shift+down", "calm"),
  ] {
    play(tab, keys)
    expect tab.texts(css("#position, #wind")) == ["pin the chart", wind]
    expect tab.is_disabled("Drop the mail")
  }
}

test "a key for an order that isn't allowed spends nothing" {
  tab = open_game()
  play(tab, "w l l l")
  expect tab.texts(css("#soundings-left, #hours-left")) == ["7", "12"]
}

test "the switches have keys" {
  tab = open_game()
  play(tab, "o h")
  expect not tab.is_checked("Overlay") and tab.is_checked("Spot heights")
}

test "a held key steers only once, but keeps moving the pin" {
  tab = open_game()
  tab.press("l")
  for key in ["d", "right"] {
    tab.key_down(key)
    tab.key_repeat(key)
    tab.key_repeat(key)
    tab.key_up(key)
  }

  expect tab.texts(css("#hours-left, #position")) == ["11", "M21"]
}

// Whether all of a square is inside the chart's border, when the chart lies at `chart`. At the
// map's edge the two share a line, which the browser measures to within a hundredth of a pixel.
fn is_in_view(tab: BrowserTab, chart: BoundingBox, place: Square) -> Bool {
  (frame, box) = (inside_border(tab), box_of(chart, place))
  frame.x - 0.01 <= box.x
    and frame.y - 0.01 <= box.y
    and box.x + box.width <= frame.x + frame.width + 0.01
    and box.y + box.height <= frame.y + frame.height + 0.01
}

fn is_same_zoom(one: BoundingBox, other: BoundingBox) -> Bool {
  (one.width - other.width).abs() < 0.01
}

test "on a zoomed chart the arrows move the pin and turn the wind, and the chart follows the pin" {
  set_time_limit(120s)
  tab = open_game()
  sail_like_the_pilot(tab)
  for _ in 0..2 { tab.click("Zoom in") }
  click_square(tab, square("L18"))
  zoomed = chart_box(tab)
  tab.press("left")
  expect tab.texts(css("#position")) == ["L17"] and chart_box(tab) == zoomed
  tab.press("shift+right")
  expect tab.texts(css("#wind")) == ["1 east"] and chart_box(tab) == zoomed
  for presses in 1..=17 {
    tab.press("left")
    expect is_in_view(tab, chart_box(tab), square("L17").moved(-presses, 0))
    expect is_same_zoom(chart_box(tab), zoomed)
  }

  expect tab.texts(css("#position")) == ["L36"]
}

// Each round puts the focus somewhere, perhaps after a change of zoom, and presses one arrow for a
// while. The pin is for where the whale is, or for the first sounding, an hour's drift before.
test "wherever the focus is, at any zoom, each arrow does its job and pans only to show the pin" {
  set_time_limit(120s)
  is_held = each(false, true)
  var rng = random.new(2 * each(0..3) + if is_held { 1 } else { 0 })
  tab = open_game("/?voyage=3&weather=gale")
  if rng.below(2) == 0 { tab.resize(390, 1400) }
  play(tab, "o l s")
  if is_held { tab.click(css(".sounding")) }
  var pin = square_at(rng.below(grid.columns), rng.below(grid.rows)), wind = grid.calm
  name_fix(tab, pin, "calm")
  targets: List<Text> = [role(:group, "Chart"), "Zoom in", "Show all", "Wind: calm", "Overlay"]
  for zoom_key in ["+", "+", "", "", "-", "", "0"] {
    if zoom_key != "" { tab.press_in(role(:group, "Chart"), zoom_key) }
    tab.focus(targets[rng.below(targets.size)])
    arrow = Arrow.all[rng.below(Arrow.all.size)]
    for _ in 0..=rng.below(12) {
      before = chart_box(tab)
      if rng.below(4) == 0 {
        tab.press("shift+{arrow.key}")
        wind = Wind {
          east: (wind.east + arrow.east).clamp(-2, 2),
          south: (wind.south + arrow.south).clamp(-2, 2),
        }
      } else {
        tab.press(arrow.key)
        pin = pin.moved(arrow.east, arrow.south)
      }

      position = if is_held { pin.moved(wind.east, wind.south) } else { pin }
      expect tab.texts(css("#position, #wind")) == [position.name(), words.wind_name(wind)]
      after = chart_box(tab)
      expect is_in_view(tab, after, pin) and is_same_zoom(after, before)
      if is_in_view(tab, before, pin) { expect after == before }
    }
  }
}

test "before the first sounding and after the drop, the arrows pan the chart" {
  set_time_limit(120s)
  is_over = each(false, true)
  tab = open_game()
  if is_over {
    sail_like_the_pilot(tab)
    deliver(tab)
  }

  tab.click("Zoom in")
  (before, saved) = (chart_box(tab), tab.stored(:unsent, "whale.journal"))
  tab.press_in(role(:group, "Chart"), "left")
  expect chart_box(tab).x > before.x and tab.stored(:unsent, "whale.journal") == saved
  if not is_over { expect tab.texts(css("#position")) == ["pin the chart"] }
}

test "only an arrow brings back a pin that was zoomed out of view, and a new voyage isn't zoomed" {
  set_time_limit(120s)
  tab = open_game()
  whole = chart_box(tab)
  tab.press("l")
  click_square(tab, square("B2"))
  play(tab, "+ + d l h")
  expect is_same_zoom(chart_box(tab), BoundingBox { ..whole, width: 4.0 * whole.width })
  expect not is_in_view(tab, chart_box(tab), square("B2"))
  tab.press("shift+down")
  expect is_in_view(tab, chart_box(tab), square("B2"))
  tab.click("Voyages")
  tab.click("Set sail")
  expect chart_box(tab) == whole
}

test "on a zoomed chart a held arrow keeps moving the pin, but turns the wind only once" {
  set_time_limit(120s)
  tab = open_game("/?weather=gale&voyage=1")
  play(tab, "l up")
  tab.press_in(role(:group, "Chart"), "+")
  before = chart_box(tab)
  for with_shift in [false, true] {
    if with_shift { tab.key_down("shift") }
    tab.key_down("right")
    for _ in 0..2 { tab.key_repeat("right") }
    tab.key_up("right")
  }

  expect tab.texts(css("#position, #wind")) == ["M22", "1 east"] and chart_box(tab) == before
}
