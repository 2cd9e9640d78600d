import random
import test_tabs { BrowserTab, css, wait }
import ../paint/inks
import ../paint/sheet
import ../paint/tracks
import ../player { click_square, color_on, deliver, open_game, sail_like_the_pilot }
import ../rules/grid { Square, rows, square }

with test_tabs

fn seals_earned(tab: BrowserTab) -> List<Text> { tab.texts(css(".earned")) }

test "the right position and wind deliver the mail to the nearest town" {
  set_time_limit(120s)
  tab = open_game(moves: true)
  sail_like_the_pilot(tab)
  deliver(tab)
  wait(3s)
  expect tab.is_visible("Delivered to Heathergate")
  expect tab.is_visible("We were over T14 (as you said), and the wind was 1 east (as you said).")
  expect tab.is_visible("You took 6 soundings, and par is 6. Your logbook left no doubt.")
  expect seals_earned(tab) == ["Delivered", "Within par"]
  expect color_on(tab, "#reveal", sheet.center_of(square(14, 16)).shifted(-0.3, 0.25)) == "#ffffff"
  expect not tab.is_visible("Drop the mail") and not tab.is_visible("Lower the line")
}

test "the right position with the wrong wind loses the mail" {
  set_time_limit(120s)
  tab = open_game()
  sail_like_the_pilot(tab)
  click_square(tab, square(13, 19))
  tab.click("Wind: calm")
  tab.click("Drop the mail")
  expect tab.is_visible("No post for Heathergate today")
  expect tab.is_visible("We were over T14 (as you said), and the wind was 1 east (not calm).")
  expect seals_earned(tab).is_empty()
  expect tab.texts(css("#voyage")) == ["Voyage 1 · Breeze · Par 6"]
}

test "a wild guess is answered with the true track" {
  tab = open_game()
  tab.click("Lower the line")
  click_square(tab, square(20, 9))
  tab.click("Wind: 1 east")
  tab.click("Drop the mail")
  expect tab.is_visible("We were over X11 (not J21), and the wind was 1 east (as you said).")
  expect tab.is_visible(
    "You took 1 sounding, and par is 6. Your logbook still allowed 1,170 answers."
  )
  expect color_on(tab, "#reveal", sheet.center_of(square(10, 23)).shifted(-0.4, 0.0))
    == tracks.agrees
}

// How tall each dark label is, down a line of the ending's sheet. A whole one is 40 pixels, so two
// that overlap give a 40 and something less.
fn label_heights(tab: BrowserTab, x: F64, near: Square) -> List<Int> {
  middle = sheet.center_of(near).y.to_int_clamped()
  ys = List.filled_by(240, i => middle - 240 + 2 * i).filter(y => 0.0 < F64(y) < sheet.height)
  colors = player.colors_on(tab, "#reveal", ys.map(y => sheet.Point { x, y: F64(y) + 0.5 }))
  var dark = List<Int>(), heights = List<Int>()
  for i, y in ys {
    if colors[i] == inks.night { dark.push(y) }
  }

  while dark.min() is some(top) {
    bottom = dark.last_where(y => y < top + 40) else top
    heights.push(bottom + 2 - top)
    dark.retain(y => y > bottom)
  }

  heights
}

test "a miss by one square has two labels that can be read" {
  set_time_limit(120s)
  tab = open_game()
  sail_like_the_pilot(tab)
  click_square(tab, square(14, 19))
  tab.click("Wind: 1 east")
  tab.click("Drop the mail")
  expect label_heights(tab, sheet.center_of(square(13, 19)).x, square(13, 19)) == [40, 40]
}

// These keys leave the first voyage at the bottom edge, near the top and the bottom, and in the
// open.
test "wherever a near miss lands, both labels are whole and neither covers a mark" {
  set_time_limit(120s)
  (keys, truth) = each(
    ("l", square(10, 23)),
    ("lx", square(11, 1)),
    ("lw", square(11, 21)),
    ("lwww", square(13, 17)),
  )
  var rng = random.new(rows * each(0..3) + truth.row)
  near = grid.all_squares().filter(place => {
    place != truth
      and (place.column - truth.column).abs() <= 2
      and (place.row - truth.row).abs() <= 2
  })

  named = near[rng.below(near.size)]
  tab = open_game()
  for key in keys.chars { tab.press("{key}") }
  click_square(tab, named)
  tab.click("Wind: calm")
  tab.click("Drop the mail")
  between = (sheet.center_of(truth).x + sheet.center_of(named).x) / 2.0
  expect (named, label_heights(tab, between, truth)) == (named, [40, 40])
  for place in [named, truth] {
    expect color_on(tab, "#reveal", sheet.center_of(place)) != inks.night
  }
}

test "the mail can't be dropped until both the position and the wind are named" {
  tab = open_game()
  tab.click("Lower the line")
  click_square(tab, square(20, 9))
  expect tab.is_disabled("Drop the mail")
  tab.click("Wind: calm")
  expect tab.is_enabled("Drop the mail")
}

test "one glimpse of the overlay costs its seal" {
  set_time_limit(120s)
  peeks = each(false, true)
  tab = open_game()
  tab.click("Overlay")
  sail_like_the_pilot(tab)
  if peeks {
    tab.click("Overlay")
    tab.click("Overlay")
  }

  deliver(tab)
  expect seals_earned(tab).has("No overlay") == not peeks
}

test "one sounding over par costs its seal" {
  set_time_limit(120s)
  tab = open_game()
  sail_like_the_pilot(tab)
  click_square(tab, square(13, 19))
  tab.click("Wind: 1 east")
  tab.click("Drift")
  tab.click("Lower the line")
  tab.click("Drop the mail")
  expect seals_earned(tab) == ["Delivered"]
}
