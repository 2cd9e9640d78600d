// The highest ground is the hardest to read a calm on.
import test_tabs { BrowserTab }
import ../pixels { chart_box, color_seen }
import ../player { click_square, heights }
import ../rules/grid { Fix, Heading, Square, Weather }
import ../rules/overlay
import ./sheet { Point, center_of }
import ./trips { Trip, sail }

with test_tabs

// A summit is as white as a calm, and so is the digit 8. So what an eye goes by is a white patch
// with a darker rim all the way round it, and here any nearly white patch will do.
fn looks_like_a_calm(tab: BrowserTab, place: Square) -> Bool {
  box = chart_box(tab)
  middle = center_of(place)
  var patch = Set<(Int, Int)>(), tried = Set<(Int, Int)>()
  var to_try: List<(Int, Int)> = [(0, 0)]
  while to_try.pop() is some((x, y)) {
    if not tried.add((x, y)) { continue }
    color = color_seen(tab, box, Point { x: middle.x + F64(x) + 0.5, y: middle.y + F64(y) + 0.5 })
    if color.any(level => level < 200) { continue }
    if max(x.abs(), y.abs()) > 7 { return false }
    patch.add((x, y))
    to_try.extend([(x - 1, y), (x, y - 1), (x, y + 1), (x + 1, y)])
  }

  // The smallest calm has about 40 white pixels.
  patch.size >= 20
}

// Each of these voyages has a crowd of matches, and lit squares of both heights, with and without a
// calm.
test "on the highest ground a calm shows just where it fits, with spot heights or without" {
  set_time_limit(120s)
  (number, weather, heading) =
    each((2, Weather.breeze, Heading.southeast), (6, Weather.gale, Heading.northwest))
  var trip = sail(number, weather, [])
  if each(false, true) { trip.tab.click("Spot heights") }
  trip.steer(heading)

  matches = trip.voyage.matches()
  for height in [8, 9] {
    for has_calm in [false, true] {
      place = overlay.places(matches).keys().first_where(lit => {
        trip.voyage.ground.height(lit) == height
          and matches.has(Fix { square: lit, wind: grid.calm }) == has_calm
      }) else panic("the voyage was chosen to have one")

      trip.expect_winds_that_fit([place])
      expect (place, looks_like_a_calm(trip.tab, place)) == (place, has_calm)
    }
  }
}

test "a summit's white bead neither hides a calm nor looks like one" {
  set_time_limit(120s)
  (number, weather) = each((122, Weather.breeze), (222, Weather.gale))
  Trip { tab, voyage, .. } = sail(number, weather, [:northwest])
  expect heights(tab).last() == 9
  matches = voyage.matches()
  for place in overlay.places(matches) {
    click_square(tab, place)
    has_calm = matches.has(Fix { square: place, wind: grid.calm })
    expect (place, looks_like_a_calm(tab, place)) == (place, has_calm)
  }
}
