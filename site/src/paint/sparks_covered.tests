// Whatever lies over the overlay, each square still shows just the winds that fit there.
import random
import test_tabs { css }
import ../player { click_square, point_at_square }
import ../rules/grid { Weather, Wind, square }
import ../rules/overlay
import ../words
import ./trips { any_heading, any_trip, sail }

with test_tabs

test "a square's winds still show once it's pinned, and go with the overlay" {
  set_time_limit(120s)
  trip = sail(75, :breeze, [:north, :north, :north, :drift, :east])
  click_square(trip.tab, square("T23"))
  expect trip.winds_shown(square("T23")) == [grid.calm, Wind { east: 1, south: 1 }]
  trip.tab.click("Overlay")
  expect trip.winds_shown(square("T23")).is_empty()
}

// The digit 8 is white, like a calm.
test "a bead on a lit square adds nothing that looks like a wind" {
  set_time_limit(120s)
  trip = sail(75, :breeze, [:east])
  click_square(trip.tab, square("P31"))
  expect trip.winds_shown(square("P31")) == [Wind { east: 1, south: 1 }]
}

test "the label for a square that's pointed at hides no wind" {
  set_time_limit(120s)
  trip = sail(100, :gale, [:south, :east, :drift, :northeast])
  point_at_square(trip.tab, square("C2"))
  expect trip.winds_shown(square("B2")) == [Wind { east: 0, south: -2 }]
}

test "no track, preview, outline or label changes the winds that a square shows" {
  set_time_limit(120s)
  weather = each(Weather.breeze, Weather.gale)
  var rng = random.new(100 + 2 * each(0..3) + Int(weather))
  var trip = any_trip(weather, edit rng)
  trip.sound()
  for _ in 0..4 {
    trip.steer(any_heading(edit rng))
    trip.sound()

    (tab, matches, winds) = (trip.tab, trip.voyage.matches(), weather.winds())
    pin = matches[rng.below(matches.size)].square
    tab.click("Wind: {words.wind_name(winds[rng.below(winds.size)])}")
    click_square(tab, pin)
    if rng.below(2) == 0 { tab.click(css(".log > :first-child button")) }
    point_at_square(tab, pin.moved(rng.below(5) - 2, rng.below(5) - 2))

    nearest = overlay.places(matches).keys().sorted_by(place => place.distance_to(pin))
    trip.expect_winds_that_fit(nearest[..min(nearest.size, 12)])
  }
}

test "a parcel's mark changes none of the winds that a square shows" {
  set_time_limit(120s)
  var trip = sail(1, each(Weather.breeze, Weather.gale), [])
  trip.tab.click("Drop a parcel")
  trip.steer(:drift)
  trip.tab.click("Drop a parcel")
  trip.tab.click("Wind: 1 east")
  matches = trip.voyage.matches()
  pin = matches[matches.size / 2].square
  click_square(trip.tab, pin)
  trip.expect_winds_that_fit(List.filled_by(12, i => pin.moved(i % 4 - 2, i / 4 - 1)))
}
