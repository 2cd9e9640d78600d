// The lit squares' frames, and the bare ground between them. The sparks_*.tests read the winds.
import random
import test_tabs { BrowserTab, wait }
import ../pixels { chart_box, color_on, color_seen, colors_on, levels, lit_squares }
import ../player { heights, open_game, sail_like_the_pilot }
import ../rules/chart { Height }
import ../rules/grid { square }
import ./trips { Trip, any_heading, any_trip, sail }

with test_tabs

fn tint_levels(height: Height) -> List<Int> { levels(inks.tint(height)) }

test "unlit squares have the legend's tints, with the overlay on or off" {
  set_time_limit(120s)
  tab = sail(1, :breeze, [:northwest, :southeast, :northeast]).tab
  expect lit_squares(tab).map(place => place.name()) == ["S16", "T16", "U15", "U16", "V16", "W16"]
  if each(false, true) { tab.click("Overlay") }
  box = chart_box(tab)
  places = [square("H7"), square("F7"), square("C11"), square("I22"), square("K24")]
  seen = places.map(center_of).map(middle => color_seen(tab, box, middle))
  expect seen == [tint_levels(2), tint_levels(3), tint_levels(5), tint_levels(6), tint_levels(9)]
}

// Whether the overlay has left a square bare just inside each of its edges, and at a point near its
// middle that's between the places for sparks.
fn is_bare(tab: BrowserTab, weather: Weather, place: Square) -> Bool {
  gap = if weather == :gale { 0.094 } else { 0.146 }
  spots = [(gap, gap), (-0.49, gap), (0.49, gap), (gap, -0.49), (gap, 0.49)]
  points = spots.map(((east, south)) => center_of(place).shifted(east, south))
  colors_on(tab, "#lanterns", points).all(color => color == "clear")
}

// Whether the spark that has just moved to `fix` may have flown over a square.
fn is_flown_over(place: Square, fix: Fix, heading: Heading) -> Bool {
  (east, south) = place.way_to(fix.square)
  east * (heading.eastward + fix.wind.east - east) >= 0
    and south * (heading.southward + fix.wind.south - south) >= 0
}

// Some squares that have just gone out, some beside those that are lit, and some from anywhere.
fn unlit_to_read(before: [Fix], now: [Fix], edit rng: random.Rng) -> List<Square> {
  lit = overlay.places(now)
  var chosen = List<Square>()
  beside = now.flat_map(fix => [fix.square.moved(1, 0), fix.square.moved(0, -1)])
  for places in [before.map(fix => fix.square), beside, grid.all_squares()] {
    unlit = places.filter(place => not lit.has(place))
    chosen.append(rng.sample(unlit, min(unlit.size, 3)))
  }

  chosen
}

test "all through a random voyage, and each change of the overlay, no unlit square is tinted" {
  set_time_limit(120s)
  weather = each(Weather.breeze, Weather.gale)
  var rng = random.new(300 + 2 * each(0..2) + Int(weather))
  var trip = any_trip(weather, edit rng, moves: true)
  var shown = List<Fix>(), is_on = true
  for step in "sound move sound move sound flip flip move sound flip flip".split(' ') {
    heading = any_heading(edit rng)
    match step {
      "sound" => trip.sound()
      "move" => trip.steer(heading)
      else => {
        trip.tab.press("o")
        is_on = not is_on
      }
    }

    before = replace(edit shown, if is_on { trip.voyage.matches() } else { [] })
    unlit = unlit_to_read(before, shown, edit rng)
    for (pause, is_at_rest) in [(200ms, false), (400ms, false), (600ms, true)] {
      wait(pause)
      for place in unlit {
        has_flights = step == "move" and not is_at_rest
        if has_flights and shown.any(fix => is_flown_over(place, fix, heading)) { continue }
        expect (place, is_bare(trip.tab, weather, place)) == (place, true)
      }
    }
  }
}

// As the web's guidelines reckon it, plus the 0.05 that they add for glare.
fn brightness(color: [Int]) -> F64 {
  linear = color.map(level => ((F64(level) / 255.0 + 0.055) / 1.055).pow(2.4))
  0.2126 * linear[0] + 0.7152 * linear[1] + 0.0722 * linear[2] + 0.05
}

// Whether each side of a square has a line that's three times as bright or as dark as its tint,
// which is what those guidelines ask of a mark. It's read between a breeze's sparks.
fn has_plain_frame(tab: BrowserTab, place: Square, height: Height) -> Bool {
  box = chart_box(tab)
  ground = brightness(tint_levels(height))
  [(1.0, 0.0), (0.0, 1.0), (-1.0, 0.0), (0.0, -1.0)].all(((east, south)) => {
    [0.47, 0.425].any(out => {
      at = center_of(place).shifted(out * east + 0.146 * south, out * south + 0.146 * east)
      line = brightness(color_seen(tab, box, at))
      max(line, ground) >= 3.0 * min(line, ground)
    })
  })
}

test "each of a crowd of lit squares has a frame that's plain to see on pale ground" {
  set_time_limit(120s)
  trip = sail(5, :breeze, [])
  lit = lit_squares(trip.tab)
  expect heights(trip.tab) == [4] and lit.size == 90
  for place in lit {
    expect (place, has_plain_frame(trip.tab, place, 4)) == (place, true)
    expect trip.winds_shown(place).size == 9
  }
}

test "a lit square's frame is plain to see on every tint" {
  set_time_limit(120s)
  var trip = sail(2, :breeze, [])
  trip.steer(:southeast)
  Trip { tab, voyage, .. } = trip
  lit = overlay.places(voyage.matches()).keys()
  for height in 0..=chart.highest {
    place = lit.first_where(it => voyage.ground.height(it) == height) else panic("it has them all")
    expect (height, has_plain_frame(tab, place, height)) == (height, true)
  }
}

test "a reach's outline shows over a crowd's frames, and hides none of its sparks" {
  set_time_limit(120s)
  var trip = sail(1, each(Weather.breeze, Weather.gale), [])
  trip.steer(:drift)
  lit = overlay.places(trip.voyage.matches())
  corners = trip.towns.map(town => town.square.moved(1, 1)).filter(place => lit.has(place))
  expect corners.size >= 3
  for place in corners {
    edges = [center_of(place).shifted(0.48, 0.0), center_of(place).shifted(0.0, 0.48)]
    expect colors_on(trip.tab, "#lanterns", edges) == List<Text>.filled(2, country.reach_ink)
  }

  trip.expect_winds_that_fit(corners)
}

test "a lit square's frame is plain to see where a reach's outline runs along it" {
  set_time_limit(120s)
  var trip = sail(1, :breeze, [])
  trip.steer(:drift)
  Trip { tab, voyage, towns } = trip
  for place in overlay.places(voyage.matches()) {
    if not towns.any(town => town.square.distance_to(place) == 1) { continue }
    expect (place, has_plain_frame(tab, place, voyage.ground.height(place))) == (place, true)
  }
}

test "a last match is a dark lantern in a gold frame, with its spark on the side that its wind blows to" {
  set_time_limit(120s)
  tab = open_game()
  sail_like_the_pilot(tab)
  middle = center_of(square("T14"))
  expect color_on(tab, "#lanterns", middle.shifted(0.35, 0.0)) == inks.gold
  expect color_on(tab, "#lanterns", middle.shifted(-0.35, 0.0)) == inks.night
  expect color_on(tab, "#lanterns", middle.shifted(-0.48, 0.0)) == inks.gold
}
