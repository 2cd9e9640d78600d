import random
import test_tabs { BrowserTab, css, wait }
import ../pixels { chart_box, color_on, color_seen, colors_on, levels, lit_squares, pixels_on }
import ../player {
  click_square, drop_mail_at, heights, open_game, play, point_at_square, seals_earned,
}
import ../rules/chart { Height }
import ../rules/grid { Weather, Wind, square }
import ../rules/plan { Plan, Ticket, last_number }
import ../rules/voyage { Order }
import ../views/helm { order_name }
import ../words

with test_tabs

// Sounds at the start, and after every move.
fn sail(number: Int, weather: Weather, headings: [Heading]) -> BrowserTab {
  tab = open_game("/?voyage={number}&weather={weather.name}", browser: "{number} {headings.size}")
  tab.click("Lower the line")
  for heading in headings {
    tab.click(order_name(heading))
    tab.click("Lower the line")
  }

  tab
}

// Which of every other pixel in a square is bright, short of the outline that it shares. Exact
// colors won't do, since the browser smooths the same shape a little differently in different
// places.
fn picture(tab: BrowserTab, place: Square) -> List<Bool> {
  top_left = center_of(place).shifted(-0.5, -0.5)
  points = List.filled_by(22 * 22, i => {
    Point { x: top_left.x + 2.5 + 2.0 * F64(i % 22), y: top_left.y + 2.5 + 2.0 * F64(i / 22) }
  })

  pixels_on(tab, "#lanterns", points).map(pixel => pixel.a == 255 and pixel.g > 160)
}

fn difference(one: [Bool], other: [Bool]) -> Int {
  List.filled_by(one.size, i => one[i] != other[i]).count(differs => differs)
}

// About as many of a picture's pixels as two of the smallest sparks cover.
const plainly = 16

test "a wind with a calm beside it doesn't look like that wind alone" {
  set_time_limit(120s)
  with_calm = picture(sail(75, :breeze, [:north, :north, :north, :drift, :east]), square("T23"))
  alone = picture(sail(75, :breeze, [:east]), square("P31"))
  expect difference(with_calm, alone) >= plainly
}

test "at the chart's edge, 2 north doesn't look like 1 north" {
  set_time_limit(120s)
  strong = picture(sail(53, :gale, [:northwest, :east, :south, :north, :north]), square("A26"))
  weak = picture(sail(100, :gale, [:southwest, :north, :west, :northeast]), square("A32"))
  expect difference(strong, weak) >= plainly
}

test "a wind looks the same beside a lit square as alone at the edge, and stays in its square" {
  set_time_limit(120s)
  pair = sail(100, :gale, [:south, :east, :drift, :northeast])
  alone = sail(53, :gale, [:northwest, :east, :south, :north, :north])
  expect difference(picture(pair, square("B2")), picture(alone, square("A26"))) == 0
  expect difference(picture(pair, square("A2")), picture(pair, square("M21"))) == 0
}

test "the three sheets lie exactly on top of each other, in that order" {
  tab = open_game()
  expect tab.count(css("#country + #lanterns + #tracing")) == 1
  boxes = tab.bounding_boxes(css(".sheet canvas"))
  expect boxes == [boxes[0], boxes[0], boxes[0]]
}

// White for the calm, blue for a push of 2, and otherwise gold.
fn color_for(wind: Wind) -> List<Int> {
  if wind == grid.calm { return [255, 255, 255] }
  if wind.east.abs() == 2 or wind.south.abs() == 2 { [95, 212, 255] } else { [255, 210, 77] }
}

// Reads a square as the help says to: a wind fits if there's a spark of its color where it sits on
// the wind rose. Blending two sheets may round a color by a little.
fn winds_shown(tab: BrowserTab, weather: Weather, place: Square) -> List<Wind> {
  box = chart_box(tab)
  step = if weather == :gale { 0.19 } else { 0.29 }
  weather.winds().filter(wind => {
    at = center_of(place).shifted(step * F64(wind.east), step * F64(wind.south))
    (seen, color) = (color_seen(tab, box, at), color_for(wind))
    [0, 1, 2].all(i => (seen[i] - color[i]).abs() <= 2)
  })
}

// A pixel is slow to read, so this is some lit squares, one at an edge if there is one, and the
// four neighbors of the first.
fn squares_to_read(matches: [Fix], edit rng: random.Rng) -> Set<Square> {
  var lit = matches.map(fix => fix.square)
  rng.shuffle(edit lit)
  var chosen = Set.of(lit[..min(lit.size, 5)])
  if lit.first_where(place => place.row is 0 | 23 or place.column is 0 | 35) is some(at_edge) {
    chosen.add(at_edge)
  }

  for (east, south) in [(1, 0), (0, 1), (-1, 0), (0, -1)] { chosen.add(lit[0].moved(east, south)) }
  chosen
}

// The cases come from seeds, since a test with parameters would open hundreds of browsers.
test "all through a random voyage, each square shows just the winds that fit there" {
  set_time_limit(120s)
  weather = each(Weather.breeze, Weather.gale)
  var rng = random.new(2 * each(0..4) + Int(weather))
  number = 1 + rng.below(last_number)
  var voyage = Plan(Ticket { number, weather }).voyage
  tab = sail(number, weather, [])
  voyage.obey(:sound)
  for _ in 0..7 {
    heading = Heading.all[rng.below(Heading.all.size)]
    voyage.obey(:steer(heading))
    tab.click(order_name(heading))
    if rng.below(5) > 0 {
      voyage.obey(:sound)
      tab.click("Lower the line")
    }

    matches = voyage.matches()
    for place in squares_to_read(matches, edit rng) {
      fitting = matches.filter(fix => fix.square == place).map(fix => fix.wind)
      expect (place, winds_shown(tab, weather, place)) == (place, fitting)
    }
  }
}

// All that the chart shows, in words.
fn answers_shown(tab: BrowserTab, weather: Weather) -> List<Text> {
  lit_squares(tab).map(place => {
    names = winds_shown(tab, weather, place).map(wind => words.wind_name(wind))
    "{place.name()}: {names.join("; ")}"
  })
}

test "a calm shows beside another wind, and naming it delivers the mail" {
  set_time_limit(120s)
  tab = sail(75, :breeze, [:north, :north, :north, :drift, :east])
  expect heights(tab) == [2, 2, 3, 3, 3, 2]
  expect answers_shown(tab, :breeze) == ["T23: calm; 1 east, 1 south"]
  drop_mail_at(tab, square("T23"), "calm")
  expect seals_earned(tab).has("Delivered")
}

test "a calm shows alone and among others, and not where it doesn't fit" {
  set_time_limit(120s)
  tab = sail(75, :breeze, [:east])
  expect heights(tab) == [2, 8] and tab.texts(css("#tally")) == ["3 places and 4 winds fit."]
  expect answers_shown(tab, :breeze)
    == ["B23: calm; 1 east; 1 south", "P31: 1 east, 1 south", "W7: calm"]
}

test "a calm shows in a gale" {
  set_time_limit(120s)
  tab = sail(68, :gale, [:southwest, :north, :northwest, :north, :north])
  expect heights(tab) == [3, 1, 2, 1, 1, 1]
  expect answers_shown(tab, :gale) == ["K28: calm; 1 west, 2 south"]
}

test "a wind's strength shows at the chart's edge" {
  set_time_limit(120s)
  strong = sail(53, :gale, [:northwest, :east, :south, :north, :north])
  expect heights(strong) == [1, 0, 1, 1, 4, 5] and answers_shown(strong, :gale) == ["A26: 2 north"]
  weak = sail(100, :gale, [:southwest, :north, :west, :northeast])
  expect heights(weak) == [1, 3, 1, 5, 3] and answers_shown(weak, :gale) == ["A32: 1 north"]
}

test "squares side by side keep their own winds, which differ only in strength" {
  set_time_limit(120s)
  tab = sail(100, :gale, [:south, :east, :drift, :northeast])
  expect heights(tab) == [1, 1, 2, 2, 8]
  expect answers_shown(tab, :gale) == ["B2: 2 north", "C2: 2 north; 1 north"]
}

test "a calm shows at the edge, with a wind that blows off the chart" {
  set_time_limit(120s)
  tab = sail(29, :breeze, [:southwest, :west, :southeast, :northwest])
  expect heights(tab) == [1, 1, 0, 5, 0]
  expect answers_shown(tab, :breeze) == ["A17: 1 east, 1 north; calm", "C16: 1 south"]
}

test "after the first sounding, each square of its height shows all nine winds" {
  set_time_limit(120s)
  tab = sail(1, :breeze, [])
  lit = lit_squares(tab)
  expect heights(tab) == [2] and lit.size == 130
  for place in lit { expect winds_shown(tab, :breeze, place).size == 9 }
}

test "a square's winds still show once it's pinned, and go with the overlay" {
  set_time_limit(120s)
  tab = sail(75, :breeze, [:north, :north, :north, :drift, :east])
  click_square(tab, square("T23"))
  expect winds_shown(tab, :breeze, square("T23")) == [grid.calm, Wind { east: 1, south: 1 }]
  tab.click("Overlay")
  expect winds_shown(tab, :breeze, square("T23")).is_empty()
}

// The digit 8 is white, like a calm.
test "a bead on a lit square adds nothing that looks like a wind" {
  set_time_limit(120s)
  tab = sail(75, :breeze, [:east])
  click_square(tab, square("P31"))
  expect winds_shown(tab, :breeze, square("P31")) == [Wind { east: 1, south: 1 }]
}

test "the label for a square that's pointed at hides no wind" {
  set_time_limit(120s)
  tab = sail(100, :gale, [:south, :east, :drift, :northeast])
  point_at_square(tab, square("C2"))
  expect winds_shown(tab, :gale, square("B2")) == [Wind { east: 0, south: -2 }]
}

test "no track, preview, outline or label changes the winds that a square shows" {
  set_time_limit(120s)
  weather = each(Weather.breeze, Weather.gale)
  var rng = random.new(100 + 2 * each(0..3) + Int(weather))
  number = 1 + rng.below(last_number)
  var voyage = Plan(Ticket { number, weather }).voyage
  tab = sail(number, weather, [])
  voyage.obey(:sound)
  for _ in 0..4 {
    heading = Heading.all[rng.below(Heading.all.size)]
    voyage.obey(:steer(heading))
    voyage.obey(:sound)
    tab.click(order_name(heading))
    tab.click("Lower the line")

    matches = voyage.matches()
    pin = matches[rng.below(matches.size)].square
    winds = weather.winds()
    tab.click("Wind: {words.wind_name(winds[rng.below(winds.size)])}")
    click_square(tab, pin)
    if rng.below(2) == 0 { tab.click(css(".log > :first-child button")) }
    point_at_square(tab, pin.moved(rng.below(5) - 2, rng.below(5) - 2))

    nearest = overlay.places(matches).keys().sorted_by(place => place.distance_to(pin))
    for place in nearest[..min(nearest.size, 12)] {
      fitting = matches.filter(fix => fix.square == place).map(fix => fix.wind)
      expect (place, winds_shown(tab, weather, place)) == (place, fitting)
    }
  }
}

// A summit is as white as a calm, and so is the digit 8. So what an eye goes by is a white patch
// with a darker rim all the way round it, and here any nearly white patch will do.
fn looks_like_a_calm(tab: BrowserTab, place: Square) -> Bool {
  box = chart_box(tab)
  middle = center_of(place)
  var patch = Set<(Int, Int)>(), tried = Set<(Int, Int)>()
  var to_try: List<(Int, Int)> = [(0, 0)]
  while to_try.pop() is some((x, y)) {
    if not tried.add((x, y)) { continue }
    color = color_seen(tab, box, Point { x: middle.x + F64(x) + 0.5, y: middle.y + F64(y) + 0.5 })
    if color.any(level => level < 200) { continue }
    if max(x.abs(), y.abs()) > 7 { return false }
    patch.add((x, y))
    to_try.extend([(x - 1, y), (x, y - 1), (x, y + 1), (x + 1, y)])
  }

  // The smallest calm has about 40 white pixels.
  patch.size >= 20
}

// Each of these voyages has a crowd of matches, and lit squares of both heights, with and without a
// calm.
test "on the highest ground a calm shows just where it fits, with spot heights or without" {
  set_time_limit(120s)
  (number, weather, heading) =
    each((2, Weather.breeze, Heading.southeast), (6, Weather.gale, Heading.northwest))
  var voyage = Plan(Ticket { number, weather }).voyage
  tab = sail(number, weather, [])
  if each(false, true) { tab.click("Spot heights") }
  voyage.obey(:sound)
  voyage.obey(:steer(heading))
  tab.click(order_name(heading))

  matches = voyage.matches()
  for height in [8, 9] {
    for has_calm in [false, true] {
      place = overlay.places(matches).keys().first_where(lit => {
        voyage.ground.height(lit) == height
          and matches.has(Fix { square: lit, wind: grid.calm }) == has_calm
      }) else panic("the voyage was chosen to have one")

      fitting = matches.filter(fix => fix.square == place).map(fix => fix.wind)
      expect (place, winds_shown(tab, weather, place)) == (place, fitting)
      expect (place, looks_like_a_calm(tab, place)) == (place, has_calm)
    }
  }
}

test "a summit's white bead neither hides a calm nor looks like one" {
  set_time_limit(120s)
  (number, weather) = each((122, Weather.breeze), (222, Weather.gale))
  var voyage = Plan(Ticket { number, weather }).voyage
  for order in [Order.sound, :steer(:northwest), :sound] { voyage.obey(order) }
  tab = sail(number, weather, [:northwest])
  expect heights(tab).last() == 9
  matches = voyage.matches()
  for place in overlay.places(matches) {
    click_square(tab, place)
    has_calm = matches.has(Fix { square: place, wind: grid.calm })
    expect (place, looks_like_a_calm(tab, place)) == (place, has_calm)
  }
}

// Some orders cut into the last one's animation, and some wait for it.
test "with motion on, the chart comes to rest on just the winds that fit" {
  set_time_limit(120s)
  weather = each(Weather.breeze, Weather.gale)
  var rng = random.new(200 + 2 * each(0..2) + Int(weather))
  number = 1 + rng.below(last_number)
  var voyage = Plan(Ticket { number, weather }).voyage
  tab = open_game("/?voyage={number}&weather={weather.name}", moves: true)
  if rng.below(2) == 0 { tab.click("Spot heights") }
  for step in 0..9 {
    heading = Heading.all[rng.below(Heading.all.size)]
    voyage.obey(if step % 2 == 0 { :sound } else { :steer(heading) })
    tab.click(if step % 2 == 0 { "Lower the line" } else { order_name(heading) })
    wait(200ms)
    if step % 3 != 2 { continue }

    wait(1s)
    matches = voyage.matches()
    for place in squares_to_read(matches, edit rng) {
      fitting = matches.filter(fix => fix.square == place).map(fix => fix.wind)
      expect (place, winds_shown(tab, weather, place)) == (place, fitting)
    }
  }
}

test "an overlay that's turned off in the middle of a move leaves nothing behind" {
  set_time_limit(120s)
  tab = open_game("/?voyage=75", moves: true)
  play(tab, "l d l w")
  wait(300ms)
  tab.press("o")
  wait(1s)
  expect grid.all_squares().all(place => color_on(tab, "#lanterns", center_of(place)) == "clear")
  tab.press("o")
  expect answers_shown(tab, :breeze)
    == ["A23: 1 south", "O32: 1 east, 1 south", "U7: calm", "X23: calm", "X24: 1 east"]
}

// A24 is lit until the second sounding. After that its middle is bare.
test "what another tab does never brings back a match that's been ruled out" {
  set_time_limit(120s)
  tab = open_game("/?voyage=75", moves: true)
  other = open_game("/?voyage=75", moves: true)
  play(tab, "l d")
  wait(1s)
  ruled_out = center_of(square("A24"))
  lit_alpha = alpha_at(tab, ruled_out)
  tab.press("l")
  wait(1s)
  expect lit_alpha == 255 and alpha_at(tab, ruled_out) == 0

  other.press(each("o", "w"))
  for _ in 0..10 {
    wait(100ms)
    expect alpha_at(tab, ruled_out) == 0
  }
}

fn alpha_at(tab: BrowserTab, point: Point) -> Int { pixels_on(tab, "#lanterns", [point])[0].a }

fn tint_levels(height: Height) -> List<Int> { levels(inks.tint(height)) }

test "unlit squares have the legend's tints, with the overlay on or off" {
  set_time_limit(120s)
  tab = sail(1, :breeze, [:northwest, :southeast, :northeast])
  expect lit_squares(tab).map(place => place.name()) == ["S16", "T16", "U15", "U16", "V16", "W16"]
  if each(false, true) { tab.click("Overlay") }
  box = chart_box(tab)
  places = [square("H7"), square("F7"), square("C11"), square("I22"), square("K24")]
  seen = places.map(center_of).map(middle => color_seen(tab, box, middle))
  expect seen == [tint_levels(2), tint_levels(3), tint_levels(5), tint_levels(6), tint_levels(9)]
}

// Whether the overlay has left a square bare just inside each of its edges, and at a point near its
// middle that's between the places for sparks.
fn is_bare(tab: BrowserTab, weather: Weather, place: Square) -> Bool {
  gap = if weather == :gale { 0.094 } else { 0.146 }
  spots = [(gap, gap), (-0.49, gap), (0.49, gap), (gap, -0.49), (gap, 0.49)]
  points = spots.map(((east, south)) => center_of(place).shifted(east, south))
  colors_on(tab, "#lanterns", points).all(color => color == "clear")
}

// Whether the spark that has just moved to `fix` may have flown over a square.
fn is_flown_over(place: Square, fix: Fix, heading: Heading) -> Bool {
  (east, south) = place.way_to(fix.square)
  east * (heading.eastward + fix.wind.east - east) >= 0
    and south * (heading.southward + fix.wind.south - south) >= 0
}

// Some squares that have just gone out, some beside those that are lit, and some from anywhere.
fn unlit_to_read(before: [Fix], now: [Fix], edit rng: random.Rng) -> List<Square> {
  lit = overlay.places(now)
  var chosen = List<Square>()
  beside = now.flat_map(fix => [fix.square.moved(1, 0), fix.square.moved(0, -1)])
  for places in [before.map(fix => fix.square), beside, grid.all_squares()] {
    unlit = places.filter(place => not lit.has(place))
    chosen.append(rng.sample(unlit, min(unlit.size, 3)))
  }

  chosen
}

test "all through a random voyage, and each change of the overlay, no unlit square is tinted" {
  set_time_limit(120s)
  weather = each(Weather.breeze, Weather.gale)
  var rng = random.new(300 + 2 * each(0..2) + Int(weather))
  number = 1 + rng.below(last_number)
  var voyage = Plan(Ticket { number, weather }).voyage
  tab = open_game("/?voyage={number}&weather={weather.name}", moves: true)
  var shown = List<Fix>(), is_on = true
  for step in "lmlmloomloo".chars {
    heading = Heading.all[rng.below(Heading.all.size)]
    if step == 'o' {
      is_on = not is_on
    } else {
      voyage.obey(if step == 'l' { :sound } else { :steer(heading) })
    }

    if step == 'm' { tab.click(order_name(heading)) } else { tab.press("{step}") }
    before = replace(edit shown, if is_on { voyage.matches() } else { [] })
    unlit = unlit_to_read(before, shown, edit rng)
    for (pause, is_at_rest) in [(200ms, false), (400ms, false), (600ms, true)] {
      wait(pause)
      for place in unlit {
        has_flights = step == 'm' and not is_at_rest
        if has_flights and shown.any(fix => is_flown_over(place, fix, heading)) { continue }
        expect (place, is_bare(tab, weather, place)) == (place, true)
      }
    }
  }
}

// As the web's guidelines reckon it, plus the 0.05 that they add for glare.
fn brightness(color: [Int]) -> F64 {
  linear = color.map(level => ((F64(level) / 255.0 + 0.055) / 1.055).pow(2.4))
  0.2126 * linear[0] + 0.7152 * linear[1] + 0.0722 * linear[2] + 0.05
}

// Whether each side of a square has a line that's three times as bright or as dark as its tint,
// which is what those guidelines ask of a mark. It's read between a breeze's sparks.
fn has_plain_frame(tab: BrowserTab, place: Square, height: Height) -> Bool {
  box = chart_box(tab)
  ground = brightness(tint_levels(height))
  [(1.0, 0.0), (0.0, 1.0), (-1.0, 0.0), (0.0, -1.0)].all(((east, south)) => {
    [0.47, 0.425].any(out => {
      at = center_of(place).shifted(out * east + 0.146 * south, out * south + 0.146 * east)
      line = brightness(color_seen(tab, box, at))
      max(line, ground) >= 3.0 * min(line, ground)
    })
  })
}

test "each of a crowd of lit squares has a frame that's plain to see on pale ground" {
  set_time_limit(120s)
  tab = sail(5, :breeze, [])
  lit = lit_squares(tab)
  expect heights(tab) == [4] and lit.size == 90
  for place in lit {
    expect (place, has_plain_frame(tab, place, 4)) == (place, true)
    expect winds_shown(tab, :breeze, place).size == 9
  }
}

test "a lit square's frame is plain to see on every tint" {
  set_time_limit(120s)
  var voyage = Plan(Ticket { number: 2, weather: :breeze }).voyage
  for order in [Order.sound, :steer(:southeast)] { voyage.obey(order) }
  tab = sail(2, :breeze, [])
  tab.click("Swim southeast")
  lit = overlay.places(voyage.matches()).keys()
  for height in 0..=chart.highest {
    place = lit.first_where(it => voyage.ground.height(it) == height) else panic("it has them all")
    expect (height, has_plain_frame(tab, place, height)) == (height, true)
  }
}

test "a reach's outline shows over a crowd's frames, and hides none of its sparks" {
  set_time_limit(120s)
  weather = each(Weather.breeze, Weather.gale)
  plan = Plan(Ticket { number: 1, weather })
  matches = plan.voyage.after([:sound, :steer(:drift)]).matches()
  tab = sail(1, weather, [])
  tab.click("Drift")
  lit = overlay.places(matches)
  corners = plan.towns.map(town => town.square.moved(1, 1)).filter(place => lit.has(place))
  expect corners.size >= 3
  for place in corners {
    edges = [center_of(place).shifted(0.48, 0.0), center_of(place).shifted(0.0, 0.48)]
    expect colors_on(tab, "#lanterns", edges) == List<Text>.filled(2, country.reach_ink)
    fitting = matches.filter(fix => fix.square == place).map(fix => fix.wind)
    expect (place, winds_shown(tab, weather, place)) == (place, fitting)
  }
}

test "a lit square's frame is plain to see where a reach's outline runs along it" {
  set_time_limit(120s)
  plan = Plan(Ticket { number: 1, weather: :breeze })
  lit = overlay.places(plan.voyage.after([:sound, :steer(:drift)]).matches())
  tab = sail(1, :breeze, [])
  tab.click("Drift")
  for place in lit {
    if not plan.towns.any(town => town.square.distance_to(place) == 1) { continue }
    expect (place, has_plain_frame(tab, place, plan.voyage.ground.height(place))) == (place, true)
  }
}

test "a parcel's mark changes none of the winds that a square shows" {
  set_time_limit(120s)
  weather = each(Weather.breeze, Weather.gale)
  matches = Plan(Ticket { number: 1, weather }).voyage.after([:sound, :steer(:drift)]).matches()
  tab = sail(1, weather, [])
  play(tab, "parcel s parcel")
  tab.click("Wind: 1 east")
  pin = matches[matches.size / 2].square
  click_square(tab, pin)
  for i in 0..12 {
    place = pin.moved(i % 4 - 2, i / 4 - 1)
    fitting = matches.filter(fix => fix.square == place).map(fix => fix.wind)
    expect (place, winds_shown(tab, weather, place)) == (place, fitting)
  }
}
