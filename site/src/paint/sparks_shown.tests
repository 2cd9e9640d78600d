// Each lit square shows just the winds that fit there, once the overlay has come to rest.
import random
import test_tabs { BrowserTab, css, wait }
import ../pixels { color_on, lit_squares, pixels_on }
import ../player { drop_mail_at, heights, open_game, play, seals_earned }
import ../rules/grid { Fix, Square, Weather, square }
import ./inks
import ./sheet { Point, center_of }
import ./trips { Trip, any_heading, any_trip, sail }

with test_tabs

test "a spark's place in its square tells its wind" {
  tab = open_game()
  tab.click("Lower the line")
  tab.click("Drift")
  wait(1s)

  // F28 is 2 high and H28 isn't, so a wind to the south leads to G28, and one to the north doesn't.
  middle = center_of(square("G28"))
  expect color_on(tab, "#lanterns", middle.shifted(0.0, 0.25)) == inks.gold
  expect color_on(tab, "#lanterns", middle.shifted(0.0, -0.25)) == "clear"
}

test "after the first sounding, each square of its height shows all nine winds" {
  set_time_limit(120s)
  trip = sail(1, :breeze, [])
  lit = lit_squares(trip.tab)
  expect heights(trip.tab) == [2] and lit.size == 130
  for place in lit { expect trip.winds_shown(place).size == 9 }
}

test "a calm shows beside another wind, and naming it delivers the mail" {
  set_time_limit(120s)
  trip = sail(75, :breeze, [:north, :north, :north, :drift, :east])
  expect heights(trip.tab) == [2, 2, 3, 3, 3, 2]
  expect trip.answers_shown() == ["T23: calm; 1 east, 1 south"]
  drop_mail_at(trip.tab, square("T23"), "calm")
  expect seals_earned(trip.tab).has("Delivered")
}

test "a calm shows alone and among others, and not where it doesn't fit" {
  set_time_limit(120s)
  trip = sail(75, :breeze, [:east])
  expect heights(trip.tab) == [2, 8]
    and trip.tab.texts(css("#tally")) == ["3 places and 4 winds fit."]
  expect trip.answers_shown() == ["B23: calm; 1 east; 1 south", "P31: 1 east, 1 south", "W7: calm"]
}

test "a calm shows in a gale" {
  set_time_limit(120s)
  trip = sail(68, :gale, [:southwest, :north, :northwest, :north, :north])
  expect heights(trip.tab) == [3, 1, 2, 1, 1, 1]
  expect trip.answers_shown() == ["K28: calm; 1 west, 2 south"]
}

test "a calm shows at the edge, with a wind that blows off the chart" {
  set_time_limit(120s)
  trip = sail(29, :breeze, [:southwest, :west, :southeast, :northwest])
  expect heights(trip.tab) == [1, 1, 0, 5, 0]
  expect trip.answers_shown() == ["A17: 1 east, 1 north; calm", "C16: 1 south"]
}

test "a wind's strength shows at the chart's edge" {
  set_time_limit(120s)
  strong = sail(53, :gale, [:northwest, :east, :south, :north, :north])
  expect heights(strong.tab) == [1, 0, 1, 1, 4, 5] and strong.answers_shown() == ["A26: 2 north"]
  weak = sail(100, :gale, [:southwest, :north, :west, :northeast])
  expect heights(weak.tab) == [1, 3, 1, 5, 3] and weak.answers_shown() == ["A32: 1 north"]
}

test "squares side by side keep their own winds, which differ only in strength" {
  set_time_limit(120s)
  trip = sail(100, :gale, [:south, :east, :drift, :northeast])
  expect heights(trip.tab) == [1, 1, 2, 2, 8]
  expect trip.answers_shown() == ["B2: 2 north", "C2: 2 north; 1 north"]
}

// Which of every other pixel in a square is bright, short of the outline that it shares. Exact
// colors won't do, since the browser smooths the same shape a little differently in different
// places.
fn picture(trip: Trip, place: Square) -> List<Bool> {
  top_left = center_of(place).shifted(-0.5, -0.5)
  points = List.filled_by(22 * 22, i => {
    Point { x: top_left.x + 2.5 + 2.0 * F64(i % 22), y: top_left.y + 2.5 + 2.0 * F64(i / 22) }
  })

  pixels_on(trip.tab, "#lanterns", points).map(pixel => pixel.a == 255 and pixel.g > 160)
}

fn difference(one: [Bool], other: [Bool]) -> Int {
  List.filled_by(one.size, i => one[i] != other[i]).count(differs => differs)
}

// About as many of a picture's pixels as two of the smallest sparks cover.
const plainly = 16

test "a wind with a calm beside it doesn't look like that wind alone" {
  set_time_limit(120s)
  with_calm = picture(sail(75, :breeze, [:north, :north, :north, :drift, :east]), square("T23"))
  alone = picture(sail(75, :breeze, [:east]), square("P31"))
  expect difference(with_calm, alone) >= plainly
}

test "at the chart's edge, 2 north doesn't look like 1 north" {
  set_time_limit(120s)
  strong = picture(sail(53, :gale, [:northwest, :east, :south, :north, :north]), square("A26"))
  weak = picture(sail(100, :gale, [:southwest, :north, :west, :northeast]), square("A32"))
  expect difference(strong, weak) >= plainly
}

test "a wind looks the same beside a lit square as alone at the edge, and stays in its square" {
  set_time_limit(120s)
  pair = sail(100, :gale, [:south, :east, :drift, :northeast])
  alone = sail(53, :gale, [:northwest, :east, :south, :north, :north])
  expect difference(picture(pair, square("B2")), picture(alone, square("A26"))) == 0
  expect difference(picture(pair, square("A2")), picture(pair, square("M21"))) == 0
}

// A pixel is slow to read, so this is some lit squares, one at an edge if there is one, and the
// four neighbors of the first.
fn squares_to_read(matches: [Fix], edit rng: random.Rng) -> List<Square> {
  var lit = matches.map(fix => fix.square)
  rng.shuffle(edit lit)
  var chosen = Set.of(lit[..min(lit.size, 5)])
  if lit.first_where(place => place.row is 0 | 23 or place.column is 0 | 35) is some(at_edge) {
    chosen.add(at_edge)
  }

  for (east, south) in [(1, 0), (0, 1), (-1, 0), (0, -1)] { chosen.add(lit[0].moved(east, south)) }
  chosen.keys()
}

test "all through a random voyage, each square shows just the winds that fit there" {
  set_time_limit(120s)
  weather = each(Weather.breeze, Weather.gale)
  var rng = random.new(2 * each(0..4) + Int(weather))
  var trip = any_trip(weather, edit rng)
  trip.sound()
  for _ in 0..7 {
    trip.steer(any_heading(edit rng))
    if rng.below(5) > 0 { trip.sound() }
    trip.expect_winds_that_fit(squares_to_read(trip.voyage.matches(), edit rng))
  }
}

// Some orders cut into the last one's animation, and some wait for it.
test "with motion on, the chart comes to rest on just the winds that fit" {
  set_time_limit(120s)
  weather = each(Weather.breeze, Weather.gale)
  var rng = random.new(200 + 2 * each(0..2) + Int(weather))
  var trip = any_trip(weather, edit rng, moves: true)
  if rng.below(2) == 0 { trip.tab.click("Spot heights") }
  for step in 0..9 {
    heading = any_heading(edit rng)
    if step % 2 == 0 { trip.sound() } else { trip.steer(heading) }
    wait(200ms)
    if step % 3 != 2 { continue }

    wait(1s)
    trip.expect_winds_that_fit(squares_to_read(trip.voyage.matches(), edit rng))
  }
}

test "an overlay that's turned off in the middle of a move leaves nothing behind" {
  set_time_limit(120s)
  var trip = Trip(75, :breeze, moves: true)
  tab = copy trip.tab
  trip.sound()
  trip.steer(:east)
  trip.sound()
  trip.steer(:north)
  wait(300ms)
  tab.press("o")
  wait(1s)
  expect grid.all_squares().all(place => color_on(tab, "#lanterns", center_of(place)) == "clear")
  tab.press("o")
  expect trip.answers_shown()
    == ["A23: 1 south", "O32: 1 east, 1 south", "U7: calm", "X23: calm", "X24: 1 east"]
}

fn alpha_at(tab: BrowserTab, point: Point) -> Int { pixels_on(tab, "#lanterns", [point])[0].a }

// A24 is lit until the second sounding. After that its middle is bare.
test "what another tab does never brings back a match that's been ruled out" {
  set_time_limit(120s)
  tab = open_game("/?voyage=75", moves: true)
  other = open_game("/?voyage=75", moves: true)
  play(tab, "l d")
  wait(1s)
  ruled_out = center_of(square("A24"))
  lit_alpha = alpha_at(tab, ruled_out)
  tab.press("l")
  wait(1s)
  expect lit_alpha == 255 and alpha_at(tab, ruled_out) == 0

  other.press(each("o", "w"))
  for _ in 0..10 {
    wait(100ms)
    expect alpha_at(tab, ruled_out) == 0
  }
}
