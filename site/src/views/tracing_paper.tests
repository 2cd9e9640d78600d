import random
import test_tabs { BoundingBox, BrowserTab, css, wait }
import ../paint/inks
import ../pixels { chart_box, color_on, colors_on, on_screen, parcel_mark }
import ../player {
  click_square, name_fix, open_game, open_with_answer, play, point_at_square, sail_like_the_pilot,
}
import ../rules/grid { square }

with test_tabs

fn position(tab: BrowserTab) -> Text { tab.texts(css("#position")).join("") }

// The color of the ring round a bead.
fn ring_at(tab: BrowserTab, place: Square) -> Text {
  color_on(tab, "#tracing", sheet.center_of(place).shifted(-0.4, 0.0))
}

test "the true position and wind make every sounding fit" {
  set_time_limit(120s)
  tab = open_with_answer(square("T14"))
  expect position(tab) == "T14" and tab.texts(css("#wind")) == ["1 east"]
  expect tab.texts(css(".check")) == List.filled(6, "fits")
  for place in [square("X11"), square("V10"), square("X13"), square("V16"), square("T14")] {
    expect ring_at(tab, place) == tracks.agrees
  }

  // This is halfway along the leg from X13 to V16.
  expect color_on(tab, "#tracing", sheet.center_of(square("W14")).shifted(0.5, 0.0))
    == tracks.pencil
}

test "with the wrong wind, each card gives the chart's height under its bead" {
  set_time_limit(120s)
  tab = open_game()
  sail_like_the_pilot(tab)
  click_square(tab, square("T14"))

  // In a calm the track runs X16, V14, X16, V18, V16 and T14.
  expect tab.texts(css(".check")) == ["map 1", "map 2", "map 1", "fits", "map 0", "fits"]
  tab.hover("Drift")
  expect ring_at(tab, square("X16")) == tracks.differs
  expect ring_at(tab, square("V18")) == tracks.agrees
}

test "a pin for an earlier sounding is reckoned forward, in whichever wind is named" {
  set_time_limit(120s)
  tab = open_game()
  sail_like_the_pilot(tab)
  tab.click(css(".log > :first-child button"))
  expect tab.is_visible("Pin where we were at 06:00. Height 2 is outlined.")

  // F28 is 2 high. So is the square north of it, but not the one to its south.
  middle = sheet.center_of(square("F28"))
  expect color_on(tab, "#tracing", middle.shifted(0.0, 0.5)) == tracks.pencil
  expect color_on(tab, "#tracing", middle.shifted(0.0, -0.5)) == "clear"
  click_square(tab, square("X11"))
  expect position(tab) == "T9"
  tab.click("Wind: 1 east")
  expect position(tab) == "T14"

  // A second press lets go, and pins are for the present again.
  tab.click(css(".log > :first-child button"))
  click_square(tab, square("D4"))
  expect position(tab) == "D4"
}

test "the named position moves on with the whale, and a move lets go of the sounding" {
  tab = open_game()
  tab.click("Lower the line")
  tab.click(css(".sounding"))
  name_fix(tab, square("A1"), "1 west, 1 south")
  tab.click("Swim north")
  expect position(tab) == "X36"
  click_square(tab, square("F6"))
  expect position(tab) == "F6"
}

test "pointing only previews, and nothing is pinned before the first sounding or in the margin" {
  tab = open_game()
  click_square(tab, square("F6"))
  tab.click("Lower the line")
  point_at_square(tab, square("J21"))
  expect ring_at(tab, square("J21")) != "clear"
  tab.point_at(css("#tracing"), 4.0, 200.0)
  tab.pointer_down()
  tab.pointer_up()
  expect ring_at(tab, square("J21")) == "clear" and position(tab) == "pin the chart"
}

// The tracing paper from D28 to F32, at every sixth of a square.
fn picture(tab: BrowserTab) -> List<Text> {
  corner = sheet.center_of(square("D28")).shifted(-0.4, -0.4)
  points = List.filled_by(30 * 18, i => corner.shifted(F64(i % 30) / 6.0, F64(i / 30) / 6.0))
  colors_on(tab, "#tracing", points)
}

// The track runs D29, D31, D31, F31 and D29, so that a click there pins it by either end.
test "the pointer adds only its label to the track that it has just pinned" {
  set_time_limit(120s)
  tab = open_game("/?voyage=33")
  play(tab, "l d l s l x l q l")
  click_square(tab, square("D29"))
  if each(false, true) { tab.click(css(".log > :first-child button")) }
  point_at_square(tab, square("D29"))
  label = sheet.center_of(square("D29")).shifted(0.0, -1.85)
  expect position(tab) == "D29" and color_on(tab, "#tracing", label) == inks.night
  pointed = picture(tab)
  tab.hover("Drift")
  expect color_on(tab, "#tracing", label) == "clear" and picture(tab) == pointed

  // Anywhere else, there's still a preview.
  point_at_square(tab, square("P11"))
  expect ring_at(tab, square("P11")) != "clear"
}

test "on a zoomed chart a click pins the square under it, and a drag only pans" {
  tab = open_game()
  tab.click("Lower the line")
  tab.click("Zoom in")
  wait(1s)
  click_square(tab, square("J21"))
  expect position(tab) == "J21"
  wait(1s)
  point_at_square(tab, square("M16"))
  tab.pointer_down()
  point_at_square(tab, square("N19"))
  tab.pointer_up()
  expect position(tab) == "J21"
}

test "a double click pins that square and zooms" {
  set_time_limit(120s)
  tab = open_game()
  tab.click("Lower the line")
  whole = chart_box(tab)
  for _ in 0..2 { click_square(tab, square("J21")) }
  wait(1s)
  expect position(tab) == "J21" and chart_box(tab).width > 1.5 * whole.width
}

// Clicks or taps a point of the chart's frame, which stays put as the chart zooms. The wait keeps
// it from making a pair with the next.
fn strike(tab: BrowserTab, at: Point, times: Int, by_finger: Bool = false) {
  frame = css(".zoomable-frame")
  if not by_finger { tab.point_at(frame, at.x, at.y) }
  for _ in 0..times {
    if by_finger { tab.finger_down(frame, at.x, at.y) } else { tab.pointer_down() }
    if by_finger { tab.finger_up() } else { tab.pointer_up() }
  }

  wait(1s)
}

// Where a square's middle now is in the chart's frame.
fn in_frame(tab: BrowserTab, place: Square) -> Point {
  (chart, frame) = (chart_box(tab), tab.bounding_box(css(".zoomable-frame")))
  middle = on_screen(chart, sheet.center_of(place))
  Point { x: chart.x - frame.x + middle.x, y: chart.y - frame.y + middle.y }
}

fn magnification(tab: BrowserTab) -> Text {
  (chart, frame) = (chart_box(tab), tab.bounding_box(css(".zoomable-frame")))
  (chart.width / frame.width).to_fixed(1)
}

test "at full zoom, a double click or a double tap pins that square and shows the whole chart" {
  set_time_limit(120s)
  (place, name, is_phone) = each(
    (square("K16"), "K16", false),
    (square("N21"), "N21", false),
    (square("J22"), "J22", false),
    (square("K16"), "K16", true),
  )

  tab = open_game()
  if is_phone { tab.resize(390, 844) }
  tab.press("l")
  for _ in 0..2 { tab.click("Zoom in") }
  strike(tab, in_frame(tab, place), 2, by_finger: is_phone)
  expect position(tab) == name and magnification(tab) == "1.0"
}

test "three double clicks zoom in, in again and all the way out, and each pins that square" {
  set_time_limit(120s)
  tab = open_game()
  tab.press("l")
  for expected in ["2.0", "4.0", "1.0"] {
    strike(tab, in_frame(tab, square("K16")), 2)
    expect position(tab) == "K16" and magnification(tab) == expected
  }
}

test "at full zoom, a double click on a right answer keeps it, with a sounding held or not" {
  set_time_limit(120s)
  tab = open_game()
  sail_like_the_pilot(tab)
  is_held = each(false, true)
  if is_held { tab.click(css(".log > :first-child button")) }
  place = if is_held { square("X11") } else { square("T14") }
  name_fix(tab, place, "1 east")
  for _ in 0..2 { tab.click("Zoom in") }
  play(tab, "up down")
  wait(1s)
  strike(tab, in_frame(tab, place), 2)
  expect position(tab) == "T14" and magnification(tab) == "1.0"
  expect is_held or tab.has_text(css(".report"), "That's our fix.")
  tab.click("Drop the mail")
  expect tab.is_visible("Delivered to Heathergate")
}

// Enlarges the chart about a point of its frame, to a zoom that no button gives.
fn pinch(tab: BrowserTab, at: Point, growth: F64) {
  frame = css(".zoomable-frame")
  tab.finger_down(frame, at.x, at.y)
  tab.finger_down(frame, at.x + 40.0, at.y, finger: 2)
  tab.finger_move(frame, at.x + 40.0 * growth, at.y, finger: 2)
  for finger in [2, 1] { tab.finger_up(finger: finger) }
  wait(1s)
}

// A point at any height in the frame, and at most `across` of its width from the west.
fn somewhere(frame: BoundingBox, across: F64, edit rng: random.Rng) -> Point {
  Point {
    x: frame.width * (0.02 + across * rng.float()),
    y: frame.height * (0.02 + 0.96 * rng.float()),
  }
}

// Each double click leaves the zoom for the next round. Half of the points are by the west edge,
// where the border lies or soon will.
test "at any zoom and any point, a double click or tap pins just what a single one does" {
  set_time_limit(120s)
  by_finger = each(false, true)
  var rng = random.new(2 * each(0..2) + if by_finger { 1 } else { 0 })
  tab = open_game()
  if by_finger { tab.resize(390, 1400) }
  play(tab, "o l d l")
  frame = tab.bounding_box(css(".zoomable-frame"))
  var pinned = Set<Text>()
  for round in 0..8 {
    if rng.below(2) == 0 {
      pinch(tab, somewhere(frame, 0.7, edit rng), 1.3 + rng.float())
    }

    if rng.below(3) == 0 { tab.click(css(".log > :first-child button")) }
    at = somewhere(frame, if round % 2 == 0 { 0.96 } else { 0.08 }, edit rng)
    positions = [1, 2].map(times => {
      strike(tab, Point { x: frame.width / 2.0, y: frame.height / 2.0 }, 1, by_finger: by_finger)
      strike(tab, at, times, by_finger: by_finger)
      position(tab)
    })

    expect positions[1] == positions[0]
    pinned.add(positions[0])
  }

  expect pinned.size > 4
}

// This point is past the end of a label that has only a square's name and height.
test "the pointer's label has room for a town's name on P14 and R16, and not on R17" {
  set_time_limit(120s)
  tab = open_game()
  for (place, has_town) in [(square("P14"), true), (square("R16"), true), (square("R17"), false)] {
    point_at_square(tab, place)
    end = color_on(tab, "#tracing", sheet.center_of(place).shifted(3.0, -1.85))
    expect (place, end == inks.night) == (place, has_town)
  }
}

test "once a wind is named, the pinned track marks each parcel as that answer has it" {
  set_time_limit(120s)
  tab = open_game()
  sail_like_the_pilot(tab)
  play(tab, "d parcel q parcel")
  click_square(tab, square("D8"))
  (rookgate, here) = (sheet.center_of(square("F9")), sheet.center_of(square("D8")))
  expect parcel_mark(tab, "#tracing", here) == "none"
  tab.click("Wind: 1 east")
  expect [rookgate, here].map(at => parcel_mark(tab, "#tracing", at)) == ["arrived", "lost"]
  expect parcel_mark(tab, "#tracing", sheet.center_of(square("T17"))) == "none"
}

test "a parcel that was dropped with a sounding is marked beside its bead" {
  set_time_limit(120s)
  tab = open_with_answer(square("T14"))
  tab.click("Drop a parcel")
  expect parcel_mark(tab, "#tracing", sheet.center_of(square("T14")).shifted(0.55, 0.55)) == "lost"
  expect ring_at(tab, square("T14")) == tracks.agrees
}
