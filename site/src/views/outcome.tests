import random
import test_tabs { BrowserTab, css, wait }
import ../paint/inks
import ../paint/sheet
import ../paint/tracks
import ../pixels { color_on, colors_on, levels, parcel_mark }
import ../player {
  deliver, drop_mail_at, heights, logged_parcels, name_fix, open_game, open_with_answer, play,
  sail_like_the_pilot, seals_earned, voyage_line,
}
import ../rules/grid { Square, rows, square }

with test_tabs

test "the right position and wind deliver the mail to the nearest town" {
  set_time_limit(120s)
  tab = open_game(moves: true)
  sail_like_the_pilot(tab)
  deliver(tab)
  wait(3s)
  expect tab.is_visible("Delivered to Heathergate")
  expect tab.is_visible("We were over T14 (as you said), and the wind was 1 east (as you said).")
  expect tab.is_visible("You took 6 soundings, and par is 6. Your logbook left no doubt.")
  expect seals_earned(tab) == ["Delivered", "Within par"]
  expect color_on(tab, "#reveal", sheet.center_of(square("Q15")).shifted(-0.3, 0.25)) == "#ffffff"
  expect tab.count(css(".log-note")) == 0
  expect not tab.is_visible("Drop the mail") and not tab.is_visible("Lower the line")
}

test "the right position with the wrong wind loses the mail" {
  set_time_limit(120s)
  tab = open_game()
  sail_like_the_pilot(tab)
  drop_mail_at(tab, square("T14"), "calm")
  expect tab.is_visible("No post for Heathergate today")
  expect tab.is_visible("We were over T14 (as you said), and the wind was 1 east (not calm).")
  expect seals_earned(tab).is_empty()
  expect voyage_line(tab) == "Voyage 1 · Breeze · Par 6 · Pilot's round 3"
}

test "a wild guess is answered with the true track" {
  tab = open_game()
  tab.click("Lower the line")
  drop_mail_at(tab, square("J21"), "1 east")
  expect tab.is_visible("We were over X11 (not J21), and the wind was 1 east (as you said).")
  expect tab.is_visible(
    "You took 1 sounding, and par is 6. Your logbook still allowed 1,170 answers."
  )
  expect color_on(tab, "#reveal", sheet.center_of(square("X11")).shifted(-0.4, 0.0))
    == tracks.agrees
}

// The tracks' inks, and those that have been washed pale.
const marks: List<(Text, Text)> = [
  ("green", "#12813f"),
  ("red", "#d1281c"),
  ("true line", "#8a1c5c"),
  ("pale green", "#62a776"),
  ("pale red", "#de6d5f"),
  ("pale line", "#6e769c"),
]

// A wash may round a color by a little.
fn mark(color: Str) -> Text {
  if color == "clear" { return color }
  near = marks.first_where(((_, ink)) => {
    [0, 1, 2].all(i => (levels(ink)[i] - levels(color)[i]).abs() <= 2)
  })

  near?.0 else color
}

fn marks_at(tab: BrowserTab, places: [Square], east: F64, south: F64) -> List<Text> {
  points = places.map(place => sheet.center_of(place).shifted(east, south))
  colors_on(tab, "#reveal", points).map(color => mark(color))
}

fn rings_at(tab: BrowserTab, places: [Square]) -> List<Text> { marks_at(tab, places, -0.4, 0.0) }

const true_track: List<Square> = [
  square("X11"), square("V10"), square("X13"), square("V16"), square("V15"), square("T14"),
]

test "after lost mail the chart has the named track too, and the logbook says that it checks that" {
  set_time_limit(120s)
  tab = open_game(moves: each(false, true))
  sail_like_the_pilot(tab)
  drop_mail_at(tab, square("F6"), "1 east")
  wait(3s)
  named = [square("J3"), square("H2"), square("J5"), square("H8"), square("H7"), square("F6")]
  expect rings_at(tab, named[..1]) == ["pale green"]
  expect rings_at(tab, named[1..]) == List.filled(5, "pale red")
  expect rings_at(tab, true_track) == List.filled(6, "green")

  // These are halfway along each track's third leg.
  expect marks_at(tab, [square("I6"), square("W14")], 0.5, 0.0) == ["pale line", "true line"]
  expect tab.texts(css(".check")) == ["fits", "map 4", "map 1", "map 2", "map 2", "map 4"]
  expect tab.texts(css(".logbook .log-note"))
    == ["These cards check the answer that you named: F6 and 1 east. Its track is the paler one."]
}

// This one runs X12, V11, X14, V17, V16 and T15, so it meets the true one at V16.
test "the named track lies beneath the true one" {
  set_time_limit(120s)
  tab = open_game()
  sail_like_the_pilot(tab)
  drop_mail_at(tab, square("T15"), "1 east")
  expect tab.texts(css(".check"))[4] == "map 0"
  expect rings_at(tab, true_track) == List.filled(6, "green")
}

// A label just above T14 would cover the named track's beads at R13 and R14, or S13 and S14.
test "the labels cover no ring of the named track, even where only its wind is wrong" {
  set_time_limit(120s)
  (named, wind, beads) = each(
    (square("P12"), "1 east", [square("R13"), square("R14")]),
    (square("Q12"), "1 east", [square("S13"), square("S14")]),
    (square("T14"), "1 east, 1 south", [square("S11"), square("R10")]),
  )

  tab = open_game()
  sail_like_the_pilot(tab)
  drop_mail_at(tab, named, wind)
  expect rings_at(tab, beads).all(ring => ring is "pale green" | "pale red")
}

// How tall each dark label is, down a line of the ending's sheet. A whole one is 40 pixels, so two
// that overlap give a 40 and something less.
fn label_heights(tab: BrowserTab, x: F64, near: Square) -> List<Int> {
  middle = sheet.center_of(near).y.to_int_clamped()
  ys = List.filled_by(288, i => middle - 288 + 2 * i).filter(y => 0.0 < F64(y) < sheet.height)
  colors = colors_on(tab, "#reveal", ys.map(y => sheet.Point { x, y: F64(y) + 0.5 }))
  var dark = List<Int>(), heights = List<Int>()
  for i, y in ys {
    if colors[i] == inks.night { dark.push(y) }
  }

  while dark.min() is some(top) {
    bottom = dark.last_where(y => y < top + 40) else top
    heights.push(bottom + 2 - top)
    dark.retain(y => y > bottom)
  }

  heights
}

test "a miss by one square has two labels that can be read" {
  set_time_limit(120s)
  tab = open_game()
  sail_like_the_pilot(tab)
  drop_mail_at(tab, square("T15"), "1 east")
  expect label_heights(tab, sheet.center_of(square("T14")).x, square("T14")) == [40, 40]
}

// These keys leave the first voyage at the bottom edge, near the top and the bottom, and in the
// open.
test "wherever a near miss lands, both labels are whole and neither covers a mark" {
  set_time_limit(120s)
  (keys, truth) = each(
    ("l", square("X11")),
    ("l x", square("B12")),
    ("l w", square("V12")),
    ("l w w w", square("R14")),
  )
  var rng = random.new(rows * each(0..3) + truth.row)
  near = grid.all_squares().filter(place => {
    place != truth
      and (place.column - truth.column).abs() <= 2
      and (place.row - truth.row).abs() <= 2
  })

  named = near[rng.below(near.size)]
  tab = open_game()
  play(tab, keys)
  drop_mail_at(tab, named, "calm")
  between = (sheet.center_of(truth).x + sheet.center_of(named).x) / 2.0
  expect (named, label_heights(tab, between, truth)) == (named, [40, 40])
  for place in [named, truth] {
    expect color_on(tab, "#reveal", sheet.center_of(place)) != inks.night
  }
}

test "one sounding over par costs its seal" {
  set_time_limit(120s)
  tab = open_with_answer(square("T14"))
  tab.click("Drift")
  tab.click("Lower the line")
  tab.click("Drop the mail")
  expect seals_earned(tab) == ["Delivered"]
}

fn round(tab: BrowserTab) -> List<Text> { tab.texts(css("#round, .postcard .parcels li")) }

fn parcels_at(tab: BrowserTab, places: [Square]) -> List<Text> {
  places.map(place => parcel_mark(tab, "#reveal", sheet.center_of(place)))
}

// This is the voyage that README.md works through.
test "three parcels to three towns, the last at dusk, make a full round" {
  set_time_limit(120s)
  tab = open_with_answer(square("T14"))
  expect heights(tab) == [2, 1, 3, 0, 1, 1]
  play(tab, "w parcel d e w parcel q q q parcel")
  expect tab.texts(css("#position")) == ["H19"]
  tab.click("Drop the mail")
  expect round(tab) == [
    "3 parcels arrived, against the pilot's 3.",
    "12:00 R15 Heathergate",
    "15:00 N22 Larkford",
    "18:00 H19 Ottermere",
  ]
  expect tab.is_visible("Delivered to Ottermere")
  expect seals_earned(tab) == ["Delivered", "Within par", "Full round"]
}

test "a full round earns nothing if the mail is lost" {
  set_time_limit(120s)
  tab = open_with_answer(square("T14"))
  play(tab, "w parcel d e w parcel q q q parcel")
  tab.press("left")
  tab.click("Drop the mail")
  expect round(tab)[0] == "3 parcels arrived, against the pilot's 3."
    and seals_earned(tab).is_empty()
}

test "a parcel is lost at a town that has had one, and out of reach" {
  set_time_limit(120s)
  tab = open_with_answer(square("T14"))
  play(tab, "w parcel s parcel s parcel s")
  expect tab.is_disabled("Drop a parcel") and tab.texts(css("#position")) == ["R18"]
  tab.click("Drop the mail")
  expect round(tab) == [
    "1 parcel arrived, against the pilot's 3.",
    "12:00 R15 Heathergate",
    "13:00 R16 lost: Heathergate had had one",
    "14:00 R17 lost: out of reach",
  ]
  expect parcels_at(tab, [square("R15"), square("R16"), square("R17")])
    == ["arrived", "lost", "lost"]
  expect seals_earned(tab) == ["Delivered", "Within par"]
}

test "after a wrong answer the postcard has the truth, and the logbook says what it said before" {
  set_time_limit(120s)
  tab = open_with_answer(square("F6"))
  play(tab, "d parcel q parcel")
  reckoned: List<Text> = ["12:00 F9 Rookgate", "13:00 D8 lost"]
  expect logged_parcels(tab) == reckoned and tab.texts(css("#position")) == ["D8"]
  tab.click("Drop the mail")
  expect round(tab)[1..] == ["12:00 T17 lost: out of reach", "13:00 R16 Heathergate"]
  expect seals_earned(tab).is_empty() and logged_parcels(tab) == reckoned
  expect parcels_at(tab, [square("T17"), square("R16"), square("F9")])
    == ["lost", "arrived", "none"]
}

test "matching a round of two, over the chart's edge, is a full round with a parcel aboard" {
  set_time_limit(120s)
  tab = open_game("/?voyage=2")
  play(tab, "l e l q l z l d l")
  name_fix(tab, square("U9"), "1 west")
  play(tab, "w q q q parcel c z a q parcel")
  expect tab.texts(css("#parcels-left, #position")) == ["1", "O27"]
  tab.click("Drop the mail")
  expect round(tab) == [
    "2 parcels arrived, against the pilot's 2.",
    "14:00 M35 Fallowhaven",
    "18:00 O27 Heathergate",
  ]
  expect seals_earned(tab).has("Full round")
}

// A label just above X13 would cover the parcel at V12.
test "lost mail's labels keep off the parcels" {
  set_time_limit(120s)
  tab = open_game()
  play(tab, "l w parcel x")
  drop_mail_at(tab, square("K31"), "calm")
  expect tab.has_text(css("#truth"), "X13") and parcels_at(tab, [square("V12")]) == ["lost"]
}
