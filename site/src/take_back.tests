// Taking a move back, on the page.
import test_tabs { BrowserTab, css, wait }
import ./paint/sheet { center_of }
import ./paint/tracks
import ./pixels { color_on, colors_on, lit_squares }
import ./player {
  deliver, drop_mail_at, heights, logged_parcels, name_fix, open_game, open_with_answer, play,
  sail_like_the_pilot, seals_earned,
}
import ./rules/grid { square, square_at }

with test_tabs

fn shown(tab: BrowserTab, selector: Str) -> Text { tab.texts(css(selector)).join(" ") }

// The overlay's color at each place for a spark, all along one row of the chart.
fn sparks_on_row(tab: BrowserTab, row: grid.Row) -> List<Text> {
  places = List.filled_by(9 * 12, i => {
    center_of(square_at(3 * (i / 9), row)).shifted(0.29 * F64(i % 3 - 1), 0.29 * F64(i / 3 % 3 - 1))
  })

  colors_on(tab, "#lanterns", places)
}

test "a move that's taken back gives back its hour, its place in the logbook and the sparks" {
  set_time_limit(120s)
  tab = open_game(moves: each(false, true))
  expect tab.is_disabled("Take back")
  tab.click("Lower the line")
  expect tab.is_disabled("Take back")
  (lit, sparks, bridge) = (lit_squares(tab), sparks_on_row(tab, 23), shown(tab, ".bridge"))

  tab.click("Swim north")
  expect shown(tab, "#clock, #tally, #hours-left") == "07:00 421 places and 9 winds fit. 11"
  wait(300ms)
  expect sparks_on_row(tab, 23) != sparks

  // The move's animation mustn't go on, or be played again.
  tab.click("Take back")
  wait(200ms)
  expect sparks_on_row(tab, 23) == sparks and lit_squares(tab) == lit
  expect shown(tab, "#clock, #tally, #soundings-left, #hours-left")
    == "06:00 130 places and 9 winds fit. 7 12"
  expect shown(tab, ".bridge") == bridge and tab.count(css(".move")) == 0
  expect tab.is_disabled("Take back") and tab.is_disabled("Lower the line")

  // The button had the focus when it went off.
  tab.press("d")
  expect shown(tab, "#clock") == "07:00"
}

test "U takes back one move however long it's held, and none that a sounding has followed" {
  set_time_limit(120s)
  tab = open_game()
  play(tab, "l q l d x")
  expect shown(tab, "#clock, #tally").starts_with("09:00 155 places")
  tab.key_down("u")
  tab.key_repeat("u")
  tab.key_repeat("u")
  tab.key_up("u")
  expect shown(tab, "#clock, #tally").starts_with("08:00 141 places")
  for _ in 0..2 {
    tab.press("u")
    expect shown(tab, "#clock, #tally").starts_with("07:00 73 places")
  }

  play(tab, "c l e l a l q l")
  expect heights(tab) == [2, 1, 3, 0, 1, 1]
  expect shown(tab, ".log time") == "06:00 07:00 08:00 09:00 10:00 11:00"
  deliver(tab)
  expect tab.has_text(css("#truth"), "We were over T14 (as you said)")
  expect seals_earned(tab) == ["Delivered", "Within par"]
}

test "the position and the helm's squares go back with the move" {
  set_time_limit(120s)
  tab = open_with_answer(square("T14"))
  tab.click("Swim south")
  expect shown(tab, "#position") == "V15"
  tab.click("Take back")
  expect shown(tab, "#position") == "T14"
  expect shown(tab, ".helm button span") == "R13 R15 R17 T13 T15 T17 V13 V15 V17"
}

test "a pin at the end of the leg goes back to its start, and the track then turns about that" {
  set_time_limit(120s)
  tab = open_game()
  sail_like_the_pilot(tab)
  tab.press("x")
  name_fix(tab, square("V16"), "1 east")
  first_ring = center_of(square("X12")).shifted(-0.4, 0.0)
  ring = color_on(tab, "#tracing", first_ring)
  expect ring == tracks.agrees or ring == tracks.differs

  tab.click("Take back")
  expect shown(tab, "#position, #wind") == "T15 1 east"
  expect color_on(tab, "#tracing", first_ring) == ring
  tab.click("Wind: calm")
  expect shown(tab, "#position") == "T15"
}

test "the day's last move can be taken back at dusk, and the true track doesn't have it" {
  set_time_limit(120s)
  tab = open_with_answer(square("T14"))
  play(tab, "s s s s s s s")
  expect shown(tab, "#clock, #position") == "18:00 T21" and tab.is_disabled("Swim north")
  tab.click("Take back")
  expect shown(tab, "#clock, #position") == "17:00 T20" and tab.is_enabled("Swim north")
  tab.click("Swim north")
  tab.click("Drop the mail")
  expect tab.is_visible("Delivered to Larkford") and tab.has_text(css("#truth"), "over R21")
  expect seals_earned(tab) == ["Delivered", "Within par"]

  // These are halfway from T20 to R21, and at T21.
  points = [center_of(square("S20")).shifted(0.5, 0.0), center_of(square("T21"))]
  expect colors_on(tab, "#reveal", points) == ["#8a1c5c", "clear"]
  (screen, saved) = (tab.screen(), tab.stored(:unsent, "whale.journal"))
  tab.press("u")
  expect tab.screen() == screen and tab.stored(:unsent, "whale.journal") == saved
}

test "a move across the chart's edge is taken back, in every tab and after a reload" {
  set_time_limit(120s)
  (tab, other) = (open_game("/?voyage=2"), open_game("/?voyage=2"))
  play(tab, "l e l q l z l d l")
  name_fix(tab, square("U9"), "1 west")
  play(tab, "w q q q")
  expect shown(tab, "#position") == "M35"
  tab.click("Take back")
  for is_reloaded in [false, true] {
    if is_reloaded { tab.reload() }
    for it in [tab, other] {
      expect shown(it, "#clock, #position") == "13:00 O2" and lit_squares(it) == [square("O2")]
    }
  }

  tab.click("Take back")
  for it in [tab, other] { expect shown(it, "#clock, #position") == "12:00 Q5" }
}

test "taking back is free, however often" {
  set_time_limit(120s)
  tab = open_game("/?voyage=1&weather=gale")
  play(tab, "l" + " c u".repeat(20))
  expect shown(tab, "#tally, #hours-left") == "90 places and 25 winds fit. 12"
  play(tab, "z l e l e l w l c l")
  drop_mail_at(tab, square("W19"), "2 south")
  expect tab.is_visible("We were over W19 (as you said), and the wind was 2 south (as you said).")
  expect seals_earned(tab) == ["Delivered", "Within par"]
}

test "a move that a parcel has followed stands, and a later one goes without disturbing it" {
  set_time_limit(120s)
  tab = open_with_answer(square("T14"))
  play(tab, "w parcel")
  for steps in ["u", "d u u"] {
    play(tab, steps)
    expect tab.is_disabled("Take back") and tab.is_disabled("Drop a parcel")
    expect shown(tab, "#clock, #parcels-left, #position") == "12:00 2 R15"
    expect logged_parcels(tab) == ["12:00 R15 Heathergate"]
  }
}

test "taking a move back lets go of a sounding, and doesn't undo a glimpse of the overlay" {
  set_time_limit(120s)
  tab = open_game()
  play(tab, "o l w o o")
  tab.click(css(".sounding"))
  tab.press("u")
  expect tab.attribute(css(".sounding"), "aria-pressed") == "false"
  drop_mail_at(tab, square("X11"), "1 east")
  expect seals_earned(tab) == ["Delivered", "Within par"]
}

test "a voyage with thousands of moves taken back opens, and plays on" {
  set_time_limit(120s)
  tab = open_game()
  orders = `["sound"` + `,{"steer":"east"},"take_back"`.repeat(5000) + "]"
  entry = `{"ticket":{"number":1,"weather":"breeze"},"has_seen_overlay":true,"orders":` + orders
  tab.store(:unsent, "whale.journal", `{"entries":[` + entry + "}]}")
  tab.reload()
  play(tab, "w u q l")
  expect heights(tab) == [2, 1] and shown(tab, "#hours-left") == "11"
}
