// Choosing a voyage, by a link, by its number or as the next one.
import test_tabs { TabStorageArea, css }
import ./player {
  deliver, drop_mail_at, heights, open_game, play, sail_like_the_pilot, seals_earned, voyage_line,
}
import ./rules/grid { Fix, Weather, calm, square }
import ./rules/plan { Plan, Ticket }
import ./rules/voyage { Order }
import ./words

with test_tabs

test "a delivery is counted once, and the next voyage starts clean" {
  set_time_limit(120s)
  tab = open_game()
  sail_like_the_pilot(tab)
  deliver(tab)
  tab.reload()
  expect voyage_line(tab) == "Voyage 1 · Breeze · Par 6 · Pilot's round 3 · 1 delivered"
  expect seals_earned(tab) == ["Delivered", "Within par"]
  tab.click("Copy link")
  expect (tab.copied() else "").ends_with("/?voyage=1&weather=breeze")
  tab.click("Next voyage")
  expect voyage_line(tab).starts_with("Voyage 2 · Breeze") and heights(tab).is_empty()
  expect tab.texts(css("#position, #wind")) == ["pin the chart", "pick an arrow"]
}

test "after the last voyage comes the first that hasn't been begun, in the same weather" {
  set_time_limit(120s)
  tab = open_game("/?voyage=1&weather=gale")
  tab.press("l")
  tab.visit("/?voyage=9999&weather=gale")
  tab.press("l")
  drop_mail_at(tab, square("P11"), "2 west")
  expect tab.is_visible("Delivered to Sorrelcombe")
  expect tab.has_text(css("#score"), "Your logbook still allowed 2,750 answers.")
  tab.click("Next voyage")
  expect voyage_line(tab).starts_with("Voyage 2 · Gale")
  tab.click("Voyages")
  expect tab.value(css("dialog input[inputmode]")) == "3"
  expect tab.is_checked("Gale: one of 25 winds")
}

test "a chosen voyage goes in the address, and the one that was left is kept" {
  set_time_limit(120s)
  tab = open_game()
  tab.click("Lower the line")
  tab.click("Voyages")
  tab.type(css("dialog input[inputmode]"), "77")
  tab.click("Gale: one of 25 winds")
  tab.click("Set sail")
  expect tab.address() == "/?voyage=77&weather=gale" and tab.count(css(".rose button")) == 25
  tab.visit("/")
  expect voyage_line(tab).starts_with("Voyage 77 · Gale") and heights(tab).is_empty()
  tab.visit("/?voyage=1")
  expect heights(tab) == [2]
}

// The page plans a voyage in JavaScript, while the tests that pin the voyages run as native code.
test "a link opens the very voyage that its number was published with" {
  set_time_limit(120s)
  weather = each(Weather.breeze, Weather.gale)
  number = each(2, 4321, 9999)
  tab = open_game("/?voyage={number}&weather={weather.name}")
  planned = Plan(Ticket { number, weather })
  var voyage = copy planned.voyage
  for order in [Order.sound, :steer(:east), :sound, :steer(:south), :sound] { voyage.obey(order) }
  answers = voyage.matches().size
  voyage.obey(:drop_mail(Fix { square: square("A1"), wind: calm }))
  verdict = voyage.verdict else panic("the mail has gone")

  play(tab, "l d l x l")
  drop_mail_at(tab, square("A1"), "calm")
  expect voyage_line(tab)
    == "Voyage {number} · {weather.label} · Par {planned.par} · Pilot's round {planned.round}"
  expect heights(tab) == voyage.log.soundings.map(sounding => sounding.height)
  expect tab.texts(css("#truth")) == [words.truth(verdict)]
  expect tab.has_text(css("#score"), words.doubt(answers))
  expect tab.is_visible("No post for {planned.town_nearest(verdict.truth.square).name} today")
}

test "the pilot's round is beside par from the start" {
  set_time_limit(120s)
  (query, round) = each(("2", 2), ("66", 1), ("1&weather=gale", 3), ("3&weather=gale", 2))
  expect voyage_line(open_game("/?voyage={query}")).ends_with(" · Pilot's round {round}")
}

test "a number that's no voyage can't be chosen" {
  set_time_limit(120s)
  tab = open_game()
  tab.click("Voyages")
  tab.type(css("dialog input[inputmode]"), each("", "0", "10000", "whale"))
  expect tab.is_disabled("Set sail")
  tab.click("Cancel")
  expect voyage_line(tab) == "Voyage 1 · Breeze · Par 6 · Pilot's round 3"
}

test "a garbled address or a damaged journal gives the first voyage" {
  set_time_limit(120s)
  tab = open_game("/?voyage=-3&weather=fog")
  expect voyage_line(tab) == "Voyage 1 · Breeze · Par 6 · Pilot's round 3"
  area = each(TabStorageArea.local, TabStorageArea.unsent)
  tab.store(area, "whale.journal", `{"entries": [{"ticket": {"number": 0}}]}`)
  tab.reload()
  tab.click("Lower the line")
  expect heights(tab) == [2]
}
