import test_tabs { BrowserTab, TabStorageArea, css }
import ./player {
  deliver, drop_mail_at, heights, name_fix, open_game, play, sail_like_the_pilot, seals_earned,
}
import ./rules/grid { Fix, Weather, calm, square }
import ./rules/plan { Plan, Ticket }
import ./rules/voyage { Order }
import ./words

with test_tabs

fn voyage_line(tab: BrowserTab) -> Text { tab.texts(css("#voyage")).join("") }

test "a reload keeps the logbook, the tracing and the switches" {
  set_time_limit(120s)
  tab = open_game()
  tab.click("Lower the line")
  tab.click("Swim northwest")
  tab.click("Lower the line")
  name_fix(tab, square("D4"), "1 west")
  tab.click("Overlay")
  tab.reload()
  expect heights(tab) == [2, 1] and not tab.is_checked("Overlay")
  expect tab.texts(css("#position, #wind")) == ["D4", "1 west"]
}

test "a delivery is counted once, and the next voyage starts clean" {
  set_time_limit(120s)
  tab = open_game()
  sail_like_the_pilot(tab)
  deliver(tab)
  tab.reload()
  expect voyage_line(tab) == "Voyage 1 · Breeze · Par 6 · Pilot's round 3 · 1 delivered"
  expect seals_earned(tab) == ["Delivered", "Within par"]
  tab.click("Copy link")
  expect (tab.copied() else "").ends_with("/?voyage=1&weather=breeze")
  tab.click("Next voyage")
  expect voyage_line(tab).starts_with("Voyage 2 · Breeze") and heights(tab).is_empty()
  expect tab.texts(css("#position, #wind")) == ["pin the chart", "pick an arrow"]
}

test "a chosen voyage goes in the address, and the one that was left is kept" {
  set_time_limit(120s)
  tab = open_game()
  tab.click("Lower the line")
  tab.click("Voyages")
  tab.type(css("dialog input[inputmode]"), "77")
  tab.click("Gale: one of 25 winds")
  tab.click("Set sail")
  expect tab.address() == "/?voyage=77&weather=gale" and tab.count(css(".rose button")) == 25
  tab.visit("/")
  expect voyage_line(tab).starts_with("Voyage 77 · Gale") and heights(tab).is_empty()
  tab.visit("/?voyage=1")
  expect heights(tab) == [2]
}

// The page plans a voyage in JavaScript, while the tests that pin the voyages run as native code.
test "a link opens the very voyage that its number was published with" {
  set_time_limit(120s)
  weather = each(Weather.breeze, Weather.gale)
  number = each(2, 4321, 9999)
  tab = open_game("/?voyage={number}&weather={weather.name}")
  planned = Plan(Ticket { number, weather })
  var voyage = copy planned.voyage
  for order in [Order.sound, :steer(:east), :sound, :steer(:south), :sound] { voyage.obey(order) }
  answers = voyage.matches().size
  voyage.obey(:drop_mail(Fix { square: square("A1"), wind: calm }))
  verdict = voyage.verdict else panic("the mail has gone")

  play(tab, "l d l x l")
  drop_mail_at(tab, square("A1"), "calm")
  expect voyage_line(tab)
    == "Voyage {number} · {weather.label} · Par {planned.par} · Pilot's round {planned.round}"
  expect heights(tab) == voyage.log.soundings.map(sounding => sounding.height)
  expect tab.texts(css("#truth")) == [words.truth(verdict)]
  expect tab.has_text(css("#score"), words.doubt(answers))
  expect tab.is_visible("No post for {planned.town_nearest(verdict.truth.square).name} today")
}

test "the pilot's round is beside par from the start" {
  set_time_limit(120s)
  (query, round) = each(("2", 2), ("66", 1), ("1&weather=gale", 3), ("3&weather=gale", 2))
  expect voyage_line(open_game("/?voyage={query}")).ends_with(" · Pilot's round {round}")
}

test "a number that's no voyage can't be chosen" {
  set_time_limit(120s)
  tab = open_game()
  tab.click("Voyages")
  tab.type(css("dialog input[inputmode]"), each("", "0", "10000", "whale"))
  expect tab.is_disabled("Set sail")
  tab.click("Cancel")
  expect voyage_line(tab) == "Voyage 1 · Breeze · Par 6 · Pilot's round 3"
}

test "a garbled address or a damaged journal gives the first voyage" {
  set_time_limit(120s)
  tab = open_game("/?voyage=-3&weather=fog")
  expect voyage_line(tab) == "Voyage 1 · Breeze · Par 6 · Pilot's round 3"
  area = each(TabStorageArea.local, TabStorageArea.unsent)
  tab.store(area, "whale.journal", `{"entries": [{"ticket": {"number": 0}}]}`)
  tab.reload()
  tab.click("Lower the line")
  expect heights(tab) == [2]
}

test "two tabs on one voyage share its soundings, and a third voyage disturbs neither" {
  set_time_limit(120s)
  (first, second, third) = (open_game(), open_game(), open_game("/?voyage=5"))
  first.click("Lower the line")
  third.click("Lower the line")
  second.click("Swim northwest")
  first.click("Lower the line")
  expect heights(first) == [2, 1] and heights(second) == [2, 1]
  expect heights(third).size == 1
}

test "the game goes on when nothing can be saved" {
  tab = open_game()
  tab.set_storage_full(true)
  tab.click("Lower the line")
  tab.click("Swim northwest")
  tab.click("Lower the line")
  expect heights(tab) == [2, 1]
}

test "on a phone the page fits the screen, and a tap pins the chart" {
  tab = test_tabs.open_blank_tab()
  tab.add_touch_screen()
  tab.resize(360, 1400)
  tab.set_reduced_motion(true)
  tab.visit("/")
  tab.tap("Lower the line")
  chart = tab.bounding_box(css("#tracing"))
  tab.finger_down(css("#tracing"), chart.width * 0.51, chart.height * 0.52)
  tab.finger_up()
  expect tab.texts(css("#position")) == ["M19"]
  expect not tab.overflows_horizontally(css("html"))
}

test "the controls stay in a laptop's window, however long the logbook grows" {
  set_time_limit(120s)
  tab = open_game()
  tab.resize(1280, 720)
  before = tab.bounding_box("Drop the mail")
  play(tab, "l d ".repeat(12))
  expect tab.bounding_box("Drop the mail") == before and before.y + before.height < 720.0
}

// Nothing has to be scrolled to, but for the length of a phone's page.
fn expect_to_fit(tab: BrowserTab, height: Int, is_phone: Bool) {
  page = tab.bounding_box(css(".game"))
  expect is_phone or page.y + page.height <= F64(height)
  expect not tab.overflows_horizontally(css("html, .log, .log-parcels, .station, .postcard"))
}

// This day has eight soundings, twelve moves, three parcels and an answer that's wrong in both
// parts.
test "the fullest helm, logbook and postcard fit a laptop's window, and a phone's width" {
  set_time_limit(120s)
  (width, height) = each((1280, 720), (1366, 680), (1536, 730), (360, 1400))
  tab = open_game()
  tab.resize(width, height)
  expect_to_fit(tab, height, width < 400)
  sail_like_the_pilot(tab)
  play(tab, "w parcel l")
  name_fix(tab, square("W28"), "1 west, 1 south")
  play(tab, "s parcel l z parcel s s s s")
  expect_to_fit(tab, height, width < 400)
  tab.click("Drop the mail")
  expect tab.count(css(".sounding, .move")) == 20 and tab.count(css(".parcels li")) == 6
  expect_to_fit(tab, height, width < 400)
}

test "random play never breaks the page" {
  set_time_limit(120s)
  open_game().run_random_steps(80)
}
