// The page as a whole: its layout, and play at random.
import test_tabs { BrowserTab, css }
import ./player { name_fix, open_game, play, sail_like_the_pilot }
import ./rules/grid { square }

with test_tabs

test "on a phone the page fits the screen, and a tap pins the chart" {
  tab = test_tabs.open_blank_tab()
  tab.add_touch_screen()
  tab.resize(360, 1400)
  tab.set_reduced_motion(true)
  tab.visit("/")
  tab.tap("Lower the line")
  chart = tab.bounding_box(css("#tracing"))
  tab.finger_down(css("#tracing"), chart.width * 0.51, chart.height * 0.52)
  tab.finger_up()
  expect tab.texts(css("#position")) == ["M19"]
  expect not tab.overflows_horizontally(css("html"))
}

test "the controls stay in a laptop's window, however long the logbook grows" {
  set_time_limit(120s)
  tab = open_game()
  tab.resize(1280, 720)
  before = tab.bounding_box("Drop the mail")
  play(tab, "l d ".repeat(12))
  expect tab.bounding_box("Drop the mail") == before and before.y + before.height < 720.0
}

// Nothing has to be scrolled to, but for the length of a phone's page.
fn expect_to_fit(tab: BrowserTab, height: Int, is_phone: Bool) {
  page = tab.bounding_box(css(".game"))
  expect is_phone or page.y + page.height <= F64(height)
  expect not tab.overflows_horizontally(css("html, .log, .log-parcels, .station, .postcard"))
}

// This day has eight soundings, twelve moves, three parcels and an answer that's wrong in both
// parts.
test "the fullest helm, logbook and postcard fit a laptop's window, and a phone's width" {
  set_time_limit(120s)
  (width, height) = each((1280, 720), (1366, 680), (1536, 730), (360, 1400))
  tab = open_game()
  tab.resize(width, height)
  expect_to_fit(tab, height, width < 400)
  sail_like_the_pilot(tab)
  play(tab, "w parcel l")
  name_fix(tab, square("W28"), "1 west, 1 south")
  play(tab, "s parcel l z parcel s s s s")
  expect_to_fit(tab, height, width < 400)
  tab.click("Drop the mail")
  expect tab.count(css(".sounding, .move")) == 20 and tab.count(css(".parcels li")) == 6
  expect_to_fit(tab, height, width < 400)
}

test "random play never breaks the page" {
  set_time_limit(120s)
  open_game().run_random_steps(80)
}
