import test_tabs { css }
import ../player { open_game, sail_like_the_pilot }

with test_tabs

test "the logbook lists each sounding with its time, and the moves between them" {
  set_time_limit(120s)
  tab = open_game()
  expect tab.count(css(".sounding")) == 0 and tab.count(css(".unspent")) == 8
  sail_like_the_pilot(tab)
  tab.click("Drift")
  expect tab.texts(css(".log .height")) == ["2", "1", "3", "0", "1", "1"]
  expect tab.texts(css(".log time")) == ["06:00", "07:00", "08:00", "09:00", "10:00", "11:00"]
  expect tab.count(css(".move")) == 6 and tab.count(css(".unspent")) == 2
  expect tab.attribute(css(".log > :nth-child(4)"), "aria-label") == "Swim southeast"
}
