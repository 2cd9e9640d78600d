import test_tabs { css }
import ../player { click_square, open_game, sail_like_the_pilot }
import ../rules/grid { square }

with test_tabs

test "the wind rose lights just the winds that fit, and only with the overlay" {
  set_time_limit(120s)
  tab = open_game()
  tab.click("Lower the line")
  expect tab.count(css(".fits")) == 9
  finish = open_game(browser: "another")
  sail_like_the_pilot(finish)
  expect finish.name_of(css(".fits")) == "Wind: 1 east" and finish.count(css(".ruled-out")) == 8
  finish.click("Overlay")
  expect finish.count(css(".fits, .ruled-out")) == 0
}

test "the mail can't be dropped until both the position and the wind are named" {
  tab = open_game()
  tab.click("Lower the line")
  click_square(tab, square("J21"))
  expect tab.is_disabled("Drop the mail")
  tab.click("Wind: calm")
  expect tab.is_enabled("Drop the mail")
}
