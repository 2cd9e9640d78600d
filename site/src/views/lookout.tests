import test_tabs { BrowserTab, css, wait }
import ../paint/inks
import ../pixels { color_name }
import ../player { open_game }
import ../rules/chart { Height }

with test_tabs

// The color just under the level of this height, beside the line.
fn color_below(tab: BrowserTab, height: Height) -> Text {
  box = tab.bounding_box(css("#sky"))
  y = (below.ground_level(height) + 7.0) * box.height / air.height
  color_name(tab.color_at(css("#sky"), box.width * 0.47, y))
}

test "the line finds the ground at the sounded height, and a move leaves it behind" {
  tab = open_game(moves: each(false, true))
  expect color_below(tab, 2) != inks.tint(2)
  tab.click("Lower the line")
  wait(1s)
  expect color_below(tab, 2) == inks.tint(2) and color_below(tab, 3) != inks.tint(3)
  tab.click("Swim west")
  wait(1s)
  expect color_below(tab, 2) != inks.tint(2) and tab.texts(css("#clock")) == ["07:00"]
}
