import test_tabs { css, role, wait }
import ./player { click_square, open_game }
import ./rules/grid { square }

with test_tabs

test "a whole voyage can be sailed from the keyboard" {
  set_time_limit(120s)
  tab = open_game()
  for key in ["l", "q", "l", "c", "l", "e", "l", "a", "l", "q", "l", "up"] { tab.press(key) }
  expect tab.texts(css(".log .height")) == ["2", "1", "3", "0", "1", "1"]
  expect tab.texts(css("#position")) == ["M19"]
  for _ in 0..7 { tab.press("down") }
  for _ in 0..5 { tab.press("left") }

  // The second press would be too strong for a breeze.
  tab.press("shift+right")
  tab.press("shift+right")
  tab.press_in("Drop the mail", "enter")
  expect tab.is_visible("Delivered to Heathergate")
}

test "the arrow keys move a pin that was placed by a click" {
  tab = open_game()
  tab.press("l")
  click_square(tab, square(0, 5))
  tab.press("left")
  expect tab.texts(css("#position")) == ["F36"]
}

test "the arrow keys pan a zoomed chart that has the focus, as the help says" {
  set_time_limit(120s)
  tab = open_game()
  for key in ["l", "up"] { tab.press(key) }
  tab.press_in(role(:group, "Chart"), "+")
  wait(1s)
  left = tab.bounding_box(css("#tracing")).x
  tab.press("left")
  wait(1s)
  expect tab.bounding_box(css("#tracing")).x > left and tab.texts(css("#position")) == ["M19"]
  for key in ["tab", "tab", "tab", "tab", "left"] { tab.press(key) }
  expect tab.texts(css("#position")) == ["M18"]
  tab.press("?")
  tab.click("Keys")
  expect tab.has_text(css("dialog"), "the arrows pan it")
}

test "a key for an order that isn't allowed spends nothing" {
  tab = open_game()
  for key in ["w", "l", "l", "l"] { tab.press(key) }
  expect tab.texts(css("#soundings-left, #hours-left")) == ["7", "12"]
}

test "the switches have keys, and no key reaches the game through the help" {
  tab = open_game()
  tab.press("o")
  tab.press("h")
  expect not tab.is_checked("Overlay") and tab.is_checked("Spot heights")
  tab.press("?")
  tab.press("l")
  tab.click("Back to the chart")
  expect tab.texts(css("#soundings-left")) == ["8"]
}

test "a held key steers only once, but keeps moving the pin" {
  tab = open_game()
  tab.press("l")
  for key in ["d", "right"] {
    tab.key_down(key)
    tab.key_repeat(key)
    tab.key_repeat(key)
    tab.key_up(key)
  }

  expect tab.texts(css("#hours-left, #position")) == ["11", "M21"]
}
