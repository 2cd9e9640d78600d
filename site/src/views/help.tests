import test_tabs { BrowserTab, css, role }
import ../player { deliver, open_game, play, sail_like_the_pilot }

with test_tabs

fn open_help() -> BrowserTab {
  tab = open_game()
  tab.click("How to play")
  tab
}

test "the help says how to read each kind of mark" {
  tab = open_help()
  expect tab.is_visible("A white spark in the middle is the calm.")
  for mark in ["gold spark", "blue spark", "faint dot", "red dot", "dark square"] {
    expect tab.has_text(css("#marks"), mark)
  }
}

test "the help explains parcels, their marks and the pilot's round" {
  tab = open_help()
  for topic in [
    "You carry 3", "dashed red line", "box with a tick", "pilot's round", "Full round",
  ] {
    expect tab.has_text(css("dialog"), topic)
  }
}

test "the help says how to take a move back, and when one stands" {
  tab = open_help()
  expect tab.has_text(css("dialog"), "Take back, or the key U, undoes your latest move")
  expect tab.has_text(css("dialog"), "lowered the line or dropped a parcel after it")
  tab.click(css("summary"))
  expect tab.has_text(css(".shortcuts"), "Take back")
}

test "the help says what a double click does" {
  expect open_help().has_text(css("dialog"), "A double click on a square pins it and zooms.")
}

test "the help's key opens it from a zoomed chart, and it says what the arrows do there" {
  set_time_limit(120s)
  tab = open_game()
  if each(false, true) {
    sail_like_the_pilot(tab)
    deliver(tab)
  }

  tab.click("Zoom in")
  tab.press_in(role(:group, "Chart"), "?")
  tab.click("Keys")
  expect tab.has_text(css("dialog"), "the arrows move the pin, and a zoomed chart follows it")
  expect tab.has_text(css("dialog"), "Before and after that, they pan a zoomed chart")
}

test "no key reaches the game through the help" {
  tab = open_game()
  play(tab, "? l")
  tab.click("Back to the chart")
  expect tab.texts(css("#soundings-left")) == ["8"]
}
