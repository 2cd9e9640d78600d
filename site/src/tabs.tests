// Several tabs on one voyage, including one that has missed another's saves.
import test_tabs { css }
import ./player {
  click_square, deliver, heights, name_fix, open_game, open_with_answer, play, sail_like_the_pilot,
  seals_earned, unheard_by,
}
import ./rules/grid { square }

with test_tabs

test "two tabs on one voyage share its soundings, and a third voyage disturbs neither" {
  set_time_limit(120s)
  (first, second, third) = (open_game(), open_game(), open_game("/?voyage=5"))
  first.click("Lower the line")
  third.click("Lower the line")
  second.click("Swim northwest")
  first.click("Lower the line")
  expect heights(first) == [2, 1] and heights(second) == [2, 1]
  expect heights(third).size == 1
}

test "a parcel is kept by a reload, and shared with a second tab" {
  set_time_limit(120s)
  (tab, other) = (open_game(), open_game())
  sail_like_the_pilot(tab)
  tab.click("Swim north")
  tab.click("Drop a parcel")
  tab.reload()
  for it in [tab, other] {
    expect it.texts(css("#parcels-left, .parcels time")) == ["2", "12:00"]
    expect it.is_disabled("Drop a parcel")
  }
}

test "a tab that missed a glimpse of the overlay can't win its seal back" {
  set_time_limit(120s)
  tab = open_game()
  tab.click("Overlay")
  sail_like_the_pilot(tab)
  unheard_by(tab, () => {
    tab.click("Overlay")
    tab.click("Overlay")
  })

  deliver(tab)
  expect seals_earned(tab) == ["Delivered", "Within par"]
}

test "a tab that missed the drop doesn't get a second try" {
  set_time_limit(120s)
  tab = open_game()
  sail_like_the_pilot(tab)
  name_fix(tab, square("T14"), "calm")
  unheard_by(tab, () => tab.click("Drop the mail"))
  tab.click(each("Wind: 1 east", "Drift"))
  expect tab.is_visible("No post for Heathergate today")
}

test "a tab that missed the delivery can't take away a seal that it earned" {
  set_time_limit(120s)
  tab = open_game()
  tab.click("Overlay")
  sail_like_the_pilot(tab)
  unheard_by(tab, () => deliver(tab))
  tab.click("Overlay")
  expect seals_earned(tab) == ["Delivered", "Within par", "No overlay"]
}

test "a tab that missed a sounding catches up, and gives no order on an old logbook" {
  set_time_limit(120s)
  tab = open_game()
  tab.click("Lower the line")
  name_fix(tab, square("X11"), "calm")
  unheard_by(tab, () => {
    tab.click("Swim northwest")
    tab.click("Lower the line")
  })

  tab.click(each("Swim east", "Drop the mail", "Drop a parcel"))
  expect heights(tab) == [2, 1] and tab.texts(css("#hours-left, #parcels-left")) == ["11", "3"]
}

test "a tab that missed a take-back catches up, and takes back no move that it hasn't seen" {
  set_time_limit(120s)
  tab = open_game()
  play(tab, "l w")
  unheard_by(tab, () => play(tab, "u d"))
  tab.click("Take back")
  expect tab.count(css(".move")) == 1 and tab.attribute(css(".move"), "aria-label") == "Swim east"
}

test "a tab that missed a take-back doesn't lose the track by pinning the hour that has gone" {
  set_time_limit(120s)
  tab = open_game()
  tab.press("l")
  click_square(tab, square("X11"))
  tab.press("w")
  unheard_by(tab, () => tab.press("u"))
  click_square(tab, square("D4"))
  expect tab.texts(css("#clock, #position")) == ["06:00", "X11"]
}

test "the logbook checks the answer that was dropped, whatever another tab has traced" {
  set_time_limit(120s)
  tab = open_with_answer(square("T14"))
  unheard_by(tab, () => tab.click("Wind: calm"))
  tab.click("Drop the mail")
  expect tab.is_visible("Delivered to Heathergate")
  expect tab.texts(css(".check")) == List.filled(6, "fits")
}
