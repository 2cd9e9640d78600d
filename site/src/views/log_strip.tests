import test_tabs { BrowserTab, css }
import ../player {
  click_square, heights, logged_parcels, open_game, play, sail_like_the_pilot, seals_earned,
}
import ../rules/grid { square }

with test_tabs

test "the logbook lists each sounding with its time, and the moves between them" {
  set_time_limit(120s)
  tab = open_game()
  expect tab.count(css(".sounding")) == 0 and tab.count(css(".unspent")) == 8
  sail_like_the_pilot(tab)
  tab.click("Drift")
  expect heights(tab) == [2, 1, 3, 0, 1, 1]
  expect tab.texts(css(".log time")) == ["06:00", "07:00", "08:00", "09:00", "10:00", "11:00"]
  expect tab.count(css(".move")) == 6 and tab.count(css(".unspent")) == 2
  expect tab.attribute(css(".log > :nth-child(4)"), "aria-label") == "Swim southeast"
}

// What each of the empty slots says.
fn slots(tab: BrowserTab) -> List<Text> { tab.texts(css(".unspent")) }

test "the slot for the pilot's last sounding says par, until it's filled" {
  set_time_limit(120s)
  tab = open_game()
  expect slots(tab) == ["", "", "", "", "", "par", "", ""]
  play(tab, "l q l c l e l a l")
  expect slots(tab) == ["par", "", ""]
  play(tab, "q l")
  expect slots(tab) == ["", ""]
  tab.visit("/?voyage=2")
  expect slots(tab) == ["", "", "", "", "par", "", "", ""]
}

test "the logbook places the parcels once there's an answer, by that alone, and costs no seal" {
  set_time_limit(120s)
  tab = open_game()
  tab.press("o")
  sail_like_the_pilot(tab)
  play(tab, "d parcel q parcel")
  click_square(tab, square("D8"))
  expect logged_parcels(tab) == ["12:00", "13:00"]
  tab.click("Wind: 1 east")
  expect logged_parcels(tab) == ["12:00 F9 Rookgate", "13:00 D8 lost"]
  click_square(tab, square("R16"))
  expect logged_parcels(tab) == ["12:00 T17 lost", "13:00 R16 Heathergate"]
  tab.click("Drop the mail")
  expect seals_earned(tab) == ["Delivered", "Within par", "No overlay"]
}
