import test_tabs { BrowserTab, css, role, wait }
import ../player {
  click_square, heights, logged_parcels, name_fix, open_game, open_with_answer, play,
  sail_like_the_pilot, seals_earned,
}
import ../rules/grid { square }

with test_tabs

test "the whale can't be steered until the first sounding, and no hour has two" {
  tab = open_game()
  expect tab.is_disabled("Swim north")
    and tab.is_visible("Cloud all round, and we've lost our place.")
  tab.click("Lower the line")
  expect tab.is_disabled("Lower the line") and tab.is_enabled("Swim north")
  tab.click("Swim north")
  expect tab.is_visible("We swam north, and the wind had its say.")
  expect tab.is_enabled("Lower the line")
  expect tab.texts(css("#soundings-left, #hours-left")) == ["7", "11"]
}

test "the buttons sail the pilot's voyage, as the keys do" {
  set_time_limit(120s)
  (tab, by_keys) = (open_game(), open_game(browser: "another"))
  tab.click("Lower the line")
  for heading in ["northwest", "southeast", "northeast", "west", "northwest"] {
    tab.click("Swim {heading}")
    tab.click("Lower the line")
  }

  sail_like_the_pilot(by_keys)
  expect heights(tab) == [2, 1, 3, 0, 1, 1]
  expect tab.stored(:unsent, "whale.journal") == by_keys.stored(:unsent, "whale.journal")
}

test "the report says what the line brings up" {
  set_time_limit(120s)
  (number, keys, news) = each(
    (1, "l", "Height 2. The line comes up grassy."),
    (1, "l q l", "Height 1. The line comes up muddy."),
    (1, "l q l c l e l", "Height 0. The line comes up dripping."),
    (5, "l", "Height 4. The line comes up with heather."),
    (75, "l d l", "Height 8. The line comes up gritty."),
    (122, "l q l", "Height 9. The line comes up with snow."),
  )

  tab = open_game("/?voyage={number}")
  play(tab, keys)
  expect tab.is_visible(news)
}

test "the report tells of a drift, and the advice offers a sounding" {
  tab = open_game()
  play(tab, "l q l c l e l s")
  expect tab.is_visible("We drifted for an hour on the wind.")
  expect tab.is_visible("Sound here, or save the line and steer on.")
}

test "the line runs out after eight soundings" {
  set_time_limit(120s)
  tab = open_game()
  tab.click("Overlay")
  for _ in 0..8 {
    tab.click("Lower the line")
    tab.click("Drift")
  }

  expect tab.texts(css("#soundings-left, #hours-left")) == ["0", "4"]
    and tab.is_disabled("Lower the line")
  expect tab.is_visible("That was the last of the line. Name your fix.")
}

test "the whale stops at dusk, where one more sounding can be taken" {
  set_time_limit(120s)
  tab = open_game()
  tab.click("Lower the line")
  for _ in 0..12 { tab.click("Swim east") }
  expect tab.is_disabled("Swim east")
    and tab.is_visible("It's dusk. Sound once more, and name your fix.")
  tab.click("Lower the line")
  expect tab.texts(css(".log time")) == ["06:00", "18:00"]
  expect tab.is_visible("It's dusk. Name your fix.")
}

test "an arrow's tip names it, and doesn't get in the way of its neighbor" {
  tab = open_game()
  tab.click("Lower the line")
  tab.hover("Drift")
  wait(1s)
  expect tab.texts(role(:tooltip)) == ["Drift"]
  tab.click(each("Swim south", "Swim north"))
  expect tab.texts(css("#hours-left")) == ["11"]
}

test "the arrows point the way that their names say" {
  tab = open_game()
  for (name, turn) in [("Swim north", -90), ("Swim east", 0), ("Wind: 1 west, 1 south", 135)] {
    expect tab.attribute(css("[aria-label='{name}'] path"), "transform") == "rotate({turn})"
  }
}

fn stores(tab: BrowserTab) -> List<Text> {
  tab.texts(css("#soundings-left, #hours-left, #parcels-left"))
}

test "a parcel can go from the first sounding, once between moves, and costs and tells nothing" {
  set_time_limit(120s)
  tab = open_game()
  expect tab.is_disabled("Drop a parcel") and stores(tab) == ["8", "12", "3"]
  tab.click("Lower the line")
  tab.click("Drop a parcel")
  expect stores(tab) == ["7", "12", "2"] and tab.is_visible("130 places and 9 winds fit.")
  expect tab.is_visible("Height 2. A parcel sinks into the cloud.")
  expect logged_parcels(tab) == ["06:00"] and tab.is_disabled("Drop a parcel")
  tab.click("Drift")
  tab.click("Drop a parcel")
  expect tab.is_visible("A parcel sinks into the cloud.") and stores(tab) == ["7", "11", "1"]
}

const parcel_advice = "Drop parcels at towns before the mail."

test "the advice mentions parcels until the last has gone, even while a sounding is held" {
  set_time_limit(120s)
  tab = open_game()
  expect tab.is_visible(parcel_advice)
  tab.press("l")
  tab.click(css(".sounding"))
  for _ in 0..3 {
    expect tab.is_visible(parcel_advice)
    tab.press("s")
    tab.click("Drop a parcel")
  }

  expect not tab.is_visible(parcel_advice)
}

test "one parcel can go at dusk, and then the advice forgets the others" {
  set_time_limit(120s)
  tab = open_game()
  play(tab, "o l" + " d".repeat(12))
  expect tab.is_visible(parcel_advice)
  tab.click("Drop a parcel")
  expect stores(tab) == ["7", "0", "2"] and tab.is_disabled("Drop a parcel")
  expect not tab.is_visible(parcel_advice)
}

fn destinations(tab: BrowserTab) -> Text { tab.texts(css(".helm button span")).join(" ") }

fn marked(tab: BrowserTab) -> List<Text> { tab.texts(css(".helm button.waiting:has(.wanted)")) }

test "the helm gives each move's square by the answer, right or wrong, and marks a waiting town" {
  set_time_limit(120s)
  tab = open_game()
  sail_like_the_pilot(tab)
  click_square(tab, square("T14"))
  expect destinations(tab) == "" and marked(tab).is_empty()
  tab.click("Wind: 1 east")
  expect destinations(tab) == "R13 R15 R17 T13 T15 T17 V13 V15 V17" and marked(tab) == ["R15"]
  expect tab.attribute("Swim north", "aria-description")
    == "to R15, where Heathergate is waiting for a parcel"
  click_square(tab, square("F6"))
  expect destinations(tab) == "D5 D7 D9 F5 F7 F9 H5 H7 H9" and marked(tab) == ["D9", "F9"]
}

test "a town that has had a parcel by the answer is no longer marked" {
  set_time_limit(120s)
  tab = open_with_answer(square("T14"))
  tab.press("w")
  expect marked(tab) == ["P14", "P16", "R14", "R16"]
  tab.click("Drop a parcel")
  expect marked(tab).is_empty()

  // By this answer the parcel was lost, and Heathergate is still waiting.
  click_square(tab, square("T14"))
  expect marked(tab) == ["R15"]
}

const asking = "Pin T14, and name that wind."
const agreeing = "That's our fix."

test "the advice asks for the overlay's last answer, except while that's the player's own" {
  set_time_limit(120s)
  tab = open_game()
  sail_like_the_pilot(tab)
  expect tab.is_visible(asking)
  click_square(tab, square("T14"))
  expect tab.is_visible(asking)
  tab.click("Wind: 1 east")
  expect tab.is_visible(agreeing) and not tab.is_visible(asking)
  tab.press("x")
  expect tab.is_visible(agreeing)
  tab.press("u")
  expect tab.is_visible(agreeing)
  if each(false, true) { tab.click("Wind: calm") } else { click_square(tab, square("T15")) }
  expect tab.is_visible(asking) and not tab.is_visible(agreeing)
}

test "while a sounding is held, the advice asks for that pin, even if the answer is right" {
  set_time_limit(120s)
  tab = open_game()
  sail_like_the_pilot(tab)
  tab.click(css(".log > :first-child button"))
  name_fix(tab, square("X11"), "1 east")
  expect tab.is_visible("Pin where we were at 06:00. Height 2 is outlined.")
  expect not tab.is_visible(agreeing) and tab.texts(css("#position")) == ["T14"]
  tab.click(css(".log > :first-child button"))
  expect tab.is_visible(agreeing) and tab.texts(css("#position")) == ["T14"]
}

test "without the overlay the advice never agrees with an answer, and taking back costs no seal" {
  set_time_limit(120s)
  tab = open_game()
  tab.press("o")
  sail_like_the_pilot(tab)
  click_square(tab, square("T14"))
  for control in ["Wind: 1 east", "Swim south", "Take back"] {
    tab.click(control)
    expect not tab.screen().contains(agreeing)
  }

  tab.click("Drop the mail")
  expect seals_earned(tab) == ["Delivered", "Within par", "No overlay"]
}
