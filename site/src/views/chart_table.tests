import test_tabs { BrowserTab, css, wait }
import ../player { color_on, lit_squares, open_game, sail_like_the_pilot }
import ../rules/grid { square }
import ../rules/plan { Plan, first_ticket }

with test_tabs

test "the map paints each height in the legend's color" {
  tab = open_game()
  ground = Plan(first_ticket).voyage.ground
  expect tab.texts(css(".legend .height")) == ["0", "1", "2", "3", "4", "5", "6", "7", "8", "9"]
  for height in 0..=highest {
    square = ground.squares_at(height)[3]
    expect color_on(tab, "#country", sheet.center_of(square)) == inks.tint(height)
  }
}

test "the overlay lights what fits, and narrows to the truth" {
  set_time_limit(120s)
  tab = open_game()
  tab.click("Lower the line")
  expect tab.texts(css("#tally")) == ["130 places and 9 winds fit."]
  ground = Plan(first_ticket).voyage.ground
  expect lit_squares(tab) == ground.squares_at(2)

  finish = open_game(browser: "another", moves: true)
  sail_like_the_pilot(finish)
  expect finish.texts(css("#tally")) == ["1 place and 1 wind fit."]
  expect lit_squares(finish) == [square(13, 19)]
  finish.click("Swim north")
  expect lit_squares(finish) == [square(14, 17)]
  expect color_on(finish, "#lanterns", sheet.center_of(square(14, 17)).shifted(0.3, 0.0))
    == inks.gold
}

test "a spark's place in its square tells its wind" {
  tab = open_game()
  tab.click("Lower the line")
  tab.click("Drift")
  wait(1s)

  // F28 is 2 high and H28 isn't, so a wind to the south leads to G28, and one to the north doesn't.
  middle = sheet.center_of(square(27, 6))
  expect color_on(tab, "#lanterns", middle.shifted(0.0, 0.25)) == inks.gold
  expect color_on(tab, "#lanterns", middle.shifted(0.0, -0.25)) == "clear"
}

test "with the overlay off, nothing on the page tells what fits" {
  set_time_limit(120s)
  tab = open_game()
  sail_like_the_pilot(tab)
  expect tab.is_visible("Pin T14, and name that wind.")
  tab.click("Overlay")
  wait(1s)
  expect tab.count(css("#tally")) == 0 and not tab.screen().contains("T14")
  expect color_on(tab, "#lanterns", sheet.center_of(square(13, 19))) == "clear"
  expect color_on(tab, "#lanterns", sheet.center_of(square(3, 3))) == "clear"
}

test "another voyage draws its own country" {
  set_time_limit(120s)
  tab = open_game()
  tab.click("Voyages")
  tab.click("Set sail")
  summit = Plan(first_ticket.next()).voyage.ground.squares_at(9)[0]
  expect Plan(first_ticket).voyage.ground.height(summit) != 9
  expect color_on(tab, "#country", sheet.center_of(summit)) == inks.tint(9)
}

test "spot heights take the place of the towns" {
  tab = open_game()
  dot = country.town_dot(Plan(first_ticket).towns[0])
  expect color_on(tab, "#country", dot) == "#9c2f2a"
  tab.click("Spot heights")
  expect color_on(tab, "#country", dot) != "#9c2f2a"
}

test "a last match is a dark lantern in a gold frame, with its spark on the side that its wind blows to" {
  set_time_limit(120s)
  tab = open_game()
  sail_like_the_pilot(tab)
  middle = sheet.center_of(square(13, 19))
  expect color_on(tab, "#lanterns", middle.shifted(0.35, 0.0)) == inks.gold
  expect color_on(tab, "#lanterns", middle.shifted(-0.35, 0.0)) == inks.night
  expect color_on(tab, "#lanterns", middle.shifted(-0.48, 0.0)) == inks.gold
}
