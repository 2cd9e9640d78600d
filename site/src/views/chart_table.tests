import test_tabs { BrowserTab, css, wait }
import ../paint/sheet { Point }
import ../pixels { color_on, colors_on, levels, lit_squares }
import ../player { drop_mail_at, open_game, sail_like_the_pilot }
import ../rules/grid { square }
import ../rules/plan { Plan, first_ticket }
import ../rules/towns { Town }
import ../paint/inks

with test_tabs

test "the map paints each height in the legend's color" {
  tab = open_game()
  ground = Plan(first_ticket).voyage.ground
  expect tab.texts(css(".legend .height")) == ["0", "1", "2", "3", "4", "5", "6", "7", "8", "9"]
  for height in 0..=highest {
    square = ground.squares_at(height)[3]
    expect color_on(tab, "#country", sheet.center_of(square)) == inks.tint(height)
  }
}

test "the overlay lights what fits, and narrows to the truth" {
  set_time_limit(120s)
  tab = open_game()
  tab.click("Lower the line")
  expect tab.texts(css("#tally")) == ["130 places and 9 winds fit."]
  ground = Plan(first_ticket).voyage.ground
  expect lit_squares(tab) == ground.squares_at(2)

  finish = open_game(browser: "another", moves: true)
  sail_like_the_pilot(finish)
  expect finish.texts(css("#tally")) == ["1 place and 1 wind fit."]
  expect lit_squares(finish) == [square("T14")]
  finish.click("Swim north")
  expect lit_squares(finish) == [square("R15")]
  expect color_on(finish, "#lanterns", sheet.center_of(square("R15")).shifted(0.3, 0.0))
    == inks.gold
}

test "with the overlay off, nothing on the page tells what fits" {
  set_time_limit(120s)
  tab = open_game()
  sail_like_the_pilot(tab)
  expect tab.is_visible("Pin T14, and name that wind.")
  tab.click("Overlay")
  wait(1s)
  expect tab.count(css("#tally")) == 0 and not tab.screen().contains("T14")
  expect color_on(tab, "#lanterns", sheet.center_of(square("T14"))) == "clear"
  expect color_on(tab, "#lanterns", sheet.center_of(square("D4"))) == "clear"
}

test "another voyage draws its own country" {
  set_time_limit(120s)
  tab = open_game()
  tab.click("Voyages")
  tab.click("Set sail")
  summit = Plan(first_ticket.next()).voyage.ground.squares_at(9)[0]
  expect Plan(first_ticket).voyage.ground.height(summit) != 9
  expect color_on(tab, "#country", sheet.center_of(summit)) == inks.tint(9)
}

// The colors along a line through a point, a pixel apart, and `reach` of them to each side.
fn colors_across(tab: BrowserTab, canvas: Str, at: Point, reach: Int) -> List<List<Int>> {
  points = List.filled_by(2 * reach + 1, i => Point { ..at, x: at.x + F64(i - reach) })
  colors_on(tab, canvas, points).filter(color => color != "clear").map(levels)
}

// Whether there's lettering to the east of a town's dot and above it, between two rows of digits.
// Nothing else there is so dark, not even a coast.
fn has_name(tab: BrowserTab, canvas: Str, town: Town) -> Bool {
  colors_across(tab, canvas, country.town_dot(town).shifted(0.6, -0.42), 16)
    .any(color => color.all(level => level < 70))
}

test "spot heights take the place of the towns' names, and leave their dots clear of the digits" {
  set_time_limit(120s)
  tab = open_game()
  tab.resize(1400, 900, pixel_ratio: 2.0)
  towns = Plan(first_ticket).towns
  expect towns.size == 6 and towns.has(Town { name: "Heathergate", square: square("Q15") })
  for shows_heights in [false, true] {
    if shows_heights { tab.click("Spot heights") }
    for town in towns {
      expect color_on(tab, "#country", country.town_dot(town)) == "#9c2f2a"
      expect has_name(tab, "#country", town) == not shows_heights

      // The dot is red, and its rim is paper.
      digit = colors_across(tab, "#country", sheet.center_of(town.square).shifted(0.0, -0.1), 5)
      expect digit.all(color => color[0] < 240 and color[0] < color[1] + 50)
      expect digit.any(color => color.all(level => level < 125)) == shows_heights
    }
  }
}

// Naming S14 would put a label right over Heathergate's name.
test "once the mail has gone, the chart names the postcard's town, with spot heights or without" {
  set_time_limit(120s)
  tab = open_game()
  if each(false, true) { tab.click("Spot heights") }
  sail_like_the_pilot(tab)
  drop_mail_at(tab, each(square("T14"), square("S14")), "1 east")
  expect tab.has_text(css(".postcard h2"), "Heathergate")
  for town in Plan(first_ticket).towns {
    expect has_name(tab, "#reveal", town) == (town.name == "Heathergate")
    expect color_on(tab, "#reveal", country.town_dot(town)) != inks.night
  }
}

// A point on each side of a town's reach, where a line of the grid crosses it.
fn reach_edges(town: Town) -> List<Point> {
  [(1.5, 0.5), (-1.5, 0.5), (0.5, 1.5), (0.5, -1.5)].map(
    ((east, south)) => sheet.center_of(town.square).shifted(east, south)
  )
}

test "each town's reach is outlined, with spot heights or without, and keeps its tints" {
  set_time_limit(120s)
  tab = open_game()
  tab.resize(1400, 900, pixel_ratio: 2.0)
  plan = Plan(first_ticket)
  for shows_heights in [false, true] {
    if shows_heights { tab.click("Spot heights") }
    for town in plan.towns {
      outline = colors_on(tab, "#country", reach_edges(town))
      expect outline == List<Text>.filled(4, country.reach_ink)
    }
  }

  // These are the squares in Heathergate's reach that are clear of its name and the coast.
  tab.click("Spot heights")
  for place in [square("P14"), square("P15"), square("R14")] {
    tint = inks.tint(plan.voyage.ground.height(place))
    expect color_on(tab, "#country", sheet.center_of(place)) == tint
  }
}

test "the three sheets lie exactly on top of each other, in that order" {
  tab = open_game()
  expect tab.count(css("#country + #lanterns + #tracing")) == 1
  boxes = tab.bounding_boxes(css(".sheet canvas"))
  expect boxes == [boxes[0], boxes[0], boxes[0]]
}
