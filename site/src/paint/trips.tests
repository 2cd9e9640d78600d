// What the overlay's tests share. They sail a voyage in a tab and by the rules at once, and then
// compare what the chart shows with what fits.
import random
import test_tabs { BrowserTab }
import ../pixels { chart_box, color_seen, lit_squares }
import ../player { open_game }
import ../rules/grid { Heading, Square, Weather, Wind }
import ../rules/plan { Plan, Ticket, VoyageNumber, last_number }
import ../rules/towns { Town }
import ../rules/voyage { Voyage }
import ../views/helm { order_name }
import ../words
import ./sheet { center_of }

pub data Trip { tab: BrowserTab, voyage: Voyage, towns: List<Town> }

// Trips in one test need a `browser` each, or they would share their saves.
pub fn Trip.new(
  number: VoyageNumber,
  weather: Weather,
  moves: Bool = false,
  browser: Str = "tab",
) -> Trip {
  Plan { voyage, towns, .. } = Plan(Ticket { number, weather })
  tab = open_game("/?voyage={number}&weather={weather.name}", browser: browser, moves: moves)
  Trip { tab, voyage, towns }
}

pub fn Trip.sound(edit self) {
  @voyage.obey(:sound)
  @tab.click("Lower the line")
}

pub fn Trip.steer(edit self, heading: Heading) {
  @voyage.obey(:steer(heading))
  @tab.click(order_name(heading))
}

// Sounds at the start, and after every move.
pub fn sail(number: VoyageNumber, weather: Weather, headings: [Heading]) -> Trip {
  var trip = Trip(number, weather, browser: "{number} {headings.size}")
  trip.sound()
  for heading in headings {
    trip.steer(heading)
    trip.sound()
  }

  trip
}

// Random trips come from seeds, since a test with parameters would open hundreds of browsers.
pub fn any_trip(weather: Weather, edit rng: random.Rng, moves: Bool = false) -> Trip {
  Trip(1 + rng.below(last_number), weather, moves: moves)
}

pub fn any_heading(edit rng: random.Rng) -> Heading { Heading.all[rng.below(Heading.all.size)] }

// White for the calm, blue for a push of 2, and otherwise gold.
fn color_for(wind: Wind) -> List<Int> {
  if wind == grid.calm { return [255, 255, 255] }
  if wind.east.abs() == 2 or wind.south.abs() == 2 { [95, 212, 255] } else { [255, 210, 77] }
}

// Reads a square as the help says to: a wind fits if there's a spark of its color where it sits on
// the wind rose. Blending two sheets may round a color by a little.
pub fn Trip.winds_shown(self, place: Square) -> List<Wind> {
  box = chart_box(@tab)
  step = if @voyage.weather == :gale { 0.19 } else { 0.29 }
  @voyage.weather.winds().filter(wind => {
    at = center_of(place).shifted(step * F64(wind.east), step * F64(wind.south))
    (seen, color) = (color_seen(@tab, box, at), color_for(wind))
    [0, 1, 2].all(i => (seen[i] - color[i]).abs() <= 2)
  })
}

// Each of these squares shows just the winds that fit there.
pub fn Trip.expect_winds_that_fit(self, places: [Square]) {
  matches = @voyage.matches()
  for place in places {
    fitting = matches.filter(fix => fix.square == place).map(fix => fix.wind)
    expect (place, @winds_shown(place)) == (place, fitting)
  }
}

// All that the chart shows, in words.
pub fn Trip.answers_shown(self) -> List<Text> {
  lit_squares(@tab).map(place => {
    "{place.name()}: {@winds_shown(place).map(words.wind_name).join("; ")}"
  })
}
