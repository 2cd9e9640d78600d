// Turns a ticket into its chart, its towns, its hidden start, its par and the pilot's round.
import json { Json }
import random
import ./grid { Fix, Square, Weather }
import ./parcels { arrivals }
import ./pilot
import ./terrain
import ./towns { Town }
import ./voyage { Voyage, after_orders }

pub const last_number = 9999

pub type VoyageNumber = Int where 1 <= it <= last_number, "Choose a number from 1 to 9999."

// All that's needed to sail the same voyage again.
pub data Ticket { number: VoyageNumber, weather: Weather }
pub Ticket is Json

pub const first_ticket = Ticket { number: 1, weather: :breeze }

pub fn Ticket.next(self) -> Ticket { Ticket { ..self, number: @number % last_number + 1 } }

// With fewer than five the start was merely lucky, and more than six leaves no room for mistakes.
pub type Par = Int where 5 <= it <= 6

// `round` is how many of the pilot's parcels arrive.
pub data Plan { voyage: Voyage, towns: List<Town>, par: Par, round: Int }

// Tries starts over land, in a shuffled order, until the pilot has shown that one can be solved.
pub fn Plan.new(ticket: Ticket) -> Plan {
  // The voyage is in the weather that was asked for, hasn't begun, and can be won at par with
  // a full round.
  claim result.voyage.weather == ticket.weather and not result.voyage.has_begun()
  claim pilot.sail(result.voyage, result.towns) is some(orders)
    and pilot.delivers(result.voyage, orders, result.par)
    and arrivals(result.towns, after_orders(result.voyage, orders)) == result.round

  weather = ticket.weather
  seed = ticket.number * Weather.all.size + Int(weather)
  var rng = random.new(seed)
  ground = terrain.chart_for(u64(seed))
  settled = towns.settle(ground, edit rng)
  winds = weather.winds()
  var starts = grid.all_squares().filter(square => ground.height(square) > 0)
  rng.shuffle(edit starts)
  for square in starts {
    start = Fix { square, wind: winds[rng.below(winds.size)] }
    voyage = Voyage.begin(ground, weather, start) else continue
    orders = pilot.sail(voyage, settled) else continue
    par = Par.of(orders.count(order => order is :sound)) else continue
    return Plan { voyage, towns: settled, par, round: arrivals(settled, voyage.after(orders)) }
  }

  panic("every chart has hundreds of starts, and about half of them are fair")
}

// The mail is for whichever town is nearest when it's dropped.
pub fn Plan.town_nearest(self, square: Square) -> Town {
  @towns.min_by(town => town.square.distance_to(square)) else panic("every chart has a town")
}
