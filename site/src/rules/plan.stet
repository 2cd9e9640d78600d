// Turns a voyage's number into its chart, its towns, its hidden start and its par.
import random
import ./grid { Fix, Square, Weather }
import ./pilot
import ./terrain
import ./towns { Town }
import ./voyage { Voyage }

pub const last_number = 9999

pub type VoyageNumber = Int where 1 <= it <= last_number, "Choose a number from 1 to 9999."

// With fewer than five the start was merely lucky, and more than six leaves no room for mistakes.
pub type Par = Int where 5 <= it <= 6

pub data Plan { number: VoyageNumber, voyage: Voyage, towns: List<Town>, par: Par }

// Tries starts over land, in a shuffled order, until the pilot has shown that one can be solved.
pub fn Plan.new(number: VoyageNumber, weather: Weather) -> Plan {
  seed = number * Weather.all.size + Int(weather)
  var rng = random.new(seed)
  ground = terrain.chart_for(u64(seed))
  settled = towns.settle(ground, edit rng)
  winds = weather.winds()
  var starts = grid.all_squares().filter(square => ground.height(square) > 0)
  rng.shuffle(edit starts)
  for square in starts {
    start = Fix { square, wind: winds[rng.below(winds.size)] }
    voyage = Voyage.begin(ground, weather, start) else continue
    orders = pilot.sail(voyage) else continue
    par = Par.of(orders.count(order => order is :sound)) else continue
    return Plan { number, voyage, towns: settled, par }
  }

  panic("every chart has hundreds of starts, and about half of them are fair")
}

// The mail is for whichever town is nearest when it's dropped.
pub fn Plan.town_nearest(self, square: Square) -> Town {
  @towns.min_by(town => town.square.distance_to(square)) else panic("every chart has a town")
}
