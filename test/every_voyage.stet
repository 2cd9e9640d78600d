// Plans all 19,998 voyages, and checks that each is just as it was when it was first published.
// A saved voyage or a link is only a number, so people's games would change with any of them.
// It also checks that no route could serve more towns than the pilot's round.
import fnv
import parallel
import ../site/src/rules/grid { Fix, Square, Weather }
import ../site/src/rules/pilot
import ../site/src/rules/plan { Plan, Ticket, last_number }
import ../site/src/rules/towns { Town }

// These are from the published game. If one differs, mend the code, and leave the number alone.
table Part | in_breeze: u64     | in_gale: u64 {
  charts   | 0x82d967fbe4c23899 | 0x1e22a452aecbd17e
  starts   | 0x8fc586da4fa2c797 | 0x0c6039c634af1f95
  winds    | 0xcc747c814cbe87bc | 0x93b98b0e36224767
  pars     | 0xc2704483e98ae8db | 0x4a88f70d227041de
  towns    | 0x2549268b8ef7e15e | 0x752b55f4376fdf57
}

// Whether the whale can be over a square in just so many hours. Apart from the wind, its strokes
// add up to any even distance of at most two an hour, along each axis.
fn can_swim(from: Fix, to: Square, hours: Int) -> Bool {
  (east, south) = from.square.moved(hours * from.wind.east, hours * from.wind.south).way_to(to)
  east % 2 == 0 and south % 2 == 0 and max(east.abs(), south.abs()) <= 2 * hours
}

// The most towns that can be served, found a town at a time, where the pilot goes an hour at a
// time.
fn most_served(waiting: [Town], from: Fix, least_hours: Int, hours: Int, parcels: Int) -> Int {
  if parcels == 0 { return 0 }
  var most = 0
  for town in waiting {
    others = waiting.filter(other => other != town)
    for i in 0..9 {
      square = town.square.moved(i % 3 - 1, i / 3 - 1)
      for spent in least_hours..=hours {
        if not can_swim(from, square, spent) { continue }
        later = most_served(others, Fix { ..from, square }, 1, hours - spent, parcels - 1)
        most = max(most, 1 + later)
        if most == parcels { return most }
      }
    }
  }

  most
}

// A hash of each part of one voyage. It panics if the pilot doesn't deliver the mail at par, or if
// her round isn't the best.
fn hashes_of(ticket: Ticket) -> List<u64> {
  plan = Plan(ticket)
  var voyage = copy plan.voyage
  for order in pilot.sail(plan.voyage, plan.towns) else [] { voyage.obey(order) }
  verdict = voyage.verdict else panic("the pilot gave up on voyage {ticket.number}")
  if not verdict.is_delivered() or voyage.log.soundings.size != plan.par {
    panic("the pilot didn't deliver voyage {ticket.number} at par")
  }

  hour = voyage.log.soundings[plan.par - 1].hour
  found = Fix { ..verdict.truth, square: voyage.log.square_at(hour, verdict.truth) }
  most = most_served(plan.towns, found, 0, 12 - hour, 3)
  if plan.round != most {
    panic("voyage {ticket.number} has a round of {plan.round}, not {most}")
  }

  if plan.towns.is_empty() { panic("voyage {ticket.number} has no town") }
  Part.all.map(part => fnv.hash_64(match part {
    :charts => grid.all_squares().map(square => "{voyage.ground.height(square)}").join("")
    :starts => voyage.log.square_at(0, verdict.truth).name()
    :winds => "{verdict.truth.wind.east} {verdict.truth.wind.south}"
    :pars => "{plan.par}"
    :towns => plan.towns.map(town => "{town.name} {town.square.name()}").join(" ")
  }))
}

fn main() -> u8 {
  var has_changed = false
  for weather in Weather.all {
    numbers = List.filled_by(last_number, i => Ticket { number: i + 1, weather })
    voyages = parallel.map(numbers, hashes_of)
    for part in Part.all {
      found = fnv.hash_64(voyages.map(hashes => hashes[Int(part)].hex(16)).join(""))
      if found != (if weather == :breeze { part.in_breeze } else { part.in_gale }) {
        Log.line(
          "The {part.name} have changed in a {weather.name}, and now give 0x{found.hex(16)}."
        )
        has_changed = true
      }
    }
  }

  if has_changed { 1 } else { 0 }
}
