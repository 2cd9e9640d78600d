import ../site/src/rules/grid { Weather }
import ../site/src/rules/plan { Plan, Ticket, last_number }

// Planning panics if a chart has no fair start.
fn main() -> u8 {
  for weather in Weather.all {
    for number in 1..=last_number {
      if Plan(Ticket { number, weather }).towns.is_empty() { panic("voyage {number} has no town") }
    }

    Console.print("{weather.label}: all {last_number} voyages can be solved")
  }

  0
}
