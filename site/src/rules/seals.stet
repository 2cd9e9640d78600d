// The seals that a delivered letter earns.
import ./parcels { arrivals }
import ./pilot
import ./plan { Plan, Ticket }
import ./voyage { Voyage, after_orders }

pub table Seal | label: Str {
  delivered    | "Delivered"
  thrifty      | "Within par"
  by_eye       | "No overlay"
  full_round   | "Full round"
}

pub fn Seal.is_earned(self, voyage: Voyage, plan: Plan, has_seen_overlay: Bool) -> Bool {
  // Lost mail earns nothing, however few soundings it took.
  claim if result {
    voyage.verdict is some(verdict) and verdict.named == verdict.truth
  }

  // A delivery earns one seal, keeping within par a second, never seeing the overlay a third, and
  // as many parcels arriving as the pilot's a fourth.
  claim if voyage.verdict is some(verdict) and verdict.named == verdict.truth {
    result
      == not ((self == :thrifty and voyage.log.soundings.size > plan.par)
        or (self == :by_eye and has_seen_overlay)
        or (self == :full_round and arrivals(plan.towns, voyage) < plan.round))
  }

  verdict = voyage.verdict else return false
  verdict.is_delivered() and match self {
    :delivered => true
    :thrifty => voyage.log.soundings.size <= plan.par
    :by_eye => not has_seen_overlay
    :full_round => arrivals(plan.towns, voyage) >= plan.round
  }
}

// No voyage has a seal that can't be won: the pilot's own orders win all four at once.
pub proof fn every_seal_can_be_earned(ticket: Ticket, seal: Seal) {
  claim if Plan.new(ticket) returns plan {
    pilot.sail(plan.voyage, plan.towns) is some(orders)
      and seal.is_earned(after_orders(plan.voyage, orders), plan, false)
  }
}
