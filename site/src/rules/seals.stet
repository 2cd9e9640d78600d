// The seals that a delivered letter earns.
import ./voyage { Voyage }

pub table Seal | label: Str {
  delivered    | "Delivered"
  thrifty      | "Within par"
  by_eye       | "No overlay"
}

pub fn Seal.is_earned(self, voyage: Voyage, par: Int, has_seen_overlay: Bool) -> Bool {
  // Lost mail earns nothing, however few soundings it took.
  claim if result {
    voyage.verdict is some(verdict) and verdict.named == verdict.truth
  }

  // A delivery earns one seal, keeping within par a second, and never seeing the overlay a third.
  claim if voyage.verdict is some(verdict) and verdict.named == verdict.truth {
    result
      == not ((self == :thrifty and voyage.log.soundings.size > par)
        or (self == :by_eye and has_seen_overlay))
  }

  verdict = voyage.verdict else return false
  verdict.is_delivered() and match self {
    :delivered => true
    :thrifty => voyage.log.soundings.size <= par
    :by_eye => not has_seen_overlay
  }
}
