// How the page words times, winds and advice.
import ./rules/chart { Chart, Height }
import ./rules/grid { Fix, Square, Wind }
import ./rules/logbook { Sounding }
import ./rules/overlay
import ./rules/parcels { Fate }
import ./rules/towns { Town, reaching }
import ./rules/voyage { Verdict, Voyage }

const hour_of_dawn = 6

pub fn clock(hour: Int) -> Text { "{(hour_of_dawn + hour).zero_pad(2)}:00" }

// A wind is named by where it carries the whale, as in "1 east, 2 north".
pub fn wind_name(wind: Wind) -> Text {
  var parts = List<Text>()
  if wind.east != 0 { parts.push(push_name(wind.east, "east", "west")) }
  if wind.south != 0 { parts.push(push_name(wind.south, "south", "north")) }
  if parts.is_empty() { "calm" } else { parts.join(", ") }
}

fn push_name(push: Int, forward: Str, backward: Str) -> Text {
  "{push.abs()} {if push > 0 { forward } else { backward }}"
}

table country(height: Height) -> Str {
  0     => "dripping"
  1     => "muddy"
  2..=3 => "grassy"
  4..=5 => "with heather"
  6..=8 => "gritty"
  9     => "with snow"
}

// What has just happened.
pub fn news(voyage: Voyage) -> Text {
  latest = voyage.log.soundings.last() else return "Cloud all round, and we've lost our place."
  if voyage.has_dropped_here() {
    sinking = "A parcel sinks into the cloud."
    return if voyage.has_sounded_here() { "Height {latest.height}. {sinking}" } else { sinking }
  }

  if voyage.has_sounded_here() {
    return "Height {latest.height}. The line comes up {country(latest.height)}."
  }

  match voyage.log.headings.last() {
    some(:drift) | none => "We drifted for an hour on the wind."
    some(heading) => "We swam {heading.label}, and the wind had its say."
  }
}

// What the overlay has left.
pub fn tally(matches: [Fix]) -> Text {
  places = overlay.places(matches).size.with_noun("place", "places")
  winds = overlay.winds(matches).size.with_noun("wind", "winds")
  "{places} and {winds} fit."
}

// What the pointer says of a square.
pub fn label(ground: Chart, towns: [Town], square: Square) -> Text {
  place = "{square.name()} · height {ground.height(square)}"
  if reaching(towns, square) is some(town) { "{place} · {town.name}" } else { place }
}

pub fn holding(sounding: Sounding) -> Text {
  "Pin where we were at {clock(sounding.hour)}. Height {sounding.height} is outlined."
}

// What to do next. There are no matches to go by unless the overlay is showing.
pub fn advice(voyage: Voyage, matches: [Fix], answer: Fix?) -> Text {
  if matches is [only] {
    if answer == only { return "That's our fix." }
    return "Pin {only.square.name()}, and name that wind."
  }

  if not voyage.has_begun() {
    return "Find our square and the hidden wind by dusk. First, lower the line to measure the ground."
  }

  if voyage.soundings_left() == 0 { return "That was the last of the line. Name your fix." }
  if voyage.hours_left() == 0 {
    return if voyage.allows(:sound) {
      "It's dusk. Sound once more, and name your fix."
    } else {
      "It's dusk. Name your fix."
    }
  }

  if voyage.has_sounded_here() {
    "Steer for distinctive country, and sound again."
  } else {
    "Sound here, or save the line and steer on."
  }
}

// The mail ends the voyage even with parcels aboard, so this follows any other advice.
pub const parcel_advice = "Drop parcels at towns before the mail."

pub fn destination(square: Square, waiting: Town?) -> Text {
  town = waiting else return "to {square.name()}"
  "to {square.name()}, where {town.name} is waiting for a parcel"
}

pub fn reckoned_fate(fate: Fate) -> Text {
  if fate is :arrived(town) { town.name } else { "lost" }
}

pub fn true_fate(fate: Fate) -> Text {
  match fate {
    :arrived(town) => town.name
    :unwanted(town) => "lost: {town.name} had had one"
    :out_of_reach => "lost: out of reach"
  }
}

pub fn round(arrivals: Int, pilots: Int) -> Text {
  "{arrivals.with_noun("parcel", "parcels")} arrived, against the pilot's {pilots}."
}

// Where the whale really was, and which part of the navigator's answer was wrong.
pub fn truth(verdict: Verdict) -> Text {
  (named, actual) = (verdict.named, verdict.truth)
  place = if named.square == actual.square { "as you said" } else { "not {named.square.name()}" }
  wind = if named.wind == actual.wind { "as you said" } else { "not {wind_name(named.wind)}" }
  "We were over {actual.square.name()} ({place}), and the wind was {wind_name(actual.wind)} ({wind})."
}

pub fn checked_answer(named: Fix) -> Text {
  answer = "{named.square.name()} and {wind_name(named.wind)}"
  "These cards check the answer that you named: {answer}. Its track is the paler one."
}

// How much the soundings had left to luck.
pub fn doubt(match_count: Int) -> Text {
  if match_count == 1 {
    "Your logbook left no doubt."
  } else {
    "Your logbook still allowed {match_count.with_commas()} answers."
  }
}

pub const unreadable_journal = "Your saved journal couldn't be read, so it's been set aside."

pub fn damaged_voyages(count: Int) -> Text? {
  match count {
    0 => none
    1 => "A saved voyage couldn't be read, so it starts afresh. The others are kept."
    else => "{count} saved voyages couldn't be read, so they start afresh. The others are kept."
  }
}
