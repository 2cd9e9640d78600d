// The navigator's tracing paper: the day's track, laid over the chart by one pin and a guess at
// the wind.
import json { Json }
import ./grid { Fix, Square, Wind }
import ./logbook { Logbook, sailed }

// "At this hour, we were over this square."
pub data Pin { hour: Size, square: Square }
pub Pin is Json

pub data Tracing { pin: Pin? = none, wind: Wind? = none }
pub Tracing is Json

// Where the traced track ends. Until a wind is named, it's drawn as if in a calm.
pub fn Tracing.sketch(self, log: Logbook) -> Fix? {
  claim (result is not none) == (@pin is some(pin) and pin.hour <= log.hour())
  claim if result is some(fix) and @pin is some(pin) {
    log.square_at(pin.hour, fix) == pin.square and fix.wind == (@wind else grid.calm)
  }

  pin = try @pin
  if pin.hour > log.hour() { return none }
  wind = @wind else grid.calm
  Fix { square: log.reckon_from(pin.hour, pin.square, wind), wind }
}

// The navigator's answer, once both its parts have been named.
pub fn Tracing.fix(self, log: Logbook) -> Fix? {
  claim (result is not none) == (@wind is not none and @sketch(log) is not none)
  claim if result is some(fix) { @wind == fix.wind and @sketch(log) == fix }

  if @wind is none { none } else { @sketch(log) }
}

// Readies the tracing for the logbook's last move to be taken back. A pin at the end of that leg
// goes back to its start, so that the rest of the track keeps its place.
pub fn Tracing.without_last_leg(self, log: Logbook) -> Tracing {
  require log.hour() > 0

  claim result.wind == @wind
  claim if @pin is some(pin) and pin.hour == log.hour() {
    result.pin is some(moved) and moved.hour == pin.hour - 1
  } else {
    result.pin == @pin
  }

  if @pin is some(pin) and pin.hour == log.hour() and @sketch(log) is some(fix) {
    hour = pin.hour - 1
    return Tracing { ..self, pin: Pin { hour, square: log.square_at(hour, fix) } }
  }

  self
}

// Once the last move has been struck out, the traced track is over the same square as before at
// each hour that's left.
pub proof fn track_keeps_its_place(tracing: Tracing, log: Logbook, shorter: Logbook, hour: Size) {
  require log.hour() > 0 and shorter.headings == log.headings[..log.hour() - 1]
  require hour <= shorter.hour()

  claim if tracing.sketch(log) is some(was) {
    tracing.without_last_leg(log).sketch(shorter) is some(now)
      and shorter.square_at(hour, now) == log.square_at(hour, was)
  }

  // Both tracks set out from the same square, since both pass through the new pin.
  was = tracing.sketch(log) else return
  trimmed = tracing.without_last_leg(log)
  pin = trimmed.pin else return
  start = log.square_at(0, was)
  prove sailed(start, was.wind, log.headings) == was.square
  prove sailed(start, was.wind, shorter.headings[..pin.hour]) == pin.square
}
