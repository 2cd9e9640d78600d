// One day's voyage. The whale's true position and the wind are private to this file until the mail
// has been dropped.
import json { Json }
import ./chart { Chart }
import ./grid { Fix, Heading, Square, Weather }
import ./logbook { Logbook, Sounding, explains, sailed }
import ./overlay

pub const hours_of_daylight = 12
pub const soundings_allowed = 8
pub const parcels_carried = 3

// The first sounding matches at least this many squares.
pub const many_matches = 90

pub type Order = sound | steer(Heading) | drop_mail(Fix) | drop_parcel | take_back
pub Order is Json

// What the navigator named when the mail was dropped, beside what was so.
pub data Verdict { named: Fix, truth: Fix }

pub fn Verdict.is_delivered(self) -> Bool {
  claim result == (@named.square == @truth.square and @named.wind == @truth.wind)

  @named == @truth
}

pub type Voyage {
  pub readonly ground: Chart,
  pub readonly weather: Weather,
  pub readonly log: Logbook,
  pub readonly verdict: Verdict?,
  start: Square,
  truth: Fix,
}
  // One wind has added to every move, and every sounding told the truth.
  claim @weather.allows(@truth.wind)
  claim @truth.square == sailed(@start, @truth.wind, @log.headings)
  claim explains(@ground, @log, @start, @truth.wind)
  // The first sounding is taken at the start, where it has many matches.
  claim @ground.squares_at(@ground.height(@start)).size >= 90
  claim if @log.soundings.is_empty() { @log.hour() == 0 } else { @log.soundings[0].hour == 0 }
  // Neither the day nor the line can be overspent, and no hour has two soundings.
  claim @log.hour() <= 12 and @log.soundings.size <= 8
  claim every later in 0..@log.soundings.size {
    every earlier in 0..later { @log.soundings[earlier].hour < @log.soundings[later].hour }
  }
  // There are three parcels. None goes before the first sounding, and no hour has two.
  claim @log.parcel_hours.size <= if @log.soundings.is_empty() { 0 } else { 3 }
  claim every later in 0..@log.parcel_hours.size {
    every earlier in 0..later { @log.parcel_hours[earlier] < @log.parcel_hours[later] }
  }
  claim if @verdict is some(verdict) { verdict.truth == @truth and @log.soundings.size > 0 }

// Returns none if the start is too easy to recognize, or the wind is too strong for the weather.
pub fn Voyage.begin(ground: Chart, weather: Weather, start: Fix) -> Voyage? {
  claim (result is not none)
    == (weather.allows(start.wind) and ground.squares_at(ground.height(start.square)).size >= 90)

  // It has the chart, the weather, the start and the wind that it was given, and nothing is spent.
  claim if result is some(voyage) {
    voyage.ground == ground
      and voyage.weather == weather
      and voyage.start == start.square
      and voyage.truth == start
      and voyage.log.headings.is_empty()
      and voyage.log.soundings.is_empty()
      and voyage.log.parcel_hours.is_empty()
      and voyage.verdict is none
  }

  if not weather.allows(start.wind) { return none }
  if ground.squares_at(ground.height(start.square)).size < many_matches { return none }
  Voyage { ground, weather, log: Logbook(), verdict: none, start: start.square, truth: start }
}

// Only a proof can ask this, so it gives nothing away.
pub spec fn Voyage.is_at(self, fix: Fix) -> Bool { @truth == fix }

pub fn Voyage.hours_left(self) -> Int {
  claim result >= 0 and result + @log.headings.size == 12

  hours_of_daylight - @log.hour()
}

pub fn Voyage.soundings_left(self) -> Int {
  claim result >= 0 and result + @log.soundings.size == 8

  soundings_allowed - @log.soundings.size
}

pub fn Voyage.parcels_left(self) -> Int {
  claim result >= 0 and result + @log.parcel_hours.size == 3

  parcels_carried - @log.parcel_hours.size
}

pub fn Voyage.has_begun(self) -> Bool { not @log.soundings.is_empty() }

// The track can be pinned, the wind named and the overlay seen, from the first sounding until the
// mail has gone.
pub fn Voyage.can_trace(self) -> Bool { @has_begun() and @verdict is none }

pub fn Voyage.has_sounded_here(self) -> Bool {
  @log.soundings.last() is some(latest) and latest.hour == @log.hour()
}

pub fn Voyage.has_dropped_here(self) -> Bool { @log.parcel_hours.has(@log.hour()) }

// Whether a parcel could be dropped now, or after some more orders.
pub fn Voyage.has_parcel_to_drop(self) -> Bool {
  claim if @can_trace() {
    result == (@allows(:drop_parcel) or (@parcels_left() > 0 and @allows(:steer(:drift))))
  }

  @verdict is none and @parcels_left() > 0 and (@hours_left() > 0 or not @has_dropped_here())
}

pub fn Voyage.allows(self, order: Order) -> Bool {
  // Until the mail has gone, there are 8 soundings, with at most one between moves. After the
  // first, there are 12 moves, the mail, and 3 parcels, with at most one of those between moves.
  spec is_open = @verdict is none
  spec sounded = @log.soundings
  spec moves = @log.headings.size
  claim if order is :sound {
    result == (is_open and sounded.size < 8 and sounded.all(sounding => sounding.hour != moves))
  }

  claim if order is :steer(_) { result == (is_open and sounded.size > 0 and moves < 12) }
  claim if order is :drop_mail(_) { result == (is_open and sounded.size > 0) }

  spec dropped = @log.parcel_hours
  claim if order is :drop_parcel {
    result == (is_open and sounded.size > 0 and dropped.size < 3 and not dropped.has(moves))
  }

  // The latest move can be taken back, unless a sounding or a parcel has followed it.
  claim if order is :take_back {
    result
      == (is_open
        and moves > 0
        and sounded.all(sounding => sounding.hour < moves)
        and dropped.all(hour => hour < moves))
  }

  if @verdict is not none { return false }
  match order {
    :sound => @soundings_left() > 0 and not @has_sounded_here()
    :steer(_) => @has_begun() and @hours_left() > 0
    :drop_mail(_) => @has_begun()
    :drop_parcel => @has_begun() and @parcels_left() > 0 and not @has_dropped_here()
    :take_back => @log.hour() > 0 and not @has_sounded_here() and not @has_dropped_here()
  }
}

// Returns false, and changes nothing, if the order isn't allowed now.
pub fn Voyage.obey(edit self, order: Order) -> ignorable Bool {
  claim result == old @allows(order)
  claim if not result or (old @verdict) is not none { identical(self, old self) }

  // No order changes the wind, the weather, the ground or where the day began.
  claim @truth.wind == old @truth.wind and @weather == old @weather
  claim @ground == old @ground and @start == old @start

  // Each order does its own job, and no other's.
  spec measured = old Sounding { hour: @log.hour(), height: @ground.height(@truth.square) }
  claim if result and order is :sound { @log.soundings == old @log.soundings + [measured] }
  claim if order is not :sound { @log.soundings == old @log.soundings }
  claim if result and order is :steer(heading) {
    @truth == (old @truth).after(heading) and @log.headings == old @log.headings + [heading]
  }

  claim if result and order is :take_back {
    (old @log.headings).last() is some(heading)
      and @truth.after(heading) == old @truth
      and @log.headings + [heading] == old @log.headings
  }

  claim if order is not :steer(_) | :take_back {
    @truth == old @truth and @log.headings == old @log.headings
  }

  claim if result and order is :drop_mail(named) { @verdict == Verdict { named, truth: @truth } }
  claim if order is not :drop_mail(_) { @verdict == old @verdict }
  claim if result and order is :drop_parcel {
    @log.parcel_hours == old @log.parcel_hours + [@log.hour()]
  }

  claim if order is not :drop_parcel { @log.parcel_hours == old @log.parcel_hours }

  if not @allows(order) { return false }
  match order {
    :sound => @log.note_sounding(@ground.height(@truth.square))
    :steer(heading) => {
      @truth = @truth.after(heading)
      @log.note_move(heading)
    }
    :drop_mail(named) => @verdict = Verdict { named, truth: @truth }
    :drop_parcel => @log.note_parcel()
    :take_back => {
      @truth.square = @log.square_at(@log.hour() - 1, @truth)
      @log.strike_move()
    }
  }

  true
}

// The voyage as it is once it has been given these orders, one after another.
pub spec fn after_orders(voyage: Voyage, orders: [Order]) -> Voyage {
  last = orders.last() else return voyage
  var earlier = after_orders(voyage, orders[..orders.size - 1])
  earlier.obey(last)
  earlier
}

pub fn Voyage.after(take self, orders: [Order]) -> Voyage {
  claim identical(result, after_orders(old self, orders))

  spec fresh = self
  for done, order in orders {
    invariant identical(self, after_orders(fresh, orders[..done]))

    @obey(order)
  }

  self
}

// What the overlay shows.
pub fn Voyage.matches(self) -> List<Fix> {
  // It's each answer that fits this voyage's own chart, weather and logbook, once.
  claim every fix: Fix {
    result.has(fix) == (@weather.allows(fix.wind) and @log.fits(@ground, fix))
  }

  claim result.all_distinct(fix => fix)

  // It never rules out the truth, so a navigator who trusts its last match is never let down.
  claim result.has(@truth)
  claim if result.size == 1 { result[0] == @truth }

  // And when only the truth fits, it is a last match.
  claim if result.all(fix => fix == @truth) { result.size == 1 }

  found = overlay.matches(@ground, @weather, @log)
  prove found.size < 2 or found[0] != found[1]
  found
}

// The first sounding leaves every square of its height open, in every wind, and those are many.
pub proof fn first_sounding_settles_nothing(voyage: Voyage, fix: Fix) {
  require voyage.log.hour() == 0 and voyage.log.soundings.size == 1

  spec alike = voyage.ground.squares_at(voyage.log.soundings[0].height)
  claim alike.size >= 90 and alike.all_distinct(square => square)
  claim voyage.matches().has(fix) == (alike.has(fix.square) and voyage.weather.allows(fix.wind))
}

// A parcel tells the navigator nothing. Two voyages that look alike still do once each has tried
// to drop one, wherever their whales are, and the overlay neither gains nor loses an answer.
pub proof fn parcel_reveals_nothing(one: Voyage, other: Voyage, fix: Fix) {
  require one.log == other.log and one.verdict is none and other.verdict is none

  spec after = after_orders(one, [:drop_parcel])
  claim after.log == after_orders(other, [:drop_parcel]).log and after.verdict is none
  claim after.matches().has(fix) == one.matches().has(fix)
}

// Traced back from the truth, the logbook gives where the whale really was at each hour, and no
// later order changes that, but for taking back the move that led there.
pub proof fn past_stays_put(voyage: Voyage, order: Order, was: Fix, now: Fix, hour: Size) {
  spec later = after_orders(voyage, [order])

  require voyage.is_at(was) and later.is_at(now) and hour <= voyage.log.hour()

  spec is_given_back = order is :take_back and voyage.allows(order) and hour == voyage.log.hour()
  claim voyage.log.square_at(hour, was)
    == sailed(voyage.start, was.wind, voyage.log.headings[..hour])
  claim if not is_given_back {
    hour <= later.log.hour() and later.log.square_at(hour, now) == voyage.log.square_at(hour, was)
  }

  prove is_given_back or later.log.headings[..hour] == voyage.log.headings[..hour]
}

// Any move can be taken back at once. The whale is then where it was, in the same wind, with the
// same logbook, and the overlay has the answers that it had.
pub proof fn taking_back_restores(voyage: Voyage, heading: Heading, fix: Fix) {
  require voyage.allows(:steer(heading))

  spec moved = after_orders(voyage, [:steer(heading)])
  spec back = after_orders(moved, [:take_back])
  claim moved.allows(:take_back) and identical(back, voyage)
  claim back.matches().has(fix) == voyage.matches().has(fix)
}

// Whatever comes before and after, the day goes just as if that move had never been made. Pair by
// pair, this covers several moves that are taken back in a row.
pub proof fn slip_counts_for_nothing(
  fresh: Voyage,
  before: [Order],
  slip: Heading,
  after: [Order],
) {
  require after_orders(fresh, before).allows(:steer(slip))

  claim identical(
    after_orders(fresh, before + [:steer(slip), :take_back] + after),
    after_orders(fresh, before + after),
  )

  if after.size > 0 {
    slip_counts_for_nothing(fresh, before, slip, after[..after.size - 1])
  } else {
    voyage = after_orders(fresh, before)
    taking_back_restores(voyage, slip, voyage.truth)
  }
}

// However the day has been spent, it can still be ended.
pub proof fn never_stuck(voyage: Voyage, fix: Fix) {
  claim voyage.verdict is not none or voyage.allows(:sound) or voyage.allows(:drop_mail(fix))
}
