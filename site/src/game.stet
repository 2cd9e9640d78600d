// The state of the game, and all the ways to change it. Nearly all of it is worked out from the
// saved journal, so a reload or a second tab always agrees. What only one view needs, such as the
// chart's zoom, is kept beside that view.
import router
import ./paint/lanterns { Change }
import ./rules/grid { Fix, Square, Weather, Wind }
import ./rules/journal { Deed }
import ./rules/logbook { Sounding }
import ./rules/parcels { Parcel, along }
import ./rules/plan { Plan, Ticket, VoyageNumber }
import ./rules/tracing { Pin }
import ./rules/voyage { Order }
import ./saved_journal { saved_journal }

part switches

live saved = saved_journal(on.outside_change: settle())

pub var ticket = ticket_in_address() else @saved.value.latest()

// The sounding that the next pin is for. With none, a pin marks where the whale is now.
pub var held: Sounding? = none

pub var change = Change.settled

pub live journal = @saved.value

pub live entry = @journal.entry(@ticket)
pub live plan = Plan(@ticket)
pub live voyage = @entry.replay(@plan.voyage)
pub live can_trace = @voyage.can_trace()
pub live pin_hour: Size = @held?.hour else @voyage.log.hour()
pub live tracing = @entry.tracing
pub live sketch: Fix? = @voyage.verdict?.named else @tracing.sketch(@voyage.log)
pub live answer: Fix? = @voyage.verdict?.named else @tracing.fix(@voyage.log)

// What became of the parcels by the navigator's answer, right or wrong.
pub live reckoned_parcels: List<Parcel> = if @answer is some(fix) {
  along(@plan.towns, @voyage.log, fix)
} else {
  []
}

// The matches that are on show. Before the first sounding everything fits, and that isn't drawn.
pub live lanterns: List<Fix> = if @shows_overlay and @can_trace { @voyage.matches() } else { [] }

// Whenever the overlay has anything on show, the journal says that it's been seen.
tested claim @lanterns.is_empty() or @entry.has_seen_overlay

// Once the mail has gone, the page has just one answer: the one that was dropped.
tested claim if @voyage.verdict is some(verdict) { @sketch == verdict.named }

fn ticket_in_address() -> Ticket? {
  number = try VoyageNumber.of(try (try router.query("voyage")).to_int())
  Ticket { number, weather: Weather.from_name(router.query("weather") else "") else :breeze }
}

// The address always names the voyage, so it can be sent to a friend.
task keep_address {
  restart on @ticket

  router.replace("?voyage={@ticket.number}&weather={@ticket.weather.name}")
}

fn record(deed: Deed) -> ignorable Bool { @saved.record(@ticket, @plan.voyage, deed) }

// Forgets what this tab was in the middle of. Its last change would otherwise be played again, with
// matches that have since been ruled out.
fn settle() {
  @held = none
  @change = :settled
}

pub fn embark(ticket: Ticket) {
  @ticket = ticket
  settle()
  record(:embark)
}

pub fn give(order: Order) {
  shown = copy @lanterns
  if not record_keeping_switch(order) { return }
  @held = none
  match order {
    :steer(heading) => @change = :moved(heading)
    :sound | :drop_mail(_) => @change = :sifted(shown)
    :drop_parcel => {}
    :take_back => @change = :settled
  }
}

pub fn drop_mail() { give(:drop_mail(@answer else return)) }

pub fn pin(square: Square) { record(:pin(Pin { hour: @pin_hour, square })) }

// The first press of an arrow key puts the pin in the middle of the chart.
pub fn move_pin(east: Int, south: Int) {
  fix = @sketch else return pin(Square { column: grid.columns / 2, row: grid.rows / 2 })
  pin(@voyage.log.square_at(@pin_hour, fix).moved(east, south))
}

pub fn turn_wind(east: Int, south: Int) {
  wind = @tracing.wind else grid.calm
  strongest = Int(@ticket.weather.strongest)
  name_wind(Wind {
    east: (wind.east + east).clamp(-strongest, strongest),
    south: (wind.south + south).clamp(-strongest, strongest),
  })
}

pub fn name_wind(wind: Wind) { record(:name_wind(wind)) }

// Takes hold of a sounding, or lets go of it if it's held already.
pub fn toggle_hold(sounding: Sounding) {
  if @can_trace {
    @held = if @held == sounding { none } else { sounding }
  }
}
