// The page's state, and all the ways to change it.
import ./paint/lanterns { Change }
import ./rules/grid { Fix, Square, Wind }
import ./rules/logbook { Sounding }
import ./rules/plan { Plan }
import ./rules/tracing { Pin, Tracing }
import ./rules/voyage { Order }

pub var plan = Plan(1, :breeze)
pub var voyage = @plan.voyage
pub var tracing = Tracing {}

// The sounding that the next pin is for. With none, a pin marks where the whale is now.
pub var held: Sounding? = none

pub var has_seen_overlay = false
pub var shows_overlay = true
pub var shows_heights = false
pub var change = Change.settled

pub live can_trace = @voyage.has_begun() and @voyage.verdict is none

// The matches that are on show. Before the first sounding everything fits, and that isn't drawn.
pub live lanterns: List<Fix> = if @shows_overlay and @can_trace { @voyage.matches() } else { [] }

pub live pin_hour: Size = @held?.hour else @voyage.log.hour()
pub live sketch = @tracing.sketch(@voyage.log)

pub fn give(order: Order) {
  before = @lanterns
  if not @voyage.obey(order) { return }
  @held = none
  @change = if order is :steer(heading) { :moved(heading) } else { :sifted(before) }
  note_overlay()
}

pub fn drop_mail() {
  if @tracing.fix(@voyage.log) is some(fix) { give(:drop_mail(fix)) }
}

fn note_overlay() {
  if not @lanterns.is_empty() { @has_seen_overlay = true }
}

pub fn pin(square: Square) {
  if @can_trace { @tracing.pin = Pin { hour: @pin_hour, square } }
}

pub fn name_wind(wind: Wind) {
  if @can_trace { @tracing.wind = wind }
}

// Takes hold of a sounding, or lets go of it if it's held already.
pub fn toggle_hold(sounding: Sounding) {
  if @can_trace {
    @held = if @held == sounding { none } else { sounding }
  }
}

pub fn show_overlay(is_shown: Bool) {
  @change = :sifted(@lanterns)
  @shows_overlay = is_shown
  note_overlay()
}

pub fn show_heights(is_shown: Bool) { @shows_heights = is_shown }
