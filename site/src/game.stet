// The page's state, and all the ways to change it.
import ./paint/lanterns { Change }
import ./rules/grid { Fix }
import ./rules/plan { Plan }
import ./rules/voyage { Order }

pub var plan = Plan(1, :breeze)
pub var voyage = @plan.voyage
pub var shows_overlay = true
pub var shows_heights = false
pub var change = Change.settled

// The matches that are on show. Before the first sounding everything fits, and that isn't drawn.
pub live lanterns: List<Fix> = if @shows_overlay and @voyage.has_begun() {
  @voyage.matches()
} else {
  []
}

pub fn give(order: Order) {
  before = @lanterns
  if not @voyage.obey(order) { return }
  @change = if order is :steer(heading) { :moved(heading) } else { :sifted(before) }
}

pub fn show_overlay(is_shown: Bool) {
  @change = :sifted(@lanterns)
  @shows_overlay = is_shown
}

pub fn show_heights(is_shown: Bool) { @shows_heights = is_shown }
