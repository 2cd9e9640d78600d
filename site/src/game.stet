// The page's state, and all the ways to change it.
import ./rules/plan { Plan }
import ./rules/voyage { Order }

pub var plan = Plan(1, :breeze)
pub var voyage = @plan.voyage
pub var shows_heights = false

pub fn give(order: Order) { @voyage.obey(order) }

pub fn show_heights(is_shown: Bool) { @shows_heights = is_shown }
