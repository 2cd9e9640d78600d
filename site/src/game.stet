// The page's state, and all the ways to change it.
import ./rules/plan { Plan }

pub var plan = Plan(1, :breeze)
pub var shows_heights = false

pub fn show_heights(is_shown: Bool) { @shows_heights = is_shown }
