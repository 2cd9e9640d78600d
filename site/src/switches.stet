// The chart's two switches, which all voyages and tabs share.
part of game

import json { Json }
import storage

data Switches { shows_overlay: Bool = true, shows_heights: Bool = false }
Switches is Json

live saved_switches =
  storage.slot("whale.switches", Switches {}, on.outside_change: @change = :settled)

pub live shows_heights = @saved_switches.value.shows_heights

pub fn show_heights(is_shown: Bool) {
  @saved_switches.change(switches => switches.shows_heights = is_shown)
}

// A voyage that's under way without the overlay stays so, and keeps its seal, until the overlay is
// asked for on that very voyage. Before and after, it goes by the shared switch alone.
pub live shows_overlay =
  @saved_switches.value.shows_overlay and (@entry.has_seen_overlay or not @can_trace)

pub fn show_overlay(is_shown: Bool) {
  @change = :sifted(@lanterns)
  if is_shown { record(:see_overlay) }
  @saved_switches.change(switches => switches.shows_overlay = is_shown)
}

// No order may move the overlay's switch, but the first and the last change what it goes by. So
// those save it as it showed. Returns whether the order was carried out.
fn record_keeping_switch(order: Order) -> Bool {
  (was_on, had_begun) = (@shows_overlay, @voyage.has_begun())
  is_given = record(:give(order, @entry.orders.size))

  // From the first sounding, it's only on if this voyage has seen the overlay.
  if was_on and not had_begun and is_given { record(:see_overlay) }

  // Once the mail has gone, from this tab or another, it's on if any voyage has left it so.
  if not was_on and order is :drop_mail(_) and @voyage.verdict is not none { show_overlay(false) }
  is_given
}
