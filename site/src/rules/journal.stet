// What's kept between visits. A voyage is saved as its orders and sailed again when it's opened, so
// no saved text can make one that breaks the rules.
import json { Json }
import ./grid { Wind }
import ./plan { Ticket }
import ./tracing { Pin, Tracing }
import ./voyage { Order, Voyage, after_orders }

pub data Entry {
  ticket: Ticket,
  orders: List<Order> = [],
  tracing: Tracing = Tracing {},
  has_seen_overlay: Bool = false,
  is_delivered: Bool = false,
}

pub Entry is Json

// One thing that the navigator did. A tab's copy of the journal may be out of date, so it saves a
// deed, and never a whole entry. `known` is how many orders that copy had.
pub type Deed = embark | give(order: Order, known: Size) | pin(Pin) | name_wind(Wind) | see_overlay

// The voyage that was touched last comes last. `damaged_count` is how many couldn't be read from
// the saved text, until the next deed replaces that.
pub type Journal { entries: List<Entry> = [], pub readonly damaged_count: Size = 0 }
  // No method, even one that's added later, takes back an order or a glimpse of the overlay.
  claim every method {
    every ticket: Ticket { forgets_nothing((old self).entry(ticket), @entry(ticket)) }
  }

pub Journal is Json { skip damaged_count }

spec fn forgets_nothing(before: Entry, after: Entry) -> Bool {
  (after.has_seen_overlay or not before.has_seen_overlay)
    and before.orders.size <= after.orders.size
    and after.orders[..before.orders.size] == before.orders
}

pub fn Journal.new() -> Journal { Journal {} }

// A saved journal whose voyages haven't been read yet.
data Binding is Json { entries: List<json.RawJson> }

// Keeps every voyage that can be read. Returns none if the text has no list of voyages at all.
pub fn Journal.from_text(text: Str) -> Journal? {
  // This is quicker, but would take a list whose name is misspelled for an empty one.
  if json.try_decode<Journal>(text) is some(whole) and not whole.entries.is_empty() { return whole }

  saved = (try json.try_decode<Binding>(text)).entries
  entries = saved.filter_map(entry => json.try_decode<Entry>(entry.text()))
  Journal { entries, damaged_count: saved.size - entries.size }
}

pub fn Entry.replay(self, take voyage: Voyage) -> Voyage {
  claim identical(result, after_orders(old voyage, @orders))

  voyage.after(@orders)
}

// Returns false, and changes nothing, if the deed can't be done now.
fn Entry.record(edit self, fresh: Voyage, deed: Deed) -> Bool {
  var voyage = @replay(fresh)
  match deed {
    :embark => {}
    :give(order, known) => {
      // An order that was chosen from an old logbook could waste a move, or the one try.
      if known != @orders.size or not voyage.allows(order) { return false }
      if order is :take_back { @tracing = @tracing.without_last_leg(voyage.log) }
      voyage.obey(order)
      @orders.push(order)
      @is_delivered = voyage.verdict?.is_delivered() else false
    }
    // A tab with an old logbook may pin an hour that has since been given back.
    :pin(pin) if voyage.can_trace() and pin.hour <= voyage.log.hour() => @tracing.pin = pin
    :name_wind(wind) if voyage.can_trace() => @tracing.wind = wind
    :see_overlay if voyage.can_trace() => @has_seen_overlay = true
    :pin(_) | :name_wind(_) | :see_overlay => return false
  }

  true
}

pub fn Journal.entry(self, ticket: Ticket) -> Entry {
  claim result.ticket == ticket
  claim if @entries.any(entry => entry.ticket == ticket) {
    @entries.has(result)
  } else {
    result.orders.is_empty()
      and not result.has_seen_overlay
      and not result.is_delivered
      and result.tracing.pin is none
      and result.tracing.wind is none
  }

  @entries.first_where(entry => entry.ticket == ticket) else Entry { ticket }
}

// `fresh` is the ticket's voyage before any order. Returns whether the deed could be done.
pub fn Journal.record(edit self, ticket: Ticket, fresh: Voyage, deed: Deed) -> Bool {
  spec before = old @entry(ticket)
  spec voyage = after_orders(fresh, before.orders)
  spec is_under_way = voyage.log.soundings.size > 0 and voyage.verdict is none

  // Only what the rules forbid is refused, or an order from an old logbook, or a pin for an hour
  // that the logbook doesn't have.
  claim result == match deed {
    :give(order, known) => known == before.orders.size and voyage.allows(order)
    :pin(pin) => is_under_way and pin.hour <= voyage.log.hour()
    :name_wind(_) | :see_overlay => is_under_way
    :embark => true
  }

  claim if not result { identical(self, old self) }

  // Saving one voyage leaves the others alone. It has one entry, and is the one to come back to.
  claim every other: Ticket { other == ticket or @entry(other) == old @entry(other) }
  claim @entries.filter(it => it.ticket != ticket) == old @entries.filter(it => it.ticket != ticket)
  claim if result {
    @entries.count(it => it.ticket == ticket) == 1 and @latest() == ticket
  }

  // Each deed saves its own part, and no other's. Only taking a move back can shift the pin too.
  claim if result {
    @entry(ticket) == match deed {
      :embark => before
      :give(order, _) => Entry {
        ..before,
        tracing: if order is :take_back {
          before.tracing.without_last_leg(voyage.log)
        } else {
          before.tracing
        },
        orders: @entry(ticket).orders,
        is_delivered: @entry(ticket).is_delivered,
      }
      :pin(pin) => Entry { ..before, tracing: Tracing { ..before.tracing, pin } }
      :name_wind(wind) => Entry { ..before, tracing: Tracing { ..before.tracing, wind } }
      :see_overlay => Entry { ..before, has_seen_overlay: true }
    }
  }

  // The count of deliveries goes by `is_delivered`, which agrees with sailing the orders again.
  claim if result and deed is :give(order, _) {
    @entry(ticket).orders == before.orders + [order]
      and @entry(ticket).is_delivered
        == (after_orders(fresh, @entry(ticket).orders).verdict is some(verdict)
          and verdict.named == verdict.truth)
  }

  // Once the mail has gone, nothing changes. There's no second try, and no seal is won or lost.
  claim if voyage.verdict is not none { @entry(ticket) == before }

  var entry = @entry(ticket)
  if not entry.record(fresh, deed) { return false }
  @entries.retain(other => other.ticket != ticket)
  @entries.push(entry)
  @damaged_count = 0
  true
}

pub fn Journal.latest(self) -> Ticket { @entries.last()?.ticket else plan.first_ticket }

pub fn Journal.deliveries(self) -> Int { @entries.count(entry => entry.is_delivered) }

// The first voyage after this one, in the same weather, that hasn't been begun.
pub fn Journal.next_after(self, ticket: Ticket) -> Ticket {
  claim result.weather == ticket.weather
  claim result == ticket or @entry(result).orders.is_empty()
  claim every other: Ticket {
    if comes_between(ticket, other, result) { not @entry(other).orders.is_empty() }
  }

  var next = ticket.next()
  while next != ticket and not @entry(next).orders.is_empty() {
    invariant next.weather == ticket.weather
    invariant every other: Ticket {
      if comes_between(ticket, other, next) { not @entry(other).orders.is_empty() }
    }

    next = next.next()
  }

  next
}

// Whether counting up from `from`, and round from the last number to 1, passes `other` before `to`.
spec fn comes_between(from: Ticket, other: Ticket, to: Ticket) -> Bool {
  other.weather == from.weather
    and if from.number < to.number {
      from.number < other.number < to.number
    } else {
      from.number < other.number or other.number < to.number
    }
}
