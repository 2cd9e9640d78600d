// What's kept between visits. A voyage is saved as its orders and sailed again when it's opened, so
// no saved text can make one that breaks the rules.
import json { Json }
import ./grid { Wind }
import ./plan { Ticket }
import ./tracing { Pin, Tracing }
import ./voyage { Order, Voyage }

pub data Entry {
  ticket: Ticket,
  orders: List<Order> = [],
  tracing: Tracing = Tracing {},
  has_seen_overlay: Bool = false,
  is_delivered: Bool = false,
}

pub Entry is Json

// One thing that the navigator did. A tab's copy of the journal may be out of date, so it saves a
// deed, and never a whole entry. `known` is how many orders that copy had.
pub type Deed = embark | give(order: Order, known: Size) | pin(Pin) | name_wind(Wind) | see_overlay

// The voyage that was touched last comes last.
pub type Journal { entries: List<Entry> = [] }
pub Journal is Json

pub fn Journal.new() -> Journal { Journal {} }

pub fn Entry.replay(self, take voyage: Voyage) -> Voyage {
  for order in @orders { voyage.obey(order) }
  voyage
}

// Returns false, and changes nothing, if the deed can't be done now.
fn Entry.record(edit self, fresh: Voyage, deed: Deed) -> Bool {
  var voyage = @replay(fresh)
  match deed {
    :embark => {}
    :give(order, known) => {
      // An order that was chosen from an old logbook could waste a move, or the one try.
      if known != @orders.size or not voyage.obey(order) { return false }
      @orders.push(order)
      @is_delivered = voyage.verdict?.is_delivered() else false
    }
    :pin(pin) if voyage.can_trace() => @tracing.pin = pin
    :name_wind(wind) if voyage.can_trace() => @tracing.wind = wind
    :pin(_) | :name_wind(_) => return false
    :see_overlay => @has_seen_overlay = true
  }

  true
}

pub fn Journal.entry(self, ticket: Ticket) -> Entry {
  @entries.first_where(entry => entry.ticket == ticket) else Entry { ticket }
}

// `fresh` is the ticket's voyage before any order. Returns whether the deed could be done.
pub fn Journal.record(edit self, ticket: Ticket, fresh: Voyage, deed: Deed) -> Bool {
  var entry = @entry(ticket)
  if not entry.record(fresh, deed) { return false }
  @entries.retain(other => other.ticket != ticket)
  @entries.push(entry)
  true
}

pub fn Journal.latest(self) -> Ticket { @entries.last()?.ticket else plan.first_ticket }

pub fn Journal.deliveries(self) -> Int { @entries.count(entry => entry.is_delivered) }

// The first voyage after this one, in the same weather, that hasn't been begun.
pub fn Journal.next_after(self, ticket: Ticket) -> Ticket {
  var next = ticket.next()
  while next != ticket and not @entry(next).orders.is_empty() { next = next.next() }
  next
}
