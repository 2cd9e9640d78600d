// What's kept between visits. A voyage is saved as its orders and sailed again when it's opened, so
// no saved text can make one that breaks the rules.
import json { Json }
import ./plan { Ticket }
import ./tracing { Tracing }
import ./voyage { Order, Voyage }

pub data Entry {
  ticket: Ticket,
  orders: List<Order> = [],
  tracing: Tracing = Tracing {},
  has_seen_overlay: Bool = false,
  is_delivered: Bool = false,
}

pub Entry is Json

// The voyage that was touched last comes last.
pub data Journal { entries: List<Entry> = [] }
pub Journal is Json

pub fn Entry.replay(self, take voyage: Voyage) -> Voyage {
  for order in @orders { voyage.obey(order) }
  voyage
}

pub fn Journal.entry(self, ticket: Ticket) -> Entry {
  @entries.first_where(entry => entry.ticket == ticket) else Entry { ticket }
}

pub fn Journal.write(edit self, take entry: Entry) {
  @entries.retain(other => other.ticket != entry.ticket)
  @entries.push(entry)
}

pub fn Journal.latest(self) -> Ticket { @entries.last()?.ticket else plan.first_ticket }

pub fn Journal.deliveries(self) -> Int { @entries.count(entry => entry.is_delivered) }

// The first voyage after this one, in the same weather, that hasn't been begun.
pub fn Journal.next_after(self, ticket: Ticket) -> Ticket {
  var next = ticket.next()
  while next != ticket and not @entry(next).orders.is_empty() { next = next.next() }
  next
}
