import ./grid { Fix, square_at }
import ./plan { Plan, VoyageNumber, first_ticket }

fn begun(number: VoyageNumber) -> Entry {
  Entry { ticket: Ticket { number, weather: :breeze }, orders: [:sound] }
}

test "a deed replaces its voyage's entry, and leaves the others" {
  var journal = Journal { entries: [begun(1), begun(2)] }
  drop = Order.drop_mail(Fix { square: square_at(10, 23), wind: Wind { east: 1, south: 0 } })
  expect journal.record(first_ticket, Plan(first_ticket).voyage, :give(drop, 1))
  expect journal.entries
    == [begun(2), Entry { ..begun(1), orders: [:sound, drop], is_delivered: true }]
  expect journal.latest() == first_ticket and journal.deliveries() == 1
  expect journal.entry(Ticket { number: 1, weather: :gale }).orders.is_empty()
}

test "the next voyage skips those already begun, and goes round after the last" {
  journal = Journal { entries: [begun(1), begun(2), begun(4)] }
  expect journal.next_after(first_ticket).number == 3
  expect journal.next_after(begun(9999).ticket).number == 3
}

test "saved orders that aren't allowed are ignored" {
  entry = Entry { ticket: first_ticket, orders: [:steer(:north), :sound, :sound, :steer(:west)] }
  log = entry.replay(Plan(first_ticket).voyage).log
  expect log.headings == [:west] and log.soundings.size == 1
}

test "a journal reads back as it was saved" (entries: List<Entry>) {
  expect Journal.from_text(json.encode(Journal { entries })) == Journal { entries }
}

test "whatever is saved among them, the sound voyages are read, in their order" (
  saved: List<(Entry, json.Sample?)>,
) {
  texts = saved.map(((entry, junk)) => junk?.tree().json() else json.encode(entry))
  entries = saved.filter(((_, junk)) => junk is none).map(((entry, _)) => entry)
  damaged_count = saved.count(((_, junk)) => junk is not none)
  expect Journal.from_text(`{"entries":[` + texts.join(",") + "]}")
    == Journal { entries, damaged_count }
}

test "a text with no list of voyages isn't a journal" {
  text = each("", "null", "[]", `{}`, `{"entrees":[]}`, `{"entries":7}`, `{"entries":[`)
  expect Journal.from_text(text) is none
}

test "a parcel is saved as an order, and refused from an old logbook" {
  var journal = Journal { entries: [begun(1)] }
  fresh = Plan(first_ticket).voyage
  expect journal.record(first_ticket, fresh, :give(:steer(:north), 1))
  expect not journal.record(first_ticket, fresh, :give(:drop_parcel, 1))
  expect journal.record(first_ticket, fresh, :give(:drop_parcel, 2))
  expect json.encode(journal).contains(`["sound",{"steer":"north"},"drop_parcel"]`)
  expect journal.entry(first_ticket).replay(fresh).log.parcel_hours == [1]
}

test "taking back is saved as one more order, so an old logbook is never taken for the new one" {
  var journal = Journal { entries: [begun(1)] }
  fresh = Plan(first_ticket).voyage
  for i, order in [Order.steer(:north), :take_back, :steer(:east)] {
    expect journal.record(first_ticket, fresh, :give(order, i + 1))
  }

  expect not journal.record(first_ticket, fresh, :give(:take_back, 2))
  expect json.encode(journal).contains(`["sound",{"steer":"north"},"take_back",{"steer":"east"}]`)
  expect journal.entry(first_ticket).replay(fresh).log.headings == [:east]
}

test "the pin goes back with the move, and can't be put at the hour that was given back" {
  var journal = Journal { entries: [begun(1)] }
  fresh = Plan(first_ticket).voyage
  pin = Pin { hour: 1, square: square_at(5, 5) }
  for deed in [Deed.give(:steer(:north), 1), :pin(pin), :give(:take_back, 2)] {
    expect journal.record(first_ticket, fresh, deed)
  }

  expect not journal.record(first_ticket, fresh, :pin(pin))
  expect journal.entry(first_ticket).tracing.pin == Pin { hour: 0, square: square_at(5, 7) }
}
