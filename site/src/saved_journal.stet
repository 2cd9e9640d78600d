// Keeps the journal in the browser's storage, and tells the player if any of it can't be read.
import storage
import widgets/toasts
import ./rules/journal { Deed, Journal }
import ./rules/plan { Ticket }
import ./rules/voyage { Voyage }
import ./words

// `on.outside_change` runs when another tab has saved.
pub helper saved_journal(on.outside_change) {
  // Earlier versions of the page saved here. It's only read, until the slot below is first saved.
  live earlier = storage.slot(
    "whale.journal",
    Journal(),
    from_text: Journal.from_text,
    on.outside_change: on.outside_change(),
  )

  // Only this area outlasts a browser that's killed. When a save replaces text that couldn't all be
  // read, the slot keeps a copy of it under another key.
  live slot = storage.slot(
    "whale.journal",
    @earlier.value,
    from_text: Journal.from_text,
    area: :unsent,
    on.outside_change: on.outside_change(),
  )

  pub live value = @slot.value

  // Adds a deed to the newest saved journal, which this tab may not have heard of yet.
  pub fn record(ticket: Ticket, fresh: Voyage, deed: Deed) -> Bool {
    // Damage that this tab hasn't heard of would otherwise be saved over in silence.
    @slot.read_again()
    tell_of_damage()

    @slot.change(newest => newest.record(ticket, fresh, deed))
  }

  live is_unreadable = @slot.is_unreadable or (@slot.found is none and @earlier.is_unreadable)

  // What there is to say about saved text that can't be read, until a save has replaced it.
  live damage: Text? = if @is_unreadable {
    words.unreadable_journal
  } else {
    words.damaged_voyages(@value.damaged_count)
  }

  var damage_told: Text? = none

  task watch_for_damage {
    restart on @damage

    tell_of_damage()
  }

  fn tell_of_damage() {
    if @damage is some(notice) and @damage != @damage_told {
      toasts.show(notice, kind: :warning, duration: 0s)
    }

    @damage_told = @damage
  }
}
