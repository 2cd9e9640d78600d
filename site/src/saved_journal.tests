import json
import random
import test_tabs { BrowserTab, TabStorageArea, css, wait }
import ./player {
  deliver, heights, name_fix, open_game, play, sail_like_the_pilot, seals_earned, voyage_line,
}
import ./rules/grid { square }

with test_tabs

test "a reload keeps the logbook, the tracing and the switches" {
  set_time_limit(120s)
  tab = open_game()
  tab.click("Lower the line")
  tab.click("Swim northwest")
  tab.click("Lower the line")
  name_fix(tab, square("D4"), "1 west")
  tab.click("Overlay")
  tab.reload()
  expect heights(tab) == [2, 1] and not tab.is_checked("Overlay")
  expect tab.texts(css("#position, #wind")) == ["D4", "1 west"]
}

test "the game goes on when nothing can be saved" {
  tab = open_game()
  tab.set_storage_full(true)
  tab.click("Lower the line")
  tab.click("Swim northwest")
  tab.click("Lower the line")
  expect heights(tab) == [2, 1]
}

const published_journal: Str = embed "golden/journal.json"

test "a journal in the published form opens as it was left" {
  set_time_limit(120s)
  tab = open_game()
  tab.store(each(TabStorageArea.local, TabStorageArea.unsent), "whale.journal", published_journal)
  tab.visit("/")
  expect voyage_line(tab) == "Voyage 1 · Breeze · Par 6 · Pilot's round 3 · 1 delivered"
  expect seals_earned(tab) == ["Delivered", "Within par", "No overlay"]
  tab.visit("/?voyage=75&weather=gale")
  expect tab.texts(css(".log time")) == ["06:00", "08:00"]
  expect tab.texts(css("#position, #wind")) == ["E4", "2 west, 1 south"]
}

test "a voyage that was delivered before there were parcels keeps its seals, and has dropped none" {
  set_time_limit(120s)
  tab = open_game()
  saved = published_journal.replace(`"has_seen_overlay": false`, `"has_seen_overlay": true`)
  tab.store(:unsent, "whale.journal", saved)
  tab.visit("/")
  expect seals_earned(tab) == ["Delivered", "Within par"]
  expect tab.has_text(css("#voyage"), "· 1 delivered") and tab.is_visible("No parcels dropped")
  expect tab.texts(css("#round")) == ["0 parcels arrived, against the pilot's 3."]
}

test "an earlier version's journal is carried over whole, and left as it was" {
  set_time_limit(120s)
  tab = open_game("/?voyage=2")
  tab.store(:local, "whale.journal", published_journal)
  if each(false, true) { tab.reload() }
  tab.click("Lower the line")
  expect tab.stored(:local, "whale.journal") == published_journal
  tab.store(:local, "whale.journal", none)
  for (address, soundings) in [("/", 1), ("/?voyage=1", 6), ("/?voyage=75&weather=gale", 2)] {
    tab.visit(address)
    expect heights(tab).size == soundings
  }
}

// A browser writes its texts to disk up to a minute late, so one that's killed can lose them all.
// Stet puts back those in `:unsent`.
test "a killed browser loses no sounding" {
  set_time_limit(120s)
  tab = open_game()
  sail_like_the_pilot(tab)
  for area in [TabStorageArea.local, :session, :device, :tab] {
    for key in tab.stored_keys(area) { tab.store(area, key, none, is_heard: false) }
  }

  tab.reload()
  expect heights(tab) == [2, 1, 3, 0, 1, 1]
}

const voyage_notice = "A saved voyage couldn't be read, so it starts afresh. The others are kept."
const journal_notice = "Your saved journal couldn't be read, so it's been set aside."

fn is_kept(tab: BrowserTab, area: TabStorageArea, text: Str) -> Bool {
  tab.stored_keys(area).any(key => (tab.stored(area, key) else "").contains(text))
}

test "a damaged voyage starts afresh, the page says so, and the others keep their seals" {
  set_time_limit(120s)
  tab = open_game()
  sail_like_the_pilot(tab)
  deliver(tab)
  tab.click("Next voyage")
  tab.click("Lower the line")
  saved = tab.stored(:unsent, "whale.journal") else ""
  tab.store(:unsent, "whale.journal", saved.replace(`["sound"]`, `["sond"]`), is_heard: false)

  tab.visit("/?voyage=1")
  expect seals_earned(tab) == ["Delivered", "Within par"]
  expect voyage_line(tab) == "Voyage 1 · Breeze · Par 6 · Pilot's round 3 · 1 delivered"
  expect tab.is_visible(voyage_notice)
  first_voyage = tab.texts(css(".masthead, .bridge, .log"))

  tab.visit("/?voyage=2")
  expect tab.texts(css("#soundings-left")) == ["8"]
  tab.click("Lower the line")
  tab.reload()
  expect tab.texts(css("#soundings-left")) == ["7"] and not tab.is_visible(voyage_notice)
  tab.visit("/?voyage=1")
  expect tab.texts(css(".masthead, .bridge, .log")) == first_voyage
  expect not tab.is_visible(voyage_notice) and is_kept(tab, :unsent, "sond")
}

// The published journal's two voyages, as they're saved.
fn published_entries() -> List<Text> {
  json.parse(published_journal).at("entries").list(f: entry => entry.json())
}

// Spoils one of an entry's values, or the whole of it, and leaves it as JSON.
fn damaged(entry: Str, edit rng: random.Rng) -> Text {
  values: List<Text> = [entry, "75", `"gale"`, `"sound"`, `"drift"`, "-2", "true", "false"]
  junk: List<Text> = [`"sond"`, "-7", "2.5", "1e999", "[[]]", `{"a":1,"a":2}`, `"\ud800"`]
  entry.replace(values[rng.below(values.size)], junk[rng.below(junk.size)])
}

test "however a voyage is damaged, and wherever it's saved, the others are just as they were" {
  set_time_limit(120s)
  area = each(TabStorageArea.local, TabStorageArea.unsent)
  var rng = random.new(2 * each(0..4) + if area == :local { 1 } else { 0 })
  var entries = published_entries()
  spoiled = List.filled_by(1 + rng.below(3), i => {
    damaged(entries[0], edit rng).replace(`"number":75`, `"number":` + "{i + 2}")
  })

  several =
    "{spoiled.size} saved voyages couldn't be read, so they start afresh. The others are kept."
  notice: Text = if spoiled.size == 1 { voyage_notice } else { several }
  for entry in spoiled { entries.insert(rng.below(entries.size + 1), entry) }
  tab = open_game("/?voyage=9")
  tab.store(area, "whale.journal", `{"entries":[` + entries.join(",") + "]}", is_heard: false)
  for has_saved in [false, true] {
    tab.visit("/?voyage=1")
    expect voyage_line(tab) == "Voyage 1 · Breeze · Par 6 · Pilot's round 3 · 1 delivered"
    expect seals_earned(tab) == ["Delivered", "Within par", "No overlay"]
    expect tab.is_visible(notice) == not has_saved
    tab.visit("/?voyage=75&weather=gale")
    expect tab.texts(css(".log time")) == ["06:00", "08:00"] and tab.is_checked("Overlay")
    expect tab.texts(css("#position, #wind")) == ["E4", "2 west, 1 south"]
    tab.visit("/?voyage=2&weather=gale")
    expect heights(tab).size == if has_saved { 1 } else { 0 }
    tab.press("l")
  }

  expect spoiled.all(entry => is_kept(tab, area, entry))
}

test "a journal that can't be read at all is kept aside, and the page says so until it has saved" {
  set_time_limit(120s)
  area = each(TabStorageArea.local, TabStorageArea.unsent)
  text: Text =
    each(published_journal.first_bytes(400), published_journal.replace("entries", "entrees"))
  tab = open_game()
  tab.store(area, "whale.journal", text, is_heard: false)
  for _ in 0..2 {
    tab.reload()
    expect voyage_line(tab) == "Voyage 1 · Breeze · Par 6 · Pilot's round 3"
    expect tab.is_visible(journal_notice) and heights(tab).is_empty()
  }

  play(tab, "l q l")
  tab.reload()
  expect heights(tab) == [2, 1] and not tab.screen().contains("couldn't be read")
  expect is_kept(tab, area, text)
}

test "damage that comes while the page is open is told of too, even if the page saves over it" {
  set_time_limit(120s)
  (spoiled, notice) = each((`"drift"`, voyage_notice), (`"entries"`, journal_notice))
  text = published_journal.replace(spoiled, `"whale"`)
  tab = open_game("/?voyage=2")
  has_read_it = each(false, true)
  if has_read_it { tab.store(:unsent, "whale.journal", published_journal) }
  expect not tab.screen().contains("couldn't be read")
  tab.store(:unsent, "whale.journal", text, is_heard: each(true, false))
  tab.press("l")
  wait(30s)
  expect tab.count(css("[data-kind=warning]")) == 1
  expect tab.is_visible(notice) and heights(tab).size == 1 and is_kept(tab, :unsent, text)

  // A tab that has read the journal goes on from its own copy, if there's no other.
  expect tab.has_text(css("#voyage"), "1 delivered") == (notice == voyage_notice or has_read_it)
}

test "with full storage a damaged journal plays on, and is saved and kept aside once there's room" {
  set_time_limit(120s)
  text = published_journal.replace(each(`"drift"`, `"entries"`), `"whale"`)
  tab = open_game("/?voyage=2")
  tab.store(:unsent, "whale.journal", text)
  tab.set_storage_full(true)
  play(tab, "l d l")
  expect heights(tab).size == 2 and is_kept(tab, :unsent, text)
  tab.set_storage_full(false)
  play(tab, "d l")
  tab.reload()
  expect heights(tab).size == 3 and is_kept(tab, :unsent, text)
}
