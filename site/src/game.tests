import json
import random
import test_tabs { BrowserTab, TabStorageArea, css, wait }
import ./pixels { lit_squares }
import ./player {
  choose_voyage, click_square, deliver, drop_mail_at, heights, name_fix, open_game,
  open_with_answer, play, sail_like_the_pilot, seals_earned,
}
import ./rules/grid { square }

with test_tabs

// Takes some steps that are saved without this tab hearing of them, as when it's frozen in the
// background while another tab plays on.
fn unheard_by(tab: BrowserTab, steps: fn()) {
  before = tab.stored(:unsent, "whale.journal")
  steps()
  after = tab.stored(:unsent, "whale.journal")
  tab.store(:unsent, "whale.journal", before)
  tab.store(:unsent, "whale.journal", after, is_heard: false)
}

test "a tab that missed a glimpse of the overlay can't win its seal back" {
  set_time_limit(120s)
  tab = open_game()
  tab.click("Overlay")
  sail_like_the_pilot(tab)
  unheard_by(tab, () => {
    tab.click("Overlay")
    tab.click("Overlay")
  })

  deliver(tab)
  expect seals_earned(tab) == ["Delivered", "Within par"]
}

test "a tab that missed the drop doesn't get a second try" {
  set_time_limit(120s)
  tab = open_game()
  sail_like_the_pilot(tab)
  name_fix(tab, square("T14"), "calm")
  unheard_by(tab, () => tab.click("Drop the mail"))
  tab.click(each("Wind: 1 east", "Drift"))
  expect tab.is_visible("No post for Heathergate today")
}

test "a tab that missed the delivery can't take away a seal that it earned" {
  set_time_limit(120s)
  tab = open_game()
  tab.click("Overlay")
  sail_like_the_pilot(tab)
  unheard_by(tab, () => deliver(tab))
  tab.click("Overlay")
  expect seals_earned(tab) == ["Delivered", "Within par", "No overlay"]
}

test "a tab that missed a sounding catches up, and gives no order on an old logbook" {
  set_time_limit(120s)
  tab = open_game()
  tab.click("Lower the line")
  name_fix(tab, square("X11"), "calm")
  unheard_by(tab, () => {
    tab.click("Swim northwest")
    tab.click("Lower the line")
  })

  tab.click(each("Swim east", "Drop the mail", "Drop a parcel"))
  expect heights(tab) == [2, 1] and tab.texts(css("#hours-left, #parcels-left")) == ["11", "3"]
}

test "a tab that missed a take-back catches up, and takes back no move that it hasn't seen" {
  set_time_limit(120s)
  tab = open_game()
  play(tab, "l w")
  unheard_by(tab, () => play(tab, "u d"))
  tab.click("Take back")
  expect tab.count(css(".move")) == 1 and tab.attribute(css(".move"), "aria-label") == "Swim east"
}

test "a tab that missed a take-back doesn't lose the track by pinning the hour that has gone" {
  set_time_limit(120s)
  tab = open_game()
  tab.press("l")
  click_square(tab, square("X11"))
  tab.press("w")
  unheard_by(tab, () => tab.press("u"))
  click_square(tab, square("D4"))
  expect tab.texts(css("#clock, #position")) == ["06:00", "X11"]
}

test "a parcel is kept by a reload, and shared with a second tab" {
  set_time_limit(120s)
  (tab, other) = (open_game(), open_game())
  sail_like_the_pilot(tab)
  tab.click("Swim north")
  tab.click("Drop a parcel")
  tab.reload()
  for it in [tab, other] {
    expect it.texts(css("#parcels-left, .parcels time")) == ["2", "12:00"]
    expect it.is_disabled("Drop a parcel")
  }
}

test "the logbook checks the answer that was dropped, whatever another tab has traced" {
  set_time_limit(120s)
  tab = open_with_answer(square("T14"))
  unheard_by(tab, () => tab.click("Wind: calm"))
  tab.click("Drop the mail")
  expect tab.is_visible("Delivered to Heathergate")
  expect tab.texts(css(".check")) == List.filled(6, "fits")
}

test "a glimpse in one tab costs the seal in another, and on that voyage alone" {
  set_time_limit(120s)
  glimpsed = each(1, 2)
  (tab, other) = (open_game(), open_game("/?voyage={glimpsed}"))
  other.click("Lower the line")
  other.click("Overlay")
  if glimpsed != 1 { tab.click("Lower the line") }
  tab.reload()
  drop_mail_at(tab, square("X11"), "1 east")
  expect seals_earned(tab).has("Delivered")
  expect seals_earned(tab).has("No overlay") == (glimpsed == 2)
}

test "the overlay on one voyage doesn't cost the seal of another, in a tab that's out of sight" {
  set_time_limit(120s)
  tab = open_game()
  tab.click("Overlay")
  sail_like_the_pilot(tab)
  tab.hide()
  other = open_game("/?voyage=2")
  other.click("Overlay")
  other.click("Overlay")
  tab.show()
  deliver(tab)
  expect seals_earned(tab) == ["Delivered", "Within par", "No overlay"]
}

type Detour = in_another_tab | by_link | by_chooser

test "whatever is done on another voyage, one without the overlay is found as it was left" {
  set_time_limit(120s)
  detour = each(Detour.in_another_tab, Detour.by_link, Detour.by_chooser)
  var rng = random.new(3 * each(0..2) + Int(detour))
  tab = open_game()
  play(tab, "o l")
  name_fix(tab, square("X11"), "1 east")
  left = tab.texts(css(".bridge, .log"))

  other = if detour == :in_another_tab { open_game() } else { tab }
  if detour == :by_link { other.visit("/?voyage=2") } else { choose_voyage(other, 2) }
  var keys: List<Text> = ["o", "o", "o", "h", "l", "l", "w", "d", "up", "shift+left"]
  rng.shuffle(edit keys)
  play(other, keys.join(" "))
  if detour == :by_link { tab.visit("/?voyage=1") }
  if detour == :by_chooser { choose_voyage(tab, 1) }

  expect tab.texts(css(".bridge, .log")) == left and not tab.is_checked("Overlay")
  tab.click("Drop the mail")
  expect seals_earned(tab) == ["Delivered", "Within par", "No overlay"]
}

test "a voyage that was left without the overlay shows it when asked, and that costs its seal" {
  set_time_limit(120s)
  tab = open_game()
  play(tab, "o l")
  choose_voyage(tab, 2)
  tab.press("o")
  choose_voyage(tab, 1)
  if each(false, true) { tab.press("o") } else { tab.click("Overlay") }
  tab.reload()
  expect tab.is_checked("Overlay") and tab.texts(css("#tally")) == ["130 places and 9 winds fit."]
  drop_mail_at(tab, square("X11"), "1 east")
  expect seals_earned(tab) == ["Delivered", "Within par"]
}

// The pilot's voyage without the overlay, which has since been turned on in another.
fn open_with_overlay_on_elsewhere() -> BrowserTab {
  tab = open_game()
  tab.press("o")
  sail_like_the_pilot(tab)
  choose_voyage(tab, 9)
  tab.click("Overlay")
  expect tab.is_checked("Overlay")
  choose_voyage(tab, 1)
  tab
}

test "mail that's delivered or lost leaves the overlay off, and the next voyage keeps its seal" {
  set_time_limit(120s)
  is_delivered = each(true, false)
  tab = open_with_overlay_on_elsewhere()
  drop_mail_at(tab, square(if is_delivered { "T14" } else { "T15" }), "1 east")
  expect not tab.is_checked("Overlay")
  expect seals_earned(tab).has("No overlay") == is_delivered

  if is_delivered { tab.reload() }
  tab.click("Next voyage")
  expect tab.address() == "/?voyage=2&weather=breeze" and not tab.is_checked("Overlay")
  tab.press("l")
  expect lit_squares(tab).is_empty()
  play(tab, "e l q l z l d l")
  drop_mail_at(tab, square("U9"), "1 west")
  expect seals_earned(tab) == ["Delivered", "Within par", "No overlay"]
}

test "mail that's dropped with the overlay on leaves it on for the next voyage" {
  set_time_limit(120s)
  tab = open_game()
  sail_like_the_pilot(tab)
  deliver(tab)
  expect tab.is_checked("Overlay")
  tab.click("Next voyage")
  tab.press("l")
  expect tab.texts(css("#tally")) == ["110 places and 9 winds fit."]
}

// The switch is flipped at random, here and in a tab on another voyage. The mail may have gone
// already, without this tab hearing of it.
test "no order moves the overlay's switch, and after the mail every voyage has it as it showed" {
  set_time_limit(120s)
  var rng = random.new(each(0..10))
  (tab, other) = (open_game(), open_game("/?voyage=9"))
  if rng.below(4) > 0 { tab.press("o") }
  tab.press("l")
  click_square(tab, square("X11"))
  tab.click(if rng.below(2) == 0 { "Wind: 1 east" } else { "Wind: calm" })
  for order in ["Drift", "Take back", "Drop a parcel", "Drift", "Lower the line", "Drop the mail"] {
    if order == "Drop the mail" and rng.below(3) == 0 { unheard_by(tab, () => tab.click(order)) }
    if rng.below(2) == 0 { other.press("o") }
    if rng.below(8) == 0 { tab.press("o") }
    showed = tab.is_checked("Overlay")
    tab.click(order)
    expect (order, tab.is_checked("Overlay")) == (order, showed)
  }

  is_on = tab.is_checked("Overlay")
  tab.reload()
  expect tab.is_checked("Overlay") == is_on and other.is_checked("Overlay") == is_on
  tab.click("Next voyage")
  tab.press("l")
  expect tab.is_visible(css("#tally")) == is_on
}

const published_journal: Str = embed "golden/journal.json"

test "a journal in the published form opens as it was left" {
  set_time_limit(120s)
  tab = open_game()
  tab.store(each(TabStorageArea.local, TabStorageArea.unsent), "whale.journal", published_journal)
  tab.visit("/")
  expect tab.texts(css("#voyage")) == ["Voyage 1 · Breeze · Par 6 · Pilot's round 3 · 1 delivered"]
  expect seals_earned(tab) == ["Delivered", "Within par", "No overlay"]
  tab.visit("/?voyage=75&weather=gale")
  expect tab.texts(css(".log time")) == ["06:00", "08:00"]
  expect tab.texts(css("#position, #wind")) == ["E4", "2 west, 1 south"]
}

test "a voyage that was delivered before there were parcels keeps its seals, and has dropped none" {
  set_time_limit(120s)
  tab = open_game()
  saved = published_journal.replace(`"has_seen_overlay": false`, `"has_seen_overlay": true`)
  tab.store(:unsent, "whale.journal", saved)
  tab.visit("/")
  expect seals_earned(tab) == ["Delivered", "Within par"]
  expect tab.has_text(css("#voyage"), "· 1 delivered") and tab.is_visible("No parcels dropped")
  expect tab.texts(css("#round")) == ["0 parcels arrived, against the pilot's 3."]
}

test "an earlier version's journal is carried over whole, and left as it was" {
  set_time_limit(120s)
  tab = open_game("/?voyage=2")
  tab.store(:local, "whale.journal", published_journal)
  if each(false, true) { tab.reload() }
  tab.click("Lower the line")
  expect tab.stored(:local, "whale.journal") == published_journal
  tab.store(:local, "whale.journal", none)
  for (address, soundings) in [("/", 1), ("/?voyage=1", 6), ("/?voyage=75&weather=gale", 2)] {
    tab.visit(address)
    expect heights(tab).size == soundings
  }
}

// A browser writes its texts to disk up to a minute late, so one that's killed can lose them all.
// Stet puts back those in `:unsent`.
test "a killed browser loses no sounding" {
  set_time_limit(120s)
  tab = open_game()
  sail_like_the_pilot(tab)
  for area in [TabStorageArea.local, :session, :device, :tab] {
    for key in tab.stored_keys(area) { tab.store(area, key, none, is_heard: false) }
  }

  tab.reload()
  expect heights(tab) == [2, 1, 3, 0, 1, 1]
}

const voyage_notice = "A saved voyage couldn't be read, so it starts afresh. The others are kept."
const journal_notice = "Your saved journal couldn't be read, so it's been set aside."

fn is_kept(tab: BrowserTab, area: TabStorageArea, text: Str) -> Bool {
  tab.stored_keys(area).any(key => (tab.stored(area, key) else "").contains(text))
}

test "a damaged voyage starts afresh, the page says so, and the others keep their seals" {
  set_time_limit(120s)
  tab = open_game()
  sail_like_the_pilot(tab)
  deliver(tab)
  tab.click("Next voyage")
  tab.click("Lower the line")
  saved = tab.stored(:unsent, "whale.journal") else ""
  tab.store(:unsent, "whale.journal", saved.replace(`["sound"]`, `["sond"]`), is_heard: false)

  tab.visit("/?voyage=1")
  expect seals_earned(tab) == ["Delivered", "Within par"]
  expect tab.texts(css("#voyage")) == ["Voyage 1 · Breeze · Par 6 · Pilot's round 3 · 1 delivered"]
  expect tab.is_visible(voyage_notice)
  first_voyage = tab.texts(css(".masthead, .bridge, .log"))

  tab.visit("/?voyage=2")
  expect tab.texts(css("#soundings-left")) == ["8"]
  tab.click("Lower the line")
  tab.reload()
  expect tab.texts(css("#soundings-left")) == ["7"] and not tab.is_visible(voyage_notice)
  tab.visit("/?voyage=1")
  expect tab.texts(css(".masthead, .bridge, .log")) == first_voyage
  expect not tab.is_visible(voyage_notice) and is_kept(tab, :unsent, "sond")
}

// The published journal's two voyages, as they're saved.
fn published_entries() -> List<Text> {
  json.parse(published_journal).at("entries").list(f: entry => entry.json())
}

// Spoils one of an entry's values, or the whole of it, and leaves it as JSON.
fn damaged(entry: Str, edit rng: random.Rng) -> Text {
  values: List<Text> = [entry, "75", `"gale"`, `"sound"`, `"drift"`, "-2", "true", "false"]
  junk: List<Text> = [`"sond"`, "-7", "2.5", "1e999", "[[]]", `{"a":1,"a":2}`, `"\ud800"`]
  entry.replace(values[rng.below(values.size)], junk[rng.below(junk.size)])
}

test "however a voyage is damaged, and wherever it's saved, the others are just as they were" {
  set_time_limit(120s)
  area = each(TabStorageArea.local, TabStorageArea.unsent)
  var rng = random.new(2 * each(0..4) + if area == :local { 1 } else { 0 })
  var entries = published_entries()
  spoiled = List.filled_by(1 + rng.below(3), i => {
    damaged(entries[0], edit rng).replace(`"number":75`, `"number":` + "{i + 2}")
  })

  several =
    "{spoiled.size} saved voyages couldn't be read, so they start afresh. The others are kept."
  notice: Text = if spoiled.size == 1 { voyage_notice } else { several }
  for entry in spoiled { entries.insert(rng.below(entries.size + 1), entry) }
  tab = open_game("/?voyage=9")
  tab.store(area, "whale.journal", `{"entries":[` + entries.join(",") + "]}", is_heard: false)
  for has_saved in [false, true] {
    tab.visit("/?voyage=1")
    expect tab.texts(css("#voyage"))
      == ["Voyage 1 · Breeze · Par 6 · Pilot's round 3 · 1 delivered"]
    expect seals_earned(tab) == ["Delivered", "Within par", "No overlay"]
    expect tab.is_visible(notice) == not has_saved
    tab.visit("/?voyage=75&weather=gale")
    expect tab.texts(css(".log time")) == ["06:00", "08:00"] and tab.is_checked("Overlay")
    expect tab.texts(css("#position, #wind")) == ["E4", "2 west, 1 south"]
    tab.visit("/?voyage=2&weather=gale")
    expect heights(tab).size == if has_saved { 1 } else { 0 }
    tab.press("l")
  }

  expect spoiled.all(entry => is_kept(tab, area, entry))
}

test "a journal that can't be read at all is kept aside, and the page says so until it has saved" {
  set_time_limit(120s)
  area = each(TabStorageArea.local, TabStorageArea.unsent)
  text: Text =
    each(published_journal.first_bytes(400), published_journal.replace("entries", "entrees"))
  tab = open_game()
  tab.store(area, "whale.journal", text, is_heard: false)
  for _ in 0..2 {
    tab.reload()
    expect tab.texts(css("#voyage")) == ["Voyage 1 · Breeze · Par 6 · Pilot's round 3"]
    expect tab.is_visible(journal_notice) and heights(tab).is_empty()
  }

  play(tab, "l q l")
  tab.reload()
  expect heights(tab) == [2, 1] and not tab.screen().contains("couldn't be read")
  expect is_kept(tab, area, text)
}

test "damage that comes while the page is open is told of too, even if the page saves over it" {
  set_time_limit(120s)
  (spoiled, notice) = each((`"drift"`, voyage_notice), (`"entries"`, journal_notice))
  text = published_journal.replace(spoiled, `"whale"`)
  tab = open_game("/?voyage=2")
  has_read_it = each(false, true)
  if has_read_it { tab.store(:unsent, "whale.journal", published_journal) }
  expect not tab.screen().contains("couldn't be read")
  tab.store(:unsent, "whale.journal", text, is_heard: each(true, false))
  tab.press("l")
  wait(30s)
  expect tab.count(css("[data-kind=warning]")) == 1
  expect tab.is_visible(notice) and heights(tab).size == 1 and is_kept(tab, :unsent, text)

  // A tab that has read the journal goes on from its own copy, if there's no other.
  expect tab.has_text(css("#voyage"), "1 delivered") == (notice == voyage_notice or has_read_it)
}

test "with full storage a damaged journal plays on, and is saved and kept aside once there's room" {
  set_time_limit(120s)
  text = published_journal.replace(each(`"drift"`, `"entries"`), `"whale"`)
  tab = open_game("/?voyage=2")
  tab.store(:unsent, "whale.journal", text)
  tab.set_storage_full(true)
  play(tab, "l d l")
  expect heights(tab).size == 2 and is_kept(tab, :unsent, text)
  tab.set_storage_full(false)
  play(tab, "d l")
  tab.reload()
  expect heights(tab).size == 3 and is_kept(tab, :unsent, text)
}
