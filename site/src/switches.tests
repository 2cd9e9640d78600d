import random
import test_tabs { BrowserTab, css }
import ./pixels { lit_squares }
import ./player {
  choose_voyage, click_square, deliver, drop_mail_at, name_fix, open_game, play,
  sail_like_the_pilot, seals_earned, unheard_by,
}
import ./rules/grid { square }

with test_tabs

test "one glimpse of the overlay costs its seal" {
  set_time_limit(120s)
  peeks = each(false, true)
  tab = open_game()
  tab.click("Overlay")
  sail_like_the_pilot(tab)
  if peeks {
    tab.click("Overlay")
    tab.click("Overlay")
  }

  deliver(tab)
  expect seals_earned(tab).has("No overlay") == not peeks
}

test "a glimpse in one tab costs the seal in another, and on that voyage alone" {
  set_time_limit(120s)
  glimpsed = each(1, 2)
  (tab, other) = (open_game(), open_game("/?voyage={glimpsed}"))
  other.click("Lower the line")
  other.click("Overlay")
  if glimpsed != 1 { tab.click("Lower the line") }
  tab.reload()
  drop_mail_at(tab, square("X11"), "1 east")
  expect seals_earned(tab).has("Delivered")
  expect seals_earned(tab).has("No overlay") == (glimpsed == 2)
}

test "the overlay on one voyage doesn't cost the seal of another, in a tab that's out of sight" {
  set_time_limit(120s)
  tab = open_game()
  tab.click("Overlay")
  sail_like_the_pilot(tab)
  tab.hide()
  other = open_game("/?voyage=2")
  other.click("Overlay")
  other.click("Overlay")
  tab.show()
  deliver(tab)
  expect seals_earned(tab) == ["Delivered", "Within par", "No overlay"]
}

type Detour = in_another_tab | by_link | by_chooser

test "whatever is done on another voyage, one without the overlay is found as it was left" {
  set_time_limit(120s)
  detour = each(Detour.in_another_tab, Detour.by_link, Detour.by_chooser)
  var rng = random.new(3 * each(0..2) + Int(detour))
  tab = open_game()
  play(tab, "o l")
  name_fix(tab, square("X11"), "1 east")
  left = tab.texts(css(".bridge, .log"))

  other = if detour == :in_another_tab { open_game() } else { tab }
  if detour == :by_link { other.visit("/?voyage=2") } else { choose_voyage(other, 2) }
  var keys: List<Text> = ["o", "o", "o", "h", "l", "l", "w", "d", "up", "shift+left"]
  rng.shuffle(edit keys)
  play(other, keys.join(" "))
  if detour == :by_link { tab.visit("/?voyage=1") }
  if detour == :by_chooser { choose_voyage(tab, 1) }

  expect tab.texts(css(".bridge, .log")) == left and not tab.is_checked("Overlay")
  tab.click("Drop the mail")
  expect seals_earned(tab) == ["Delivered", "Within par", "No overlay"]
}

test "a voyage that was left without the overlay shows it when asked, and that costs its seal" {
  set_time_limit(120s)
  tab = open_game()
  play(tab, "o l")
  choose_voyage(tab, 2)
  tab.press("o")
  choose_voyage(tab, 1)
  if each(false, true) { tab.press("o") } else { tab.click("Overlay") }
  tab.reload()
  expect tab.is_checked("Overlay") and tab.texts(css("#tally")) == ["130 places and 9 winds fit."]
  drop_mail_at(tab, square("X11"), "1 east")
  expect seals_earned(tab) == ["Delivered", "Within par"]
}

// The pilot's voyage without the overlay, which has since been turned on in another.
fn open_with_overlay_on_elsewhere() -> BrowserTab {
  tab = open_game()
  tab.press("o")
  sail_like_the_pilot(tab)
  choose_voyage(tab, 9)
  tab.click("Overlay")
  expect tab.is_checked("Overlay")
  choose_voyage(tab, 1)
  tab
}

test "mail that's delivered or lost leaves the overlay off, and the next voyage keeps its seal" {
  set_time_limit(120s)
  is_delivered = each(true, false)
  tab = open_with_overlay_on_elsewhere()
  drop_mail_at(tab, square(if is_delivered { "T14" } else { "T15" }), "1 east")
  expect not tab.is_checked("Overlay")
  expect seals_earned(tab).has("No overlay") == is_delivered

  if is_delivered { tab.reload() }
  tab.click("Next voyage")
  expect tab.address() == "/?voyage=2&weather=breeze" and not tab.is_checked("Overlay")
  tab.press("l")
  expect lit_squares(tab).is_empty()
  play(tab, "e l q l z l d l")
  drop_mail_at(tab, square("U9"), "1 west")
  expect seals_earned(tab) == ["Delivered", "Within par", "No overlay"]
}

test "both switches last through a reload, a delivery and the next voyage" {
  set_time_limit(120s)
  tab = open_game()
  play(tab, "o h")
  sail_like_the_pilot(tab)
  tab.reload()
  expect tab.is_checked("Spot heights") and not tab.is_checked("Overlay")
  deliver(tab)
  expect seals_earned(tab) == ["Delivered", "Within par", "No overlay"]
  tab.click("Next voyage")
  expect tab.is_checked("Spot heights") and not tab.is_checked("Overlay")
}

test "mail that's dropped with the overlay on leaves it on for the next voyage" {
  set_time_limit(120s)
  tab = open_game()
  sail_like_the_pilot(tab)
  deliver(tab)
  expect tab.is_checked("Overlay")
  tab.click("Next voyage")
  tab.press("l")
  expect tab.texts(css("#tally")) == ["110 places and 9 winds fit."]
}

// The switch is flipped at random, here and in a tab on another voyage. The mail may have gone
// already, without this tab hearing of it.
test "no order moves the overlay's switch, and after the mail every voyage has it as it showed" {
  set_time_limit(120s)
  var rng = random.new(each(0..10))
  (tab, other) = (open_game(), open_game("/?voyage=9"))
  if rng.below(4) > 0 { tab.press("o") }
  tab.press("l")
  click_square(tab, square("X11"))
  tab.click(if rng.below(2) == 0 { "Wind: 1 east" } else { "Wind: calm" })
  for order in ["Drift", "Take back", "Drop a parcel", "Drift", "Lower the line", "Drop the mail"] {
    if order == "Drop the mail" and rng.below(3) == 0 { unheard_by(tab, () => tab.click(order)) }
    if rng.below(2) == 0 { other.press("o") }
    if rng.below(8) == 0 { tab.press("o") }
    showed = tab.is_checked("Overlay")
    tab.click(order)
    expect (order, tab.is_checked("Overlay")) == (order, showed)
  }

  is_on = tab.is_checked("Overlay")
  tab.reload()
  expect tab.is_checked("Overlay") == is_on and other.is_checked("Overlay") == is_on
  tab.click("Next voyage")
  tab.press("l")
  expect tab.is_visible(css("#tally")) == is_on
}
