// How the page tests play the game, and read its words back. pixels.tests reads the chart.
import test_tabs { BrowserTab, css, open_blank_tab }
import ./paint/sheet { center_of }
import ./pixels { chart_box, on_screen }
import ./rules/grid { Square, square }

// The pictures jump to their last frames unless `moves` is set, which keeps most tests quick.
pub fn open_game(address: Str = "/", browser: Str = "tab", moves: Bool = false) -> BrowserTab {
  tab = open_blank_tab(browser: browser)
  tab.resize(1400, 900)
  tab.set_frame_rate(10)
  tab.set_reduced_motion(not moves)
  tab.visit(address)
  tab
}

// Takes steps that have spaces between them, such as "l q shift+up". Each is a key to press, but
// for "parcel", which drops one.
pub fn play(tab: BrowserTab, steps: Str) {
  for step in steps.split(' ') {
    if step == "parcel" { tab.click("Drop a parcel") } else if step != "" { tab.press(step) }
  }
}

// The pilot's voyage is voyage 1 in a breeze, until 11:00. It starts at X11, in a wind of 1 east,
// and leads by V10, X13, V16 and V15 to T14. Those six squares are 2, 1, 3, 0, 1 and 1 high.
pub fn sail_like_the_pilot(tab: BrowserTab) { play(tab, "l q l c l e l a l q l") }

pub fn point_at_square(tab: BrowserTab, place: Square) {
  middle = on_screen(chart_box(tab), center_of(place))
  tab.point_at(css("#tracing"), middle.x, middle.y)
}

pub fn click_square(tab: BrowserTab, place: Square) {
  point_at_square(tab, place)
  tab.pointer_down()
  tab.pointer_up()
}

// The wind is in the page's words, such as "1 east".
pub fn name_fix(tab: BrowserTab, place: Square, wind: Str) {
  click_square(tab, place)
  tab.click("Wind: {wind}")
}

pub fn drop_mail_at(tab: BrowserTab, place: Square, wind: Str) {
  name_fix(tab, place, wind)
  tab.click("Drop the mail")
}

// Names the truth, as it is after the pilot's voyage.
pub fn deliver(tab: BrowserTab) { drop_mail_at(tab, square("T14"), "1 east") }

// The pilot's voyage, with this square pinned and the true wind named.
pub fn open_with_answer(place: Square) -> BrowserTab {
  tab = open_game()
  sail_like_the_pilot(tab)
  name_fix(tab, place, "1 east")
  tab
}

pub fn choose_voyage(tab: BrowserTab, number: Int) {
  tab.click("Voyages")
  tab.type(css("dialog input[inputmode]"), "{number}")
  tab.click("Set sail")
}

// The logbook's soundings.
pub fn heights(tab: BrowserTab) -> List<Int> {
  tab.texts(css(".log .height")).map(height => height.to_int() else panic("it's a digit"))
}

pub fn seals_earned(tab: BrowserTab) -> List<Text> { tab.texts(css(".earned")) }

pub fn logged_parcels(tab: BrowserTab) -> List<Text> { tab.texts(css(".logbook .parcels li")) }

// Takes some steps that are saved without this tab hearing of them, as when it's frozen in the
// background while another tab plays on.
pub fn unheard_by(tab: BrowserTab, steps: fn()) {
  before = tab.stored(:unsent, "whale.journal")
  steps()
  after = tab.stored(:unsent, "whale.journal")
  tab.store(:unsent, "whale.journal", before)
  tab.store(:unsent, "whale.journal", after, is_heard: false)
}

// What the masthead says of the voyage.
pub fn voyage_line(tab: BrowserTab) -> Text { tab.texts(css("#voyage")).join("") }
