// What the page tests share.
import test_tabs { BoundingBox, BrowserTab, css, open_blank_tab, wait }
import ./paint/parcel_marks
import ./paint/sheet { Point }
import ./rules/grid { Square, square }

// The pictures jump to their last frames unless `moves` is set, which keeps most tests quick.
pub fn open_game(address: Str = "/", browser: Str = "tab", moves: Bool = false) -> BrowserTab {
  tab = open_blank_tab(browser: browser)
  tab.resize(1400, 900)
  tab.set_frame_rate(10)
  tab.set_reduced_motion(not moves)
  tab.visit(address)
  tab
}

// A canvas's color so many screen pixels from its corner, as #rrggbb, or "clear".
pub fn color_at(tab: BrowserTab, canvas: Str, x: F64, y: F64) -> Text {
  color = tab.color_at(css(canvas), x, y)
  if color.a == 0 { "clear" } else { "#{color.r.hex(2)}{color.g.hex(2)}{color.b.hex(2)}" }
}

// The red, green and blue of #rrggbb.
pub fn levels(color: Str) -> List<Int> {
  [1, 3, 5].map(at => color[at..at + 2].parse_digits(16) else panic("it's #rrggbb"))
}

// The colors at points of one of the chart's canvases.
pub fn colors_on(tab: BrowserTab, canvas: Str, points: [Point]) -> List<Text> {
  scale = tab.bounding_box(css(canvas)).width / sheet.width
  points.map(point => color_at(tab, canvas, point.x * scale, point.y * scale))
}

pub fn color_on(tab: BrowserTab, canvas: Str, point: Point) -> Text {
  colors_on(tab, canvas, [point])[0]
}

// The squares that the overlay has framed, once it has come to rest.
pub fn lit_squares(tab: BrowserTab) -> List<Square> {
  wait(1s)
  scale = tab.bounding_box(css("#lanterns")).width / sheet.width
  grid.all_squares().filter(place => {
    // This pixel is inside the square, where a neighbor's outline only half covers it.
    frame = sheet.center_of(place).shifted(-0.47, 0.15)
    tab.color_at(css("#lanterns"), frame.x * scale, frame.y * scale).a == 255
  })
}

// Takes steps that have spaces between them, such as "l q shift+up". Each is a key to press, but
// for "parcel", which drops one.
pub fn play(tab: BrowserTab, steps: Str) {
  for step in steps.split(' ') {
    if step == "parcel" { tab.click("Drop a parcel") } else if step != "" { tab.press(step) }
  }
}

// The pilot's voyage is voyage 1 in a breeze, until 11:00. It starts at X11, in a wind of 1 east,
// and leads by V10, X13, V16 and V15 to T14. Those six squares are 2, 1, 3, 0, 1 and 1 high.
pub fn sail_like_the_pilot(tab: BrowserTab) { play(tab, "l q l c l e l a l q l") }

pub fn point_at_square(tab: BrowserTab, square: Square) {
  scale = tab.bounding_box(css("#tracing")).width / sheet.width
  middle = sheet.center_of(square)
  tab.point_at(css("#tracing"), middle.x * scale, middle.y * scale)
}

pub fn click_square(tab: BrowserTab, square: Square) {
  point_at_square(tab, square)
  tab.pointer_down()
  tab.pointer_up()
}

// The wind is in the page's words, such as "1 east".
pub fn name_fix(tab: BrowserTab, place: Square, wind: Str) {
  click_square(tab, place)
  tab.click("Wind: {wind}")
}

pub fn drop_mail_at(tab: BrowserTab, place: Square, wind: Str) {
  name_fix(tab, place, wind)
  tab.click("Drop the mail")
}

// Names the truth, as it is after the pilot's voyage.
pub fn deliver(tab: BrowserTab) { drop_mail_at(tab, square("T14"), "1 east") }

// The pilot's voyage, with this square pinned and the true wind named.
pub fn open_with_answer(place: Square) -> BrowserTab {
  tab = open_game()
  sail_like_the_pilot(tab)
  name_fix(tab, place, "1 east")
  tab
}

pub fn choose_voyage(tab: BrowserTab, number: Int) {
  tab.click("Voyages")
  tab.type(css("dialog input[inputmode]"), "{number}")
  tab.click("Set sail")
}

// The logbook's soundings.
pub fn heights(tab: BrowserTab) -> List<Int> {
  tab.texts(css(".log .height")).map(height => height.to_int() else panic("it's a digit"))
}

pub fn seals_earned(tab: BrowserTab) -> List<Text> { tab.texts(css(".earned")) }

pub fn logged_parcels(tab: BrowserTab) -> List<Text> { tab.texts(css(".logbook .parcels li")) }

// The parcel's mark at a point, by its color and its shape: only a box fills its northwest corner.
pub fn parcel_mark(tab: BrowserTab, canvas: Str, at: Point) -> Str {
  [side, corner] = colors_on(tab, canvas, [at.shifted(0.0, -0.22), at.shifted(-0.26, -0.26)])
    else panic("two were read")
  if side == parcel_marks.arrived_ink and corner == side { return "arrived" }
  if side == parcel_marks.lost_ink and corner != side { "lost" } else { "none" }
}

// The chart's frame, less the border that lies over it when it's zoomed.
pub fn inside_border(tab: BrowserTab) -> BoundingBox {
  is_zoomed = tab.count(css(".chart-border")) > 0
  tab.bounding_box(css(if is_zoomed { ".chart-border rect" } else { ".zoomable-frame" }))
}
