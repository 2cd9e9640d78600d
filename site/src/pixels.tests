// How the page tests find things on the chart, and read its pixels back.
import test_tabs { BoundingBox, BrowserTab, TestColor, css, wait }
import ./paint/parcel_marks
import ./paint/sheet { Point, center_of }
import ./rules/grid { Square }

// Where the whole chart lies on the screen, including what its frame cuts off.
pub fn chart_box(tab: BrowserTab) -> BoundingBox { tab.bounding_box(css("#country")) }

// The chart's frame, less the border that lies over it when it's zoomed.
pub fn inside_border(tab: BrowserTab) -> BoundingBox {
  is_zoomed = tab.count(css(".chart-border")) > 0
  tab.bounding_box(css(if is_zoomed { ".chart-border rect" } else { ".zoomable-frame" }))
}

// How many screen pixels a point of the sheet is from its corner, when the sheet lies at `chart`.
pub fn on_screen(chart: BoundingBox, point: Point) -> Point {
  Point { x: point.x * (chart.width / sheet.width), y: point.y * (chart.height / sheet.height) }
}

// Where a square lies in the window, in view or not.
pub fn box_of(chart: BoundingBox, place: Square) -> BoundingBox {
  corner = on_screen(chart, center_of(place).shifted(-0.5, -0.5))
  size = on_screen(chart, Point { x: sheet.square_size, y: sheet.square_size })
  BoundingBox { x: chart.x + corner.x, y: chart.y + corner.y, width: size.x, height: size.y }
}

// The pixels at points of one of the chart's canvases.
pub fn pixels_on(tab: BrowserTab, canvas: Str, points: [Point]) -> List<TestColor> {
  chart = tab.bounding_box(css(canvas))
  points.map(point => on_screen(chart, point)).map(at => tab.color_at(css(canvas), at.x, at.y))
}

// A pixel's color as #rrggbb, or "clear".
pub fn color_name(pixel: TestColor) -> Text {
  if pixel.a == 0 { "clear" } else { "#{pixel.r.hex(2)}{pixel.g.hex(2)}{pixel.b.hex(2)}" }
}

// The red, green and blue of #rrggbb.
pub fn levels(color: Str) -> List<Int> {
  [1, 3, 5].map(at => color[at..at + 2].parse_digits(16) else panic("it's #rrggbb"))
}

pub fn colors_on(tab: BrowserTab, canvas: Str, points: [Point]) -> List<Text> {
  pixels_on(tab, canvas, points).map(color_name)
}

pub fn color_on(tab: BrowserTab, canvas: Str, point: Point) -> Text {
  colors_on(tab, canvas, [point])[0]
}

// The color that a player sees at a point: the map, under the overlay, under the tracing paper.
pub fn color_seen(tab: BrowserTab, chart: BoundingBox, point: Point) -> List<Int> {
  at = on_screen(chart, point)
  var seen = [0.0; 3], uncovered = 1.0
  for canvas in ["#tracing", "#lanterns", "#country"] {
    color = tab.color_at(css(canvas), at.x, at.y)
    share = uncovered * F64(color.a) / 255.0
    for i, level in [color.r, color.g, color.b] { seen[i] += share * F64(level) }
    uncovered -= share
    if color.a == 255 { break }
  }

  seen.map(level => level.round().to_int_clamped())
}

// The squares that the overlay has framed, once it has come to rest.
pub fn lit_squares(tab: BrowserTab) -> List<Square> {
  wait(1s)

  // This pixel is inside the square, where a neighbor's outline only half covers it.
  points = grid.all_squares().map(place => center_of(place).shifted(-0.47, 0.15))
  frames = pixels_on(tab, "#lanterns", points)
  grid.all_squares().filter(place => frames[place.index()].a == 255)
}

// The parcel's mark at a point, by its color and its shape: only a box fills its northwest corner.
pub fn parcel_mark(tab: BrowserTab, canvas: Str, at: Point) -> Str {
  [side, corner] = colors_on(tab, canvas, [at.shifted(0.0, -0.22), at.shifted(-0.26, -0.26)])
    else panic("two were read")
  if side == parcel_marks.arrived_ink and corner == side { return "arrived" }
  if side == parcel_marks.lost_ink and corner != side { "lost" } else { "none" }
}
