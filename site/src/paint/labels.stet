// A label for a square, on a dark plate that keeps off whatever it would hide.
import browser
import ../rules/grid { Square }
import ./inks { night, paper }
import ./sheet { Area, Point, center_of, square_size }
import ./strokes { Pen, write }

const font = "bold 26px"
const side_padding = 14.0
const corner_radius = 10.0
const plate_height = 40.0

// How far the plate goes above the label's middle. It goes a little less far below.
const rise = 21.0

// A label's middle is at least this many squares above or below its own square's.
const least_gap = 1.5

pub type Label { square: Square, text: Text, half_width: F64 }

pub fn Label.new(pen: Pen, square: Square, text: Str) -> Label {
  pen.font = "{font} {inks.serif}"
  Label { square, text, half_width: pen.measure_text(text).width / 2.0 + side_padding }
}

// A place that's inside `area` and off the `taken` squares. It's just above or below the label's
// square if there's room, or else on the nearest row that has some.
pub fn Label.room_in(self, area: Area, taken: Set<Square>) -> Point? {
  if area.left + @half_width > area.right - @half_width { return none }
  x = @x_within(area)
  for gap in 1..=grid.rows {
    for side in [-1.0, 1.0] {
      at = Point { x, y: center_of(@square).shifted(0.0, side * max(least_gap, F64(gap))).y }
      is_inside = area.top + rise <= at.y <= area.bottom - rise
      if is_inside and not taken.any(other => @covers(other, at)) { return at }
    }
  }

  none
}

// If the map has no room, the sheet's border always has.
pub fn Label.room_on_sheet(self, taken: Set<Square>) -> Point {
  is_north = @square.row < grid.rows / 2
  @room_in(sheet.map, taken) else Point {
    x: @x_within(sheet.map),
    y: if is_north { 0.5 * sheet.margin } else { sheet.height - 0.5 * sheet.margin },
  }
}

fn Label.x_within(self, area: Area) -> F64 {
  center_of(@square).x.clamp(area.left + @half_width, area.right - @half_width)
}

// Whether it would hide any of a square, from `at`. The plate is taken to be a whole square high.
pub fn Label.covers(self, square: Square, at: Point) -> Bool {
  middle = center_of(square)
  (middle.x - at.x).abs() < @half_width + square_size / 2.0
    and (middle.y - at.y).abs() < square_size
}

pub fn Label.paint(self, pen: Pen, at: Point) {
  pen.begin_path()
  pen.round_rect(at.x - @half_width, at.y - rise, 2.0 * @half_width, plate_height, corner_radius)
  pen.fill_style = night
  pen.fill()
  write(pen, @text, at, font, paper)
}
