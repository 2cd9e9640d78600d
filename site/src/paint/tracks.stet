// Paints a day's track over the chart, with a bead for each sounding.
import browser
import ../rules/chart { Chart, Height }
import ../rules/grid { Fix, Square }
import ../rules/logbook { Logbook }
import ./inks { night, paper }
import ./sheet { Area, Point, center_of, square_size }
import ./strokes { Pen, apart, disc, line, ring, write }

pub const pencil = "#24357a"
pub const agrees = "#12813f"
pub const differs = "#d1281c"

// The track that ends at `fix`. A bead's ring tells whether its sounding agrees with the chart.
// On a `lit` square it has no digit, which could be mistaken for a spark.
pub fn paint(
  pen: Pen,
  ground: Chart,
  log: Logbook,
  fix: Fix,
  color: Str,
  lit: Set<Square> = Set(),
) {
  paint_legs(pen, log, fix, paper, 11.0)
  paint_legs(pen, log, fix, color, 5.0)
  for stop in stops(log, fix) { disc(pen, center_of(stop), 7.0, color) }
  paint_reticle(pen, center_of(fix.square), color)

  // Where the track crosses itself, a bead that agrees mustn't hide one that doesn't.
  beads = log.soundings.map(sounding => (sounding.height, log.square_at(sounding.hour, fix)))
  for (height, square) in beads.sorted_by(((sounded, under)) => ground.height(under) != sounded) {
    paint_bead(
      pen,
      center_of(square),
      height,
      ground.height(square) == height,
      has_digit: not lit.has(square),
    )
  }
}

// No leg is over four squares long, so all of a track's ink is within this many of one of its
// stops.
pub const reach = 2

// Where the track that ends at `fix` is at each hour.
pub fn stops(log: Logbook, fix: Fix) -> List<Square> {
  List.filled_by(log.hour() + 1, hour => log.square_at(hour, fix))
}

// Where the track that ends at `fix` has a bead.
pub fn beaded(log: Logbook, fix: Fix) -> List<Square> {
  log.soundings.map(sounding => log.square_at(sounding.hour, fix))
}

// A leg may cross the chart's edge, so it's drawn both from its start and to its end.
fn paint_legs(pen: Pen, log: Logbook, fix: Fix, color: Str, width: F64) {
  for hour, heading in log.headings {
    east = F64(heading.eastward + fix.wind.east)
    south = F64(heading.southward + fix.wind.south)
    from = center_of(log.square_at(hour, fix))
    to = center_of(log.square_at(hour + 1, fix))
    line(pen, from, from.shifted(east, south), color, width)
    line(pen, to.shifted(-east, -south), to, color, width)
  }
}

// Marks where the whale is now.
pub fn paint_reticle(pen: Pen, at: Point, color: Str) {
  for (stroke_color, width) in [(paper[..], 10.0), (color, 5.0)] {
    ring(pen, at, 32.0, stroke_color, width)
    for (x, y) in [(1.0, 0.0), (0.0, 1.0), (-1.0, 0.0), (0.0, -1.0)] {
      line(pen, at.shifted(0.7 * x, 0.7 * y), at.shifted(0.95 * x, 0.95 * y), stroke_color, width)
    }
  }
}

fn paint_bead(pen: Pen, at: Point, height: Height, is_agreed: Bool, has_digit: Bool) {
  disc(pen, at, 25.0, paper)
  disc(pen, at, 23.0, if is_agreed { agrees } else { differs })
  disc(pen, at, 15.5, inks.tint(height))
  if has_digit {
    write(pen, "{height}", at.shifted(0.0, 0.03), "bold 27px", inks.ink_on(height))
  }

  // The cross is for those who can't tell the rings' colors apart.
  if not is_agreed {
    write(pen, "×", at.shifted(0.45, -0.42), "bold 38px", differs, halo: paper)
  }
}

// Draws round the edge of a set of squares, as boldly as it can without hiding a gale's spark.
pub fn outline_region(pen: Pen, region: Set<Square>) {
  pen.begin_path()
  for square in region {
    for (east, south) in [(1, 0), (0, 1), (-1, 0), (0, -1)] {
      if region.has(square.moved(east, south)) { continue }
      from = center_of(square).shifted(0.5 * F64(east - south), 0.5 * F64(south - east))
      to = center_of(square).shifted(0.5 * F64(east + south), 0.5 * F64(south + east))
      pen.move_to(from.x, from.y)
      pen.line_to(to.x, to.y)
    }
  }

  strokes.stroke(pen, pencil, 4.5)
}

// Gives a square a label that stays inside the chart and off the `taken` squares. Returns those
// that it covers.
pub fn paint_label(
  pen: Pen,
  square: Square,
  text: Str,
  taken: Set<Square>,
) -> ignorable List<Square> {
  half = half_label(pen, text)
  at = label_middle(square, half, taken)
  write_label(pen, text, at, half)
  grid.all_squares().filter(other => is_under_label(other, at, half))
}

// The same for a part of the map. Returns false, and paints nothing, if there's no room in it.
pub fn paint_label_in(pen: Pen, area: Area, square: Square, text: Str, taken: Set<Square>) -> Bool {
  half = half_label(pen, text)
  write_label(pen, text, room_in(area, square, half, taken) else return false, half)
  true
}

fn half_label(pen: Pen, text: Str) -> F64 {
  pen.font = "bold 26px {inks.serif}"
  pen.measure_text(text).width / 2.0 + 14.0
}

fn write_label(pen: Pen, text: Str, at: Point, half_width: F64) {
  pen.begin_path()
  pen.round_rect(at.x - half_width, at.y - 21.0, 2.0 * half_width, 40.0, 10.0)
  pen.fill_style = night
  pen.fill()
  write(pen, text, at, "bold 26px", paper)
}

fn is_under_label(square: Square, label: Point, half_width: F64) -> Bool {
  middle = center_of(square)
  (middle.x - label.x).abs() < half_width + square_size / 2.0
    and (middle.y - label.y).abs() < square_size
}

// Just above or below the square if there's room, or else on the nearest row that has some.
fn room_in(area: Area, square: Square, half_width: F64, taken: Set<Square>) -> Point? {
  if area.left + half_width > area.right - half_width { return none }
  middle = center_of(square)
  x = middle.x.clamp(area.left + half_width, area.right - half_width)
  for gap in 1..=grid.rows {
    for side in [-1.0, 1.0] {
      y = middle.shifted(0.0, side * max(1.5, F64(gap))).y
      is_inside = area.top + 21.0 <= y <= area.bottom - 21.0
      if is_inside and not taken.any(other => is_under_label(other, Point { x, y }, half_width)) {
        return Point { x, y }
      }
    }
  }

  none
}

// If the map has no room, the border always has.
fn label_middle(square: Square, half_width: F64, taken: Set<Square>) -> Point {
  room_in(sheet.map, square, half_width, taken) else Point {
    x: center_of(square).x.clamp(sheet.map.left + half_width, sheet.map.right - half_width),
    y: if square.row < grid.rows / 2 {
      0.5 * sheet.margin
    } else {
      sheet.height - 0.5 * sheet.margin
    },
  }
}
