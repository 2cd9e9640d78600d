// Marks the parcels on a track: a box with a tick for one that arrived, and a diamond with a cross
// for one that was lost. Their signs are dark, so that neither can be taken for a spark.
import browser
import ../rules/grid { Square }
import ../rules/parcels { Parcel }
import ./inks { night }
import ./sheet { Point, center_of, square_size }
import ./strokes { Pen, apart }

pub const arrived_ink = "#8fdca4"
pub const lost_ink = "#ff9d8c"

// The northeast corner comes last, since a bead may have its cross there.
const corners = [(0.55, 0.55), (-0.55, 0.55), (-0.55, -0.55), (0.55, -0.55)]

// `taken` has the middles of other marks, such as beads. Returns the squares that it has inked.
pub fn paint(pen: Pen, parcels: [Parcel], take taken: List<Point>) -> ignorable List<Square> {
  var inked = List<Square>()
  for parcel in parcels {
    at = place_for(parcel.square, taken)
    paint_mark(pen, at, parcel.has_arrived())
    taken.push(at)
    inked.append(corners.filter_map(((x, y)) => sheet.square_under(at.shifted(x / 2.0, y / 2.0))))
  }

  inked
}

// The middle of its square if that's free, and otherwise the corner that has the most room.
fn place_for(square: Square, taken: [Point]) -> Point {
  middle = center_of(square)
  if not taken.has(middle) { return middle }
  corners
      .map(((east, south)) => middle.shifted(east, south))
      .min_by(corner => crowding(corner, taken))
    else panic("a square has corners")
}

// The border cuts a mark in two, which is better than being hidden altogether.
fn crowding(at: Point, taken: [Point]) -> F64 {
  cut = if sheet.square_under(at) is none { 0.5 } else { 0.0 }
  cut + taken.sum(other => max(0.0, 0.8 - (other.x - at.x).hypot(other.y - at.y) / square_size))
}

fn paint_mark(pen: Pen, at: Point, has_arrived: Bool) {
  outline = Path2D(if has_arrived { "M-16-16h32v32h-32Z" } else { "M0-22L22 0L0 22L-22 0Z" })
  sign = Path2D(if has_arrived { "M-9 0l6 7l12-14" } else { "M-6-6l12 12M6-6l-12 12" })
  apart(pen, () => {
    pen.translate(at.x, at.y)
    pen.fill_style = if has_arrived { arrived_ink } else { lost_ink }
    pen.fill(outline)
    pen.stroke_style = night
    pen.line_width = 3.5
    pen.line_join = :round
    pen.stroke(outline)
    pen.stroke(sign)
  })
}
