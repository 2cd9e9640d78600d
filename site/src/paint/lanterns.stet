// Paints the overlay. Each match is a lantern over its square, and the rest of the chart is dimmed.
import browser
import ../rules/grid { Fix, Heading, Square }
import ../rules/overlay
import ./inks { gold, night }
import ./sheet { Point, center_of, square_size }
import ./strokes { Pen, apart, arrow, disc, stroke }

// With no more matches than this, there's room to draw each one's wind as an arrow.
const few = 40

// How the matches came to be as they are, so that the change can be shown.
pub type Change = settled | moved(Heading) | sifted(from: List<Fix>)

// `progress` runs from 0 to 1 while the change plays out.
pub fn paint(pen: Pen, matches: [Fix], change: Change, progress: F64) {
  match change {
    :moved(heading) if progress < 1.0 => {
      paint_veil(pen, matches)
      paint_lanterns(pen, matches, heading, 1.0 - progress)
    }
    :sifted(from) if progress < 1.0 => {
      paint_faded(pen, from, 1.0 - progress)
      paint_faded(pen, matches, progress)
    }
    else => paint_faded(pen, matches, 1.0)
  }
}

fn paint_faded(pen: Pen, matches: [Fix], opacity: F64) {
  if matches.is_empty() { return }
  apart(pen, () => {
    pen.global_alpha = opacity
    paint_veil(pen, matches)
    paint_lanterns(pen, matches, :drift, 0.0)
  })
}

fn paint_veil(pen: Pen, matches: [Fix]) {
  lit = overlay.places(matches)
  pen.begin_path()
  for square in grid.all_squares() {
    if lit.has(square) { continue }
    top_left = center_of(square).shifted(-0.5, -0.5)
    pen.rect(top_left.x, top_left.y, square_size, square_size)
  }

  pen.fill_style = "rgb(19 28 61 / 0.26)"
  pen.fill()
  outline_region(pen, lit, "#fff6d6")
}

// Draws round the edge of a set of squares.
pub fn outline_region(pen: Pen, region: Set<Square>, color: Str) {
  pen.begin_path()
  for square in region {
    for (east, south) in [(1, 0), (0, 1), (-1, 0), (0, -1)] {
      if region.has(square.moved(east, south)) { continue }
      from = center_of(square).shifted(0.5 * F64(east - south), 0.5 * F64(south - east))
      to = center_of(square).shifted(0.5 * F64(east + south), 0.5 * F64(south + east))
      pen.move_to(from.x, from.y)
      pen.line_to(to.x, to.y)
    }
  }

  stroke(pen, color, 3.0)
}

// Each lantern is `lag` of an hour short of its square, on its own way there.
fn paint_lanterns(pen: Pen, matches: [Fix], heading: Heading, lag: F64) {
  points = matches.map(fix => {
    east = F64(heading.eastward + fix.wind.east)
    south = F64(heading.southward + fix.wind.south)
    center_of(fix.square).shifted(-lag * east, -lag * south)
  })

  if matches.size > few { return paint_sparks(pen, matches, points) }
  for i, fix in matches {
    tip = points[i].shifted(0.8 * F64(fix.wind.east), 0.8 * F64(fix.wind.south))
    arrow(pen, points[i], tip, night, 9.0)
    arrow(pen, points[i], tip, gold, 4.0)
  }

  for point in points {
    disc(pen, point, 13.0, night)
    disc(pen, point, 10.0, gold)
  }
}

// In a crowd, each square is a little wind rose, with a spark for every wind that still fits there.
fn paint_sparks(pen: Pen, matches: [Fix], points: [Point]) {
  is_gale = matches.any(fix => max(fix.wind.east.abs(), fix.wind.south.abs()) > 1)
  (spacing, radius) = if is_gale { (0.165, 3.2) } else { (0.25, 4.6) }
  for i, fix in matches {
    spark = points[i].shifted(spacing * F64(fix.wind.east), spacing * F64(fix.wind.south))
    disc(pen, spark, radius + 1.3, night)
    disc(pen, spark, radius, gold)
  }
}
