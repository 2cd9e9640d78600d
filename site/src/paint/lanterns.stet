// Paints the overlay. Each lit square is a little wind rose, with a spark for every wind that fits
// there, and the rest of the chart is dimmed.
import browser
import ../rules/grid { Fix, Heading, Square, Weather, Wind }
import ../rules/overlay
import ./inks { gold, night }
import ./sheet { Point, center_of, square_size }
import ./sparks { spark_for, spark_ink }
import ./strokes { Pen, apart, disc, stroke }

// With no more matches than this, each rose is a dark lantern, which is easy to find but hides the
// ground.
const few = 40

const candlelight = "#fff6d6"

// How the matches came to be as they are, so that the change can be shown.
pub type Change = settled | moved(Heading) | sifted(from: List<Fix>)

// `progress` runs from 0 to 1 while the change plays out.
pub fn paint(pen: Pen, weather: Weather, matches: [Fix], change: Change, progress: F64) {
  match change {
    :moved(heading) if progress < 1.0 => {
      paint_veil(pen, matches)
      paint_roses(pen, weather, matches)
      paint_sparks(pen, weather, matches, heading, 1.0 - progress)
    }
    :sifted(from) if progress < 1.0 => {
      paint_faded(pen, weather, from, 1.0 - progress)
      paint_faded(pen, weather, matches, progress)
    }
    else => paint_faded(pen, weather, matches, 1.0)
  }
}

fn paint_faded(pen: Pen, weather: Weather, matches: [Fix], opacity: F64) {
  if matches.is_empty() { return }
  apart(pen, () => {
    pen.global_alpha = opacity
    paint_veil(pen, matches)
    paint_roses(pen, weather, matches)
    paint_sparks(pen, weather, matches, :drift, 0.0)
  })
}

fn paint_veil(pen: Pen, matches: [Fix]) {
  lit = overlay.places(matches)
  pen.begin_path()
  for square in grid.all_squares() {
    if lit.has(square) { continue }
    top_left = center_of(square).shifted(-0.5, -0.5)
    pen.rect(top_left.x, top_left.y, square_size, square_size)
  }

  pen.fill_style = "rgb(19 28 61 / 0.26)"
  pen.fill()
  outline_region(pen, lit, candlelight)
}

// Draws round the edge of a set of squares.
pub fn outline_region(pen: Pen, region: Set<Square>, color: Str) {
  pen.begin_path()
  for square in region {
    for (east, south) in [(1, 0), (0, 1), (-1, 0), (0, -1)] {
      if region.has(square.moved(east, south)) { continue }
      from = center_of(square).shifted(0.5 * F64(east - south), 0.5 * F64(south - east))
      to = center_of(square).shifted(0.5 * F64(east + south), 0.5 * F64(south + east))
      pen.move_to(from.x, from.y)
      pen.line_to(to.x, to.y)
    }
  }

  stroke(pen, color, 3.0)
}

// What the sparks are read against: each lit square's frame, and dots where sparks could be. In a
// crowd only the middle has a dot, since more would blur the ground and slow the drawing.
fn paint_roses(pen: Pen, weather: Weather, matches: [Fix]) {
  is_few = matches.size <= few
  dotted: List<Wind> = if is_few { weather.winds() } else { [grid.calm] }
  pen.stroke_style = if is_few { gold } else { candlelight }
  pen.line_width = 2
  for square in overlay.places(matches) {
    top_left = center_of(square).shifted(-0.5, -0.5)
    pen.fill_style = night
    if is_few {
      pen.fill_rect(top_left.x, top_left.y, square_size, square_size)
      pen.fill_style = "#7483a8"
    }

    pen.stroke_rect(top_left.x + 1.0, top_left.y + 1.0, square_size - 2.0, square_size - 2.0)
    for wind in dotted {
      dot = spark_for(weather, Fix { square, wind }).middle()
      pen.fill_rect(dot.x - 1.0, dot.y - 1.0, 2.0, 2.0)
    }
  }
}

// Each spark is `lag` of an hour short of its place, on its own way there.
fn paint_sparks(pen: Pen, weather: Weather, matches: [Fix], heading: Heading, lag: F64) {
  for fix in matches {
    spark = spark_for(weather, fix)
    east = F64(heading.eastward + fix.wind.east)
    south = F64(heading.southward + fix.wind.south)
    paint_spark(pen, spark.middle().shifted(-lag * east, -lag * south), F64(spark.width), fix.wind)
  }
}

// Paints the sparks again wherever a higher sheet has ink over them, in the squares that it may.
// A crowd's are smaller there, or they would bury the track.
pub fn paint_through(pen: Pen, weather: Weather, matches: [Fix], may_be_inked: fn(Square) -> Bool) {
  scale = if matches.size <= few { 1.0 } else { 0.7 }
  apart(pen, () => {
    pen.global_composite_operation = :source_atop
    for fix in matches {
      if not may_be_inked(fix.square) { continue }
      spark = spark_for(weather, fix)
      paint_spark(pen, spark.middle(), scale * F64(spark.width), fix.wind)
    }
  })
}

fn paint_spark(pen: Pen, at: Point, width: F64, wind: Wind) {
  disc(pen, at, 0.5 * width, night)
  disc(pen, at, 0.4 * width, spark_ink(wind))
}
