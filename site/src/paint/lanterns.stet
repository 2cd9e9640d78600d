// Paints the overlay. Each lit square is a little wind rose, with a spark for every wind that fits
// there. The other squares are left bare, so that their tints match the legend.
import browser
import ../rules/grid { Fix, Heading, Square, Weather, Wind }
import ../rules/overlay
import ../rules/towns { Town }
import ./country
import ./inks { gold, night }
import ./sheet { Point, center_of, square_size }
import ./sparks { spark_for, spark_ink }
import ./strokes { Pen, apart, disc }

// With no more matches than this, each rose is a dark lantern, which is easy to find but hides the
// ground.
const few = 40

const candlelight = "#fff6d6"

// It's dark, but can be told from the pencil that outlines a sounding's height.
const bronze = "#783a00"

// How the matches came to be as they are, so that the change can be shown.
pub type Change = settled | moved(Heading) | sifted(from: List<Fix>)

// `progress` runs from 0 to 1 while the change plays out.
pub fn paint(
  pen: Pen,
  weather: Weather,
  towns: [Town],
  matches: [Fix],
  change: Change,
  progress: F64,
) {
  match change {
    :moved(heading) if progress < 1.0 => {
      paint_roses(pen, weather, towns, matches)
      paint_sparks(pen, weather, matches, heading, 1.0 - progress)
    }
    :sifted(from) if progress < 1.0 => {
      // The old sparks shrink away, since anything that faded there would tint the ground.
      for fix in from {
        spark = spark_for(weather, fix)
        paint_spark(pen, spark.middle(), (1.0 - progress) * F64(spark.width), fix.wind)
      }

      paint_faded(pen, weather, towns, matches, if from.is_empty() { progress } else { 1.0 })
    }
    else => paint_faded(pen, weather, towns, matches, 1.0)
  }
}

fn paint_faded(pen: Pen, weather: Weather, towns: [Town], matches: [Fix], opacity: F64) {
  apart(pen, () => {
    pen.global_alpha = opacity
    paint_roses(pen, weather, towns, matches)
    paint_sparks(pen, weather, matches, :drift, 0.0)
  })
}

// What the sparks are read against: each lit square's frame, and dots where sparks could be. In a
// crowd only the middle has a dot, since more would blur the ground and slow the drawing.
fn paint_roses(pen: Pen, weather: Weather, towns: [Town], matches: [Fix]) {
  is_few = matches.size <= few
  dotted: List<Wind> = if is_few { weather.winds() } else { [grid.calm] }
  for square in overlay.places(matches) {
    pen.fill_style = night
    if is_few {
      top_left = center_of(square).shifted(-0.5, -0.5)
      pen.fill_rect(top_left.x, top_left.y, square_size, square_size)
      pen.fill_style = "#7483a8"
      paint_frame(pen, square, gold, 2.0)
    } else {
      // The dark edge shows on pale ground, and its bright lining on dark.
      paint_frame(pen, square, candlelight, 5.0)
      paint_frame(pen, square, bronze, 3.0)
    }

    for wind in dotted {
      dot = spark_for(weather, Fix { square, wind }).middle()
      pen.fill_rect(dot.x - 1.0, dot.y - 1.0, 2.0, 2.0)
    }
  }

  // The frames have covered the outlines of the towns' reaches, so those are put back.
  apart(pen, () => {
    pen.global_composite_operation = :source_atop
    country.paint_reaches(pen, towns)
  })
}

// A frame lies wholly inside its square.
fn paint_frame(pen: Pen, square: Square, color: Str, width: F64) {
  top_left = center_of(square).shifted(-0.5, -0.5)
  side = square_size - width
  pen.stroke_style = color
  pen.line_width = width
  pen.stroke_rect(top_left.x + width / 2.0, top_left.y + width / 2.0, side, side)
}

// Each spark is `lag` of an hour short of its place, on its own way there.
fn paint_sparks(pen: Pen, weather: Weather, matches: [Fix], heading: Heading, lag: F64) {
  for fix in matches {
    spark = spark_for(weather, fix)
    east = F64(heading.eastward + fix.wind.east)
    south = F64(heading.southward + fix.wind.south)
    paint_spark(pen, spark.middle().shifted(-lag * east, -lag * south), F64(spark.width), fix.wind)
  }
}

// Paints the sparks again wherever a higher sheet has ink over them, in the squares that it may.
// A crowd's are smaller there, or they would bury the track.
pub fn paint_through(pen: Pen, weather: Weather, matches: [Fix], may_be_inked: fn(Square) -> Bool) {
  scale = if matches.size <= few { 1.0 } else { 0.7 }
  apart(pen, () => {
    pen.global_composite_operation = :source_atop
    for fix in matches {
      if not may_be_inked(fix.square) { continue }
      spark = spark_for(weather, fix)
      paint_spark(pen, spark.middle(), scale * F64(spark.width), fix.wind)
    }
  })
}

fn paint_spark(pen: Pen, at: Point, width: F64, wind: Wind) {
  disc(pen, at, 0.5 * width, night)
  disc(pen, at, 0.4 * width, spark_ink(wind))
}
