// Paints a day's track over the chart, with a bead for each sounding.
import browser
import ../rules/chart { Chart, Height }
import ../rules/grid { Fix, Square }
import ../rules/logbook { Logbook }
import ./inks { paper }
import ./sheet { Point, center_of }
import ./strokes { Pen, disc, line, ring, write }

pub const pencil = "#24357a"
pub const agrees = "#12813f"
pub const differs = "#d1281c"

// The track that ends at `fix`. A bead's ring tells whether its sounding agrees with the chart.
// On a `lit` square it has no digit, which could be mistaken for a spark.
pub fn paint(
  pen: Pen,
  ground: Chart,
  log: Logbook,
  fix: Fix,
  color: Str,
  lit: Set<Square> = Set(),
) {
  paint_legs(pen, log, fix, paper, 11.0)
  paint_legs(pen, log, fix, color, 5.0)
  for stop in stops(log, fix) { disc(pen, center_of(stop), 7.0, color) }
  paint_reticle(pen, center_of(fix.square), color)

  // Where the track crosses itself, a bead that agrees mustn't hide one that doesn't.
  beads = log.soundings.map(sounding => (sounding.height, log.square_at(sounding.hour, fix)))
  for (height, square) in beads.sorted_by(((sounded, under)) => ground.height(under) != sounded) {
    paint_bead(
      pen,
      center_of(square),
      height,
      ground.height(square) == height,
      has_digit: not lit.has(square),
    )
  }
}

// No leg is over four squares long, so all of a track's ink is within this many of one of its
// stops.
pub const ink_spread = 2

// Where the track that ends at `fix` is at each hour.
pub fn stops(log: Logbook, fix: Fix) -> List<Square> {
  List.filled_by(log.hour() + 1, hour => log.square_at(hour, fix))
}

// Where the track that ends at `fix` has a bead.
pub fn beaded(log: Logbook, fix: Fix) -> List<Square> {
  log.soundings.map(sounding => log.square_at(sounding.hour, fix))
}

// A leg may cross the chart's edge, so it's drawn both from its start and to its end.
fn paint_legs(pen: Pen, log: Logbook, fix: Fix, color: Str, width: F64) {
  for hour, heading in log.headings {
    east = F64(heading.eastward + fix.wind.east)
    south = F64(heading.southward + fix.wind.south)
    from = center_of(log.square_at(hour, fix))
    to = center_of(log.square_at(hour + 1, fix))
    line(pen, from, from.shifted(east, south), color, width)
    line(pen, to.shifted(-east, -south), to, color, width)
  }
}

// Marks where the whale is now.
pub fn paint_reticle(pen: Pen, at: Point, color: Str) {
  for (stroke_color, width) in [(paper[..], 10.0), (color, 5.0)] {
    ring(pen, at, 32.0, stroke_color, width)
    for (x, y) in [(1.0, 0.0), (0.0, 1.0), (-1.0, 0.0), (0.0, -1.0)] {
      line(pen, at.shifted(0.7 * x, 0.7 * y), at.shifted(0.95 * x, 0.95 * y), stroke_color, width)
    }
  }
}

fn paint_bead(pen: Pen, at: Point, height: Height, is_agreed: Bool, has_digit: Bool) {
  disc(pen, at, 25.0, paper)
  disc(pen, at, 23.0, if is_agreed { agrees } else { differs })
  disc(pen, at, 15.5, inks.tint(height))
  if has_digit {
    write(pen, "{height}", at.shifted(0.0, 0.03), "bold 27px", inks.ink_on(height))
  }

  // The cross is for those who can't tell the rings' colors apart.
  if not is_agreed {
    write(pen, "×", at.shifted(0.45, -0.42), "bold 38px", differs, halo: paper)
  }
}
