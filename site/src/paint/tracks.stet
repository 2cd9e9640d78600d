// Paints a day's track over the chart, with a bead for each sounding.
import browser
import ../rules/chart { Chart, Height }
import ../rules/grid { Fix, Square }
import ../rules/logbook { Logbook }
import ./inks { night, paper }
import ./sheet { Point, center_of }
import ./strokes { Pen, apart, disc, line, ring, write }

pub const pencil = "#24357a"
pub const agrees = "#12813f"
pub const differs = "#d1281c"

// The track that ends at `fix`. A bead's ring tells whether its sounding agrees with the chart.
pub fn paint(pen: Pen, ground: Chart, log: Logbook, fix: Fix, color: Str) {
  paint_legs(pen, log, fix, paper, 11.0)
  paint_legs(pen, log, fix, color, 5.0)
  for hour in 0..=log.hour() { disc(pen, center_of(log.square_at(hour, fix)), 7.0, color) }
  paint_reticle(pen, center_of(fix.square), color)

  // Where the track crosses itself, a bead that agrees mustn't hide one that doesn't.
  beads = log.soundings.map(sounding => (sounding.height, log.square_at(sounding.hour, fix)))
  for (height, square) in beads.sorted_by(((sounded, under)) => ground.height(under) != sounded) {
    paint_bead(pen, center_of(square), height, ground.height(square) == height)
  }
}

// A leg may cross the chart's edge, so it's drawn both from its start and to its end.
fn paint_legs(pen: Pen, log: Logbook, fix: Fix, color: Str, width: F64) {
  for hour, heading in log.headings {
    east = F64(heading.eastward + fix.wind.east)
    south = F64(heading.southward + fix.wind.south)
    from = center_of(log.square_at(hour, fix))
    to = center_of(log.square_at(hour + 1, fix))
    line(pen, from, from.shifted(east, south), color, width)
    line(pen, to.shifted(-east, -south), to, color, width)
  }
}

// Marks where the whale is now.
pub fn paint_reticle(pen: Pen, at: Point, color: Str) {
  for (stroke_color, width) in [(paper[..], 10.0), (color, 5.0)] {
    ring(pen, at, 32.0, stroke_color, width)
    for (x, y) in [(1.0, 0.0), (0.0, 1.0), (-1.0, 0.0), (0.0, -1.0)] {
      line(pen, at.shifted(0.7 * x, 0.7 * y), at.shifted(0.95 * x, 0.95 * y), stroke_color, width)
    }
  }
}

fn paint_bead(pen: Pen, at: Point, height: Height, is_agreed: Bool) {
  disc(pen, at, 25.0, paper)
  disc(pen, at, 23.0, if is_agreed { agrees } else { differs })
  disc(pen, at, 15.5, inks.tint(height))
  write(pen, "{height}", at.shifted(0.0, 0.03), "bold 27px", inks.ink_on(height))

  // The cross is for those who can't tell the rings' colors apart.
  if not is_agreed {
    write(pen, "×", at.shifted(0.45, -0.42), "bold 38px", differs, halo: paper)
  }
}

// Names a square and its height, on a label that stays inside the chart.
pub fn paint_label(pen: Pen, square: Square, text: Str) {
  beside = center_of(square).shifted(0.0, if square.row < 2 { 1.5 } else { -1.5 })
  pen.font = "bold 26px {inks.serif}"
  half = pen.measure_text(text).width / 2.0 + 14.0
  at = Point { ..beside, x: beside.x.clamp(sheet.margin + half, sheet.width - sheet.margin - half) }
  pen.begin_path()
  pen.round_rect(at.x - half, at.y - 21.0, 2.0 * half, 40.0, 10.0)
  pen.fill_style = night
  pen.fill()
  write(pen, text, at, "bold 26px", paper)
}
