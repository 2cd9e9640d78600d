// Paints the end of a voyage on the chart: the true track, and the mail's flight.
import browser
import ../rules/grid { Square }
import ../rules/towns { Town }
import ../rules/voyage { Verdict, Voyage }
import ./inks { night }
import ./motion { ease }
import ./sheet { Point, center_of }
import ./strokes { Pen, apart, line }
import ./tracks

pub const true_ink = "#8a1c5c"

pub fn paint(pen: Pen, voyage: Voyage, verdict: Verdict, town: Town, progress: F64) {
  if verdict.named.square != verdict.truth.square {
    tracks.paint_reticle(pen, center_of(verdict.named.square), tracks.pencil)
  }

  apart(pen, () => {
    pen.global_alpha = ease(progress, 0.0, 0.3)
    tracks.paint(pen, voyage.ground, voyage.log, verdict.truth, true_ink)
  })

  if verdict.is_delivered() {
    paint_flight(pen, verdict, town, ease(progress, 0.3, 1.0))
  } else {
    paint_labels(pen, verdict.named.square, verdict.truth.square)
  }
}

// The two squares may be side by side, so each label keeps off both, and off the other label.
fn paint_labels(pen: Pen, named: Square, truth: Square) {
  covered = tracks.paint_label(pen, truth, "We were at {truth.name()}", Set.of([named, truth]))
  if named != truth {
    tracks.paint_label(pen, named, "You named {named.name()}", Set.of(covered + [named, truth]))
  }
}

// The shortest way may cross the chart's edge, so the flight is drawn from each of its ends.
fn paint_flight(pen: Pen, verdict: Verdict, town: Town, flown: F64) {
  (columns, rows) = verdict.truth.square.way_to(town.square)
  (east, south) = (F64(columns), F64(rows))
  for from in [center_of(verdict.truth.square), center_of(town.square).shifted(-east, -south)] {
    letter = from.shifted(flown * east, flown * south)
    apart(pen, () => {
      pen.set_line_dash([1, 13])
      line(pen, from, letter, night, 6.0)
    })

    paint_letter(pen, letter)
  }
}

fn paint_letter(pen: Pen, at: Point) {
  pen.begin_path()
  pen.round_rect(at.x - 25.0, at.y - 14.0, 50.0, 34.0, 4.0)
  pen.fill_style = "#ffffff"
  pen.fill()
  pen.move_to(at.x - 23.0, at.y - 12.0)
  pen.line_to(at.x, at.y + 5.0)
  pen.line_to(at.x + 23.0, at.y - 12.0)
  strokes.stroke(pen, night, 3.0)
  strokes.disc(pen, Point { ..at, y: at.y + 5.0 }, 6.0, tracks.differs)
}
