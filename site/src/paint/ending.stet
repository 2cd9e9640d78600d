// Paints the end of a voyage on the chart: the true track and its parcels, the postcard's town, and
// either the mail's flight or the track that was named.
import browser
import ../rules/grid { Fix, Square }
import ../rules/logbook { Logbook }
import ../rules/parcels { Parcel }
import ../rules/towns { Town }
import ../rules/voyage { Verdict, Voyage }
import ./country
import ./inks { night }
import ./labels { Label }
import ./motion { ease }
import ./parcel_marks
import ./sheet { Point, center_of }
import ./strokes { Pen, apart, line }
import ./tracks

pub const true_ink = "#8a1c5c"

pub fn paint(
  pen: Pen,
  voyage: Voyage,
  verdict: Verdict,
  town: Town,
  parcels: [Parcel],
  progress: F64,
) {
  if not verdict.is_delivered() { paint_named_track(pen, voyage, verdict.named) }
  var inked = List<Square>()
  apart(pen, () => {
    pen.global_alpha = ease(progress, 0.0, 0.3)
    tracks.paint(pen, voyage.ground, voyage.log, verdict.truth, true_ink)
    if verdict.is_delivered() { paint_flight(pen, verdict, town, ease(progress, 0.3, 1.0)) }
    inked = parcel_marks.paint(pen, parcels, points_taken(voyage.log, verdict, town))
  })

  if not verdict.is_delivered() {
    marked = marked_squares(voyage.log, verdict) + inked
    paint_labels(pen, verdict, marked + country.squares_lettered(town))
  }

  // The map's own lettering may be under a track, or have given way to spot heights.
  country.paint_town_name(pen, town)
}

// It goes on a clear sheet, and is then washed pale. If it were faint instead, its own lines and
// the map's digits would show through its beads.
fn paint_named_track(pen: Pen, voyage: Voyage, named: Fix) {
  tracks.paint(pen, voyage.ground, voyage.log, named, tracks.pencil)
  apart(pen, () => {
    pen.global_composite_operation = :source_atop
    pen.global_alpha = 0.35
    pen.fill_style = inks.paper
    pen.fill_rect(0, 0, sheet.width, sheet.height)
  })
}

// Where either track has a bead, or ends.
fn marked_squares(log: Logbook, verdict: Verdict) -> List<Square> {
  [verdict.named, verdict.truth].flat_map(fix => tracks.beaded(log, fix) + [fix.square])
}

// What a parcel's mark keeps off: both tracks' beads, the town's name, and a letter that has come.
fn points_taken(log: Logbook, verdict: Verdict, town: Town) -> List<Point> {
  var squares = [verdict.named, verdict.truth].flat_map(fix => tracks.beaded(log, fix))
  if verdict.is_delivered() { squares.push(town.square) }
  squares.map(center_of) + country.corners_lettered(town)
}

// The two answers may be side by side, so each label keeps off the other, as well as the marks.
fn paint_labels(pen: Pen, verdict: Verdict, marked: [Square]) {
  (named, truth) = (verdict.named.square, verdict.truth.square)
  var labels: List<Label> = [Label(pen, truth, "We were at {truth.name()}")]
  if named != truth { labels.push(Label(pen, named, "You named {named.name()}")) }
  var taken = Set.of(marked)
  for label in labels {
    at = label.room_on_sheet(taken)
    label.paint(pen, at)
    for square in grid.all_squares() {
      if label.covers(square, at) { taken.add(square) }
    }
  }
}

// The shortest way may cross the chart's edge, so the flight is drawn from each of its ends.
fn paint_flight(pen: Pen, verdict: Verdict, town: Town, flown: F64) {
  (columns, rows) = verdict.truth.square.way_to(town.square)
  (east, south) = (F64(columns), F64(rows))
  for from in [center_of(verdict.truth.square), center_of(town.square).shifted(-east, -south)] {
    letter = from.shifted(flown * east, flown * south)
    apart(pen, () => {
      pen.set_line_dash([1, 13])
      line(pen, from, letter, night, 6.0)
    })

    paint_letter(pen, letter)
  }
}

fn paint_letter(pen: Pen, at: Point) {
  pen.begin_path()
  pen.round_rect(at.x - 25.0, at.y - 14.0, 50.0, 34.0, 4.0)
  pen.fill_style = "#ffffff"
  pen.fill()
  pen.move_to(at.x - 23.0, at.y - 12.0)
  pen.line_to(at.x, at.y + 5.0)
  pen.line_to(at.x + 23.0, at.y - 12.0)
  strokes.stroke(pen, night, 3.0)
  strokes.disc(pen, Point { ..at, y: at.y + 5.0 }, 6.0, tracks.differs)
}
