// Paints the chart itself: terraces of tinted paper, the grid, the towns and the lettered border.
import browser
import ../rules/chart { Chart, Height, highest }
import ../rules/grid { Square, columns, rows }
import ../rules/towns { Town }
import ./contours { Relief }
import ./inks { ink, paper }
import ./strokes { Pen, apart, disc, line, write }
import ./sheet { Point, center_of, corner, map_height, map_width, margin, square_size }

// It's dark enough to stand in for a lit square's frame, on any tint.
pub const reach_ink = "#9c0016"

pub fn paint(pen: Pen, ground: Chart, towns: [Town], shows_heights: Bool) {
  pen.fill_style = paper
  pen.fill_rect(0, 0, sheet.width, sheet.height)
  apart(pen, () => {
    clip_to_map(pen)
    paint_terraces(pen, Relief(ground))
    paint_grid(pen)
  })

  paint_reaches(pen, towns)
  for town in towns { paint_town_dot(pen, town) }

  // A town's name would hide the heights under it, so the chart has one or the other.
  if shows_heights {
    paint_heights(pen, ground)
  } else {
    for town in towns { paint_town_name(pen, town) }
  }

  paint_border(pen)
}

// Wipes one of the clear sheets that lie over the chart, and draws on it inside the border.
pub fn over_map(pen: Pen, draw: fn()) {
  pen.clear_rect(0, 0, sheet.width, sheet.height)
  apart(pen, () => {
    clip_to_map(pen)
    draw()
  })
}

fn clip_to_map(pen: Pen) {
  pen.begin_path()
  pen.rect(margin, margin, map_width, map_height)
  pen.clip()
}

fn paint_terraces(pen: Pen, relief: Relief) {
  pen.fill_style = inks.tint(0)
  pen.fill_rect(margin, margin, map_width, map_height)
  pen.line_join = :round
  for height in 1..=highest {
    outline = path_of(relief.outlines(height))
    if height == 1 { paint_shallows(pen, outline) }
    paint_terrace(pen, outline, height)
  }
}

fn path_of(outlines: [List<Point>]) -> Path2D {
  path = Path2D()
  for outline in outlines {
    for i, point in outline {
      if i == 0 { path.move_to(point.x, point.y) } else { path.line_to(point.x, point.y) }
    }

    path.close_path()
  }

  path
}

fn paint_shallows(pen: Pen, coast: Path2D) {
  pen.stroke_style = "rgb(255 255 255 / 0.16)"
  for width in [14, 28, 42] {
    pen.line_width = width
    pen.stroke(coast)
  }
}

// The light comes from the northwest, so each terrace has a bright edge there and a shadow
// opposite.
fn paint_terrace(pen: Pen, outline: Path2D, height: Height) {
  fill_shifted(pen, outline, 6.0, "rgb(50 40 60 / 0.1)")
  fill_shifted(pen, outline, 3.0, "rgb(50 40 60 / 0.2)")
  fill_shifted(pen, outline, -2.0, "rgb(255 255 255 / 0.4)")
  fill_shifted(pen, outline, 0.0, inks.tint(height))
  pen.stroke_style = if height == 1 { "rgb(35 70 85 / 0.8)" } else { "rgb(85 60 35 / 0.4)" }
  pen.line_width = if height == 1 { 2.0 } else { 1.2 }
  pen.stroke(outline)
}

fn fill_shifted(pen: Pen, outline: Path2D, shift: F64, color: Str) {
  apart(pen, () => {
    pen.translate(shift, shift)
    pen.fill_style = color
    pen.fill(outline, :evenodd)
  })
}

fn paint_grid(pen: Pen) {
  color = "rgb(43 42 51 / 0.13)"
  for column in 1..columns {
    top = corner.shifted(F64(column), 0.0)
    line(pen, top, top.shifted(0.0, F64(rows)), color, 1.5)
  }

  for row in 1..rows {
    left = corner.shifted(0.0, F64(row))
    line(pen, left, left.shifted(F64(columns), 0.0), color, 1.5)
  }
}

fn paint_heights(pen: Pen, ground: Chart) {
  apart(pen, () => {
    pen.global_alpha = 0.75
    for square in grid.all_squares() {
      height = ground.height(square)
      if height > 0 {
        write(pen, "{height}", center_of(square), "27px", inks.ink_on(height))
      }
    }
  })
}

// The outlines follow the grid, clear of a gale's sparks. No town is so near the chart's edge that
// its reach crosses it.
pub fn paint_reaches(pen: Pen, towns: [Town]) {
  apart(pen, () => {
    pen.begin_path()
    for town in towns {
      top_left = center_of(town.square).shifted(-1.5, -1.5)
      pen.rect(top_left.x, top_left.y, 3.0 * square_size, 3.0 * square_size)
    }

    // The pale line between the dashes is thin, to leave a lit square its dark frame.
    strokes.stroke(pen, paper, 2.0)
    pen.set_line_dash([12, 12])
    pen.line_dash_offset = 6
    strokes.stroke(pen, reach_ink, 4.0)
  })
}

fn paint_town_dot(pen: Pen, town: Town) {
  disc(pen, town_dot(town), 9.0, paper)
  disc(pen, town_dot(town), 6.0, "#9c2f2a")
}

// It's off the middle of its square, to leave the tint and the spot height there readable.
pub fn town_dot(town: Town) -> Point { center_of(town.square).shifted(0.33, -0.1) }

pub fn paint_town_name(pen: Pen, town: Town) {
  at = town_dot(town).shifted(0.0, -0.45)
  write(pen, town.name, at, "italic bold 27px", ink, halo: "rgb(246 238 219 / 0.8)")
}

// A town's name runs along the line of the grid that's north of it. Even the longest stays within
// this many columns of the town's own.
const name_spread = 2

// The room for a name as whole squares, on both sides of that line, which is how a label sees it.
pub fn squares_lettered(town: Town) -> List<Square> {
  columns_spanned = 2 * name_spread + 1
  [0, -1].flat_map(south => {
    List.filled_by(columns_spanned, i => town.square.moved(i - name_spread, south))
  })
}

// The same room as the corners where those squares meet. A parcel's mark sits at the middle or a
// corner of its square, and only the corners are on that line.
pub fn corners_lettered(town: Town) -> List<Point> {
  List.filled_by(
    2 * name_spread,
    i => center_of(town.square).shifted(F64(i - name_spread) + 0.5, -0.5),
  )
}

fn paint_border(pen: Pen) {
  pen.stroke_style = ink
  pen.line_width = 3
  pen.stroke_rect(margin, margin, map_width, map_height)
  for column in 0..columns {
    x = center_of(Square { column, row: 0 }).x
    for y in [0.5 * margin, sheet.height - 0.45 * margin] {
      write(pen, "{column + 1}", Point { x, y }, "27px", ink)
    }
  }

  for row in 0..rows {
    y = center_of(Square { column: 0, row }).y
    for x in [0.5 * margin, sheet.width - 0.5 * margin] {
      write(pen, grid.row_letter(row), Point { x, y }, "27px", ink)
    }
  }
}
