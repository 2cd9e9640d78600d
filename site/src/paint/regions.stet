// Outlines a part of the chart, such as all the squares of one height.
import browser
import ../rules/grid { Square }
import ./sheet { center_of }
import ./strokes { Pen }

// Draws round the edge of a set of squares, as boldly as it can without hiding a gale's spark.
pub fn outline(pen: Pen, region: Set<Square>, color: Str) {
  pen.begin_path()
  for square in region {
    for (east, south) in [(1, 0), (0, 1), (-1, 0), (0, -1)] {
      if region.has(square.moved(east, south)) { continue }
      from = center_of(square).shifted(0.5 * F64(east - south), 0.5 * F64(south - east))
      to = center_of(square).shifted(0.5 * F64(east + south), 0.5 * F64(south + east))
      pen.move_to(from.x, from.y)
      pen.line_to(to.x, to.y)
    }
  }

  strokes.stroke(pen, color, 4.5)
}
