// Which part of a zoomed chart is in view, and how it pans to keep a square there.
import extra/zoomable { Zoom }
import extra/zoomable/zoom { Extent, drawn_at, point_at }
import ../rules/grid { Square }
import ./sheet { Area, Point, margin, square_size }

// The frame is measured as if it had the sheet's pixels.
const across = Extent(sheet.width, sheet.width)
const down = Extent(sheet.height, sheet.height)

// The border grows a little with the chart, so that it can be read on a phone. It's never wider
// than the sheet's own, so every square can be brought out from under it.
pub fn border_width(view: Zoom) -> F64 { margin * min(view.scale, 1.75) }

// Where a point of the sheet is in the frame.
pub fn in_frame(view: Zoom, point: Point) -> Point {
  Point {
    x: drawn_at(point.x / sheet.width, view.x, view.scale, across),
    y: drawn_at(point.y / sheet.height, view.y, view.scale, down),
  }
}

// The part of the map that shows inside the border.
pub fn in_view(view: Zoom) -> Area {
  border = border_width(view)
  Area {
    left: max(sheet.map.left, sheet.width * point_at(border, view.x, view.scale, across)),
    top: max(sheet.map.top, sheet.height * point_at(border, view.y, view.scale, down)),
    right: min(
      sheet.map.right,
      sheet.width * point_at(sheet.width - border, view.x, view.scale, across),
    ),
    bottom: min(
      sheet.map.bottom,
      sheet.height * point_at(sheet.height - border, view.y, view.scale, down),
    ),
  }
}

pub fn showing(view: Zoom, square: Square) -> Zoom {
  at = sheet.center_of(square)
  Zoom.new(
    view.scale,
    middle_showing(view, view.x, at.x / sheet.width, sheet.width),
    middle_showing(view, view.y, at.y / sheet.height, sheet.height),
  )
}

// Along one side of the sheet, which is `length` pixels long. The rest are shares of that: the
// frame has `reach` on each side of its `middle`, and the square's own middle is `at`.
fn middle_showing(view: Zoom, middle: F64, at: F64, length: F64) -> F64 {
  reach = 0.5 / view.scale
  slack = reach - (border_width(view) / view.scale + 0.5 * square_size) / length
  if (at - middle).abs() <= slack { return middle }

  // It goes a margin's width further, which shows the pin's mark, unless the sheet ends first.
  room = slack - margin / length
  (if at < middle { at + room } else { at - room }).clamp(reach, 1.0 - reach)
}
