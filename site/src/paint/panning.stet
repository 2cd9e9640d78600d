// How a zoomed chart pans to keep a square in view.
import extra/zoomable { Zoom }
import ../rules/grid { Square }
import ./sheet { margin, square_size }

pub fn showing(zoom: Zoom, square: Square) -> Zoom {
  at = sheet.center_of(square)
  Zoom.new(
    zoom.scale,
    middle_showing(zoom.x, 0.5 / zoom.scale, at.x / sheet.width, sheet.width),
    middle_showing(zoom.y, 0.5 / zoom.scale, at.y / sheet.height, sheet.height),
  )
}

// Along one side of the sheet, which is `length` pixels long. The rest are shares of that: the view
// has `reach` on each side of its `middle`, and the square's own middle is `at`.
fn middle_showing(middle: F64, reach: F64, at: F64, length: F64) -> F64 {
  slack = reach - 0.5 * square_size / length
  if (at - middle).abs() <= slack { return middle }

  // It goes a border's width further, which shows the pin's mark, or the border at an edge.
  room = slack - margin / length
  if at < middle { at + room } else { at - room }
}
