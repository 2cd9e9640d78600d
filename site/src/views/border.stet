// The lettered border of a zoomed chart. The sheet's own moves out of sight, so this one lies over
// the frame's edges.
import extra/zoomable { Zoom }
import ../paint/inks
import ../paint/panning { in_frame }
import ../paint/sheet { Point, margin, square_size }
import ../rules/grid { columns, rows }

pub view Border(zoom: Zoom) {
  shown = panning.in_view(zoom)
  from = in_frame(zoom, Point { x: shown.left, y: shown.top })
  to = in_frame(zoom, Point { x: shown.right, y: shown.bottom })
  width = panning.border_width(zoom)

  <svg
    class="chart-border"
    viewBox="0 0 {sheet.width} {sheet.height}"
    font-size={27.0 * width / margin}
    aria-hidden="true"
  >
    <path
      d="M 0 0 H {sheet.width} V {sheet.height} H 0 Z M {from.x} {from.y} V {to.y} H {to.x} V {from.y} Z"
      fill={inks.paper}
    />
    <rect x={from.x} y={from.y} width={to.x - from.x} height={to.y - from.y}/>
    for column in 0..columns {
      middle = middle_shown(column, shown.left, shown.right) else continue
      x = in_frame(zoom, Point { x: middle, y: 0.0 }).x
      <text class="north" x={x} y={from.y - 0.5 * width}>"{column + 1}"</text>
      <text class="south" x={x} y={to.y + 0.5 * width}>"{column + 1}"</text>
    }
    for row in 0..rows {
      middle = middle_shown(row, shown.top, shown.bottom) else continue
      y = in_frame(zoom, Point { x: 0.0, y: middle }).y
      <text class="west" x={from.x - 0.5 * width} y={y}>{grid.row_letter(row)}</text>
      <text class="east" x={to.x + 0.5 * width} y={y}>{grid.row_letter(row)}</text>
    }
  </svg>
}

// The middle of as much of a row or a column as lies between `from` and `to`, if any does.
fn middle_shown(band: Int, from: F64, to: F64) -> F64? {
  edge = margin + F64(band) * square_size
  (start, end) = (max(from, edge), min(to, edge + square_size))
  if start < end { (start + end) / 2.0 } else { none }
}
