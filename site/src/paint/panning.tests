// Whether a part of the sheet is inside the border of a frame of the sheet's size, as the zoomable
// draws it.
fn is_shown(view: Zoom, from: Point, to: Point) -> Bool {
  [(from.x, to.x, view.x, sheet.width), (from.y, to.y, view.y, sheet.height)].all(side => {
    (start, end, middle, length) = side
    extent = Extent(length, length)
    drawn_at(start / length, middle, view.scale, extent) >= border_width(view) - 1e-6
      and drawn_at(end / length, middle, view.scale, extent) <= length - border_width(view) + 1e-6
  })
}

test "from any view, each square is brought into it, and the view stays on the sheet" (
  enlargement: u8,
  across: u8,
  down: u8,
) {
  scale = 1.0 + 3.0 * F64(enlargement) / 255.0
  reach = 0.5 / scale
  middles = [across, down].map(part => reach + (1.0 - 2.0 * reach) * F64(part) / 255.0)
  before = Zoom.new(scale, middles[0], middles[1])
  for place in grid.all_squares() {
    middle = sheet.center_of(place)
    after = showing(before, place)
    expect after.scale == scale
    expect is_shown(after, middle.shifted(-0.5, -0.5), middle.shifted(0.5, 0.5))
    expect [after.x, after.y].all(it => reach - 1e-9 <= it <= 1.0 - reach + 1e-9)
    if is_shown(before, middle.shifted(-0.501, -0.501), middle.shifted(0.501, 0.501)) {
      expect after == before
    }
  }
}
