import ../rules/grid { square }

test "a label sits above its square, or below it at the top of the chart" {
  expect label_middle(square("C10"), 100.0, Set()) == center_of(square("C10")).shifted(0.0, -1.5)
  expect label_middle(square("B10"), 100.0, Set()) == center_of(square("B10")).shifted(0.0, 1.5)
}

test "a label is on the sheet and covers no lit square" (
  pointed: Square,
  few_lit: List<Square>,
  dark_row: grid.Row,
) {
  crowd = grid.all_squares().filter(place => place.row != dark_row)
  for lit in [few_lit, crowd, grid.all_squares()] {
    at = label_middle(pointed, 100.0, Set.of(lit))
    expect 100.0 <= at.x <= sheet.width - 100.0 and 21.0 <= at.y <= sheet.height - 19.0
    expect lit.map(center_of)
      .all(other => (other.x - at.x).abs() >= 124.0 or (other.y - at.y).abs() >= 45.0)
  }
}

test "a label that's given a part of the map is wholly inside it" (
  pointed: Square,
  lit: List<Square>,
) {
  corner = center_of(pointed).shifted(-0.3, -0.4)
  area = Area { left: corner.x, top: corner.y, right: corner.x + 400.0, bottom: corner.y + 250.0 }
  expect room_in(area, pointed, 201.0, Set()) is none
    and room_in(area, pointed, 190.0, Set()) is not none
  at = room_in(area, pointed, 190.0, Set.of(lit)) else return
  expect area.has(Point { x: at.x - 189.9, y: at.y - 21.0 })
  expect area.has(Point { x: at.x + 189.9, y: at.y + 19.0 })
}
