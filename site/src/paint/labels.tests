import ../rules/grid { square }

fn label_for(place: Square, half_width: F64) -> Label {
  Label { square: place, text: "", half_width }
}

test "a label sits above its square, or below it at the top of the chart" {
  expect label_for(square("C10"), 100.0).room_on_sheet(Set())
    == center_of(square("C10")).shifted(0.0, -1.5)
  expect label_for(square("B10"), 100.0).room_on_sheet(Set())
    == center_of(square("B10")).shifted(0.0, 1.5)
}

test "a label is on the sheet and covers no lit square" (
  pointed: Square,
  few_lit: List<Square>,
  dark_row: grid.Row,
) {
  crowd = grid.all_squares().filter(place => place.row != dark_row)
  for lit in [few_lit, crowd, grid.all_squares()] {
    at = label_for(pointed, 100.0).room_on_sheet(Set.of(lit))
    expect 100.0 <= at.x <= sheet.width - 100.0 and 21.0 <= at.y <= sheet.height - 19.0
    expect lit.map(center_of)
      .all(other => (other.x - at.x).abs() >= 124.0 or (other.y - at.y).abs() >= 45.0)
  }
}

test "a label that's given a part of the map is wholly inside it" (
  pointed: Square,
  lit: List<Square>,
) {
  corner = center_of(pointed).shifted(-0.3, -0.4)
  area = Area { left: corner.x, top: corner.y, right: corner.x + 400.0, bottom: corner.y + 250.0 }
  expect label_for(pointed, 201.0).room_in(area, Set()) is none
    and label_for(pointed, 190.0).room_in(area, Set()) is not none
  at = label_for(pointed, 190.0).room_in(area, Set.of(lit)) else return
  expect area.has(Point { x: at.x - 189.9, y: at.y - 21.0 })
  expect area.has(Point { x: at.x + 189.9, y: at.y + 19.0 })
}
