import ../rules/grid { Square }

// The proofs stop at whole pixels from the map's corner, and the pen takes points on the sheet.
test "every spark is on the sheet where the map has its square" {
  for square in grid.all_squares() {
    expect spark_for(:gale, Fix { square, wind: grid.calm }).middle() == sheet.center_of(square)
    for wind in Weather.gale.winds() {
      expect sheet.square_under(spark_for(:gale, Fix { square, wind }).middle()) == square
    }
  }
}

test "two steps up and one to the right is 1 east, 2 north" {
  fix = Fix { square: Square { column: 1, row: 2 }, wind: Wind { east: 1, south: -2 } }
  expect spark_for(:gale, fix) == Spark { x: 72 + 9, y: 120 - 18, width: 9 }
}
