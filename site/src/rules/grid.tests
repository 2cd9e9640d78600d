pub fn square(column: Column, row: Row) -> Square { Square { column, row } }

test "a square is named by its row's letter and its column's number" {
  expect square(0, 0).name() == "A1"
  expect square(16, 12).name() == "M17"
  expect square(35, 23).name() == "X36"
}

test "every square is listed once, at its index" (place: Square) {
  expect all_squares().size == 864
  expect all_squares().find(place) == place.index()
}

test "the wind adds to the whale's own stroke" {
  fix = Fix { square: square(10, 10), wind: Wind { east: 1, south: -2 } }
  expect fix.after(:drift).square == square(11, 8)
  expect fix.after(:southwest).square == square(9, 10)
  expect fix.after(:north).square == square(11, 6)
}

test "the whale leaves by one edge and comes back by the other" {
  expect Fix { square: square(0, 1), wind: calm }.after(:northwest).square == square(34, 23)
  expect square(35, 0).way_to(square(1, 22)) == (2, -2)
  expect square(35, 0).distance_to(square(2, 22)) == 3
}

test "a breeze has nine winds, and a gale twenty-five" {
  expect Weather.breeze.winds().size == 9
  expect Weather.gale.winds().size == 25
}
