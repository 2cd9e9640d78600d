// A square by its grid reference, such as "T14". Tests that do sums on squares use `square_at`.
pub fn square(name: Str) -> Square {
  row = "ABCDEFGHIJKLMNOPQRSTUVWX".find(name[0]) else panic("{name} has no row")
  number = name[1..].to_int() else panic("{name} has no column")
  square_at(number - 1, row)
}

pub fn square_at(column: Column, row: Row) -> Square { Square { column, row } }

test "a square is named by its row's letter and its column's number" {
  expect square_at(0, 0).name() == "A1"
  expect square_at(16, 12).name() == "M17"
  expect square_at(35, 23).name() == "X36"
}

test "each square is found by its name" (place: Square) { expect square(place.name()) == place }

test "every square is listed once, at its index" (place: Square) {
  expect all_squares().size == 864
  expect all_squares().find(place) == place.index()
}

test "the wind adds to the whale's own stroke" {
  fix = Fix { square: square_at(10, 10), wind: Wind { east: 1, south: -2 } }
  expect fix.after(:drift).square == square_at(11, 8)
  expect fix.after(:southwest).square == square_at(9, 10)
  expect fix.after(:north).square == square_at(11, 6)
}

test "the whale leaves by one edge and comes back by the other" {
  expect Fix { square: square_at(0, 1), wind: calm }.after(:northwest).square == square_at(34, 23)
  expect square_at(35, 0).way_to(square_at(1, 22)) == (2, -2)
  expect square_at(35, 0).distance_to(square_at(2, 22)) == 3
}

test "a breeze has nine winds, and a gale twenty-five" {
  expect Weather.breeze.winds().size == 9
  expect Weather.gale.winds().size == 25
}
