test "each square is found under its own middle" (square: Square) {
  expect square_under(center_of(square)) == square
}

test "there's no square in the margin" {
  expect square_under(Point { x: margin - 1.0, y: 100.0 }) is none
  expect square_under(Point { x: 100.0, y: height - margin }) is none
}
