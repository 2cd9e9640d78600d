test "a bead and three parcels on one square each have a place of their own, beside it" (
  square: Square,
) {
  var taken: List<Point> = [center_of(square)]
  for _ in 0..3 {
    at = place_for(square, taken)
    expect taken.all(other => (other.x - at.x).hypot(other.y - at.y) > 35.0)
    expect (at.x - taken[0].x).hypot(at.y - taken[0].y) < square_size
    taken.push(at)
  }

  expect sheet.square_under(taken[1]) is not none
}
