import ./grid { Wind, calm, square_at }

test "the pilot steers for the country that tells two matches apart" {
  ground = Chart.of(place => if place == square_at(8, 12) { 5 } else { 0 })
  matches = [
    Fix { square: square_at(10, 10), wind: calm },
    Fix { square: square_at(20, 3), wind: calm },
  ]
  expect best_heading(ground, matches) == :southwest
}

test "the pilot allows for each match's own wind" {
  ground = Chart.of(place => if place == square_at(13, 11) { 5 } else { 0 })
  matches = [calm, Wind { east: 1, south: 1 }].map(wind => Fix { square: square_at(10, 10), wind })
  expect best_heading(ground, matches) == :east
}

test "over open sea she runs out of soundings, and doesn't guess" {
  voyage = Voyage.begin(Chart.of(_ => 0), :breeze, Fix { square: square_at(1, 1), wind: calm })
  expect sail(voyage else panic("every square matches"), []) is none
}
