import ./grid { Wind, calm, square }

test "the pilot steers for the country that tells two matches apart" {
  ground = Chart.of(place => if place == square(8, 12) { 5 } else { 0 })
  matches = [Fix { square: square(10, 10), wind: calm }, Fix { square: square(20, 3), wind: calm }]
  expect best_heading(ground, matches) == :southwest
}

test "the pilot allows for each match's own wind" {
  ground = Chart.of(place => if place == square(13, 11) { 5 } else { 0 })
  matches = [calm, Wind { east: 1, south: 1 }].map(wind => Fix { square: square(10, 10), wind })
  expect best_heading(ground, matches) == :east
}

test "over open sea she runs out of soundings, and doesn't guess" {
  voyage = Voyage.begin(Chart.of(_ => 0), :breeze, Fix { square: square(1, 1), wind: calm })
  expect sail(voyage else panic("every square matches"), []) is none
}
