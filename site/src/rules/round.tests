import ./grid { Wind, calm, square_at }

fn towns_at(squares: [Square]) -> List<Town> {
  squares.map(square => Town { name: square.name(), square })
}

fn parcels_on(route: [Errand]) -> Int { route.count(order => order is :drop_parcel) }

test "the round has both its first hour and its last" {
  towns = towns_at([square_at(4, 5), square_at(12, 5)])
  start = Fix { square: square_at(5, 5), wind: calm }
  expect best_route(towns, start, 0) == [:drop_parcel]
  expect [2, 3].map(hours => parcels_on(best_route(towns, start, hours))) == [1, 2]
}

test "it passes up the nearest town for two that lie the other way, over the chart's edge" {
  towns = towns_at([square_at(4, 5), square_at(32, 5), square_at(25, 5)])
  route = best_route(towns, Fix { square: square_at(0, 5), wind: calm }, 5)
  expect parcels_on(route) == 2
}

test "it serves three towns at most, and may serve none" {
  towns = towns_at([square_at(2, 5), square_at(9, 5), square_at(16, 5), square_at(23, 5)])
  start = Fix { square: square_at(2, 5), wind: Wind { east: 2, south: 0 } }
  expect parcels_on(best_route(towns, start, 12)) == 3
  expect parcels_on(best_route(towns[3..], start, 2)) == 0
}
