import ./rules/grid { square }
import ./rules/plan { Plan, first_ticket }

expect clock(0) == "06:00"
expect clock(12) == "18:00"
expect wind_name(Wind { east: 1, south: -2 }) == "1 east, 2 north"
expect wind_name(Wind { east: -2, south: 0 }) == "2 west"
expect wind_name(Wind { east: 0, south: 1 }) == "1 south"
expect wind_name(grid.calm) == "calm"

test "the pointer's label names a town just inside its reach" {
  Plan { voyage, towns, .. } = Plan(first_ticket)
  expect label(voyage.ground, towns, square(13, 15)) == "P14 · height 1 · Heathergate"
  expect label(voyage.ground, towns, square(15, 17)) == "R16 · height 0 · Heathergate"
  expect label(voyage.ground, towns, square(16, 17)) == "R17 · height 0"
}
