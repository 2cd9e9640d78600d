import ./rules/grid { square }
import ./rules/plan { Plan, first_ticket }

expect clock(0) == "06:00"
expect clock(12) == "18:00"
expect wind_name(Wind { east: 1, south: -2 }) == "1 east, 2 north"
expect wind_name(Wind { east: -2, south: 0 }) == "2 west"
expect wind_name(Wind { east: 0, south: 1 }) == "1 south"
expect wind_name(grid.calm) == "calm"

test "the pointer's label names a town just inside its reach" {
  Plan { voyage, towns, .. } = Plan(first_ticket)
  expect label(voyage.ground, towns, square("P14")) == "P14 · height 1 · Heathergate"
  expect label(voyage.ground, towns, square("R16")) == "R16 · height 0 · Heathergate"
  expect label(voyage.ground, towns, square("R17")) == "R17 · height 0"
}

test "the advice agrees only with a whole answer, and only if no other is left" {
  voyage = Plan(first_ticket).voyage.after([:sound])
  fix = Fix { square: square("A1"), wind: grid.calm }
  expect advice(voyage, [fix], fix) == "That's our fix."
  expect advice(voyage, [fix], none) == "Pin A1, and name that wind."
  expect advice(voyage, [fix, Fix { ..fix, square: square("A2") }], fix)
    == "Steer for distinctive country, and sound again."
}
