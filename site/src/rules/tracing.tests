import ./grid { square }

fn east_then_south() -> Logbook {
  var log = Logbook()
  log.note_move(:east)
  log.note_move(:south)
  log
}

test "a change of wind swings the track about its pin" {
  var tracing = Tracing { pin: Pin { hour: 1, square: square(10, 10) } }
  expect tracing.sketch(east_then_south())?.square == square(10, 12)
  tracing.wind = Wind { east: -1, south: 1 }
  fix = tracing.fix(east_then_south()) else panic("both parts are named")
  expect fix.square == square(9, 13)
  expect east_then_south().square_at(0, fix) == square(9, 9)
}

test "there's no answer without both a pin and a wind" {
  expect Tracing { pin: Pin { hour: 0, square: square(1, 1) } }.fix(east_then_south()) is none
  expect Tracing { wind: grid.calm }.fix(east_then_south()) is none
}
