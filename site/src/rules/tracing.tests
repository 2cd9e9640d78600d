import ./grid { square_at }

fn east_then_south() -> Logbook {
  var log = Logbook()
  log.note_move(:east)
  log.note_move(:south)
  log
}

test "a change of wind swings the track about its pin" {
  var tracing = Tracing { pin: Pin { hour: 1, square: square_at(10, 10) } }
  expect tracing.sketch(east_then_south())?.square == square_at(10, 12)
  tracing.wind = Wind { east: -1, south: 1 }
  fix = tracing.fix(east_then_south()) else panic("both parts are named")
  expect fix.square == square_at(9, 13)
  expect east_then_south().square_at(0, fix) == square_at(9, 9)
}

test "there's no answer without both a pin and a wind" {
  expect Tracing { pin: Pin { hour: 0, square: square_at(1, 1) } }.fix(east_then_south()) is none
  expect Tracing { wind: grid.calm }.fix(east_then_south()) is none
}

test "a pin at the end of the last leg goes back along it, in the named wind or else in a calm" {
  (wind, start): (Wind?, Square) =
    each((some(Wind { east: -1, south: 1 }), square_at(0, 22)), (none, square_at(35, 23)))
  tracing = Tracing { pin: Pin { hour: 2, square: square_at(35, 1) }, wind }
  expect tracing.without_last_leg(east_then_south())
    == Tracing { pin: Pin { hour: 1, square: start }, wind }
}

test "an earlier pin stays where it is when the last leg goes, and so does a wind with no pin" {
  earlier = Tracing { pin: Pin { hour: each(0, 1), square: square_at(10, 10) } }
  for tracing in [earlier, Tracing { wind: grid.calm }] {
    expect tracing.without_last_leg(east_then_south()) == tracing
  }
}
