import ../rules/grid { Fix, Weather, Wind, square }
import ../rules/chart { Chart }

fn sailed_in(wind: Wind) -> Voyage {
  var voyage = Voyage.begin(Chart.of(_ => 3), :gale, Fix { square: square("E5"), wind })
    else panic("every square matches")
  voyage.obey(:sound)
  voyage.obey(:steer(:northwest))
  voyage.obey(:steer(:south))
  voyage
}

test "the picture is the same in every wind" (wind: Wind) {
  expect Scene.of(sailed_in(wind))
    == Scene { hour: 2.0, facing: -1.0, clouds_passed: -2.0, sounded: 3 }
}

test "a new height is hidden until the line has gone down again" {
  var scene = Scene { sounded: 2, line_out: 1.0 }
  scene.approach(Scene { sounded: 5, line_out: 1.0 }, 0.1)
  expect scene.sounded == 5 and scene.line_out < 0.2
}

test "a parcel falls once, the same in every wind, and not again when the page is opened" (
  wind: Wind,
) {
  var voyage = sailed_in(wind)
  var scene = Scene.of(voyage)
  voyage.obey(:drop_parcel)
  goal = Scene.of(voyage)
  expect goal == Scene { ..Scene.of(sailed_in(grid.calm)), parcels_dropped: 1 }
  scene.approach(goal, 0.1)
  expect scene.parcel_height > 0.9
  for _ in 0..15 { scene.approach(goal, 0.1) }
  expect scene.parcel_height == 0.0
}
