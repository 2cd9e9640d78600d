test "every chart has broad lowlands and few summits" (seed: u64) {
  ground = chart_for(seed)
  counts = List.filled_by(10, height => ground.squares_at(height).size)
  expect counts == [216, 150, 130, 110, 90, 66, 48, 30, 17, 7]
}

test "a seed always gives the same chart, and another seed a different one" {
  expect chart_for(1) == chart_for(1)
  expect chart_for(1) != chart_for(2)
}
