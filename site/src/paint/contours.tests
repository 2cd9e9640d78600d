import ../rules/chart { highest }
import ../rules/terrain

// By the even-odd rule, as the canvas fills them.
fn encloses(outlines: [List<Point>], point: Point) -> Bool {
  var crossings = 0
  for outline in outlines {
    for i, from in outline {
      to = outline[(i + 1) % outline.size]
      if (from.y > point.y) == (to.y > point.y) { continue }
      if from.x + (to.x - from.x) * (point.y - from.y) / (to.y - from.y) > point.x {
        crossings += 1
      }
    }
  }

  crossings % 2 == 1
}

fn expect_true_bands(ground: Chart) {
  relief = Relief(ground)
  for height in 1..=highest {
    outlines = relief.outlines(height)
    for square in grid.all_squares() {
      expect encloses(outlines, sheet.center_of(square)) == (ground.height(square) >= height)
    }
  }
}

test "the middle of every square lies in the band of its height" {
  set_time_limit(120s)
  expect_true_bands(terrain.chart_for(each(2, 3)))
}

test "that holds where summits and sea meet in a checkerboard" {
  set_time_limit(120s)
  expect_true_bands(Chart.of(square => if square.row < 3 and (square.column + square.row) % 2 == 0 {
    9
  } else {
    0
  }))
}

test "no summit is drawn between squares that are all lower" {
  ground = Chart.of(square => if 5 <= square.column <= 6 and 5 <= square.row <= 6 { 8 } else { 0 })
  expect Relief(ground).outlines(8).size == 1
  expect Relief(ground).outlines(9).is_empty()
}
