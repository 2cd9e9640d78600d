import ./grid { Heading, square }
import ./terrain

// Flat sea, but for a summit of 9 at F11, and a hill of 4 three squares east and one south of it.
fn two_islands() -> Chart {
  Chart.of(place => if place == square("F11") { 9 } else if place == square("G14") { 4 } else { 0 })
}

// A sounding of the summit, a move, and then a sounding of the hill.
fn summit_then_hill(heading: Heading) -> Logbook {
  var log = Logbook()
  log.note_sounding(9)
  log.note_move(heading)
  log.note_sounding(4)
  log
}

test "with no soundings, every square fits in every wind" {
  expect matches(two_islands(), :breeze, Logbook()).size == 864 * 9
}

test "one sounding may give the place, but it can't give the wind" {
  var log = Logbook()
  log.note_sounding(9)
  found = matches(two_islands(), :gale, log)
  expect found.size == 25 and found.all(fix => fix.square == square("F11"))
}

test "a second sounding gives the wind, and the match moves on with the whale" {
  var log = summit_then_hill(:east)
  wind = Wind { east: 1, south: 1 }
  expect matches(two_islands(), :gale, log) == [Fix { square: square("G14"), wind }]
  log.note_move(:north)
  expect matches(two_islands(), :gale, log) == [Fix { square: square("F15"), wind }]
}

test "a wind that's too strong for the weather isn't kept" {
  var log = Logbook()
  log.note_sounding(9)
  log.note_move(:southeast)
  log.note_sounding(0)

  // One wind of the breeze leads to the hill. One more of the gale holds the whale over the summit.
  expect matches(two_islands(), :breeze, log).size == 9 - 1
  expect matches(two_islands(), :gale, log).size == 25 - 2
  expect matches(two_islands(), :gale, summit_then_hill(:drift)).is_empty()
}

type Legs = List<(Heading, Bool)> where it.size <= 6

test "it agrees with sailing every possible whale forward" (start: Square, legs: Legs) {
  set_time_limit(120s)
  ground = terrain.chart_for(7)
  var truth = Fix { square: start, wind: Wind { east: -1, south: 1 } }
  var log = Logbook()
  var whales = all_fixes(:breeze)
  for (heading, is_sounded) in legs {
    truth = truth.after(heading)
    whales = whales.map(whale => whale.after(heading))
    log.note_move(heading)
    if is_sounded {
      height = ground.height(truth.square)
      log.note_sounding(height)
      whales.retain(whale => ground.height(whale.square) == height)
    }
  }

  found = matches(ground, :breeze, log)
  expect found.size == whales.size and Set.of(found) == Set.of(whales)
}
