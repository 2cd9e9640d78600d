// The overlay: every position and wind that the logbook leaves possible.
import ./chart { Chart }
import ./grid { Fix, Square, Weather, Wind }
import ./logbook { Logbook, explains, sailed }

pub fn matches(ground: Chart, weather: Weather, log: Logbook) -> List<Fix> {
  // A fix is kept exactly when some voyage in this weather ends there, with these soundings.
  claim every fix: Fix {
    result.has(fix)
      == (weather.allows(fix.wind) and any start: Square {
        explains(ground, log, start, fix.wind)
          and sailed(start, fix.wind, log.headings) == fix.square
      })
  }

  // No answer comes twice, so the list's size is how many there are.
  claim result.all_distinct(fix => fix)

  all_fixes(weather).filter(fix => log.fits(ground, fix))
}

fn all_fixes(weather: Weather) -> List<Fix> {
  claim every fix: Fix { result.has(fix) == weather.allows(fix.wind) }
  claim result.all_distinct(fix => fix)

  winds = weather.winds()
  squares = grid.all_squares()
  proof pairs_each_once(squares, winds)
  squares.flat_map(square => winds.map(wind => Fix { square, wind }))
}

proof fn pairs_each_once(squares: [Square], winds: [Wind]) {
  require squares.all_distinct(square => square) and winds.all_distinct(wind => wind)

  spec pairs = squares.flat_map(square => winds.map(wind => Fix { square, wind }))
  claim every fix: Fix {
    pairs.has(fix) == (squares.has(fix.square) and winds.has(fix.wind))
  }

  claim pairs.all_distinct(fix => fix)

  if squares.size > 0 { pairs_each_once(squares[..squares.size - 1], winds) }
}

// The squares where the whale may be.
pub fn places(matches: [Fix]) -> Set<Square> {
  claim every square: Square {
    result.has(square) == matches.any(fix => fix.square == square)
  }

  Set.of(matches.map(fix => fix.square))
}

// The winds that may be blowing.
pub fn winds(matches: [Fix]) -> Set<Wind> {
  claim every wind: Wind { result.has(wind) == matches.any(fix => fix.wind == wind) }

  Set.of(matches.map(fix => fix.wind))
}
