// Squares, winds and headings, all in whole grid units. The world is round both ways, so whatever
// leaves by one edge of the chart comes back by the opposite one.

import json { Json }

pub const columns = 36
pub const rows = 24

pub type Column = Int where 0 <= it < columns
pub type Row = Int where 0 <= it < rows

// Columns count from the west, and rows from the north.
pub data Square { column: Column, row: Row }
pub Square is Json

pub fn all_squares() -> List<Square> {
  claim every square: Square { result.has(square) }
  claim every i, square in result { square.index() == i }
  claim result.size == 864

  squares = List.filled_by(columns * rows, i => Square { column: i % columns, row: i / columns })
  prove every square: Square { squares[square.index()] == square }
  squares
}

// Where this square comes in `all_squares`.
pub fn Square.index(self) -> Int { @row * columns + @column }

pub fn Square.moved(self, east: Int, south: Int) -> Square {
  Square { column: (@column + east).floor_mod(columns), row: (@row + south).floor_mod(rows) }
}

// How far east and south another square is, by the shortest way round the world.
pub fn Square.way_to(self, other: Square) -> (Int, Int) {
  claim @moved(result.0, result.1) == other
  claim result.0.abs() <= columns / 2 and result.1.abs() <= rows / 2

  east = (other.column - @column + columns / 2).floor_mod(columns) - columns / 2
  south = (other.row - @row + rows / 2).floor_mod(rows) - rows / 2
  (east, south)
}

// How many king's moves away another square is.
pub fn Square.distance_to(self, other: Square) -> Int {
  (east, south) = @way_to(other)
  max(east.abs(), south.abs())
}

pub fn row_letter(row: Row) -> Text { "{Char(u8(row) + 'A')}" }

// The grid reference, such as M17.
pub fn Square.name(self) -> Text { "{row_letter(@row)}{@column + 1}" }

// How far the whale swims in an hour. The cases are in the order of a compass that's read like a
// page.
pub table Heading | eastward: Int | southward: Int | label: Str {
  northwest       | -2            | -2             | "northwest"
  north           | 0             | -2             | "north"
  northeast       | 2             | -2             | "northeast"
  west            | -2            | 0              | "west"
  drift           | 0             | 0              | "drift"
  east            | 2             | 0              | "east"
  southwest       | -2            | 2              | "southwest"
  south           | 0             | 2              | "south"
  southeast       | 2             | 2              | "southeast"
}

pub Heading is Json

// A move is two squares, straight or diagonal, or none, and it goes the way that its label says.
claim every heading: Heading { heading.label == heading.name }

claim every heading: Heading {
  heading.eastward == match heading {
    :northeast | :east | :southeast => 2
    :northwest | :west | :southwest => -2
    else => 0
  }
}

claim every heading: Heading {
  heading.southward == match heading {
    :southwest | :south | :southeast => 2
    :northwest | :north | :northeast => -2
    else => 0
  }
}

pub type Push = Int where -2 <= it <= 2

// How far the wind carries the whale in an hour.
pub data Wind { east: Push, south: Push }
pub Wind is Json

pub const calm = Wind { east: 0, south: 0 }

pub table Weather | strongest: Push | label: Str {
  breeze          | 1               | "Breeze"
  gale            | 2               | "Gale"
}

pub Weather is Json

pub fn Weather.allows(self, wind: Wind) -> Bool {
  // A breeze adds up to 1 along each axis, and a gale up to 2. Either may be calm.
  claim if self == :breeze { result == (-1 <= wind.east <= 1 and -1 <= wind.south <= 1) }
  claim if self == :gale { result == (-2 <= wind.east <= 2 and -2 <= wind.south <= 2) }

  wind.east.abs() <= @strongest and wind.south.abs() <= @strongest
}

// Every wind that may blow in this weather, from the northwest corner of the wind rose.
pub fn Weather.winds(self) -> List<Wind> {
  claim every wind: Wind { result.has(wind) == @allows(wind) }
  claim result.all_distinct(wind => wind)

  List.filled_by(25, i => Wind { east: i % 5 - 2, south: i / 5 - 2 }).filter(wind => @allows(wind))
}

// An answer to both of the navigator's questions: where the whale is, and what the wind is.
pub data Fix { square: Square, wind: Wind }
pub Fix is Json

// Where the whale is an hour later.
pub fn Fix.after(self, heading: Heading) -> Fix {
  Fix {
    square: @square.moved(heading.eastward + @wind.east, heading.southward + @wind.south),
    wind: @wind,
  }
}
