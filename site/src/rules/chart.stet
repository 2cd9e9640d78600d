// The ground. The line and the map both read their heights from here, so they can't disagree.
import ./grid { Square, columns, rows }

pub const highest = 9

// The sea is 0.
pub type Height = Int where 0 <= it <= highest

pub type Chart { heights: List<Height> }
  claim @heights.size == columns * rows

pub fn Chart.of(height_of: fn(Square) -> Height) -> Chart {
  claim every square: Square { result.height(square) == height_of(square) }

  Chart { heights: grid.all_squares().map(height_of) }
}

pub fn Chart.height(self, square: Square) -> Height { @heights[square.index()] }

// The squares that one sounding of this height would match.
pub fn Chart.squares_at(self, height: Height) -> List<Square> {
  claim every square: Square { result.has(square) == (@height(square) == height) }
  claim result.all_distinct(square => square)

  grid.all_squares().filter(square => @height(square) == height)
}
