// Where the overlay's sparks go. A lit square is a little wind rose, with a place for each wind
// that the weather allows. It's all in whole pixels, so that it can be proved.
import ../rules/grid { Fix, Weather }
import ./sheet { Point, square_pixels }

// `x` and `y` give its middle, from the map's northwest corner. `width` includes its rim.
pub data Spark { x: Int, y: Int, width: Int }

table spark_width(weather: Weather) -> Int {
  :breeze => 14
  :gale   => 9
}

pub fn spark_for(weather: Weather, fix: Fix) -> Spark {
  // All of it is inside its own square, so no edge cuts it, and it's never taken for a neighbor's.
  claim if weather.allows(fix.wind) {
    is_within(result.x, result.width, fix.square.column)
      and is_within(result.y, result.width, fix.square.row)
  }

  width = spark_width(weather)
  Spark {
    x: fix.square.column * square_pixels + square_pixels / 2 + fix.wind.east * width,
    y: fix.square.row * square_pixels + square_pixels / 2 + fix.wind.south * width,
    width,
  }
}

// Whether a spark lies between the two lines of a column or a row, and touches neither.
spec fn is_within(middle: Int, width: Int, band: Int) -> Bool {
  2 * band * square_pixels < 2 * middle - width
    and 2 * middle + width < 2 * (band + 1) * square_pixels
}

// No answer's spark covers any part of another's, and none is a mere speck.
pub proof fn no_spark_hides_another(weather: Weather, one: Fix, other: Fix) {
  require weather.allows(one.wind) and weather.allows(other.wind) and one != other

  spec a = spark_for(weather, one)
  spec b = spark_for(weather, other)
  claim 2 * max((a.x - b.x).abs(), (a.y - b.y).abs()) >= a.width + b.width
  claim a.width >= 9
}

pub fn Spark.middle(self) -> Point {
  Point { x: sheet.corner.x + F64(@x), y: sheet.corner.y + F64(@y) }
}
