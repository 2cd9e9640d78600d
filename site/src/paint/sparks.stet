// Where the overlay's sparks go. A lit square is a little wind rose, with a place for each wind
// that the weather allows. It's all in whole pixels, so that it can be proved.
import ../rules/grid { Fix, Weather, Wind }
import ./inks { gold }
import ./sheet { Point, square_pixels }

// `x` and `y` give its middle, from the map's northwest corner. `width` includes its rim.
pub data Spark { x: Int, y: Int, width: Int }

table spark_width(weather: Weather) -> Int {
  :breeze => 14
  :gale   => 9
}

pub fn spark_for(weather: Weather, fix: Fix) -> Spark {
  // All of it is inside its own square, so no edge cuts it, and it's never taken for a neighbor's.
  claim if weather.allows(fix.wind) {
    is_within(result.x, result.width, fix.square.column)
      and is_within(result.y, result.width, fix.square.row)
  }

  width = spark_width(weather)
  Spark {
    x: fix.square.column * square_pixels + square_pixels / 2 + fix.wind.east * width,
    y: fix.square.row * square_pixels + square_pixels / 2 + fix.wind.south * width,
    width,
  }
}

// Whether a spark lies between the two lines of a column or a row, and touches neither.
spec fn is_within(middle: Int, width: Int, band: Int) -> Bool {
  2 * band * square_pixels < 2 * middle - width
    and 2 * middle + width < 2 * (band + 1) * square_pixels
}

// The rose is as the help describes it. The calm is in the middle of its square, and any other wind
// is a step from there for each square that it carries a drifting whale, and the same way. So it
// can't be mirrored or turned, nor show where the wind comes from.
pub proof fn rose_points_downwind(weather: Weather, fix: Fix) {
  spec middle = spark_for(weather, Fix { ..fix, wind: grid.calm })
  claim 2 * middle.x == (2 * fix.square.column + 1) * square_pixels
  claim 2 * middle.y == (2 * fix.square.row + 1) * square_pixels

  spec spark = spark_for(weather, fix)
  spec carried = fix.square.way_to(fix.after(:drift).square)
  spec step = middle.width
  claim step > 0 and spark.width == step
  claim spark.x == middle.x + carried.0 * step and spark.y == middle.y + carried.1 * step
}

// No answer's spark covers any part of another's, and none is a mere speck.
pub proof fn no_spark_hides_another(weather: Weather, one: Fix, other: Fix) {
  require weather.allows(one.wind) and weather.allows(other.wind) and one != other

  spec a = spark_for(weather, one)
  spec b = spark_for(weather, other)
  claim 2 * max((a.x - b.x).abs(), (a.y - b.y).abs()) >= a.width + b.width
  claim a.width >= 9
}

pub fn Spark.middle(self) -> Point {
  Point { x: sheet.corner.x + F64(@x), y: sheet.corner.y + F64(@y) }
}

// A gale's steps are only a few pixels apart on the screen, so the color tells the strength too.
pub fn spark_ink(wind: Wind) -> Str {
  // The calm is white, a push of 2 along either axis is blue, and the rest are gold.
  claim (result == "#ffffff") == (wind.east == 0 and wind.south == 0)
  claim (result == "#5fd4ff") == (wind.east is -2 | 2 or wind.south is -2 | 2)
  claim result == "#ffffff" or result == "#5fd4ff" or result == "#ffd24d"

  match max(wind.east.abs(), wind.south.abs()) {
    0 => "#ffffff"
    1 => gold
    else => "#5fd4ff"
  }
}
