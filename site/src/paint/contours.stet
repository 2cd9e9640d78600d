// Smooth contour lines for a chart of whole heights. They're drawn from the very heights that the
// line measures, and the middle of each square always lies in the band of its own height.
import extra/perlin
import ../rules/chart { Chart, Height }
import ../rules/grid { Square, columns, rows }
import ./sheet { Point }

const samples_per_square = 6

// The samples go two beyond each edge of the chart. The outermost are sunk, so that every contour
// closes, out of sight under the border.
const overhang = 2
const across = columns * samples_per_square + 2 * overhang + 1
const down = rows * samples_per_square + 2 * overhang + 1

// A little noise keeps the lines from following the grid. It's less than half a height, so it can't
// move the middle of a square into another band.
const wobble = 0.3
const roughness = perlin.Noise { grid_spacing: 2.2, octaves: 2 }

pub type Relief { samples: List<F64> }

pub fn Relief.new(ground: Chart) -> Relief {
  samples = List.filled_by(across * down, index => {
    (x, y) = (index % across, index / across)
    is_rim = x == 0 or y == 0 or x == across - 1 or y == down - 1
    if is_rim {
      -1.0
    } else {
      smooth_height(ground, in_squares(x) - 0.5, in_squares(y) - 0.5)
    }
  })

  Relief { samples }
}

fn in_squares(sample: Int) -> F64 { F64(sample - overhang) / F64(samples_per_square) }

// Blends the sixteen nearest squares, where whole numbers are the middles of squares.
fn smooth_height(ground: Chart, x: F64, y: F64) -> F64 {
  (column, row) = (x.floor().to_int_clamped(), y.floor().to_int_clamped())
  origin = Square { column: 0, row: 0 }
  var total = wobble * roughness.sample(x, y)
  for south in row - 1..=row + 2 {
    for east in column - 1..=column + 2 {
      share = weight(x - F64(east)) * weight(y - F64(south))
      total += share * F64(ground.height(origin.moved(east, south)))
    }
  }

  // The blend overshoots beside a cliff, which would draw a summit or a pond that no square has.
  (low, high) = height_range(ground, origin.moved(column, row))
  total.clamp(F64(low) - wobble, F64(high) + wobble)
}

// The lowest and the highest of the four squares that meet at this one's southeast corner.
fn height_range(ground: Chart, square: Square) -> (Height, Height) {
  (a, b) = (ground.height(square), ground.height(square.moved(1, 0)))
  (c, d) = (ground.height(square.moved(0, 1)), ground.height(square.moved(1, 1)))
  (min(min(a, b), min(c, d)), max(max(a, b), max(c, d)))
}

// The Catmull-Rom filter, which is 1 at a square's own middle and 0 at every other's.
fn weight(offset: F64) -> F64 {
  d = offset.abs()
  if d < 1.0 { (1.5 * d - 2.5) * d * d + 1.0 } else { ((-0.5 * d + 2.5) * d - 4.0) * d + 2.0 }
}

// A contour passes between two neighboring samples, one on the higher ground and one off it.
data Crossing { inside: Int, outside: Int }

// The closed outlines of all the ground that's at least this high, found by marching squares.
pub fn Relief.outlines(self, height: Height) -> List<List<Point>> {
  level = F64(height) - 0.5
  var links = @links(level)
  var outlines = List<List<Point>>()
  for first in links.keys() {
    var outline = List<Point>(), crossing = first
    while links.swap_remove(crossing) is some(next) {
      outline.push(@point_of(crossing, level))
      crossing = next
    }

    if not outline.is_empty() { outlines.push(outline) }
  }

  outlines
}

// Going clockwise round each cell of four samples, joins each step down to the next step up.
fn Relief.links(self, level: F64) -> Map<Crossing, Crossing> {
  var links = Map<Crossing, Crossing>()
  for index in 0..across * (down - 1) - 1 {
    corners = [index, index + 1, index + across + 1, index + across]
    for side in 0..4 {
      (inside, outside) = (corners[side], corners[(side + 1) % 4])
      if @samples[inside] < level or @samples[outside] >= level { continue }
      var last = side + 1
      while @samples[corners[(last + 1) % 4]] < level { last += 1 }
      links[Crossing { inside, outside }] = Crossing {
        inside: corners[(last + 1) % 4],
        outside: corners[last % 4],
      }
    }
  }

  links
}

fn Relief.point_of(self, crossing: Crossing, level: F64) -> Point {
  (high, low) = (@samples[crossing.inside], @samples[crossing.outside])
  part = (high - level) / (high - low)
  (from, to) = (sample_point(crossing.inside), sample_point(crossing.outside))
  Point { x: from.x + (to.x - from.x) * part, y: from.y + (to.y - from.y) * part }
}

fn sample_point(index: Int) -> Point {
  sheet.corner.shifted(in_squares(index % across), in_squares(index / across))
}
