// Where things are on the chart's canvas, in its own pixels.
import ../rules/grid { Column, Row, Square, columns, rows }

pub const square_pixels = 48
pub const square_size = F64(square_pixels)
pub const margin = 44.0
pub const map_width = F64(columns) * square_size
pub const map_height = F64(rows) * square_size
pub const width = map_width + 2.0 * margin
pub const height = map_height + 2.0 * margin

pub data Point { x: F64, y: F64 }

// The point that's so many squares east and south of this one.
pub fn Point.shifted(self, east: F64, south: F64) -> Point {
  Point { x: @x + east * square_size, y: @y + south * square_size }
}

pub const corner = Point { x: margin, y: margin }

pub data Area { left: F64, top: F64, right: F64, bottom: F64 }

pub const map = Area { left: margin, top: margin, right: width - margin, bottom: height - margin }

pub fn Area.width(self) -> F64 { @right - @left }

pub fn Area.height(self) -> F64 { @bottom - @top }

pub fn Area.has(self, point: Point) -> Bool {
  @left <= point.x <= @right and @top <= point.y <= @bottom
}

pub fn center_of(square: Square) -> Point {
  corner.shifted(F64(square.column) + 0.5, F64(square.row) + 0.5)
}

// The square under a point, or none in the margin.
pub fn square_under(point: Point) -> Square? {
  column = try ((point.x - margin) / square_size).floor().to_int()
  row = try ((point.y - margin) / square_size).floor().to_int()
  Square { column: try Column.of(column), row: try Row.of(row) }
}
