// Where things are in the cutaway, which is painted at this size and scaled to fit.
import ../rules/ground { Square, columns, rows }

pub const width = 900.0
pub const height = 620.0
pub const square_size = 60.0
pub const surface = 176.0
pub const bedrock = surface + square_size * F64(rows)

pub data Point { x: F64, y: F64 }

pub fn Point.new(x: F64, y: F64) -> Point { Point { x, y } }

pub fn Point.plus(self, x: F64, y: F64) -> Point { Point(@x + x, @y + y) }

pub fn Point.toward(self, other: Point, share: F64) -> Point {
  @plus((other.x - @x) * share, (other.y - @y) * share)
}

pub fn center(square: Square) -> Point {
  Point((F64(square.column) + 0.5) * square_size, surface + (F64(square.row) + 0.5) * square_size)
}

// The square that a press lands on. The sky has none.
pub fn square_at(point: Point) -> Square? {
  if point.y < surface { none } else { nearest_square(point) }
}

// A drag that's under way may run off the ground, and goes on along its edge.
pub fn nearest_square(point: Point) -> Square {
  Square {
    column: (point.x / square_size).floor().to_int_clamped(0, columns - 1),
    row: ((point.y - surface) / square_size).floor().to_int_clamped(0, rows - 1),
  }
}
