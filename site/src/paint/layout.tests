import ../rules/ground { all_squares }

type Across = Int where 0 <= it < 900
type Down = Int where 0 <= it < 620

// The thin bedrock counts as the bottom row, since a finger that aims at the spring may land on it.
fn is_painted_at(square: Square, point: Point) -> Bool {
  middle = center(square)
  bottom = if square.row == 6 { height } else { middle.y + 30.0 }
  middle.x - 30.0 <= point.x < middle.x + 30.0 and middle.y - 30.0 <= point.y < bottom
}

test "a press lands on the square that's painted there, or on none" (x: Across, y: Down) {
  point = Point(F64(x), F64(y))
  expect square_at(point) == all_squares.first_where(square => is_painted_at(square, point))
}

expect square_at(Point(0.0, 175.5)) is none
expect square_at(Point(0.0, 176.0)) == Square { column: 0, row: 0 }
