// The cutaway of the ground: a grid with a spring, two vents, magma and granite.
import json { Json }
import ./channel { Embers }
import ./geyser { Geyser, Pair }

pub const columns = 15
pub const rows = 7

pub type Column = Int where 0 <= it < columns
pub type Row = Int where 0 <= it < rows

// Row 0 is just under the surface.
pub data Square { column: Column, row: Row }
pub Square is Json

pub const all_squares: List<Square> =
  List.filled_by(columns * rows, i => Square { column: i % columns, row: i / columns })

pub fn Square.moved(self, right: Int, down: Int) -> Square? {
  Square { column: try Column.of(@column + right), row: try Row.of(@row + down) }
}

pub fn Square.touches(self, other: Square) -> Bool {
  (@column - other.column).abs() + (@row - other.row).abs() == 1
}

pub data Ground { spring: Square, vents: Pair<Square>, magma: List<Square>, granite: List<Square> }

// Reads a map that has a line for each row. O is the spring, s and B are the small and big vents,
// * is magma and # is granite.
pub fn Ground.from_map(map: Str) -> Ground {
  lines = map.lines()
  Ground {
    spring: marked(lines, 'O')[0],
    vents: Pair { small: marked(lines, 's')[0], big: marked(lines, 'B')[0] },
    magma: marked(lines, '*'),
    granite: marked(lines, '#'),
  }
}

fn marked(lines: [Str], mark: u8) -> List<Square> {
  all_squares.filter(square => lines[square.row][square.column] == mark)
}

pub fn Ground.is_diggable(self, square: Square) -> Bool {
  square != @spring and not @magma.has(square) and not @granite.has(square)
}

pub fn Ground.vent_at(self, square: Square) -> Geyser? {
  if square == @vents.small { :small } else if square == @vents.big { :big } else { none }
}

// Only the nearest magma counts.
pub fn Ground.embers(self, square: Square) -> Embers {
  nearest = @magma.map(magma => squared_distance(square, magma)).min() else return 0
  embers_within(nearest)
}

fn squared_distance(a: Square, b: Square) -> Int {
  (a.column - b.column).pow(2) + (a.row - b.row).pow(2)
}

table embers_within(squared: Int) -> Embers {
  0..=1 => 3
  2     => 2
  3..=5 => 1
  else  => 0
}
