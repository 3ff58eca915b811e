// The cutaway of the ground: a grid with a spring, two vents, magma and granite.
import json { Json }
import ./channel { Embers }
import ./geyser { Geyser, Pair }

pub const columns = 15
pub const rows = 7

pub type Column = Int where 0 <= it < columns
pub type Row = Int where 0 <= it < rows

// Row 0 is just under the surface.
pub data Square { column: Column, row: Row }
pub Square is Json

pub const all_squares: List<Square> =
  List.filled_by(columns * rows, i => Square { column: i % columns, row: i / columns })

// Its position in `all_squares`.
pub fn Square.number(self) -> Int { @row * columns + @column }

pub fn Square.moved(self, right: Int, down: Int) -> Square? {
  Square { column: try Column.of(@column + right), row: try Row.of(@row + down) }
}

pub fn Square.touches(self, other: Square) -> Bool {
  spec is_beside = @row == other.row and (@column - other.column) is -1 | 1
  spec is_above_or_below = @column == other.column and (@row - other.row) is -1 | 1
  claim result == (is_beside or is_above_or_below)

  (@column - other.column).abs() + (@row - other.row).abs() == 1
}

// The neighbors that are nearer to the target, with the more direct one first.
pub fn steps_toward(from: Square, target: Square) -> List<Square> {
  claim if from == target { result.is_empty() }
  claim if from.touches(target) { result == [target] }
  claim every next: Square {
    if next.touches(from) { (result == [next]) == is_in_line(from, next, target) }
  }

  across = target.column - from.column
  down = target.row - from.row
  var steps = [from.moved(across.clamp(-1, 1), 0), from.moved(0, down.clamp(-1, 1))]
  if down.abs() > across.abs() { steps.reverse() }
  steps.filter_map(it => it).filter(square => square != from)
}

// Going on from `from` through its neighbor `next`, without turning, would reach the target.
pub spec fn is_in_line(from: Square, next: Square, target: Square) -> Bool {
  next.column - from.column == (target.column - from.column).clamp(-1, 1)
    and next.row - from.row == (target.row - from.row).clamp(-1, 1)
}

pub type Rock = magma | granite

pub type Ground {
  pub readonly spring: Square,
  pub readonly vents: Pair<Square>,
  pub readonly magma: List<Square>,
  pub readonly granite: List<Square>,
}
  // No square is two things at once.
  claim @spring != @vents.small and @spring != @vents.big and @vents.small != @vents.big
  claim every square in [@spring, @vents.small, @vents.big] {
    not @magma.has(square) and not @granite.has(square)
  }
  claim every square in @magma { not @granite.has(square) }

// Reads a map that has a line for each row. O is the spring, s and B are the small and big vents,
// * is magma and # is granite.
pub fn Ground.from_map(map: Str) -> Ground {
  lines = map.lines()
  Ground {
    spring: marked(lines, 'O')[0],
    vents: Pair { small: marked(lines, 's')[0], big: marked(lines, 'B')[0] },
    magma: marked(lines, '*'),
    granite: marked(lines, '#'),
  }
}

fn marked(lines: [Str], mark: u8) -> List<Square> {
  all_squares.filter(square => lines[square.row][square.column] == mark)
}

pub fn Ground.rock_at(self, square: Square) -> Rock? {
  claim (result == :magma) == @magma.has(square) and (result == :granite) == @granite.has(square)

  if @magma.has(square) { :magma } else if @granite.has(square) { :granite } else { none }
}

pub spec fn Ground.can_hold_rock(self, square: Square) -> Bool {
  square != @spring and square != @vents.small and square != @vents.big
}

// This replaces any rock that was there. The spring and the vents can't be covered.
pub fn Ground.set_rock(edit self, square: Square, rock: Rock?) {
  claim @spring == old @spring and @vents == old @vents
  claim if @can_hold_rock(square) { @rock_at(square) == rock } else { identical(self, old self) }
  claim every other: Square {
    other == square or @rock_at(other) == (old self).rock_at(other)
  }

  if square == @spring or @vent_at(square) is not none { return }
  @magma.retain(other => other != square)
  @granite.retain(other => other != square)
  if rock == :magma { @magma.push(square) }
  if rock == :granite { @granite.push(square) }
}

// The same spring and vents among other rocks, each put there by the rules of `set_rock`.
pub fn Ground.with_rocks(self, magma: [Square], granite: [Square]) -> Ground {
  claim result.spring == @spring and result.vents == @vents
  claim every square: Square {
    result.magma.has(square) == (magma.has(square) and @can_hold_rock(square))
  }

  claim every square: Square {
    result.granite.has(square)
      == (granite.has(square) and not magma.has(square) and @can_hold_rock(square))
  }

  var ground = Ground { spring: @spring, vents: @vents, magma: [], granite: [] }
  for square in granite { ground.set_rock(square, :granite) }
  for square in magma { ground.set_rock(square, :magma) }
  ground
}

// Unlike `==`, this doesn't care in what order the rocks were put there.
pub fn Ground.has_rocks_of(self, other: Ground) -> Bool {
  claim result == every square: Square { @rock_at(square) == other.rock_at(square) }

  are_same_squares(@magma, other.magma) and are_same_squares(@granite, other.granite)
}

fn are_same_squares(a: [Square], b: [Square]) -> Bool {
  a.all(square => b.has(square)) and b.all(square => a.has(square))
}

pub fn Ground.is_diggable(self, square: Square) -> Bool {
  square != @spring and not @magma.has(square) and not @granite.has(square)
}

pub fn Ground.vent_at(self, square: Square) -> Geyser? {
  claim every geyser: Geyser { (result == geyser) == (square == @vents.at(geyser)) }

  if square == @vents.small { :small } else if square == @vents.big { :big } else { none }
}

// Only the nearest magma counts. It gives three embers to a square beside it, two to one at its
// corner, and one to a square that's up to a knight's move away.
pub fn Ground.embers(self, square: Square) -> Embers {
  claim (result == 3) == any magma in @magma { is_within(square, magma, each_way: 1, steps: 1) }
  claim (result >= 2) == any magma in @magma { is_within(square, magma, each_way: 1, steps: 2) }
  claim (result >= 1) == any magma in @magma { is_within(square, magma, each_way: 2, steps: 3) }

  nearest = @magma.map(magma => squared_distance(square, magma)).min() else return 0
  embers_within(nearest)
}

spec fn is_within(a: Square, b: Square, each_way: Int, steps: Int) -> Bool {
  across = (a.column - b.column).abs()
  down = (a.row - b.row).abs()
  across <= each_way and down <= each_way and across + down <= steps
}

fn squared_distance(a: Square, b: Square) -> Int {
  (a.column - b.column).pow(2) + (a.row - b.row).pow(2)
}

table embers_within(squared: Int) -> Embers {
  0..=1 => 3
  2     => 2
  3..=5 => 1
  else  => 0
}
