import ./geyser { Geyser }
import ./ground { Column, Ground, Row, Square }

// Reads eruptions that are written as in "ssB".
pub fn order_of(letters: Str) -> List<Geyser> {
  letters.bytes.map(letter => if letter == 'B' { Geyser.big } else { Geyser.small })
}

pub const test_ground = Ground.from_map("""
  .....s...B.....
  ...............
  ...............
  .*.....#.......
  .*.............
  ...............
  .......O......*
  """)

pub fn square(column: Column, row: Row) -> Square { Square { column, row } }
