// The two geysers, and a pair of values with one for each of them.
import json { Json }

pub table Geyser | title: Str {
  small          | "Pip"
  big            | "Old Thunder"
}

pub Geyser is Json

pub fn Geyser.neighbor(self) -> Geyser {
  match self {
    :small => :big
    :big => :small
  }
}

pub data Pair<T> { small: T, big: T }

pub fn Pair.at(self, geyser: Geyser) -> edit T {
  match geyser {
    :small => @small
    :big => @big
  }
}

// Reads eruptions that are written as in "ssB".
pub fn order_of(letters: Str) -> List<Geyser> {
  letters.bytes.map(letter => if letter == 'B' { Geyser.big } else { Geyser.small })
}
