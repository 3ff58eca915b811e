// The two geysers, and a pair of values with one for each of them.
import json { Json }

pub table Geyser | title: Str {
  small          | "Pip"
  big            | "Old Thunder"
}

pub Geyser is Json

pub fn Geyser.neighbor(self) -> Geyser {
  claim result != self

  match self {
    :small => :big
    :big => :small
  }
}

pub data Pair<T> { small: T, big: T }

pub fn Pair.at(self, geyser: Geyser) -> edit T {
  match geyser {
    :small => @small
    :big => @big
  }
}

// Most claims find a geyser's channel or vent by `at`, so they wouldn't notice if it swapped them.
pub proof fn each_geyser_has_its_own(pair: Pair<Int>) {
  claim pair.at(:small) == pair.small and pair.at(:big) == pair.big
}

// Reads eruptions that are written as in "ssB".
pub fn order_of(letters: Str) -> List<Geyser> {
  letters.bytes.map(letter => if letter == 'B' { Geyser.big } else { Geyser.small })
}
