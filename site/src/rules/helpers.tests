import ./geyser { Geyser }

// Reads eruptions that are written as in "ssB".
pub fn order_of(letters: Str) -> List<Geyser> {
  letters.bytes.map(letter => if letter == 'B' { Geyser.big } else { Geyser.small })
}
