import ../rules/geyser { Geyser }

pub data Color { red: F64, green: F64, blue: F64 }

pub fn Color.new(hex: u32) -> Color {
  Color { red: F64(hex >> 16), green: F64((hex >> 8) & 255), blue: F64(hex & 255) }
}

// The color at `share` of the way along evenly spaced stops.
pub fn blend(stops: [Color], share: F64) -> Text {
  position = share.clamp(0.0, 1.0) * F64(stops.size - 1)
  index = position.floor().to_int_clamped(0, stops.size - 2)
  (from, to, part) = (stops[index], stops[index + 1], position - F64(index))
  red = from.red + (to.red - from.red) * part
  green = from.green + (to.green - from.green) * part
  blue = from.blue + (to.blue - from.blue) * part
  "rgb({red.to_fixed(0)} {green.to_fixed(0)} {blue.to_fixed(0)})"
}

expect blend([Color(0x000000), Color(0x102030), Color(0xffffff)], 0.25) == "rgb(8 16 24)"

// Each geyser has a color for dark ground, and one for paper, which style.css repeats.
pub table bright(geyser: Geyser) -> Str {
  :small => "#5fd4bd"
  :big   => "#c9a2f2"
}

pub table deep(geyser: Geyser) -> Str {
  :small => "#0b7a6b"
  :big   => "#7040a8"
}

pub const theft = "#ffc233"
