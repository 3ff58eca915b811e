// The water in the air.
import ../rules/geyser { Geyser }
import ./brush { Pen, disc, fraction, scatter, shape }
import ./layout { Point }

// An eruption takes one minute by the rules, but its plume lingers for long enough to be seen.
pub const plume_minutes = 26.0

table plume_height(geyser: Geyser) -> F64 {
  :small => 74.0
  :big   => 126.0
}

// `age` runs from 0 as the geyser fires to 1 as the last steam clears.
pub fn paint_plume(pen: Pen, mouth: Point, geyser: Geyser, age: F64) {
  tall = plume_height(geyser) * min(0.15 + age * 7.0, 1.0)
  strength = min((1.0 - age) * 2.2, 1.0)
  for puff in 0..26 {
    rise = scatter(puff, 1).sqrt()
    sideways = (scatter(puff, 2) - 0.5 + 0.5 * age) * tall * rise * (0.35 + 0.6 * age)
    radius = tall * (0.05 + 0.12 * rise) * (0.7 + age)
    disc(pen, mouth.plus(sideways, -tall * rise * 0.92), radius, white(0.26 * strength))
  }

  jet = tall * strength
  edges = [(-0.05, 0.0), (-0.09, -0.7), (0.0, -1.0), (0.09, -0.7), (0.05, 0.0)]
  shape(pen, edges.map(((x, y)) => mouth.plus(x * jet, y * jet)), "rgb(226 245 255 / {strength})")
  for drop in 0..110 {
    flight = fraction(scatter(drop, 3) + age * 1.6)
    lift = 4.0 * flight * (1.0 - flight) * (0.55 + 0.5 * scatter(drop, 4))
    at = mouth.plus((scatter(drop, 5) - 0.5) * jet * flight * 0.9, -jet * lift)
    disc(pen, at, 1.0 + tall * 0.035 * (1.0 - flight), white(0.85 * strength))
  }
}

// A vent steams more as its water nears the boil.
pub fn paint_wisps(pen: Pen, mouth: Point, warmth: F64, seconds: F64) {
  for wisp in 0..7 {
    rise = fraction(F64(wisp) / 7.0 + seconds * 0.4)
    at = mouth.plus(rise * (12.0 * scatter(wisp, 1) + 2.0), -4.0 - 36.0 * rise)
    disc(pen, at, 3.0 + 8.0 * rise, white(0.55 * warmth * (1.0 - rise)))
  }
}

fn white(opacity: F64) -> Text { "rgb(255 255 255 / {opacity})" }
