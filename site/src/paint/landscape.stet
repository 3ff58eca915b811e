// The sky and the hills. `daytime` runs from 0 at dawn to 1 at dusk.
import browser
import math { pi }
import ./brush { Pen, disc, fraction, line, scatter, shape }
import ./colors { Color, blend }
import ./layout { Point, surface, width }

const zenith = [Color(0x4a6fa5), Color(0x3f8fcb), Color(0x3588c9), Color(0x4585bf), Color(0x3d3f7a)]

const horizon = [
  Color(0xffd2a0), Color(0xc9e6ee), Color(0xbfe3f2), Color(0xe6e3cf), Color(0xff9d6b),
]

const peaks = [Color(0x9a8fb0), Color(0x86a8c2), Color(0x86a8c2), Color(0x7d5f8c)]
const hills = [Color(0x5d7a80), Color(0x5c8f84), Color(0x5c8f84), Color(0x4a5068)]
const pines = [Color(0x27494a), Color(0x2a5c4b), Color(0x2a5c4b), Color(0x22303f)]

pub fn paint(pen: Pen, daytime: F64, seconds: F64) {
  sky = pen.create_linear_gradient(0, 0, 0, surface - 30.0)
  sky.add_color_stop(0, blend(zenith, daytime))
  sky.add_color_stop(1, blend(horizon, daytime))
  pen.fill_style = sky
  pen.fill_rect(0, 0, width, surface + 1.0)

  paint_sun(pen, daytime)
  for cloud in 0..4 { paint_cloud(pen, cloud, seconds) }
  shape(pen, ridge(18, 42.0, 52.0), blend(peaks, daytime))
  shape(pen, ridge(11, 18.0, 26.0), blend(hills, daytime))
  for tree in 0..44 { paint_pine(pen, tree, blend(pines, daytime)) }
}

fn paint_sun(pen: Pen, daytime: F64) {
  sun = Point(60.0 + (width - 120.0) * daytime, 88.0 - 60.0 * (daytime * pi).sin())
  disc(pen, sun, 40.0, "#fff2c422")
  disc(pen, sun, 27.0, "#fff2c444")
  disc(pen, sun, 17.0, "#fff4cf")
}

fn paint_cloud(pen: Pen, cloud: Int, seconds: F64) {
  drift = fraction(F64(cloud) * 0.26 + 0.1 + seconds * 0.004)
  at = Point(drift * (width + 240.0) - 120.0, 24.0 + 40.0 * scatter(cloud, 1))
  puffs = [at, at.plus(84.0, 0.0), at.plus(56.0, -3.0), at.plus(50.0, -10.0), at.plus(24.0, -10.0)]
  line(pen, puffs, 15.0, "#ffffff40")
}

fn ridge(corners: Int, lowest: F64, rise: F64) -> List<Point> {
  skyline = List.filled_by(corners + 1, i => {
    Point(width * F64(i) / F64(corners), surface - lowest - rise * scatter(i, corners))
  })

  skyline + [Point(width, surface), Point(0.0, surface)]
}

fn paint_pine(pen: Pen, tree: Int, color: Str) {
  foot = Point(width * scatter(tree, 5), surface)
  tall = 18.0 + 24.0 * scatter(tree, 6)
  for tier in 0..3 {
    base = foot.plus(0.0, -tall * 0.25 * F64(tier))
    half = tall * (0.28 - 0.06 * F64(tier))
    shape(pen, [base.plus(-half, 0.0), base.plus(0.0, -tall * 0.5), base.plus(half, 0.0)], color)
  }
}
