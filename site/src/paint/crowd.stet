// The ranger and the visitors, who stand between the geysers.
import browser
import math { pi, tau }
import ../rules/day { warm_up_minutes }
import ../rules/ground { Ground }
import ../rules/report { Standing }
import ./brush { Pen, disc, line, scatter, shape, tag }
import ./layout { Point, center, surface }

const shirts = ["#e5484d", "#ffc233", "#f4f1e8", "#2b7fcf", "#f08bb4", "#ff8a1e"]
const skins = ["#f3c9a2", "#8a5636", "#d9a070"]
const minutes_to_arrive = 20.0

pub fn paint(pen: Pen, ground: Ground, standing: Standing, playhead: F64, seconds: F64) {
  middle = meeting_place(ground)
  is_cheering = standing == :kept
  paint_ranger(pen, middle.plus(-62.0, 0.0), is_cheering)

  pen.global_alpha = (1.0 + (playhead - F64(warm_up_minutes)) / minutes_to_arrive).clamp(0.0, 1.0)
  for visitor, shirt in shirts {
    hop = if is_cheering { 6.0 * (seconds * 5.0 + F64(visitor)).sin().abs() } else { 0.0 }
    feet = middle.plus(-32.0 + 18.0 * F64(visitor), -hop)
    tall = 22.0 + 9.0 * scatter(visitor, 2)
    paint_person(pen, feet, tall, shirt, skins[visitor % skins.size], is_cheering)
  }

  pen.global_alpha = 1
  line(pen, [middle.plus(-74.0, 2.0), middle.plus(70.0, 2.0)], 5.0, "#6d4529")
  if remark(standing) is some(words) {
    is_ranger = standing is :warming_up | :unconnected(_)
    paint_speech(pen, words, middle.plus(if is_ranger { -62.0 } else { 14.0 }, -42.0))
  }
}

// The big cone is wider, so this is a little nearer to the small one.
fn meeting_place(ground: Ground) -> Point {
  Point(center(ground.vents.small).toward(center(ground.vents.big), 0.46).x, surface - 5.0)
}

table remark(standing: Standing) -> Str? {
  :unconnected(_)  => "We need a plumber."
  :warming_up      => "Just warming up…"
  :in_order_so_far => none
  :slipped(_)      => "That’s not what the sign says!"
  :too_few         => "Is that all?"
  :kept            => "Just as promised!"
}

fn paint_speech(pen: Pen, words: Str, tip: Point) {
  shape(pen, [tip, tip.plus(-1.0, -10.0), tip.plus(11.0, -10.0)], "#fffaee")
  tag(pen, words, tip.plus(16.0, -19.0), "#33262a", "#fffaee")
}

fn paint_ranger(pen: Pen, feet: Point, is_cheering: Bool) {
  paint_person(pen, feet, 30.0, "#b9b07a", skins[2], is_cheering)
  disc(pen, feet.plus(0.0, -34.0), 4.0, "#7a4a22")
  line(pen, [feet.plus(-8.0, -32.0), feet.plus(8.0, -32.0)], 2.5, "#7a4a22")
}

fn paint_person(pen: Pen, feet: Point, tall: F64, shirt: Str, skin: Str, is_cheering: Bool) {
  hips = feet.plus(0.0, -0.42 * tall)
  shoulders = feet.plus(0.0, -0.68 * tall)
  for side in [-1.0, 1.0] {
    line(pen, [feet.plus(2.5 * side, 0.0), hips.plus(2.0 * side, 0.0)], 3.2, "#2b2f45")
    hand = shoulders.plus(7.0 * side, if is_cheering { -12.0 } else { 8.0 })
    line(pen, [shoulders.plus(4.0 * side, -1.0), hand], 2.5, skin)
  }

  line(pen, [hips, shoulders], 9.0, shirt)
  disc(pen, feet.plus(0.0, -0.96 * tall), 4.4, skin)
}

// The reward for a promise kept.
pub fn paint_rainbow(pen: Pen, ground: Ground) {
  pen.save()
  pen.global_alpha = 0.6
  pen.line_width = 7
  pen.line_cap = :butt
  for band, color in ["#ff5a5a", "#ffa53d", "#ffe95e", "#63dd7a", "#52b4ff", "#a57bff"] {
    inset = 7.0 * F64(band)
    pen.stroke_style = color
    pen.begin_path()
    pen.ellipse(meeting_place(ground).x, surface - 3.0, 205.0 - inset, 160.0 - inset, 0, pi, tau)
    pen.stroke()
  }

  pen.restore()
}
