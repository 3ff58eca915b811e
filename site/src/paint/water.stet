// The water under the ground.
import browser
import ../rules/basin { Basin }
import ../rules/channel { Channel, boiling_degrees, spring_degrees }
import ../rules/geyser { Geyser }
import ../rules/plan { Plan }
import ./brush { Pen, disc, fraction, line, scatter, tag }
import ./colors { Color, blend }
import ./layout { Point, bedrock, center, width }
import ./tunnels

const cold_to_boiling = [Color(0x1f6fc0), Color(0x3fa7dc), Color(0xb48ac8), Color(0xf25c78)]

// How far a channel's water has come from cold to boiling, from 0 to 1.
pub fn warmth(channel: Channel) -> F64 {
  F64(channel.degrees() - spring_degrees) / F64(boiling_degrees - spring_degrees)
}

pub fn fullness(channel: Channel) -> F64 { F64(channel.water) / F64(max(channel.capacity(), 1)) }

pub fn paint_channels(pen: Pen, plan: Plan, basin: Basin, seconds: F64) {
  for geyser in Geyser.all {
    slot = plan.slot_of(geyser) else continue
    channel = basin.channels.at(geyser)
    if channel.water > 0 {
      paint_channel(pen, tunnels.course(plan, slot), channel, seconds)
    }
  }
}

fn paint_channel(pen: Pen, course: [Point], channel: Channel, seconds: F64) {
  level = fullness(channel)
  passed = (level * F64(course.size - 1)).floor().to_int_clamped(0, course.size - 1)
  flooded = course[..passed + 1] + [along(course, level)]
  line(pen, flooded, tunnels.bore - 4.0, blend(cold_to_boiling, warmth(channel)))

  bubbles = (warmth(channel) * warmth(channel) * F64(channel.water) * 0.6).to_int_clamped(0, 200)
  for bubble in 0..bubbles {
    at = along(course, level * fraction(scatter(bubble, 1) + seconds / F64(course.size)))
    wobble = 6.0 * (seconds * 5.0 + F64(bubble)).sin()
    disc(pen, at.plus(wobble, wobble), 1.2 + 2.2 * scatter(bubble, 2), "#ffffffa0")
  }
}

fn along(course: [Point], share: F64) -> Point {
  position = share * F64(course.size - 1)
  leg = position.floor().to_int_clamped(0, course.size - 2)
  course[leg].toward(course[leg + 1], position - F64(leg))
}

pub fn paint_theft(pen: Pen, plan: Plan, basin: Basin) {
  victim = Geyser.all.first_where(geyser => basin.is_robbed(geyser)) else return
  slot = plan.slot_of(victim) else return
  beside = along(tunnels.course(plan, slot), 0.3 + 0.6 * fullness(basin.channels.at(victim)))
  at = Point(beside.x.clamp(70.0, width - 70.0), beside.y)
  tag(pen, "Refill stolen!", at, "#33262a", colors.theft)
}

// What neither channel has room for runs away along the bedrock.
pub fn paint_overflow(pen: Pen, plan: Plan, basin: Basin, seconds: F64) {
  spring = center(plan.ground.spring)
  drain = [spring, Point(spring.x + 26.0, bedrock + 12.0), Point(width, bedrock + 12.0)]
  line(pen, drain, 10.0, "#1b1416")

  shares = basin.shares()
  if shares.small + shares.big < basin.flow {
    line(pen, drain, 6.0, "#1f6fc0")
    pen.save()
    pen.set_line_dash([10, 26])
    pen.line_dash_offset = -70.0 * seconds
    line(pen, drain, 2.0, "#a9dcf7")
    pen.restore()
  }

  tag(pen, "Overflow", Point(width - 60.0, bedrock + 12.0), "#a9c4d6", "#33262a")
}
