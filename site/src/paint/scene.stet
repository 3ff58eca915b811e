// The whole cutaway, from the back to the front.
import ../rules/basin { Basin }
import ../rules/day { Day, day_minutes }
import ../rules/geyser { Geyser }
import ../rules/ground { Ground }
import ../rules/plan { Plan }
import ./brush { Pen }
import ./earth
import ./landscape
import ./steam
import ./tunnels
import ./water

// `playhead` is the park's time. `seconds` is real time, which only moves the scenery.
pub fn paint_backdrop(pen: Pen, ground: Ground, playhead: F64, seconds: F64) {
  landscape.paint(pen, playhead / F64(day_minutes), seconds)
  earth.paint(pen, ground, seconds)
}

pub fn paint_plumbing(pen: Pen, plan: Plan, basin: Basin, seconds: F64) {
  water.paint_overflow(pen, plan, basin, seconds)
  tunnels.paint(pen, plan)
  water.paint_channels(pen, plan, basin, seconds)
  earth.paint_embers(pen, plan.ground)
  for geyser in Geyser.all {
    warmth = water.warmth(basin.channels.at(geyser))
    steam.paint_wisps(pen, tunnels.mouth(plan.ground, geyser), warmth, seconds)
  }

  tunnels.paint_ends(pen, plan.ground)
  water.paint_theft(pen, plan, basin)
}

pub fn paint_eruptions(pen: Pen, ground: Ground, today: Day, playhead: F64) {
  for eruption in today.eruptions() {
    age = (playhead - F64(eruption.minute)) / steam.plume_minutes
    if 0.0 <= age < 1.0 {
      steam.paint_plume(pen, tunnels.mouth(ground, eruption.geyser), eruption.geyser, age)
    }
  }
}
