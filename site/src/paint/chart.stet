// The strip chart. Each geyser has a lane, and under those the eruptions that the visitors saw are
// lined up against the ones that they were promised. It's measured in the page's own pixels.
import browser
import ../rules/day { Minute, clock_time, day_minutes, warm_up_minutes }
import ../rules/geyser { Geyser }
import ../rules/trial { Trial }
import ./brush { Pen, disc, line, ring, shape }
import ./colors
import ./layout { Point }
import ./water { fullness, warmth }

pub const height = 184.0
const margin = 78.0
const lane_height = 38.0
const paper_top = 20.0
const paper_bottom = 112.0
const seen_row = 138.0
const promised_row = 166.0

const ink = "#6b5a4e"
const water_ink = "#b9d9f2"
const heat_ink = "#e5484d"

// The paper, and how much of it has been written on.
pub data Strip { width: F64, now: Minute }

fn Strip.x(self, minute: Int) -> F64 {
  margin + (@width - margin - 20.0) * F64(minute) / F64(day_minutes)
}

table baseline(geyser: Geyser) -> F64 {
  :small => 65.0
  :big   => paper_bottom
}

pub fn paint(pen: Pen, strip: Strip, trial: Trial) {
  pen.clear_rect(0, 0, strip.width, height)
  paint_paper(pen, strip)
  paint_key(pen)
  for geyser in Geyser.all { paint_lane(pen, strip, trial, geyser) }
  paint_order(pen, strip, trial)
  now = strip.x(strip.now)
  line(pen, [Point(now, paper_top), Point(now, paper_bottom)], 1.0, "#33262a")
}

fn paint_paper(pen: Pen, strip: Strip) {
  opening = strip.x(warm_up_minutes)
  pen.fill_style = "#ece1c8"
  pen.fill_rect(margin, 2, opening - margin, paper_bottom - 2.0)
  write(pen, "Warm-up", Point(opening - 18.0, 11.0), :right, ink)

  for hour in 0..=day_minutes / 60 {
    (minute, x) = (hour * 60, strip.x(hour * 60))
    line(pen, [Point(x, paper_top), Point(x, paper_bottom)], 1.0, "#dccdae")
    if minute >= warm_up_minutes and hour % 3 == 0 {
      write(pen, clock_time(minute), Point(x, 11.0), :center, ink)
    }
  }

  write(pen, "Seen", Point(opening - 6.0, seen_row), :right, ink)
  write(pen, "Promised", Point(opening - 6.0, promised_row), :right, ink)
}

fn paint_key(pen: Pen) {
  for i, entry in [("Water", water_ink), ("Heat", heat_ink), ("Stolen", colors.theft)] {
    at = Point(10.0, 136.0 + 16.0 * F64(i))
    line(pen, [at, at.plus(9.0, 0.0)], 5.0, entry.1)
    write(pen, entry.0, at.plus(17.0, 0.0), :left, ink)
  }
}

fn paint_lane(pen: Pen, strip: Strip, trial: Trial, geyser: Geyser) {
  floor = baseline(geyser)
  write(pen, geyser.title, Point(margin - 6.0, floor - 18.0), :right, colors.deep(geyser))
  line(pen, [Point(margin, floor), Point(strip.x(day_minutes), floor)], 1.0, "#b8a683")
  if trial.day.basins[0].channels.at(geyser).squares.is_empty() { return }

  var level: List<Point> = [Point(margin, floor)], heat = List<Point>()
  for minute in 0..=strip.now {
    channel = trial.day.basins[minute].channels.at(geyser)
    level.push(Point(strip.x(minute), floor - lane_height * fullness(channel)))
    heat.push(Point(strip.x(minute), floor - lane_height * warmth(channel)))
  }

  paint_thefts(pen, strip, trial, geyser)
  shape(pen, level + [Point(strip.x(strip.now), floor)], water_ink)
  line(pen, heat, 1.5, heat_ink)
  disc(pen, heat[strip.now], 3.0, heat_ink)

  for eruption in trial.day.eruptions() {
    if eruption.geyser != geyser or eruption.minute > strip.now { continue }
    foot = Point(strip.x(eruption.minute), floor)
    line(pen, [foot, foot.plus(0.0, -lane_height)], 3.5, colors.deep(geyser))
  }
}

fn paint_thefts(pen: Pen, strip: Strip, trial: Trial, geyser: Geyser) {
  floor = baseline(geyser)
  outline = List.filled_by(strip.now + 1, minute => {
    is_robbed = trial.day.basins[minute].is_robbed(geyser)
    Point(strip.x(minute), if is_robbed { floor - lane_height } else { floor })
  })

  shape(pen, outline + [Point(strip.x(strip.now), floor)], colors.theft)
}

// The beads are evenly spaced, since only the order is judged. A thread ties each to its time.
fn paint_order(pen: Pen, strip: Strip, trial: Trial) {
  opening = strip.x(warm_up_minutes)
  spacing = (strip.x(day_minutes) - opening) / F64(trial.promised.size)
  largest = min(spacing * 0.48, 10.0)
  slip = trial.slip_by(strip.now)

  for i, promised in trial.promised {
    x = opening + spacing * (F64(i) + 0.5)
    eruption = trial.seen.get(i)
    has_happened = eruption is some(seen) and seen.minute <= strip.now
    if has_happened and i <= (slip else i) {
      color = if slip == i { "#f58f86" } else { "#d5ecc4" }
      line(pen, [Point(x, seen_row), Point(x, promised_row)], min(spacing - 1.0, 27.0), color)
    }

    ring(pen, Point(x, promised_row), bead_size(promised) * largest, 1.8, colors.deep(promised))
    if has_happened and eruption is some(seen) {
      color = colors.deep(seen.geyser)
      top = Point(strip.x(seen.minute), baseline(seen.geyser))
      line(pen, [top, Point(top.x, paper_bottom + 3.0), Point(x, seen_row)], 1.0, "{color}50")
      disc(pen, Point(x, seen_row), bead_size(seen.geyser) * largest, color)
    }
  }
}

table bead_size(geyser: Geyser) -> F64 {
  :small => 0.55
  :big   => 1.0
}

fn write(pen: Pen, words: Str, at: Point, align: CanvasTextAlign, color: Str) {
  brush.lettering(pen, words, at, 11.0, color, align: align)
}
