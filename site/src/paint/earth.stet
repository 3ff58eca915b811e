// The ground in cross-section: its layers, its rocks and the heat around them.
import browser
import ../rules/ground { Ground, Square, all_squares, columns, rows }
import ./brush { Pen, disc, line, scatter, shape }
import ./layout { Point, bedrock, center, height, square_size, surface, width }

const layers = ["#a9825a", "#977050", "#835f48", "#705043", "#5c423c"]

pub fn paint(pen: Pen, ground: Ground, seconds: F64) {
  paint_layers(pen)
  paint_glow(pen, ground)
  paint_grid(pen)
  paint_granite(pen, ground.granite)
  paint_magma(pen, ground.magma, seconds)
  pen.fill_style = "#33262a"
  pen.fill_rect(0, bedrock, width, height - bedrock)
  line(pen, [Point(0.0, surface), Point(width, surface)], 7.0, "#7d9a4e")
}

fn paint_layers(pen: Pen) {
  for depth, color in layers {
    top = List.filled_by(46, i => {
      wave = (F64(i) * 0.17 + F64(depth) * 2.0).sin() * 13.0 + scatter(i, depth) * 4.0
      Point(F64(i) * 20.0, if depth == 0 { surface } else { surface + F64(depth) * 82.0 + wave })
    })

    shape(pen, top + [Point(width, height), Point(0.0, height)], color)
  }

  for pebble in 0..110 {
    at = Point(width * scatter(pebble, 1), surface + 10.0 + 410.0 * scatter(pebble, 2))
    disc(pen, at, 1.0 + 2.5 * scatter(pebble, 3), "#2a181018")
  }
}

fn paint_glow(pen: Pen, ground: Ground) {
  reach = square_size * 2.7
  for square in ground.magma {
    at = center(square)
    glow = pen.create_radial_gradient(at.x, at.y, 20, at.x, at.y, reach)
    glow.add_color_stop(0, "#e03c1478")
    glow.add_color_stop(1, "#b02a1400")
    pen.fill_style = glow
    pen.fill_rect(at.x - reach, max(at.y - reach, surface), 2.0 * reach, 2.0 * reach)
  }
}

fn paint_grid(pen: Pen) {
  pen.fill_style = "#24140c20"
  for column in 1..columns {
    pen.fill_rect(F64(column) * square_size, surface, 1, bedrock - surface)
  }

  for row in 1..rows { pen.fill_rect(0, surface + F64(row) * square_size, width, 1) }
}

// These go over the channels, so that the player can count the ones that a channel passes.
pub fn paint_embers(pen: Pen, ground: Ground) {
  for square in all_squares {
    if ground.is_diggable(square) { paint_ember_row(pen, center(square), ground.embers(square)) }
  }
}

fn paint_ember_row(pen: Pen, middle: Point, count: Int) {
  for ember in 0..count {
    at = middle.plus(F64(2 * ember + 1 - count) * 6.0, 0.0)
    corners = [at.plus(0.0, -7.0), at.plus(4.0, 1.0), at.plus(0.0, 5.0), at.plus(-4.0, 1.0)]
    shape(pen, corners, "#ffc56bdd")
  }
}

fn paint_granite(pen: Pen, squares: [Square]) {
  paint_mass(pen, squares, 58.0, "#454650")
  paint_mass(pen, squares, 50.0, "#82858f")
  for square in squares {
    for fleck in 0..12 {
      color = if fleck % 2 == 0 { "#b4b6bc" } else { "#575963" }
      disc(pen, spot_in(square, fleck), 1.2 + 1.6 * scatter(fleck, 4), color)
    }
  }
}

fn paint_magma(pen: Pen, squares: [Square], seconds: F64) {
  paint_mass(pen, squares, 58.0, "#4d160e")
  paint_mass(pen, squares, 49.0, "#e2410f")
  paint_mass(pen, squares, 37.0, "#ff8a1e")
  for square in squares {
    for blister in 0..5 {
      at = center(square).toward(spot_in(square, blister), 0.7)
      swell = 0.5 + 0.5 * (seconds * 1.4 + at.x + at.y).sin()
      disc(pen, at, 2.0 + 6.0 * swell, "#ffd95eb0")
    }
  }
}

// Paints each square as a rough lump, and fuses the lumps that touch.
fn paint_mass(pen: Pen, squares: [Square], across: F64, color: Str) {
  for i, square in squares {
    shape(pen, lump(center(square), across / 2.0), color)
    for other in squares[..i] {
      if are_fused(squares, square, other) {
        shape(pen, lump(center(square).toward(center(other), 0.5), across / 2.0), color)
      }
    }
  }
}

// Two squares on a diagonal are fused only as part of a solid block of four.
fn are_fused(squares: [Square], a: Square, b: Square) -> Bool {
  (a.column - b.column).abs() <= 1
    and (a.row - b.row).abs() <= 1
    and squares.has(Square { ..a, row: b.row })
    and squares.has(Square { ..b, row: a.row })
}

fn lump(at: Point, radius: F64) -> List<Point> {
  seed = (at.x + 7.0 * at.y).to_int_clamped(0, 9999)
  List.filled_by(10, corner => {
    angle = F64(corner) * 0.628 + F64(seed)
    reach = radius * (0.92 + 0.2 * scatter(seed, corner))
    at.plus(reach * angle.cos(), reach * angle.sin())
  })
}

fn spot_in(square: Square, number: Int) -> Point {
  seed = (square.row * columns + square.column) * 12 + number
  center(square).plus(32.0 * scatter(seed, 7) - 16.0, 32.0 * scatter(seed, 8) - 16.0)
}
