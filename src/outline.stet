// The shape and color of each symbol.
import math { tau }
import vectors { Vec2, vec2 }
import ./symbol { Picture, Symbol }

pub type Point = Vec2<F64>
pub type Polygon = List<Point>

pub table color(symbol: Symbol) -> Str {
  :arrow        => "#1d2733"
  :bent_arrow   => "#1558b0"
  :double_arrow => "#6a3d9a"
  :flag         => "#c2410c"
  :letter_f     => "#146c43"
  :letter_j     => "#9d174d"
  :letter_r     => "#6b4423"
  :note         => "#0e6b7a"
  :heart        => "#c81e3a"
  :bolt         => "#a16207"
  :clover       => "#3f7d20"
  :propeller    => "#3730a3"
  :cross        => "#475569"
  :pinwheel     => "#a21caf"
  :ring         => "#0369a1"
}

// Returns the polygons that draw a picture on a face. One that's inside another is a hole. The
// face's corners go counterclockwise, and it may be slanted, as it is in a view of a solid.
pub fn on_face(picture: Picture, corners: [Point]) -> List<Polygon> {
  (from, to) = ends(corners, picture.base)
  middle = center(corners)

  // Unless the face is slanted, both of these are as long as the radius of its inscribed circle.
  up = middle - from.mix(to, 0.5)
  right = (to - from).scale(0.5 / (tau / 2.0 / F64(corners.size)).tan())

  size = 0.86 / radius
  width = if picture.is_mirrored { -size } else { size }
  upright(picture.symbol).map(polygon => {
    polygon.map(point => middle + right.scale(point.x * width) + up.scale(point.y * size))
  })
}

pub fn center(corners: [Point]) -> Point {
  vec2(corners.sum(p => p.x), corners.sum(p => p.y)).scale(1.0 / F64(corners.size))
}

// Returns the corners where a side starts and ends.
pub fn ends(corners: [Point], side: Size) -> (Point, Point) {
  (corners[side], corners[(side + 1) % corners.size])
}

// Returns the lowest and the highest coordinates.
pub fn bounds(polygons: [Polygon]) -> (Point, Point) {
  var low = polygons[0][0], high = low
  for polygon in polygons {
    for point in polygon { (low, high) = (low.min(point), high.max(point)) }
  }

  (low, high)
}

// Every outline fits in a circle of about this radius, with y pointing up.
const radius = 100.0

fn upright(symbol: Symbol) -> List<Polygon> {
  match symbol {
    :arrow => [with_left_half(points([(0, 104), (62, 24), (21, 24), (21, -98), (0, -98)]))]
    :bent_arrow => [
      points([
        (-68, -76),
        (-68, 54),
        (22, 54),
        (22, 90),
        (94, 34),
        (22, -22),
        (22, 14),
        (-28, 14),
        (-28, -76),
      ]),
    ]
    :double_arrow => [repeated(2, points([(16, 40), (52, 40), (0, 106), (-52, 40), (-16, 40)]))]
    :flag => [points([(-50, -90), (-50, 90), (-26, 90), (92, 40), (-26, -8), (-26, -90)])]
    :letter_f => [
      points([
        (-48, -86),
        (-48, 86),
        (60, 86),
        (60, 52),
        (-12, 52),
        (-12, 18),
        (42, 18),
        (42, -16),
        (-12, -16),
        (-12, -86),
      ]),
    ]
    :letter_j => [
      points([(22, 88), (58, 88)]) + arc(0, -32, 58, 0, -180) + arc(0, -32, 22, -180, 0),
    ]
    :letter_r => [
      points([(-54, -84), (-54, 84)])
        + arc(6, 32, 52, 90, -60)
        + points([(64, -84), (24, -84), (-4, -20), (-20, -20), (-20, -84)]),
      points([(-20, 12), (-20, 52)]) + arc(4, 32, 20, 90, -90),
    ]
    :note => [
      arc(-24, -56, 40, 0, -305) + points([(-1, 98), (16, 98), (76, 52), (76, 8), (16, 48)]),
    ]
    :heart => [with_left_half(arc(42, 34, 42, 180, -38) + points([(0, -92)]))]
    :bolt => [repeated(2, points([(66, 18), (14, 18), (38, 98), (10, 98)]))]
    :clover => [repeated(3, points([(10, 6)]) + arc(0, 60, 38, -75, 255))]
    :propeller => [repeated(3, points([(12, 7), (12, 36), (66, 72), (-12, 100)]))]
    :cross => [repeated(4, points([(24, 24), (24, 88), (-24, 88)]))]
    :pinwheel => [repeated(4, points([(14, 14), (52, 54), (0, 104), (0, 20)]))]
    :ring => [arc(0, 0, 84, 0, 360), arc(0, 0, 48, 0, 360)]
  }
}

fn points(pairs: [(Int, Int)]) -> Polygon { pairs.map(((x, y)) => vec2(F64(x), F64(y))) }

// Returns points along a circle around (x, y), between two angles in degrees.
fn arc(x: Int, y: Int, size: Int, from: Int, to: Int) -> Polygon {
  steps = (to - from).abs().ceil_div(10)
  List.filled_by(steps + 1, step => {
    angle = (F64(from) + F64((to - from) * step) / F64(steps)).to_radians()
    vec2(F64(x), F64(y)) + vec2(angle.cos(), angle.sin()).scale(F64(size))
  })
}

fn with_left_half(right_half: [Point]) -> Polygon {
  right_half + right_half.reversed().map(point => vec2(-point.x, point.y))
}

// Repeats a part of an outline counterclockwise, at even steps around the center.
fn repeated(count: Int, part: [Point]) -> Polygon {
  var polygon = List<Point>()
  for step in 0..count {
    angle = tau * F64(step) / F64(count)
    polygon.append(part.map(point => point.rotate(vec2(angle.cos(), angle.sin()))))
  }

  polygon
}
