// Draws the flat pattern.
import markup
import math { tau }
import vectors { vec2 }
import ./net { GridPoint }
import ./outline { Point, Polygon }
import ./question { Question }
import ./solid { Side, SideCount }
import ./svg { Pen }

const face_color = "#fdf6e3"

// Returns each face's corners on the page. The pattern is turned whichever way makes it largest in
// a frame of this size.
pub fn lay_out(question: Question, middle: Point, size: Point) -> List<Polygon> {
  sides = question.decoration.solid.side_count
  angle = if sides == 4 { tau / 4.0 } else { tau / 6.0 }
  layouts = List.filled_by(3, turns => {
    question.net.tiles.map(tile => tile.map(point => on_plane(point, angle, F64(turns))))
  })

  tiles = layouts.max_by(tiles => scale_to_fit(tiles, size)) else panic("there are three layouts")
  (low, high) = outline.bounds(tiles)
  scale = scale_to_fit(tiles, size)
  tiles.map(tile => tile.map(point => middle + (point - low.mix(high, 0.5)).scale(scale)))
}

// `angle` is between the grid's axes. The grid's y points up, and the page's points down.
fn on_plane(point: GridPoint, angle: F64, turns: F64) -> Point {
  x_axis = vec2((angle * turns).cos(), -(angle * turns).sin())
  y_axis = vec2((angle * (turns + 1.0)).cos(), -(angle * (turns + 1.0)).sin())
  x_axis.scale(F64(point.0)) + y_axis.scale(F64(point.1))
}

// This is rounded down, so that an error in the last digit can't choose between equal layouts.
fn scale_to_fit(tiles: [Polygon], size: Point) -> F64 {
  (low, high) = outline.bounds(tiles)
  (min(size.x / (high.x - low.x), size.y / (high.y - low.y)) - 0.001).floor()
}

// Cuts are solid lines, and folds are dashed.
pub fn draw(question: Question, faces: [Polygon]) -> Html {
  var parts = List<Html>()
  for face, picture in question.decoration.pictures {
    parts.push(svg.polygon(faces[face], face_color))
    parts.push(svg.shape(outline.on_face(picture, faces[face]), outline.color(picture.symbol)))
  }

  for at, edge in question.decoration.solid.shape().edges {
    if question.net.cuts.has(at) {
      parts.push(draw_side(faces, edge.first, Pen {}))
      parts.push(draw_side(faces, edge.second, Pen {}))
    } else {
      parts.push(draw_side(faces, edge.first, Pen {
        color: svg.faint_ink,
        width: 1.2,
        dashes: "6 5",
      }))
    }
  }

  svg.group("pattern", parts)
}

pub fn draw_side(faces: [Polygon], side: Side, pen: Pen) -> Html {
  (from, to) = outline.ends(faces[side.face], side.index)
  svg.line([from, to], pen)
}
