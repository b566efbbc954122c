// Draws a view of the folded solid.
import markup
import vectors { Vec3, vec2, vec3 }
import ./outline { Point, Polygon }
import ./solid { Solid }
import ./svg { Pen }
import ./symbol { Picture }

// `eye` points from the solid to the viewer, who sees just the solid's shown faces. It's a little
// off center, which makes the solid look less flat.
data Camera { eye: Vec3<F64>, up: Vec3<F64> }

table camera(solid: Solid) -> Camera {
  :tetrahedron => Camera { eye: vec3(-0.13, -0.19, 1.0), up: vec3(1.0, 1.0, 1.0) }
  :cube        => Camera { eye: vec3(0.92, 0.9, 1.1), up: vec3(0.0, 1.0, 0.0) }
  :octahedron  => Camera { eye: vec3(0.08, 0.07, 1.0), up: vec3(0.0, 1.0, 0.0) }
}

// Each shown face has its own shade, as if it were lit from the upper left.
fn shades(solid: Solid) -> List<Str> {
  match solid {
    :tetrahedron => ["#eadfc3", "#fffaec"]
    :cube => ["#fffaec", "#f5ecd4", "#e4d8b8"]
    :octahedron => ["#f5ecd4", "#fffaec", "#eee3c8", "#e0d3b1"]
  }
}

// Returns the corners of each shown face on the page, within a square of this size. There's no
// perspective, so a picture is slanted in the same way as its face.
pub fn lay_out(solid: Solid, middle: Point, size: F64) -> List<Polygon> {
  Camera { eye, up } = camera(solid)
  right = up.cross(eye).normalize() else panic("no camera looks straight down")
  down = right.cross(eye).normalize() else panic("`right` is at right angles to the eye")
  shape = solid.shape()
  faces = shape.faces[..solid.shown_count].map(face => {
    face.map(corner => {
      (x, y, z) = shape.corners[corner]
      point = vec3(F64(x), F64(y), F64(z))
      vec2(point.dot(right), point.dot(down))
    })
  })

  (low, high) = outline.bounds(faces)
  scale = size / (high - low).max_abs_component()
  faces.map(face => face.map(point => middle + (point - low.mix(high, 0.5)).scale(scale)))
}

pub fn draw(id: Str, solid: Solid, view: [Picture], faces: [Polygon]) -> Html {
  var parts = List<Html>()
  for place, picture in view {
    parts.push(svg.polygon(faces[place], shades(solid)[place]))
    parts.push(svg.shape(outline.on_face(picture, faces[place]), outline.color(picture.symbol)))
  }

  for face in faces { parts.push(svg.border(face, Pen {})) }

  svg.group(id, parts)
}
