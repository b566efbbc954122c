import vectors { Vec3, vec3 }

fn point(shape: Shape, corner: Int) -> Vec3<F64> {
  (x, y, z) = shape.corners[corner]
  vec3(F64(x), F64(y), F64(z))
}

fn counts(solid: Solid) -> (Int, Int, Int, Int) {
  shape = solid.shape()
  (shape.corners.size, shape.edges.size, shape.faces.size, shape.rotations.size)
}

test counts {
  :tetrahedron => (4, 6, 4, 12)
  :cube        => (8, 12, 6, 24)
  :octahedron  => (6, 12, 8, 24)
}

test "every face is regular, and counterclockwise from outside" {
  solid = each(Solid.all)
  shape = solid.shape()
  length = (point(shape, shape.faces[0][0]) - point(shape, shape.faces[0][1])).length_squared()
  for face in shape.faces {
    expect face.size == solid.side_count
    for i in 0..face.size {
      a = point(shape, face[i])
      b = point(shape, face[(i + 1) % face.size])
      c = point(shape, face[(i + 2) % face.size])
      expect (b - a).length_squared() == length
      expect (b - a).cross(c - b).dot(a) > 0.0
    }
  }
}

test "each shown face shares its last side with the next one" {
  solid = each(Solid.all)
  for face in 0..solid.shown_count {
    last = Side { face, index: solid.side_count - 1 }
    expect solid.shape().across(last).face == (face + 1) % solid.shown_count
  }
}

// A rotation is settled by the side that it brings to one spot, so there can be no others.
test "every side of every face can be rotated to the same spot" {
  solid = each(Solid.all)
  shape = solid.shape()
  for face in 0..shape.faces.size {
    for shift in 0..solid.side_count {
      expect shape.rotations.count(rotation => rotation[0] == Arrival { face, shift }) == 1
    }
  }
}

test "sides that meet still meet after a rotation" {
  solid = each(Solid.all)
  shape = solid.shape()
  for rotation in shape.rotations {
    expect rotation.size == shape.faces.size
    for edge in shape.edges {
      expect shape.across(solid.side_at(rotation, edge.first))
        == solid.side_at(rotation, edge.second)
    }
  }
}
