// Says from a solid's corners alone which sides meet and what a rotation is, and proves that its
// lists of edges and rotations agree.
import ./solid { Arrival, Corner, Rotation, Side, Solid }

pub spec fn is_side(solid: Solid, side: Side) -> Bool {
  side.face < solid.shape().faces.size and side.index < solid.side_count
}

// Counts around a face to one of its corners. It's -1 if there's no such face.
spec fn corner(solid: Solid, face: Int, index: Int) -> Int {
  ring = solid.shape().faces.get(face) else return -1
  ring.get(index % solid.side_count) else -1
}

// Whether side i of face a joins the same corners as side j of face b, from the other end.
spec fn joins(solid: Solid, a: Int, i: Int, b: Int, j: Int) -> Bool {
  corner(solid, a, i) == corner(solid, b, j + 1) and corner(solid, a, i + 1) == corner(solid, b, j)
}

pub spec fn meet(solid: Solid, a: Side, b: Side) -> Bool {
  is_side(solid, a) and is_side(solid, b) and joins(solid, a.face, a.index, b.face, b.index)
}

// The list of edges has every pair of sides that meet, and no other pair.
pub proof fn edges_are_exact(solid: Solid, a: Side, b: Side) {
  claim meet(solid, a, b) == any edge in solid.shape().edges {
    (edge.first == a and edge.second == b) or (edge.first == b and edge.second == a)
  }
}

// A rotation brings a face to each place in such a way that the solid still holds together.
pub spec fn is_rotation(solid: Solid, rotation: [Arrival]) -> Bool {
  rotation.size == solid.shape().faces.size
    and every arrival in rotation {
      arrival.face < rotation.size and arrival.shift < solid.side_count
    }
    and every edge in solid.shape().edges { still_meet(solid, rotation, edge.first, edge.second) }
}

// Whether the sides that a rotation brings to these two spots meet.
spec fn still_meet(solid: Solid, rotation: [Arrival], a: Side, b: Side) -> Bool {
  to_a = rotation.get(a.face) else return false
  to_b = rotation.get(b.face) else return false
  joins(solid, to_a.face, a.index + to_a.shift, to_b.face, b.index + to_b.shift)
}

// The list of rotations has every rotation, and nothing else.
pub proof fn rotations_are_exact(solid: Solid, rotation: Rotation) {
  claim solid.shape().rotations.has(rotation) == is_rotation(solid, rotation)

  only_rotations_are_listed(solid)
  if is_rotation(solid, rotation) {
    every_start_is_listed(solid, rotation[0])
    prove every listed in solid.shape().rotations {
      if listed[0] == rotation[0] { listed == rotation }
    } by {
      prove every face in 0..rotation.size { listed[face] == rotation[face] } by {
        first_place_settles_all(solid, listed, rotation, face)
      }
    }
  }
}

pub proof fn only_rotations_are_listed(solid: Solid) {
  claim every rotation in solid.shape().rotations { is_rotation(solid, rotation) } by {
    cases solid
  }
}

proof fn every_start_is_listed(solid: Solid, start: Arrival) {
  require start.face < solid.shape().faces.size, start.shift < solid.side_count
  claim any rotation in solid.shape().rotations { rotation.get(0) == start }
}

// Each place but the first is next to an earlier one, and what's there settles what's beside it.
proof fn first_place_settles_all(solid: Solid, a: Rotation, b: Rotation, place: Size) {
  require is_rotation(solid, a), is_rotation(solid, b), a[0] == b[0], place < a.size
  decreases place
  claim a[place] == b[place]

  if place > 0 {
    meets_an_earlier_face(solid, place)
    edges = solid.shape().edges
    if edges.first_where(edge => edge.first.face < place and edge.second.face == place)
        is some(edge) {
      first_place_settles_all(solid, a, b, edge.first.face)
      edges_are_exact(solid, edge.first, edge.second)
      neighbor_is_settled(
        solid,
        a[edge.first.face],
        edge.first.index,
        a[place],
        b[place],
        edge.second.index,
      )
    }
  }
}

proof fn meets_an_earlier_face(solid: Solid, face: Size) {
  require 0 < face < solid.shape().faces.size
  claim any edge in solid.shape().edges { edge.first.face < face and edge.second.face == face }
}

proof fn neighbor_is_settled(
  solid: Solid,
  known: Arrival,
  i: Size,
  a: Arrival,
  b: Arrival,
  j: Size,
) {
  require a.face < solid.shape().faces.size, b.face < solid.shape().faces.size
  require a.shift < solid.side_count, b.shift < solid.side_count, j < solid.side_count
  require joins(solid, known.face, i + known.shift, a.face, j + a.shift)
  require joins(solid, known.face, i + known.shift, b.face, j + b.shift)
  claim a == b
}

// In space, a rotation neither stretches the solid nor mirrors it. The build tries each of them.
pub proof fn rotations_are_rigid(solid: Solid) { claim rigid_solids.has(solid) }

const rigid_solids = Solid.all.filter(solid => {
  solid.shape().rotations.all(rotation => is_rigid(solid, rotation))
})

// It's enough to keep the distances between corners, and to keep each face counterclockwise.
fn is_rigid(solid: Solid, rotation: Rotation) -> Bool {
  sides = solid.shape().edges.flat_map(edge => [edge.first, edge.second])
  sides.all(a => {
    to_a = solid.side_at(rotation, a)
    is_counterclockwise(solid, a) and is_counterclockwise(solid, to_a) and sides.all(b => {
      squared_distance(solid, a, b) == squared_distance(solid, to_a, solid.side_at(rotation, b))
    })
  })
}

// Returns where a side starts, or the corner that's some steps further around its face.
fn point(solid: Solid, side: Side, steps: Size = 0) -> Corner {
  shape = solid.shape()
  shape.corners[shape.faces[side.face][(side.index + steps) % solid.side_count]]
}

fn squared_distance(solid: Solid, a: Side, b: Side) -> Int {
  (p, q) = (point(solid, a), point(solid, b))
  (p.0 - q.0).pow(2) + (p.1 - q.1).pow(2) + (p.2 - q.2).pow(2)
}

// Whether the face turns left at the end of this side, as seen from outside.
fn is_counterclockwise(solid: Solid, side: Side) -> Bool {
  (p, q, r) = (point(solid, side), point(solid, side, 1), point(solid, side, 2))
  p.0 * (q.1 * r.2 - q.2 * r.1) + p.1 * (q.2 * r.0 - q.0 * r.2) + p.2 * (q.0 * r.1 - q.1 * r.0) > 0
}
