// The three solids: their corners, faces and edges, and every way to rotate them.

// The number of sides that each of a solid's faces has.
pub type SideCount = Int where 3 <= it <= 4

// A view of a solid shows its first `shown_count` faces.
pub table Solid | side_count: SideCount | shown_count: Size {
  tetrahedron   | 3                     | 2
  cube          | 4                     | 3
  octahedron    | 3                     | 4
}

pub type Corner = (Int, Int, Int)

// A face lists its corners counterclockwise, as seen from outside. Side i runs from its corner i to
// the next one.
pub data Side { face: Size, index: Size }

// An edge is where the sides of two faces meet.
pub data Edge { first: Side, second: Side }

// A rotation brings `face` to some place, with its side `shift` where side 0 of that place is.
pub data Arrival { face: Size, shift: Size }

// What arrives at each place. A place is where the face with that number is before the rotation.
pub type Rotation = List<Arrival>

pub data Shape {
  corners: List<Corner>,
  faces: List<List<Int>>,
  edges: List<Edge>,
  rotations: List<Rotation>,
}

// In each shape, the faces that a view shows come first, and go counterclockwise around the middle
// of the view. Each of them shares its last side with the next one.
const tetrahedron = Shape.new(
  [(1, 1, 1), (-1, -1, 1), (1, -1, -1), (-1, 1, -1)],
  [[1, 2, 0], [0, 3, 1], [0, 2, 3], [1, 3, 2]],
)

const cube = Shape.new(
  [
    (1, 1, 1),
    (1, 1, -1),
    (-1, 1, -1),
    (-1, 1, 1),
    (-1, -1, 1),
    (1, -1, 1),
    (1, -1, -1),
    (-1, -1, -1),
  ],
  [[0, 1, 2, 3], [0, 3, 4, 5], [0, 5, 6, 1], [7, 2, 1, 6], [7, 4, 3, 2], [7, 6, 5, 4]],
)

const octahedron = Shape.new(
  [(0, 0, 1), (1, 0, 0), (0, 1, 0), (-1, 0, 0), (0, -1, 0), (0, 0, -1)],
  [[0, 1, 2], [0, 2, 3], [0, 3, 4], [0, 4, 1], [5, 2, 1], [5, 3, 2], [5, 4, 3], [5, 1, 4]],
)

pub fn Solid.shape(self) -> read Shape {
  match self {
    :tetrahedron => tetrahedron
    :cube => cube
    :octahedron => octahedron
  }
}

// Whether a view shows the faces on both sides of this edge.
pub fn Solid.shows_edge(self, edge: Edge) -> Bool {
  edge.first.face < @shown_count and edge.second.face < @shown_count
}

// Returns the side that a rotation brings to where `spot` was.
pub fn Solid.side_at(self, rotation: Rotation, spot: Side) -> Side {
  arrival = rotation[spot.face]
  Side { face: arrival.face, index: (spot.index + arrival.shift) % @side_count }
}

fn Shape.new(corners: [Corner], faces: [List<Int>]) -> Shape {
  Shape { corners, faces, edges: find_edges(faces), rotations: find_rotations(corners, faces) }
}

// Returns the corners where a side starts and ends.
pub fn Shape.ends(self, side: Side) -> (Int, Int) { ends_of(@faces[side.face], side.index) }

fn ends_of(face: [Int], index: Size) -> (Int, Int) { (face[index], face[(index + 1) % face.size]) }

// Returns the side of another face that meets this one.
pub fn Shape.across(self, side: Side) -> Side {
  edge = @edges[@edge_at(side)]
  if edge.first == side { edge.second } else { edge.first }
}

// Returns the position in `edges` of the edge that a side lies along.
pub fn Shape.edge_at(self, side: Side) -> Size {
  @edges.find_where(edge => edge.first == side or edge.second == side)
    else panic("every side lies along an edge")
}

// Returns the position in `edges` of the edge that two faces share, or none if they don't meet.
pub fn Shape.edge_between(self, a: Size, b: Size) -> Size? {
  @edges.find_where(edge => {
    (edge.first.face == a and edge.second.face == b)
      or (edge.first.face == b and edge.second.face == a)
  })
}

// Two sides meet if they join the same corners, which they do in opposite directions.
fn find_edges(faces: [List<Int>]) -> List<Edge> {
  var edges = List<Edge>(), seen = Map<(Int, Int), Side>()
  for face, corners in faces {
    for index in 0..corners.size {
      (from, to) = ends_of(corners, index)
      side = Side { face, index }
      if seen.get((to, from)) is some(first) { edges.push(Edge { first, second: side }) }
      seen[(from, to)] = side
    }
  }

  edges
}

// Each solid sits in a cube in such a way that its rotations are among the cube's 24. Those are a
// number of quarter turns about z, after one of the six moves that bring an axis to z.
fn find_rotations(corners: [Corner], faces: [List<Int>]) -> List<Rotation> {
  var rotations = List<Rotation>(), moved = copy corners
  for _ in 0..3 {
    moved = moved.map(((x, y, z)) => (y, z, x))
    for _ in 0..2 {
      moved = moved.map(((x, y, z)) => (x, -y, -z))
      for _ in 0..4 {
        moved = moved.map(((x, y, z)) => (-y, x, z))
        if arrivals(corners, moved, faces) is some(rotation) { rotations.push(rotation) }
      }
    }
  }

  rotations
}

// Returns none if the moved solid doesn't fill the same space as before.
fn arrivals(corners: [Corner], moved: [Corner], faces: [List<Int>]) -> Rotation? {
  var rotation = List<Arrival>()
  for place in faces {
    from = try moved.find(corners[place[0]])
    to = try moved.find(corners[place[1]])
    for face, ring in faces {
      for shift in 0..ring.size {
        if ends_of(ring, shift) == (from, to) { rotation.push(Arrival { face, shift }) }
      }
    }
  }

  rotation
}
