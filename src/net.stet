// Cuts a solid open along some of its edges, and lays it flat.
part net_proofs

import graph { UnionFind }
import random { Rng }
import ./geometry { is_side }
import ./solid { Side, SideCount, Solid }

// A point of the grid that the faces lie on, so that positions are exact. The grid's axes are 90
// degrees apart for squares, and 60 for triangles.
pub type GridPoint = (Int, Int)

// Where a face lies: its corners, in the order that the solid lists them.
pub type Tile = List<GridPoint>

// `cuts` are positions in the solid's list of edges. The rest of the edges are folds.
pub type Net {
  pub readonly solid: Solid,
  pub readonly cuts: List<Size>,
  pub readonly tiles: List<Tile>,
}
  // Every face is there once, and fills one cell of the grid, printed side up.
  claim @tiles.size == @solid.shape().faces.size
  claim every tile in @tiles { is_cell(@solid.side_count, tile) }
  // The two sides of each fold lie together, and the folds join all of the faces in one piece.
  claim every a: Side {
    every b: Side {
      if is_fold(@solid, @cuts, a, b) { lie_together(@tiles, a, b) }
    }
  }
  claim every face in 0..@tiles.size { is_attached(@solid, @cuts, face) }
  // No two faces lie in the same cell of the grid.
  claim every i in 0..@tiles.size {
    every j in 0..i { not covers(@tiles[i], @tiles[j]) }
  }

// Each side is one step along the grid, and the next side turns left from it.
spec fn is_cell(side_count: SideCount, tile: [GridPoint]) -> Bool {
  opaque
  tile.size == side_count and every i in 0..tile.size {
    (a, b, c) = (tile[i], tile[(i + 1) % tile.size], tile[(i + 2) % tile.size])
    is_step(side_count, a, b) and turns_left(side_count, a, b, c)
  }
}

spec fn is_step(side_count: SideCount, from: GridPoint, to: GridPoint) -> Bool {
  (x, y) = (to.0 - from.0, to.1 - from.1)
  -1 <= x <= 1 and -1 <= y <= 1 and x != y and (side_count == 3 or x == 0 or y == 0)
}

spec fn turns_left(side_count: SideCount, a: GridPoint, b: GridPoint, c: GridPoint) -> Bool {
  (x, y) = (b.0 - a.0, b.1 - a.1)
  c.0 == (if side_count == 4 { b.0 } else { a.0 }) - y and c.1 == b.1 + x
}

// Whether these two sides meet along an edge that isn't cut.
spec fn is_fold(solid: Solid, cuts: [Size], a: Side, b: Side) -> Bool {
  opaque
  any at, edge in solid.shape().edges {
    not cuts.has(at)
      and ((edge.first == a and edge.second == b) or (edge.first == b and edge.second == a))
  }
}

// Whether a tile's side runs between these two points.
spec fn runs(tile: [GridPoint], index: Size, from: GridPoint, to: GridPoint) -> Bool {
  index < tile.size
    and tile[index] == from
    and tile[if index + 1 == tile.size { 0 } else { index + 1 }] == to
}

// Whether side i of one tile lies along side j of another.
spec fn touch(a: [GridPoint], i: Size, b: [GridPoint], j: Size) -> Bool {
  i < a.size and runs(b, j, a[if i + 1 == a.size { 0 } else { i + 1 }], a[i])
}

spec fn lie_together(tiles: [Tile], a: Side, b: Side) -> Bool {
  a.face < tiles.size
    and b.face < tiles.size
    and touch(tiles[a.face], a.index, tiles[b.face], b.index)
}

// Any piece that can be lifted away with the first face, and tears no fold, has this face too.
spec fn is_attached(solid: Solid, cuts: [Size], face: Int) -> Bool {
  opaque
  every piece: List<Int> {
    if piece.has(0) and tears_no_fold(solid, cuts, piece) { piece.has(face) }
  }
}

spec fn tears_no_fold(solid: Solid, cuts: [Size], piece: [Int]) -> Bool {
  every a: Side {
    every b: Side {
      if is_fold(solid, cuts, a, b) { piece.has(a.face) == piece.has(b.face) }
    }
  }
}

// A tile fills one cell of the grid, so two tiles overlap just when they have the same corners.
spec fn covers(a: [GridPoint], b: [GridPoint]) -> Bool {
  every point in b { a.has(point) }
}

// Returns the cut edges in the order that a walk around the pattern's outline first meets them.
pub fn Net.seams(self) -> List<Size> {
  // The key numbers edges by their positions here, so each cut gets one number, and no fold does.
  claim result.all_distinct(edge => edge)
  claim every edge: Size { result.has(edge) == @cuts.has(edge) }

  shape = @solid.shape()
  var seams = List<Size>(), side = Side { face: 0, index: 0 }
  while seams.size < @cuts.size {
    edge = shape.edge_at(side)
    if @cuts.has(edge) { seams.push_unique(edge) } else { side = shape.across(side) }
    side.index = (side.index + 1) % @solid.side_count
  }

  proof pigeonhole(seams, edge => edge, @cuts)
  seams
}

pub fn random_net(solid: Solid, edit rng: Rng) -> Net {
  claim result.solid == solid

  unfold(solid, random_cuts(solid, edit rng))
    else panic("cuts that reach every corner without a loop always unfold these solids")
}

// Returns each set of cuts that unfolds the solid.
pub fn cut_sets(solid: Solid) -> [List<Size>] { cut_sets_by_solid[Int(solid)] }

const cut_sets_by_solid = Solid.all.map(solid => find_cut_sets(solid))

fn find_cut_sets(solid: Solid) -> List<List<Size>> {
  edges = List.filled_by(solid.shape().edges.size, edge => Size(edge))
  var found = List<List<Size>>()
  for chosen in 0..(1 << edges.size) {
    // To reach every corner without a loop takes one cut fewer than there are corners.
    if u64(chosen).count_ones() != solid.shape().corners.size - 1 { continue }
    cuts = edges.filter(edge => ((chosen >> edge) & 1) == 1)
    if unfold(solid, cuts) is not none { found.push(cuts) }
  }

  found
}

// The cuts have to reach every corner for the solid to lie flat, and a loop would cut a piece off.
fn random_cuts(solid: Solid, edit rng: Rng) -> List<Size> {
  shape = solid.shape()
  var order = List.filled_by(shape.edges.size, edge => Size(edge))
  rng.shuffle(edit order)

  var joined = UnionFind.new(), cuts = List<Size>()
  for edge in order {
    (from, to) = shape.ends(shape.edges[edge].first)
    if joined.union(from, to) { cuts.push(edge) }
  }

  cuts
}

// A face that's waiting to be laid, with its `side` running between these two points.
data Hinge { side: Side, from: GridPoint, to: GridPoint }

// Returns none unless these cuts leave one piece that lies flat without overlapping itself.
pub fn unfold(solid: Solid, cuts: [Size]) -> Net? {
  claim if result is some(net) { net.solid == solid and net.cuts == cuts }

  var laid = Map<Size, Tile>()
  var waiting: List<Hinge> = [Hinge { side: Side { face: 0, index: 0 }, from: (0, 0), to: (1, 0) }]
  proof folds_pair_sides(solid, cuts)
  while waiting.pop() is some(hinge) {
    invariant every face, tile in laid {
      is_cell(solid.side_count, tile) and is_attached(solid, cuts, face)
    }

    invariant every each in waiting { can_lay(solid, cuts, each) }
    invariant hang_from_laid_faces(solid, cuts, laid, waiting)
    invariant folds_are_joined_or_waiting(solid, cuts, laid, waiting)

    // If folds lead to a face in two ways, they go around a corner that's still closed.
    if laid.has(hinge.side.face) { return none }
    tile = lay_tile(solid.side_count, hinge.side.index, hinge.from, hinge.to)
    way_back: Size? = if laid.is_empty() { none } else { hinge.side.index }
    waiting.append(hinges_on(solid, cuts, hinge.side.face, tile, way_back))
    laid[hinge.side.face] = tile
  }

  var tiles = List<Tile>()
  for face in 0..solid.shape().faces.size {
    invariant tiles.size == face, every done in 0..face { laid.get(done) == tiles[done] }

    tiles.push(try laid.get(face))
  }

  if has_overlap(tiles) { return none }
  Net { solid, cuts, tiles }
}

// Returns the faces that hang from a tile's folds, apart from the one that it was reached from.
fn hinges_on(solid: Solid, cuts: [Size], face: Size, tile: Tile, way_back: Size?) -> List<Hinge> {
  proved require face < solid.shape().faces.size
  proved require is_cell(solid.side_count, tile), is_attached(solid, cuts, face)
  claim every hinge in result { can_lay(solid, cuts, hinge) }
  claim every hinge in result {
    any a: Side { a.face == face and hangs_from(solid, cuts, a, tile, hinge) }
  }

  claim covers_folds(solid, cuts, face, tile, way_back, result, tile.size)

  shape = solid.shape()
  var hinges = List<Hinge>()
  for index in 0..tile.size {
    // The sides that are done have their hinges.
    invariant covers_folds(solid, cuts, face, tile, way_back, hinges, index)

    side = Side { face, index }
    proof fold_at(solid, cuts, side)
    if way_back != index and not cuts.has(shape.edge_at(side)) {
      hinges.push(Hinge {
        side: shape.across(side),
        from: tile[(index + 1) % tile.size],
        to: tile[index],
      })
    }
  }

  hinges
}

fn has_overlap(tiles: [Tile]) -> Bool {
  claim result == any i in 0..tiles.size {
    any j in 0..i { covers(tiles[i], tiles[j]) }
  }

  for i in 0..tiles.size {
    for j in 0..i {
      if tiles[j].all(point => tiles[i].has(point)) { return true }
    }
  }

  false
}

// Lays a face printed side up, with its side `index` running between these two points.
fn lay_tile(side_count: SideCount, index: Size, from: GridPoint, to: GridPoint) -> Tile {
  proved require index < side_count, is_step(side_count, from, to)
  claim is_cell(side_count, result) and runs(result, index, from, to)

  var tile = List.filled(side_count, from), (x, y) = from, (dx, dy) = (to.0 - x, to.1 - y)
  for step in 1..side_count {
    (x, y) = (x + dx, y + dy)
    tile[(index + step) % side_count] = (x, y)
    (dx, dy) = if side_count == 4 { (-dy, dx) } else { (-dx - dy, dx) }  // Turn left.
  }

  tile
}
