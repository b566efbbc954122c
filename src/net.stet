// Cuts a solid open along some of its edges, and lays it flat.
import graph { UnionFind }
import random { Rng }
import ./solid { Side, SideCount, Solid }

// A point of the grid that the faces lie on, so that positions are exact. The grid's axes are 90
// degrees apart for squares, and 60 for triangles.
pub type GridPoint = (Int, Int)

// Where a face lies: its corners, in the order that the solid lists them.
pub type Tile = List<GridPoint>

// `cuts` are positions in the solid's list of edges. The rest of the edges are folds.
pub type Net { pub readonly cuts: List<Size>, pub readonly tiles: List<Tile> }
  // No two faces lie in the same cell of the grid.
  claim every i in 0..@tiles.size {
    every j in 0..i { cell(@tiles[i]) != cell(@tiles[j]) }
  }

// A tile fills one cell of the grid, so two tiles overlap just when they have the same center.
// This is that center, times the number of corners.
fn cell(tile: [GridPoint]) -> (Int, Int) {
  (tile.sum(point => point.0), tile.sum(point => point.1))
}

// Returns the cut edges in the order that a walk around the pattern's outline first meets them.
pub fn Net.seams(self, solid: Solid) -> List<Size> {
  shape = solid.shape()
  var seams = List<Size>(), side = Side { face: 0, index: 0 }
  while seams.size < @cuts.size {
    edge = shape.edge_at(side)
    if @cuts.has(edge) { seams.push_unique(edge) } else { side = shape.across(side) }
    side.index = (side.index + 1) % solid.side_count
  }

  seams
}

pub fn random_net(solid: Solid, edit rng: Rng) -> Net {
  unfold(solid, random_cuts(solid, edit rng))
    else panic("cuts that reach every corner without a loop always unfold these solids")
}

// The cuts have to reach every corner for the solid to lie flat, and a loop would cut a piece off.
fn random_cuts(solid: Solid, edit rng: Rng) -> List<Size> {
  shape = solid.shape()
  var order = List.filled_by(shape.edges.size, edge => Size(edge))
  rng.shuffle(edit order)

  var joined = UnionFind.new(), cuts = List<Size>()
  for edge in order {
    (from, to) = shape.ends(shape.edges[edge].first)
    if joined.union(from, to) { cuts.push(edge) }
  }

  cuts
}

// Returns none unless these cuts leave one piece that lies flat without overlapping itself.
pub fn unfold(solid: Solid, cuts: [Size]) -> Net? {
  shape = solid.shape()
  var laid = Map<Size, Tile>()
  var waiting: List<(Side, GridPoint, GridPoint)> = [(Side { face: 0, index: 0 }, (0, 0), (1, 0))]
  while waiting.pop() is some((entry, from, to)) {
    // If folds lead to a face in two ways, they go around a corner that's still closed.
    if laid.has(entry.face) { return none }
    tile = lay_tile(solid.side_count, entry.index, from, to)
    for index in 0..tile.size {
      side = Side { face: entry.face, index }
      is_way_back = index == entry.index and not laid.is_empty()
      if not is_way_back and not cuts.has(shape.edge_at(side)) {
        waiting.push((shape.across(side), tile[(index + 1) % tile.size], tile[index]))
      }
    }

    laid[entry.face] = tile
  }

  var tiles = List<Tile>()
  for face in 0..shape.faces.size { tiles.push(try laid.get(face)) }
  Net.of(cuts, tiles)
}

fn Net.of(cuts: [Size], tiles: [Tile]) -> Net? {
  for i in 0..tiles.size {
    for j in 0..i {
      if cell(tiles[i]) == cell(tiles[j]) { return none }
    }
  }

  Net { cuts, tiles }
}

// Lays a face printed side up, with its side `index` running between these two points.
fn lay_tile(side_count: SideCount, index: Size, from: GridPoint, to: GridPoint) -> Tile {
  var tile = List.filled(side_count, from), (x, y) = from, (dx, dy) = (to.0 - x, to.1 - y)
  for step in 1..side_count {
    (x, y) = (x + dx, y + dy)
    tile[(index + step) % side_count] = (x, y)
    (dx, dy) = if side_count == 4 { (-dy, dx) } else { (-dx - dy, dx) }  // Turn left.
  }

  tile
}
