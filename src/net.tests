fn all_nets(solid: Solid) -> List<Net> {
  edges = List.filled_by(solid.shape().edges.size, edge => Size(edge))
  var nets = List<Net>()
  for chosen in 0..(1 << edges.size) {
    cuts = edges.filter(edge => ((chosen >> edge) & 1) == 1)
    if unfold(solid, cuts) is some(net) { nets.push(net) }
  }

  nets
}

// Describes a net's outline in a way that doesn't change when it's moved, turned or flipped: the
// squared distances from each tile to all of the others.
fn outline_key(solid: Solid, net: Net) -> List<List<Int>> {
  centers = net.tiles.map(tile => (tile.sum(point => point.0), tile.sum(point => point.1)))
  centers
    .map(a => {
      centers
        .map(b => {
          (x, y) = (a.0 - b.0, a.1 - b.1)
          x * x + y * y + if solid.side_count == 3 { x * y } else { 0 }
        })
        .sorted()
    })
    .sorted()
}

fn count_nets(solid: Solid) -> (Int, Int) {
  nets = all_nets(solid)
  (nets.size, Set.of(nets.map(net => outline_key(solid, net))).size)
}

// These are the known numbers of spanning trees, and of different nets. So no set of cuts that
// `random_cuts` can choose is refused.
test count_nets {
  :tetrahedron => (16, 2)
  :cube        => (384, 11)
  :octahedron  => (384, 11)
}

test "the list of cuts has every set that unfolds, and no other" {
  solid = each(Solid.all)
  expect cut_sets(solid) == all_nets(solid).map(net => copy net.cuts)
}

fn flat_ends(net: Net, side: Side) -> (GridPoint, GridPoint) {
  tile = net.tiles[side.face]
  (tile[side.index], tile[(side.index + 1) % tile.size])
}

test "in every net, faces touch along the folds and nowhere else" {
  solid = each(Solid.all)
  shape = solid.shape()
  for net in all_nets(solid) {
    var lines = Set<(GridPoint, GridPoint)>()
    for at, edge in shape.edges {
      (a, b) = flat_ends(net, edge.first)
      (c, d) = flat_ends(net, edge.second)
      expect ((a, b) == (d, c)) == not net.cuts.has(at)
      lines.extend([(min(a, b), max(a, b)), (min(c, d), max(c, d))])
    }

    expect lines.size == shape.edges.size + net.cuts.size
  }
}

test "a walk around any net meets every cut" {
  solid = each(Solid.all)
  for net in all_nets(solid) { expect net.seams().sorted() == net.cuts }
}

test "tiles that overlap are refused, even if their corners are listed differently" {
  expect has_overlap([[(0, 0), (1, 0), (0, 1)], [(1, 0), (0, 1), (0, 0)]])
  expect not has_overlap([[(0, 0), (1, 0), (0, 1)], [(1, 0), (1, 1), (0, 1)]])
}

test "seeds reach every outline" {
  solid = each(Solid.all)
  var outlines = Set<List<List<Int>>>()
  for seed in 0..200 {
    var rng = random.new(seed)
    outlines.add(outline_key(solid, random_net(solid, edit rng)))
  }

  expect outlines.size == if solid is :tetrahedron { 2 } else { 11 }
}
