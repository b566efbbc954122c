// What a candidate can tell about a box from the flat pattern, without folding it.
import ./decoration { Decoration }
import ./net { Net }
import ./solid { Arrival, Rotation, Side }
import ./symbol { Picture }

// Whether the view's faces can all be matched at once with the pattern's, so that each two that
// touch in the box could touch like that, for all that the flat pattern shows.
pub fn passes(decoration: Decoration, net: Net, view: [Picture]) -> Bool {
  matchings(decoration, view).any(matching => {
    net.solid.shape().edges.all(edge => {
      not net.solid.shows_edge(edge)
        or may_touch(
          net,
          net.solid.side_at(matching, edge.first),
          net.solid.side_at(matching, edge.second),
        )
    })
  })
}

// Returns every way to turn the pattern's faces, one by one, so that they look like the view's. A
// symmetric symbol has several. Each is like the start of a rotation, but needn't hold together.
pub fn matchings(decoration: Decoration, view: [Picture]) -> List<Rotation> {
  sides = decoration.solid.side_count
  var found: List<Rotation> = [[]]
  for shown in view {
    face = decoration.face_with(shown)
    arrivals = List
      .filled_by(sides, shift => Arrival { face, shift })
      .filter(arrival => shown.looks_like(decoration.picture(arrival), sides))
    found = found.flat_map(start => arrivals.map(arrival => start + [arrival]))
  }

  found
}

// Faces that a fold joins have to touch by that fold. Any others have to touch by cut edges.
fn may_touch(net: Net, a: Side, b: Side) -> Bool {
  shape = net.solid.shape()
  if fold_between(net, a.face, b.face) is some(fold) {
    return shape.edge_at(a) == fold and shape.edge_at(b) == fold
  }

  net.cuts.has(shape.edge_at(a)) and net.cuts.has(shape.edge_at(b))
}

// Counts the pairs of faces that touch in the view, and that no fold joins.
pub fn unjoined_count(decoration: Decoration, net: Net, view: [Picture]) -> Int {
  net.solid.shape().edges.count(edge => {
    if not net.solid.shows_edge(edge) { return false }
    (a, b) = (view[edge.first.face], view[edge.second.face])
    fold_between(net, decoration.face_with(a), decoration.face_with(b)) is none
  })
}

fn fold_between(net: Net, a: Size, b: Size) -> Size? {
  edge = try net.solid.shape().edge_between(a, b)
  if net.cuts.has(edge) { none } else { edge }
}
