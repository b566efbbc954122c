// Checks a box edge by edge against the flat pattern's folds and cuts, as a candidate can without
// folding it.
import ./decoration { Decoration, is_seen }
import ./solid { Arrival, Rotation, Side, Solid }
import ./symbol { Picture }

// Whether the view's faces can all be matched at once with the pattern's, by turning them, so that
// no fold speaks against any two that touch in the box.
pub spec fn has_matching(decoration: Decoration, cuts: [Size], view: [Picture]) -> Bool {
  any matching: Rotation {
    is_seen(decoration, matching, view) and respects_folds(decoration.solid, cuts, matching)
  }
}

spec fn respects_folds(solid: Solid, cuts: [Size], matching: [Arrival]) -> Bool {
  every edge in solid.shape().edges {
    if edge.first.face < solid.shown_count and edge.second.face < solid.shown_count {
      sides_respect_folds(
        solid,
        cuts,
        matched(solid, matching, edge.first),
        matched(solid, matching, edge.second),
      )
    }
  }
}

// The side of the pattern's face that's at this spot of the box.
spec fn matched(solid: Solid, matching: [Arrival], spot: Side) -> Side {
  arrival = matching.get(spot.face) else return spot
  Side { face: arrival.face, index: (spot.index + arrival.shift) % solid.side_count }
}

// Any fold that joins the two faces, or lies along either side, is between just these two sides.
spec fn sides_respect_folds(solid: Solid, cuts: [Size], a: Side, b: Side) -> Bool {
  every at, fold in solid.shape().edges {
    cuts.has(at)
      or (agrees(fold.first, fold.second, a, b) and agrees(fold.second, fold.first, a, b))
  }
}

spec fn agrees(from: Side, to: Side, a: Side, b: Side) -> Bool {
  if from == a or to == b or (from.face == a.face and to.face == b.face) { from == a and to == b }
}

pub fn passes(decoration: Decoration, cuts: [Size], view: [Picture]) -> Bool {
  require view.size == decoration.solid.shown_count
  claim if result { has_matching(decoration, cuts, view) }

  var matching = List<Arrival>()
  complete(decoration, cuts, view, edit matching)
}

// A matching says how the pattern's face has been turned to look like each of the view's. It's like
// the start of a rotation, but needn't hold together. A symmetric symbol has several turns to try.
fn complete(
  decoration: Decoration,
  cuts: [Size],
  view: [Picture],
  edit matching: Rotation,
) -> Bool {
  proved require matching.size <= view.size == decoration.solid.shown_count
  proved require every place, arrival in matching {
    arrival.face < decoration.pictures.size
      and view[place].looks_like(decoration.picture(arrival), decoration.solid.side_count)
  }

  claim if result { has_matching(decoration, cuts, view) } else { matching == old matching }

  shown = view.get(matching.size) else return fits_together(decoration.solid, cuts, matching)
  face = decoration.face_with(shown)
  for shift in 0..decoration.solid.side_count {
    arrival = Arrival { face, shift }
    if not shown.looks_like(decoration.picture(arrival), decoration.solid.side_count) { continue }
    matching.push(arrival)
    if complete(decoration, cuts, view, edit matching) { return true }
    _ = matching.pop()
  }

  false
}

fn fits_together(solid: Solid, cuts: [Size], matching: Rotation) -> Bool {
  claim if result { respects_folds(solid, cuts, matching) }

  for edge in solid.shape().edges {
    if not solid.shows_edge(edge) { continue }
    (a, b) = (solid.side_at(matching, edge.first), solid.side_at(matching, edge.second))
    if not may_touch(solid, cuts, a, b) { return false }
  }

  true
}

// Faces that a fold joins have to touch by that fold. Any others have to touch by cut edges.
fn may_touch(solid: Solid, cuts: [Size], a: Side, b: Side) -> Bool {
  claim if result { sides_respect_folds(solid, cuts, a, b) }

  shape = solid.shape()
  if fold_between(solid, cuts, a.face, b.face) is some(fold) {
    return shape.edge_at(a) == fold and shape.edge_at(b) == fold
  }

  cuts.has(shape.edge_at(a)) and cuts.has(shape.edge_at(b))
}

// Counts the pairs of faces that touch in the view, and that no fold joins.
pub fn unjoined_count(decoration: Decoration, cuts: [Size], view: [Picture]) -> Int {
  decoration.solid.shape().edges.count(edge => {
    if not decoration.solid.shows_edge(edge) { return false }
    (a, b) = (view[edge.first.face], view[edge.second.face])
    fold_between(decoration.solid, cuts, decoration.face_with(a), decoration.face_with(b)) is none
  })
}

// Counts the cut edges around each of the view's faces on the pattern.
pub fn cut_count(decoration: Decoration, cuts: [Size], view: [Picture]) -> Int {
  edges = decoration.solid.shape().edges
  view.sum(picture => {
    face = decoration.face_with(picture)
    cuts.count(cut => edges[cut].first.face == face or edges[cut].second.face == face)
  })
}

fn fold_between(solid: Solid, cuts: [Size], a: Size, b: Size) -> Size? {
  edge = try solid.shape().edge_between(a, b)
  if cuts.has(edge) { none } else { edge }
}
