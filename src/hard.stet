// The rules of a hard question. hard_search.stet looks for questions that meet them.
part of question

// What a hard question has to meet, beyond the rules for any question. Its boxes all have the same
// number of touching pairs of faces that no fold joins, and at least one. No two are the same box.
fn is_hard(decoration: Decoration, cuts: [Size], choices: [Choice]) -> Bool {
  claim if result {
    every choice in choices { edge_check.has_matching(decoration, cuts, choice.view) }
  }

  first = choices.first() else return false
  unjoined = edge_check.unjoined_count(decoration, cuts, first.view)
  unjoined >= 1
    and choices.all(choice => is_hard_choice(decoration, cuts, choice, unjoined))
    and choices.all(choice => {
      choices.count(other => is_same_box(decoration.solid, choice.view, other.view)) == 1
    })
}

// A hard box passes the edge check, and has no mirrored face or opposite faces to give it away. If
// it's false, it goes wrong at a cut edge, which the key can name.
fn is_hard_choice(decoration: Decoration, cuts: [Size], choice: Choice, unjoined: Int) -> Bool {
  choice.flaw is not some(:mirrored(_))
    and edge_check.unjoined_count(decoration, cuts, choice.view) == unjoined
    and edge_check.passes(decoration, cuts, choice.view)
    and not shows_opposite_faces(decoration, choice.view)
    and (choice.flaw is none or wrong_edge(decoration, cuts, choice) is not none)
}

// Finds an edge of the view where the true view has a cut, and this box has two faces that can't
// meet like that. A box may have none, if its faces only go the wrong way around their corner.
pub fn wrong_edge(decoration: Decoration, cuts: [Size], choice: Choice) -> Edge? {
  claim if result is some(edge) { not is_edge_possible(decoration, choice.view, edge) }

  solid = decoration.solid
  for edge in solid.shape().edges {
    if solid.shows_edge(edge)
        and cuts.has(solid.shape().edge_at(solid.side_at(choice.rotation, edge.first)))
        and not decoration.can_show_edge(choice.view, edge) {
      return edge
    }
  }

  none
}

// On a cube, two faces that share no edge are opposite.
fn shows_opposite_faces(decoration: Decoration, view: [Picture]) -> Bool {
  if decoration.solid is not :cube { return false }
  faces = view.map(picture => decoration.face_with(picture))
  faces.any(a => faces.any(b => a != b and decoration.solid.shape().edge_between(a, b) is none))
}
