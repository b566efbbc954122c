// Says what's wrong with a false view, and how to see that from the pattern.
import ./question { Choice, Flaw, Question }
import ./solid { Side, SideCount }
import ./symbol { Picture }

// `places` are the faces of the view that are wrong.
pub data Explanation { title: Text, text: Text, places: List<Size> }

pub fn explain(question: Question, choice: Choice, flaw: Flaw) -> Explanation {
  solid = question.decoration.solid
  view = choice.view
  match flaw {
    :mirrored(place) => {
      change = "The {name(view[place])} is a mirror image of the one on the pattern."
      clue = "Folding can turn a picture, but never flips it."
      Explanation { title: "Mirrored face", text: "{change} {clue}", places: [place] }
    }
    :turned(place, steps) => {
      change = "The {name(view[place])} is rotated {turn_name(steps, solid.side_count)}."
      neighbor = view[(place + 1) % view.size]
      edge = edge_name(question, view[place], neighbor) else panic("a turn moves no face")
      clue = "See how it sits against {edge}, where it meets the {name(neighbor)}."
      Explanation { title: "Turned face", text: "{change} {clue}", places: [place] }
    }
    :swapped(place, other) => {
      displaced = question.decoration.picture(choice.rotation[place])
      is_hidden = other >= view.size
      ending = if is_hidden { ", and should be out of sight" } else { "" }
      change = "The {name(view[place])} has changed places with the {name(displaced)}{ending}."
      places: List<Size> = if is_hidden { [place] } else { [place, other] }
      Explanation { title: "Swapped faces", text: "{change} {swap_clue(question, view)}", places }
    }
  }
}

fn name(picture: Picture) -> Str { picture.symbol.title }

table turn_name(steps: Int, side_count: SideCount) -> Str {
  1 | 3 => "a third of a turn counterclockwise"
  _ | 3 => "a third of a turn clockwise"
  1 | _ => "a quarter turn counterclockwise"
  2 | _ => "a half turn"
  _ | _ => "a quarter turn clockwise"
}

fn swap_clue(question: Question, view: [Picture]) -> Text {
  solid = question.decoration.solid
  for place, picture in view {
    neighbor = view[(place + 1) % view.size]
    pair = "The {name(picture)} and the {name(neighbor)}"
    match (edge_name(question, picture, neighbor), solid) {
      (none, :cube) => return "{pair} fold to opposite faces, so they can't be seen together."
      (none, _) => return "{pair} don't share an edge once the pattern is folded."

      // Any two faces of a tetrahedron meet, so only the way that they sit can be wrong.
      (some(edge), :tetrahedron) => return "{pair} do meet, at {edge}, but not this way around."
      (some(_), _) => {}
    }
  }

  // These faces do surround a corner, so the swap has reversed their order.
  names = view.map(picture => name(picture))
  list = "{names[..names.size - 1].join(", ")} and {names[names.size - 1]}"
  "The {list} should go clockwise around their corner, in that order."
}

// Names the edge where the faces with these symbols really meet, or returns none if they don't.
fn edge_name(question: Question, a: Picture, b: Picture) -> Text? {
  solid = question.decoration.solid
  pictures = question.decoration.pictures
  face = pictures.find_where(picture => picture.symbol == a.symbol)
    else panic("a view only has the pattern's symbols")
  for index in 0..solid.side_count {
    side = Side { face, index }
    if pictures[solid.shape().across(side).face].symbol != b.symbol { continue }
    seam = question.net.seams().find(solid.shape().edge_at(side)) else return "the fold"
    return "edge {seam + 1}"
  }

  none
}
