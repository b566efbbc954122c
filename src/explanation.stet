// Says what's wrong with a false view, and how to see that from the pattern.
import ./decoration { Decoration, is_possible }
import ./question { Choice, Flaw, Question, is_as_reported, true_picture, wrong_edge }
import ./solid { Side, SideCount }
import ./symbol { Picture }

// `places` are the faces of the view that are wrong.
pub data Explanation { title: Text, text: Text, places: List<Size> }

pub fn explain(question: Question, choice: Choice, flaw: Flaw) -> Explanation {
  proved require question.choices.has(choice), choice.flaw == flaw

  // A face is called wrong exactly when it looks different from the true view's, and one does.
  claim every place: Size {
    result.places.has(place) == looks_wrong(question.decoration, choice, place)
  }

  claim not result.places.is_empty()
  claim every place in result.places {
    is_title_true(question.decoration, choice, place, result.title)
  }

  proof just_the_flaw_looks_wrong(question.decoration, choice, flaw)
  solid = question.decoration.solid
  view = choice.view
  match flaw {
    :mirrored(place) => {
      change = "The {name(view[place])} is a mirror image of the one on the pattern."
      clue = "Folding can turn a picture, but never flips it."
      Explanation { title: "Mirrored face", text: "{change} {clue}", places: [place] }
    }
    :turned(place, steps) => {
      change = "The {name(view[place])} is rotated {turn_name(steps, solid.side_count)}."
      clue = match question.level {
        :standard => turn_clue(question, view, place)
        :hard => edge_clue(question, choice)
      }

      Explanation { title: "Turned face", text: "{change} {clue}", places: [place] }
    }
    :swapped(place, other) => {
      proof swap_is_a_swap(question.decoration, choice, place, other)
      displaced = question.decoration.picture(choice.rotation[place])
      is_hidden = other >= view.size
      ending = if is_hidden { ", and should be out of sight" } else { "" }
      change = "The {name(view[place])} has changed places with the {name(displaced)}{ending}."
      clue = match question.level {
        :standard => swap_clue(question, choice)
        :hard => edge_clue(question, choice)
      }

      places: List<Size> = if is_hidden { [place] } else { [place, other] }
      Explanation { title: "Swapped faces", text: "{change} {clue}", places }
    }
  }
}

spec fn looks_wrong(decoration: Decoration, choice: Choice, place: Int) -> Bool {
  shown = choice.view.get(place) else return false
  right = true_picture(decoration, choice.rotation, place) else return true
  not shown.looks_like(right, decoration.solid.side_count)
}

// Whether the title says what has happened to the picture at this place.
spec fn is_title_true(decoration: Decoration, choice: Choice, place: Int, title: Str) -> Bool {
  shown = choice.view.get(place) else return false
  right = true_picture(decoration, choice.rotation, place) else return false
  if title == "Mirrored face" { return shown == right.mirrored() }
  if title == "Turned face" {
    return shown.symbol == right.symbol and shown.is_mirrored == right.is_mirrored
  }

  title == "Swapped faces" and any other in 0..choice.rotation.size {
    other != place and true_picture(decoration, choice.rotation, other) == shown
  }
}

spec fn is_part_of(flaw: Flaw, place: Int) -> Bool {
  match flaw {
    :swapped(at, other) => place == at or place == other
    :mirrored(at) | :turned(at, _) => place == at
  }
}

// Some face has to look wrong, or the box could be folded. A swap that shows at one end shows at
// both.
proof fn just_the_flaw_looks_wrong(decoration: Decoration, choice: Choice, flaw: Flaw) {
  require is_as_reported(decoration, choice),
    choice.flaw == flaw,
    not is_possible(decoration, choice.view)
  claim every place in 0..choice.view.size {
    looks_wrong(decoration, choice, place) == is_part_of(flaw, place)
  }

  prove every place in 0..choice.view.size {
    if looks_wrong(decoration, choice, place) { is_part_of(flaw, place) }
  }

  prove any place in 0..choice.view.size { looks_wrong(decoration, choice, place) }

  if flaw is :swapped(a, b) and b < choice.view.size {
    prove true_picture(decoration, choice.rotation, a) == choice.view[b]
    prove true_picture(decoration, choice.rotation, b) == choice.view[a]
  }
}

proof fn swap_is_a_swap(decoration: Decoration, choice: Choice, a: Size, b: Size) {
  require is_as_reported(decoration, choice), choice.flaw == :swapped(a, b)
  require decoration.pictures.size == choice.rotation.size
  claim is_title_true(decoration, choice, a, "Swapped faces")
  claim if b < choice.view.size { is_title_true(decoration, choice, b, "Swapped faces") }
}

fn name(picture: Picture) -> Str { picture.symbol.title }

table turn_name(steps: Int, side_count: SideCount) -> Str {
  1 | 3 => "a third of a turn counterclockwise"
  _ | 3 => "a third of a turn clockwise"
  1 | _ => "a quarter turn counterclockwise"
  2 | _ => "a half turn"
  _ | _ => "a quarter turn clockwise"
}

fn turn_clue(question: Question, view: [Picture], place: Size) -> Text {
  neighbor = view[(place + 1) % view.size]
  edge = edge_name(question, view[place], neighbor) else panic("a turn moves no face")
  "See how it sits against {edge}, where it meets the {name(neighbor)}."
}

fn swap_clue(question: Question, choice: Choice) -> Text {
  solid = question.decoration.solid
  view = choice.view
  for place, picture in view {
    neighbor = view[(place + 1) % view.size]
    pair = "The {name(picture)} and the {name(neighbor)}"
    match (edge_name(question, picture, neighbor), solid) {
      (none, :cube) => return "{pair} fold to opposite faces, so they can't be seen together."
      (none, _) => return "{pair} don't share an edge once the pattern is folded."

      // Any two faces of a tetrahedron meet, so only the way that they sit can be wrong.
      (some(edge), :tetrahedron) => return "{pair} do meet, at {edge}, but not this way around."
      (some(_), _) => {}
    }
  }

  // These faces do surround a corner, but in the other order, and it needn't be the true view's.
  order_clue(question.decoration.view(choice.rotation), view[0])
}

// Lists a true view's faces, from `first` if it's one of them. A view goes counterclockwise.
fn order_clue(right: [Picture], first: Picture) -> Text {
  start = right.find_where(picture => picture.symbol == first.symbol) else 0
  names = List.filled_by(right.size, step => name(right[(start - step).floor_mod(right.size)]))
  list = "{names[..names.size - 1].join(", ")} and {names[names.size - 1]}"
  "The {list} should go clockwise around their corner, in that order."
}

// Names a numbered edge where a false box of a hard question goes wrong.
fn edge_clue(question: Question, choice: Choice) -> Text {
  edge = wrong_edge(question.decoration, question.net.cuts, choice)
    else panic("a hard question's false boxes each have one")
  (shown, right) = (choice.view, question.decoration.view(choice.rotation))

  // If a swap has left one of the two faces in its place, that one comes first.
  var (a, b) = (edge.first.face, edge.second.face)
  if shown[a].symbol != right[a].symbol { (a, b) = (b, a) }
  number = edge_name(question, right[a], right[b]) else panic("a true view's faces meet")
  start = "It goes wrong at {number}, where the {name(right[a])}"
  if shown[a].symbol == right[a].symbol and shown[b].symbol != right[b].symbol {
    "{start} should meet the {name(right[b])}, not the {name(shown[b])}."
  } else {
    "{start} and the {name(right[b])} do meet, but not this way around."
  }
}

// Names the edge where the faces with these symbols really meet, or returns none if they don't.
fn edge_name(question: Question, a: Picture, b: Picture) -> Text? {
  solid = question.decoration.solid
  pictures = question.decoration.pictures
  face = question.decoration.face_with(a)
  for index in 0..solid.side_count {
    side = Side { face, index }
    if pictures[solid.shape().across(side).face].symbol != b.symbol { continue }
    seam = question.net.seams().find(solid.shape().edge_at(side)) else return "the fold"
    return "edge {seam + 1}"
  }

  none
}
