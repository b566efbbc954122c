// Works out how a box differs from a true view. A standard question makes each box from its flaw,
// but a hard one has its boxes first, and their flaws depend on the pattern that's found for them.
part of question

// Returns none unless the answer is a true view, and each other box is false by one swap or turn.
fn diagnose_boxes(decoration: Decoration, boxes: [View], answer: Answer) -> List<Choice>? {
  claim if result is some(choices) {
    choices.size == boxes.size and every at, choice in choices {
      is_as_reported(decoration, choice)
        and is_possible(decoration, choice.view) == (at == answer)
        and (choice.flaw is none) == (at == answer)
    }
  }

  var choices = List<Choice>()
  for at, box in boxes {
    choice = try diagnose_box(decoration, box)
    if (choice.flaw is none) != (at == answer) { return none }
    choices.push(choice)
  }

  choices
}

// Finds a true view that looks like this box, or else one that does after a swap or a turn.
fn diagnose_box(decoration: Decoration, box: [Picture]) -> Choice? {
  claim if result is some(choice) {
    is_as_reported(decoration, choice)
      and is_possible(decoration, choice.view) == (choice.flaw is none)
  }

  proof geometry.only_rotations_are_listed(decoration.solid)
  rotations = decoration.solid.shape().rotations
  if rotations.first_where(rotation => decoration.shows(rotation, box)) is some(rotation) {
    return Choice { rotation, flaw: none, view: decoration.view(rotation) }
  }

  for rotation in rotations {
    flaw = first_flaw(decoration, rotation, box) else continue
    view = flawed_view(decoration, rotation, flaw)
    if looks_the_same(decoration.solid, view, box) and not decoration.can_show(view) {
      return Choice { rotation, flaw, view }
    }
  }

  none
}

// Returns the swap or turn that would explain the first face where a box differs from a true view.
fn first_flaw(decoration: Decoration, rotation: Rotation, box: [Picture]) -> Flaw? {
  proved require rotation.size == decoration.solid.shape().faces.size
  claim if result is some(flaw) { is_in_sight(decoration.solid, flaw) }

  right = decoration.view(rotation)
  place = try first_difference(decoration.solid, right, box)
  face = decoration.face_with(box[place])
  other =
    rotation.find_where(arrival => arrival.face == face) else panic("every face goes somewhere")
  steps = (box[place].base - right[place].base).floor_mod(decoration.solid.side_count)
  if other > place { return :swapped(place, other) }
  if other == place and steps > 0 { return :turned(place, steps) }
  none
}
