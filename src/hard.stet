// Makes a hard question, whose boxes can't be ruled out edge by edge.
//
// Boxes that pass the edge check have a lot in common, and the true one tends to be the one that
// the rest are variations of. So the boxes are chosen first, and kept only if each of them could be
// the answer, given the right pattern. Which one it is has nothing to do with how they look.
part of question

fn hard_question(solid: Solid, seed: Int) -> Question {
  claim result.decoration.solid == solid and result.seed == seed and result.level == :hard

  // The first streams belong to the standard questions.
  var rng = random.stream(seed, Solid.all.size + Int(solid))
  answer = rng.below(4)
  loop {
    decoration = decorate(solid, edit rng)
    boxes = propose_boxes(decoration, edit rng) else continue
    var questions = List<Question>()
    for at in 0..4 {
      invariant every question in questions {
        question.decoration.solid == solid and question.seed == seed and question.level == :hard
      }

      questions.push(question_with_answer(seed, decoration, boxes, at, edit rng) else break)
    }

    if questions.size == 4 { return questions[answer] }
  }
}

// The ticket's rules for a hard question, beyond those that hold for any question.
fn is_hard(decoration: Decoration, cuts: [Size], choices: [Choice]) -> Bool {
  claim if result {
    every choice in choices { edge_check.has_matching(decoration, cuts, choice.view) }
  }

  first = choices.first() else return false
  unjoined = edge_check.unjoined_count(decoration, cuts, first.view)
  unjoined >= 1
    and choices.all(choice => is_hard_choice(decoration, cuts, choice, unjoined))
    and choices.all(choice => {
      choices.count(other => is_same_box(decoration.solid, choice.view, other.view)) == 1
    })
}

fn is_hard_choice(decoration: Decoration, cuts: [Size], choice: Choice, unjoined: Int) -> Bool {
  choice.flaw is not some(:mirrored(_))
    and edge_check.unjoined_count(decoration, cuts, choice.view) == unjoined
    and edge_check.passes(decoration, cuts, choice.view)
    and not shows_opposite_faces(decoration, choice.view)
    and (choice.flaw is none or wrong_edge(decoration, cuts, choice) is not none)
}

// Finds an edge of the view where the true view has a cut, and this box has two faces that can't
// meet like that. A box may have none, if its faces only go the wrong way around their corner.
pub fn wrong_edge(decoration: Decoration, cuts: [Size], choice: Choice) -> Edge? {
  claim if result is some(edge) { not is_edge_possible(decoration, choice.view, edge) }

  solid = decoration.solid
  for edge in solid.shape().edges {
    if solid.shows_edge(edge)
        and cuts.has(solid.shape().edge_at(solid.side_at(choice.rotation, edge.first)))
        and not decoration.can_show_edge(choice.view, edge) {
      return edge
    }
  }

  none
}

// On a cube, two faces that share no edge are opposite.
fn shows_opposite_faces(decoration: Decoration, view: [Picture]) -> Bool {
  if decoration.solid is not :cube { return false }
  faces = view.map(picture => decoration.face_with(picture))
  faces.any(a => faces.any(b => a != b and decoration.solid.shape().edge_between(a, b) is none))
}

// Whether to look for false boxes to go with a true one, which has so many pairs that no fold joins
// and so many symbols that look the same after part of a turn. This only saves time, since the
// boxes that it passes over are next to never kept.
table is_promising(solid: Solid, unjoined: Int, symmetric: Int) -> Bool {
  :tetrahedron | 1     | _     => true
  :cube        | 2..=3 | 2..=3 => true
  :octahedron  | 4     | _     => true
  _            | _     | _     => false
}

// Draws a pattern and a true box, and looks for three false ones that would make a hard question.
fn propose_boxes(decoration: Decoration, edit rng: Rng) -> List<View>? {
  claim if result is some(boxes) { boxes.size == 4 }

  solid = decoration.solid
  sets = cut_sets(solid)
  cuts = sets[rng.below(sets.size)]
  rotations = solid.shape().rotations
  right = decoration.view(rotations[rng.below(rotations.size)])
  unjoined = edge_check.unjoined_count(decoration, cuts, right)
  symmetric = right.count(picture => picture.symbol.order > 1)
  if not is_promising(solid, unjoined, symmetric) { return none }

  var wrong = List<View>()
  flaws = flaws_of_kind(solid, :turned) + flaws_of_kind(solid, :swapped)
  for rotation in rotations {
    for flaw in flaws {
      view = flawed_view(decoration, rotation, flaw)

      // A box that had less in common with the rest would stand out.
      if unshared_symbol_count(view, right) <= 1
          and is_hard_choice(decoration, cuts, Choice { rotation, flaw, view }, unjoined)
          and not decoration.can_show(view) {
        wrong.push(view)
      }
    }
  }

  rng.shuffle(edit wrong)
  var boxes: List<View> = [right]
  for view in wrong {
    if boxes.size < 4 and not boxes.any(box => is_same_box(solid, box, view)) { boxes.push(view) }
  }

  rng.shuffle(edit boxes)
  if boxes.size == 4 { boxes } else { none }
}

// How many ways to try of putting the other symbols on the faces that the answer hides. Giving up
// only means that other boxes are proposed.
const arrangement_tries = 24

// Looks for a pattern with the same pictures as `first`, that folds up into just this box.
fn question_with_answer(
  seed: Int,
  first: Decoration,
  boxes: [View],
  answer: Size,
  edit rng: Rng,
) -> Question? {
  proved require boxes.size == 4, answer < 4
  claim if result is some(question) {
    question.decoration.solid == first.solid and question.seed == seed and question.level == :hard
  }

  for _ in 0..arrangement_tries {
    decoration = first.rearranged_to_show(boxes[answer], edit rng)
    choices = choices_with_answer(decoration, boxes, answer) else continue
    cuts = find_hard_cuts(decoration, choices, edit rng) else continue
    net = unfold(decoration.solid, cuts) else panic("only cuts that unfold are listed")
    return Question { seed, level: :hard, decoration, net, choices, answer }
  }

  none
}

// Passes over cuts that give one box's faces more cut edges than another's. A false box needs spare
// ones, so counting them would hint at the answer.
fn find_hard_cuts(decoration: Decoration, choices: [Choice], edit rng: Rng) -> List<Size>? {
  claim if result is some(cuts) {
    is_hard(decoration, cuts, choices)
      and every choice in choices { edge_check.has_matching(decoration, cuts, choice.view) }
  }

  sets = cut_sets(decoration.solid)
  for at in shuffled_positions(sets.size, edit rng) {
    cuts = sets[at]
    cut_count = edge_check.cut_count(decoration, cuts, choices[0].view)
    if choices.all(choice => edge_check.cut_count(decoration, cuts, choice.view) == cut_count)
        and is_hard(decoration, cuts, choices) {
      return cuts
    }
  }

  none
}

// Returns none unless the answer is a true view, and each other box is false by one swap or turn.
fn choices_with_answer(decoration: Decoration, boxes: [View], answer: Size) -> List<Choice>? {
  claim if result is some(choices) {
    choices.size == boxes.size and every at, choice in choices {
      is_as_reported(decoration, choice)
        and is_possible(decoration, choice.view) == (at == answer)
        and (choice.flaw is none) == (at == answer)
    }
  }

  var choices = List<Choice>()
  for at, box in boxes {
    choice = try choice_like(decoration, box)
    if (choice.flaw is none) != (at == answer) { return none }
    choices.push(choice)
  }

  choices
}

// Finds a true view that looks like this box, or else one that does after a swap or a turn.
fn choice_like(decoration: Decoration, box: [Picture]) -> Choice? {
  claim if result is some(choice) {
    is_as_reported(decoration, choice)
      and is_possible(decoration, choice.view) == (choice.flaw is none)
  }

  proof geometry.only_rotations_are_listed(decoration.solid)
  rotations = decoration.solid.shape().rotations
  if rotations.first_where(rotation => decoration.shows(rotation, box)) is some(rotation) {
    return Choice { rotation, flaw: none, view: decoration.view(rotation) }
  }

  for rotation in rotations {
    flaw = first_flaw(decoration, rotation, box) else continue
    view = flawed_view(decoration, rotation, flaw)
    if looks_the_same(decoration.solid, view, box) and not decoration.can_show(view) {
      return Choice { rotation, flaw, view }
    }
  }

  none
}

// Returns the swap or turn that would explain the first face where a box differs from a true view.
fn first_flaw(decoration: Decoration, rotation: Rotation, box: [Picture]) -> Flaw? {
  proved require rotation.size == decoration.solid.shape().faces.size
  claim if result is some(flaw) { is_in_sight(decoration.solid, flaw) }

  right = decoration.view(rotation)
  place = try first_difference(decoration.solid, right, box)
  face = decoration.face_with(box[place])
  other =
    rotation.find_where(arrival => arrival.face == face) else panic("every face goes somewhere")
  steps = (box[place].base - right[place].base).floor_mod(decoration.solid.side_count)
  if other > place { return :swapped(place, other) }
  if other == place and steps > 0 { return :turned(place, steps) }
  none
}
