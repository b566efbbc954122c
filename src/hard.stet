// Makes a hard question, which can't be answered without folding.
//
// Boxes that pass on paper have a lot in common, and the true one tends to be the one that the rest
// are variations of. So the boxes are chosen first, and kept only if each of them could be the
// answer, given the right pattern. Which one it is has nothing to do with how they look.
part of question

fn hard_question(solid: Solid, seed: Int) -> Question {
  claim result.decoration.solid == solid and result.seed == seed and result.level == :hard

  // The first streams belong to the standard questions.
  var rng = random.stream(seed, Solid.all.size + Int(solid))
  answer = rng.below(4)
  loop {
    decoration = decorate(solid, edit rng)
    boxes = propose_boxes(decoration, edit rng) else continue
    var questions = List<Question>()
    for at in 0..4 {
      questions.push(question_with_answer(seed, decoration, boxes, at, edit rng) else break)
    }

    if questions.size == 4 { return questions[answer] }
  }
}

// The ticket's rules for a hard question, beyond those that hold for any question.
fn is_hard(decoration: Decoration, net: Net, choices: [Choice]) -> Bool {
  first = choices.first() else return false
  unjoined = on_paper.unjoined_count(decoration, net, first.view)
  unjoined >= 1
    and choices.all(choice => is_hard_choice(decoration, net, choice, unjoined))
    and choices.all(choice => {
      choices.count(other => is_same_box(decoration.solid, choice.view, other.view)) == 1
    })
}

fn is_hard_choice(decoration: Decoration, net: Net, choice: Choice, unjoined: Int) -> Bool {
  choice.flaw is not some(:mirrored(_))
    and on_paper.unjoined_count(decoration, net, choice.view) == unjoined
    and on_paper.passes(decoration, net, choice.view)
    and not shows_opposite_faces(decoration, choice.view)
    and (choice.flaw is none or wrong_edge(decoration, net, choice) is not none)
}

// Finds an edge of the view where the true view has a cut, and this box has two faces that can't
// meet like that. A box may have none, if its faces only go the wrong way around their corner.
pub fn wrong_edge(decoration: Decoration, net: Net, choice: Choice) -> Edge? {
  solid = decoration.solid
  for edge in solid.shape().edges {
    if solid.shows_edge(edge)
        and net.cuts.has(solid.shape().edge_at(solid.side_at(choice.rotation, edge.first)))
        and not decoration.can_show_edge(choice.view, edge) {
      return edge
    }
  }

  none
}

// On a cube, two faces that share no edge are opposite.
fn shows_opposite_faces(decoration: Decoration, view: [Picture]) -> Bool {
  if decoration.solid is not :cube { return false }
  faces = view.map(picture => decoration.face_with(picture))
  faces.any(a => faces.any(b => a != b and decoration.solid.shape().edge_between(a, b) is none))
}

// Turning a box about the middle of the view brings each picture to the next place.
fn is_same_box(solid: Solid, a: [Picture], b: [Picture]) -> Bool {
  start = b.find_where(picture => picture.symbol == a[0].symbol) else return false
  looks_the_same(solid, a, b[start..] + b[..start])
}

fn looks_the_same(solid: Solid, a: [Picture], b: [Picture]) -> Bool {
  first_difference(solid, a, b) is none
}

fn first_difference(solid: Solid, a: [Picture], b: [Picture]) -> Size? {
  for place, picture in a {
    if not picture.looks_like(b[place], solid.side_count) { return place }
  }

  none
}

// Whether to look for false boxes to go with a true one, which has so many pairs that no fold joins
// and so many symbols that look the same after part of a turn. This only saves time, since the
// boxes that it passes over are next to never kept.
table is_promising(solid: Solid, unjoined: Int, symmetric: Int) -> Bool {
  :tetrahedron | 1     | _     => true
  :cube        | 2..=3 | 2..=3 => true
  :octahedron  | 4     | _     => true
  _            | _     | _     => false
}

// Draws a pattern and a true box, and looks for three false ones that would make a hard question.
fn propose_boxes(decoration: Decoration, edit rng: Rng) -> List<View>? {
  solid = decoration.solid
  nets = every_net(solid)
  net = nets[rng.below(nets.size)]
  rotations = solid.shape().rotations
  right = decoration.view(rotations[rng.below(rotations.size)])
  unjoined = on_paper.unjoined_count(decoration, net, right)
  symmetric = right.count(picture => picture.symbol.order > 1)
  if not is_promising(solid, unjoined, symmetric) { return none }

  var wrong = List<View>()
  flaws = flaws_of_kind(solid, :turned) + flaws_of_kind(solid, :swapped)
  for rotation in rotations {
    for flaw in flaws {
      view = flawed_view(decoration, rotation, flaw)
      if is_close(view, right)
          and is_hard_choice(decoration, net, Choice { rotation, flaw, view }, unjoined)
          and not decoration.can_show(view) {
        wrong.push(view)
      }
    }
  }

  rng.shuffle(edit wrong)
  var boxes: List<View> = [right]
  for view in wrong {
    if boxes.size < 4 and not boxes.any(box => is_same_box(solid, box, view)) { boxes.push(view) }
  }

  rng.shuffle(edit boxes)
  if boxes.size == 4 { boxes } else { none }
}

// Whether two views differ by at most one symbol. A box that had less in common with the rest would
// stand out.
fn is_close(a: [Picture], b: [Picture]) -> Bool {
  a.count(picture => not b.any(other => other.symbol == picture.symbol)) <= 1
}

// How many ways to try of putting the other symbols on the faces that the answer hides. Giving up
// only means that other boxes are proposed.
const arrangement_tries = 24

// Looks for a pattern with the same pictures as `first`, that folds up into just this box.
fn question_with_answer(
  seed: Int,
  first: Decoration,
  boxes: [View],
  answer: Size,
  edit rng: Rng,
) -> Question? {
  for _ in 0..arrangement_tries {
    decoration = first.rearranged_to_show(boxes[answer], edit rng)
    choices = choices_with_answer(decoration, boxes, answer) else continue
    net = find_hard_net(decoration, choices, edit rng) else continue
    return Question { seed, level: :hard, decoration, net, choices, answer }
  }

  none
}

// Passes over a net on which one box's faces have more cut edges than another's. A false box needs
// spare ones, so counting them would hint at the answer.
fn find_hard_net(decoration: Decoration, choices: [Choice], edit rng: Rng) -> Net? {
  nets = every_net(decoration.solid)
  for at in shuffled_positions(nets.size, edit rng) {
    net = nets[at]
    cut_count = on_paper.cut_count(decoration, net, choices[0].view)
    if choices.all(choice => on_paper.cut_count(decoration, net, choice.view) == cut_count)
        and is_hard(decoration, net, choices) {
      return net
    }
  }

  none
}

// Returns none unless the answer is a true view, and each other box is false by one swap or turn.
fn choices_with_answer(decoration: Decoration, boxes: [View], answer: Size) -> List<Choice>? {
  var choices = List<Choice>()
  for at, box in boxes {
    choice = try choice_like(decoration, box)
    if (choice.flaw is none) != (at == answer) { return none }
    choices.push(choice)
  }

  choices
}

// Finds a true view that looks like this box, or else one that does after a swap or a turn.
fn choice_like(decoration: Decoration, box: [Picture]) -> Choice? {
  rotations = decoration.solid.shape().rotations
  if rotations.first_where(rotation => decoration.shows(rotation, box)) is some(rotation) {
    return Choice { rotation, flaw: none, view: decoration.view(rotation) }
  }

  for rotation in rotations {
    flaw = first_flaw(decoration, rotation, box) else continue
    view = flawed_view(decoration, rotation, flaw)
    if looks_the_same(decoration.solid, view, box) and not decoration.can_show(view) {
      return Choice { rotation, flaw, view }
    }
  }

  none
}

// Returns the swap or turn that would explain the first face where a box differs from a true view.
fn first_flaw(decoration: Decoration, rotation: Rotation, box: [Picture]) -> Flaw? {
  right = decoration.view(rotation)
  place = try first_difference(decoration.solid, box, right)
  face = decoration.face_with(box[place])
  other =
    rotation.find_where(arrival => arrival.face == face) else panic("every face goes somewhere")
  if other != place { return :swapped(place, other) }
  :turned(place, (box[place].base - right[place].base).floor_mod(decoration.solid.side_count))
}
