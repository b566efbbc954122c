// Searches for a hard question, whose boxes can't be ruled out edge by edge.
//
// Boxes that pass the edge check have a lot in common, and the true one tends to be the one that
// the rest are variations of. So the boxes are chosen first, and kept only if each of them could be
// the answer, given the right pattern. Which one it is has nothing to do with how they look.
part of question

fn hard_question(solid: Solid, seed: Int) -> Question {
  claim result.decoration.solid == solid and result.seed == seed and result.level == :hard

  // The first streams belong to the standard questions.
  var rng = random.stream(seed, Solid.all.size + Int(solid))
  answer = rng.below(4)
  loop {
    decoration = decorate(solid, edit rng)
    boxes = propose_boxes(decoration, edit rng) else continue
    var questions = List<Question>()
    for at in 0..4 {
      invariant every question in questions {
        question.decoration.solid == solid and question.seed == seed and question.level == :hard
      }

      questions.push(find_pattern(seed, decoration, boxes, at, edit rng) else break)
    }

    if questions.size == 4 { return questions[answer] }
  }
}

// Whether to look for false boxes to go with a true one, which has so many pairs that no fold joins
// and so many symbols that look the same after part of a turn. This only saves time, since the
// boxes that it passes over are next to never kept.
table is_promising(solid: Solid, unjoined: Int, symmetric: Int) -> Bool {
  :tetrahedron | 1     | _     => true
  :cube        | 2..=3 | 2..=3 => true
  :octahedron  | 4     | _     => true
  _            | _     | _     => false
}

// Draws a pattern and a true box, and looks for three false ones that would make a hard question.
fn propose_boxes(decoration: Decoration, edit rng: Rng) -> List<View>? {
  claim if result is some(boxes) { boxes.size == 4 }

  solid = decoration.solid
  sets = cut_sets(solid)
  cuts = sets[rng.below(sets.size)]
  rotations = solid.shape().rotations
  right = decoration.view(rotations[rng.below(rotations.size)])
  unjoined = edge_check.unjoined_count(decoration, cuts, right)
  symmetric = right.count(picture => picture.symbol.order > 1)
  if not is_promising(solid, unjoined, symmetric) { return none }

  var wrong = List<View>()
  flaws = flaws_of_kind(solid, :turned) + flaws_of_kind(solid, :swapped)
  for rotation in rotations {
    for flaw in flaws {
      view = flawed_view(decoration, rotation, flaw)

      // A box that had less in common with the rest would stand out.
      if unshared_symbol_count(view, right) <= 1
          and is_hard_choice(decoration, cuts, Choice { rotation, flaw, view }, unjoined)
          and not decoration.can_show(view) {
        wrong.push(view)
      }
    }
  }

  rng.shuffle(edit wrong)
  var boxes: List<View> = [right]
  for view in wrong {
    if boxes.size < 4 and not boxes.any(box => is_same_box(solid, box, view)) { boxes.push(view) }
  }

  rng.shuffle(edit boxes)
  if boxes.size == 4 { boxes } else { none }
}

// How many ways to try of putting the other symbols on the faces that the answer hides. Giving up
// only means that other boxes are proposed.
const arrangement_tries = 24

// Looks for a pattern with the same pictures as `first`, that folds up into just the box at
// `answer`. Returns the question that it makes with these boxes.
fn find_pattern(
  seed: Int,
  first: Decoration,
  boxes: [View],
  answer: Answer,
  edit rng: Rng,
) -> Question? {
  proved require boxes.size == 4
  claim if result is some(question) {
    question.decoration.solid == first.solid and question.seed == seed and question.level == :hard
  }

  for _ in 0..arrangement_tries {
    decoration = first.rearranged_to_show(boxes[answer], edit rng)
    choices = diagnose_boxes(decoration, boxes, answer) else continue
    cuts = find_hard_cuts(decoration, choices, edit rng) else continue
    net = unfold(decoration.solid, cuts) else panic("only cuts that unfold are listed")
    return Question { seed, level: :hard, decoration, net, choices, answer }
  }

  none
}

// Passes over cuts that give one box's faces more cut edges than another's. A false box needs spare
// ones, so counting them would hint at the answer.
fn find_hard_cuts(decoration: Decoration, choices: [Choice], edit rng: Rng) -> List<Size>? {
  claim if result is some(cuts) {
    is_hard(decoration, cuts, choices)
      and every choice in choices { edge_check.has_matching(decoration, cuts, choice.view) }
  }

  sets = cut_sets(decoration.solid)
  for at in shuffled_positions(sets.size, edit rng) {
    cuts = sets[at]
    cut_count = edge_check.cut_count(decoration, cuts, choices[0].view)
    if choices.all(choice => edge_check.cut_count(decoration, cuts, choice.view) == cut_count)
        and is_hard(decoration, cuts, choices) {
      return cuts
    }
  }

  none
}
