import ./ink_model
import ./sheet

// Returns the question with its faces numbered as if the solid were held another way. Only what's
// drawn on its sheet is kept right.
fn renumbered(question: Question, rotation: Rotation) -> Question {
  solid = question.decoration.solid
  shape = solid.shape()
  pictures = rotation.map(arrival => question.decoration.picture(arrival))
  cuts = List.filled_by(shape.edges.size, at => Size(at)).filter(at => {
    question.net.cuts.has(shape.edge_at(solid.side_at(rotation, shape.edges[at].first)))
  })

  with_cuts(Question { ..question, decoration: Decoration { solid, pictures } }, cuts)
}

fn with_cuts(question: Question, cuts: [Size]) -> Question {
  net = unfold(question.decoration.solid, cuts) else panic("these cuts unfold")
  Question { ..question, net }
}

fn printed_pattern(question: Question) -> List<ink_model.Face> {
  ink_model.read_pattern(sheet.draw(question))
}

test "a question is the same however its pattern is turned and its boxes are ordered and held" (
  solid: Solid,
  seed: Int,
  level: Level,
) {
  set_time_limit(120s)
  question = Question(solid, seed, level)
  var rng = random.new(seed)
  rotations = solid.shape().rotations
  var twin = renumbered(question, rotations[rng.below(rotations.size)])
  rng.shuffle(edit twin.choices)
  for edit choice in twin.choices {
    start = rng.below(solid.shown_count)
    choice.view = choice.view[start..] + choice.view[..start]
  }

  expect ink_model.is_same_pattern(printed_pattern(question), printed_pattern(twin))
  expect question.is_same_as(twin) and twin.is_same_as(question)

  // Three boxes in common aren't enough. The fourth gets a symbol that's never on this solid.
  twin.choices[rng.below(4)].view[0].symbol = if solid is :cube { :clover } else { :cross }
  expect not question.is_same_as(twin) and not twin.is_same_as(question)
}

// A change to a symmetric symbol often can't be seen, so both verdicts come up.
test "with the same boxes, two questions are the same just when their patterns' ink is" (
  solid: Solid,
  seed: Int,
) {
  set_time_limit(120s)
  question = Question(solid, seed)
  var rng = random.new(seed)
  (rotations, sets) = (solid.shape().rotations, cut_sets(solid))
  twin = renumbered(question, rotations[rng.below(rotations.size)])
  var others: List<Question> = [with_cuts(twin, sets[rng.below(sets.size)])]
  for face, picture in twin.decoration.pictures {
    steps = 1 + rng.below(solid.side_count - 1)
    for changed in [picture.mirrored(), picture.turned(steps, solid.side_count)] {
      var other = copy twin
      other.decoration.pictures[face] = changed
      others.push(other)
    }
  }

  pattern = printed_pattern(question)
  for other in others {
    expect question.is_same_as(other) == ink_model.is_same_pattern(pattern, printed_pattern(other))
  }
}

test "a pattern whose clover is mirrored looks the same" {
  question = Question(:tetrahedron, 0)
  expect question.decoration.pictures[1].symbol == :clover
  var other = copy question
  other.decoration.pictures[1] = question.decoration.pictures[1].mirrored()
  expect question.is_same_as(other)
  expect ink_model.is_same_pattern(printed_pattern(question), printed_pattern(other))
}

// These two have the same pattern, and the same boxes in another order.
test "two seeds can give one question" {
  (first, twin) = (Question(:tetrahedron, 609091, :hard), Question(:tetrahedron, 876064, :hard))
  expect first.is_same_as(twin) and twin.is_same_as(first)
  expect not first.has_boxes_of(Question(:tetrahedron, 609092, :hard))
  expect not first.has_boxes_of(Question(:cube, 609091))
}

test "two seeds can give the same boxes under different patterns" {
  (first, second) = (Question(:cube, 23, :hard), Question(:cube, 32, :hard))
  expect first.has_boxes_of(second) and not first.is_same_as(second)
}
