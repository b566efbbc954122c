import ./answer { letters }
import ./ink_model { Face, Sheet }
import ./outline
import ./sheet

// Whether one drawn box would look like another if it were turned about the middle of the view.
fn is_same_ink(a: [Face], b: [Face]) -> Bool {
  List.filled_by(a.size, start => start).any(start => {
    List.filled_by(a.size, at => at).all(at => {
      (face, other) = (a[at], b[(at + start) % b.size])
      (i, _) = face.shared_side(a[(at + 1) % a.size]) else panic("each face touches the next")
      (j, _) = other.shared_side(b[(at + start + 1) % b.size]) else panic("there too")
      face.matches(other, (j - i).floor_mod(face.corners.size))
    })
  })
}

// Whether two of a box's faces have no corner in common once the pattern is folded.
fn has_opposite_faces(folded: ink_model.Folded, box: [Face]) -> Bool {
  faces = box.map(shown => folded.corners_of(shown))
  faces.any(a => faces.any(b => a.all(p => b.all(q => (p - q).length() > 1.0))))
}

fn count_folds(pattern: [Face], box: [Face]) -> Int {
  ink_model.printed_faces(pattern, box)
    .sum(face => { pattern.count(other => face.shared_side(other) is not none) })
}

fn check_by_ink(solid: Solid, seed: Int) {
  question = Question(solid, seed, :hard)
  Sheet { pattern, boxes } = ink_model.read_sheet(sheet.draw(question))
  folded = ink_model.fold(pattern)
  unjoined = ink_model.count_unjoined(pattern, boxes[0])
  expect unjoined >= 1
  for at, box in boxes {
    expect ink_model.passes_edge_check(pattern, box)
    expect ink_model.count_unjoined(pattern, box) == unjoined
    expect count_folds(pattern, box) == count_folds(pattern, boxes[0])
    expect folded.can_show(box) == (at == question.answer)
    expect solid != :cube or not has_opposite_faces(folded, box)
    expect boxes.count(other => is_same_ink(box, other)) == 1
    expect question.choices[at].flaw is not some(:mirrored(_))
  }
}

test "any seed gives four different boxes that pass the edge check, of which one folds up" (
  solid: Solid,
  seed: Int,
) {
  set_time_limit(120s)
  check_by_ink(solid, seed)
}

test "each solid's first hundred seeds give questions that meet the hard rules" {
  set_time_limit(120s)
  solid = each(Solid.all)
  for seed in 0..100 { check_by_ink(solid, seed) }
}

test "a question isn't hard if it repeats a box, held another way" {
  question = Question(each(Solid.all), 1, :hard)
  expect is_hard(question.decoration, question.net.cuts, question.choices)
  var choices = copy question.choices
  choices[1].view = choices[0].view[1..] + choices[0].view[..1]
  expect not is_hard(question.decoration, question.net.cuts, choices)
}

// What a candidate could notice about one box by comparing it with each of the four: the symbols
// that they share, and the most faces that can be made to agree.
fn likeness(question: Question, box: [Picture]) -> List<(Int, Int)> {
  sides = question.decoration.solid.side_count
  places = List.filled_by(box.size, place => place)
  question.choices
    .map(other => {
      shared = box.count(picture => other.view.any(shown => shown.symbol == picture.symbol))
      agreeing = places.map(start => {
        places.count(at => box[at].looks_like(other.view[(at + start) % box.size], sides))
      })

      (shared, agreeing.max() else panic("a box has faces"))
    })
    .sorted()
}

// Learns from the first half of the questions which kinds of box tend to be the answer, and then
// guesses the rest. It never sees a pattern.
fn percent_guessed(questions: [Question]) -> Int {
  var seen = Map<Text, Int>(), right = Map<Text, Int>(), guessed = 0
  half = questions.size / 2
  for number, question in questions {
    all_kinds = question.choices.map(choice => "{likeness(question, choice.view)}")
    kinds = all_kinds.map(kind => "{kind} among {all_kinds.sorted()}")
    if number < half {
      for kind in kinds { seen.increment(kind) }
      right.increment(kinds[question.answer])
    } else {
      guess = kinds.find_max_by(
        kind => F64((right.get(kind) else 0) + 1) / F64((seen.get(kind) else 0) + 4)
      )
      if guess == question.answer { guessed += 1 }
    }
  }

  100 * guessed / half
}

// README.md warns of this shortcut.
test "a hard octahedron's true box has its symbols in the opposite order to the pattern's" {
  for seed in 0..400 {
    question = Question(:octahedron, seed, :hard)
    Sheet { pattern, boxes } = ink_model.read_sheet(sheet.draw(question))
    for at, box in boxes {
      printed = colors_around(ink_model.printed_faces(pattern, box))
      is_opposite = (printed + printed).join(" ").contains(colors_around(box).reversed().join(" "))
      expect is_opposite == (at == question.answer)
    }
  }
}

// Lists the colors of the faces' symbols, going counterclockwise around their middle on the page.
fn colors_around(faces: [Face]) -> List<Text> {
  middle = outline.center(faces.map(face => outline.center(face.corners)))
  faces
    .sorted_by(face => {
      offset = outline.center(face.corners) - middle
      offset.y.atan2(offset.x)
    })
    .map(face => copy face.color)
}

// Returns the cosine of the change in the angle between a box's two symbols, from the pattern's.
// The two sides that meet in the box would run opposite ways on the pattern if there were none.
fn angle_change(pattern: [Face], box: [Face]) -> F64 {
  (i, j) = box[0].shared_side(box[1]) else panic("the two faces touch")
  -printed_direction(pattern, box[0], i).dot(printed_direction(pattern, box[1], j))
}

// Returns the way that a side of a box's face runs on the pattern.
fn printed_direction(pattern: [Face], shown: Face, side: Int) -> ink_model.Point {
  face = pattern[ink_model.find_face(pattern, shown)]
  [shift] = [0, 1, 2].filter(shift => shown.matches(face, shift)) else panic("it points one way")
  (face.corner(side + shift + 1) - face.corner(side + shift)).normalize_or_zero()
}

// README.md warns of this shortcut.
test "the angle between two symbols changes by a half turn in just a hard tetrahedron's true box" {
  set_time_limit(120s)
  for seed in 0..1000 {
    question = Question(:tetrahedron, seed, :hard)
    Sheet { pattern, boxes } = ink_model.read_sheet(sheet.draw(question))
    for at, box in boxes {
      expect (angle_change(pattern, box) < -0.99) == (at == question.answer)
    }
  }
}

// Whether a box of a hard cube has its symbols in the order that README.md says to keep. Three that
// lie in a line on the pattern have no order.
fn has_order_to_keep(pattern: [Face], box: [Face]) -> Bool {
  printed = winding(ink_model.printed_faces(pattern, box))
  has_fold = ink_model.count_unjoined(pattern, box) < 3
  printed.abs() < 100.0 or (printed * winding(box) > 0.0) == has_fold
}

fn kept_by_order(question: Question) -> List<Str> {
  Sheet { pattern, boxes } = ink_model.read_sheet(sheet.draw(question))
  [0, 1, 2, 3].filter(at => has_order_to_keep(pattern, boxes[at])).map(at => letters[at])
}

// This is positive if three faces go counterclockwise on the page.
fn winding(faces: [Face]) -> F64 {
  middles = faces.map(face => outline.center(face.corners))
  (middles[1] - middles[0]).cross(middles[2] - middles[0])
}

fn leaves_answer_and_one_other(question: Question) -> Bool {
  kept = kept_by_order(question)
  kept.size == 2 and kept.has(letters[question.answer])
}

// README.md warns of both. These are the questions of the papers of 100 with seeds 500 to 502.
test "the order of a hard cube's symbols usually leaves two boxes, and some cubes share all four" {
  set_time_limit(300s)
  expect kept_by_order(Question(:cube, 500002, :hard)) == ["B", "D"]
  var halved = 0, shared = 0
  for seed in 500..=502 {
    questions = List.filled_by(100, at => Question(:cube, 1000 * seed + at + 1, :hard))
    for at, question in questions {
      if leaves_answer_and_one_other(question) { halved += 1 }
      if questions[..at].any(earlier => question.has_boxes_of(earlier)) { shared += 1 }
    }
  }

  expect (halved, shared) == (265, 28)
}

// The questions are slow to make, so these checks share them.
test "comparing the boxes doesn't point to the answer, and nor does the standard answer" {
  set_time_limit(300s)
  solid = each(Solid.all)
  questions = List.filled_by(800, seed => Question(solid, seed, :hard))

  // Chance gives 25%.
  expect 18 <= percent_guessed(questions) <= 32

  // Each standard answer goes with each hard one about 50 times.
  var pairs = Map<(Int, Int), Int>()
  for question in questions {
    pairs.increment((Question(solid, question.seed).answer, question.answer))
  }

  expect pairs.size == 16 and pairs.all((_, count) => 28 <= count <= 72)

  // The order of the pattern's faces in the source favors no view.
  rotations = Set.of(questions.map(question => copy question.choices[question.answer].rotation))
  expect rotations.size == solid.shape().rotations.size
}
