// These measure the limits of the hard level that README.md warns of. They aren't rules, so if one
// fails, that warning may have stopped being true.
import ./answer { letters }
import ./ink_model { Face, Sheet }
import ./outline
import ./question { Question }
import ./sheet

test "a hard octahedron's true box has its symbols in the opposite order to the pattern's" {
  for seed in 0..400 {
    question = Question(:octahedron, seed, :hard)
    Sheet { pattern, boxes } = ink_model.read_sheet(sheet.draw(question))
    for at, box in boxes {
      printed = colors_around(ink_model.printed_faces(pattern, box))
      is_opposite = (printed + printed).join(" ").contains(colors_around(box).reversed().join(" "))
      expect is_opposite == (at == question.answer)
    }
  }
}

// Lists the colors of the faces' symbols, going counterclockwise around their middle on the page.
fn colors_around(faces: [Face]) -> List<Text> {
  middle = outline.center(faces.map(face => outline.center(face.corners)))
  faces
    .sorted_by(face => {
      offset = outline.center(face.corners) - middle
      offset.y.atan2(offset.x)
    })
    .map(face => copy face.color)
}

// Returns the cosine of the change in the angle between a box's two symbols, from the pattern's.
// The two sides that meet in the box would run opposite ways on the pattern if there were none.
fn angle_change(pattern: [Face], box: [Face]) -> F64 {
  (i, j) = box[0].shared_side(box[1]) else panic("the two faces touch")
  -printed_direction(pattern, box[0], i).dot(printed_direction(pattern, box[1], j))
}

// Returns the way that a side of a box's face runs on the pattern.
fn printed_direction(pattern: [Face], shown: Face, side: Int) -> ink_model.Point {
  face = pattern[ink_model.find_face(pattern, shown)]
  [shift] = [0, 1, 2].filter(shift => shown.matches(face, shift)) else panic("it points one way")
  (face.corner(side + shift + 1) - face.corner(side + shift)).normalize_or_zero()
}

test "the angle between two symbols changes by a half turn in just a hard tetrahedron's true box" {
  set_time_limit(120s)
  for seed in 0..1000 {
    question = Question(:tetrahedron, seed, :hard)
    Sheet { pattern, boxes } = ink_model.read_sheet(sheet.draw(question))
    for at, box in boxes {
      expect (angle_change(pattern, box) < -0.99) == (at == question.answer)
    }
  }
}

// Whether a box of a hard cube has its symbols in the order that README.md says to keep. Three that
// lie in a line on the pattern have no order.
fn has_order_to_keep(pattern: [Face], box: [Face]) -> Bool {
  printed = winding(ink_model.printed_faces(pattern, box))
  has_fold = ink_model.count_unjoined(pattern, box) < 3
  printed.abs() < 100.0 or (printed * winding(box) > 0.0) == has_fold
}

fn kept_by_order(question: Question) -> List<Str> {
  Sheet { pattern, boxes } = ink_model.read_sheet(sheet.draw(question))
  [0, 1, 2, 3].filter(at => has_order_to_keep(pattern, boxes[at])).map(at => letters[at])
}

// This is positive if three faces go counterclockwise on the page.
fn winding(faces: [Face]) -> F64 {
  middles = faces.map(face => outline.center(face.corners))
  (middles[1] - middles[0]).cross(middles[2] - middles[0])
}

fn leaves_answer_and_one_other(question: Question) -> Bool {
  kept = kept_by_order(question)
  kept.size == 2 and kept.has(letters[question.answer])
}

// These are the questions of the papers of 100 with seeds 500 to 502.
test "the order of a hard cube's symbols usually leaves two boxes, and some cubes share all four" {
  set_time_limit(300s)
  expect kept_by_order(Question(:cube, 500002, :hard)) == ["B", "D"]
  var halved = 0, shared = 0
  for seed in 500..=502 {
    questions = List.filled_by(100, at => Question(:cube, 1000 * seed + at + 1, :hard))
    for at, question in questions {
      if leaves_answer_and_one_other(question) { halved += 1 }
      if questions[..at].any(earlier => question.has_boxes_of(earlier)) { shared += 1 }
    }
  }

  expect (halved, shared) == (265, 28)
}
