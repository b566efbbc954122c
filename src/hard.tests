// These hold the rules of a hard question against its ink.
import ./ink_model { Face, Sheet }
import ./sheet

// Whether one drawn box would look like another if it were turned about the middle of the view.
fn is_same_ink(a: [Face], b: [Face]) -> Bool {
  List.filled_by(a.size, start => start).any(start => {
    List.filled_by(a.size, at => at).all(at => {
      (face, other) = (a[at], b[(at + start) % b.size])
      (i, _) = face.shared_side(a[(at + 1) % a.size]) else panic("each face touches the next")
      (j, _) = other.shared_side(b[(at + start + 1) % b.size]) else panic("there too")
      face.matches(other, (j - i).floor_mod(face.corners.size))
    })
  })
}

// Whether two of a box's faces have no corner in common once the pattern is folded.
fn has_opposite_faces(folded: ink_model.Folded, box: [Face]) -> Bool {
  faces = box.map(shown => folded.corners_of(shown))
  faces.any(a => faces.any(b => a.all(p => b.all(q => (p - q).length() > 1.0))))
}

fn count_folds(pattern: [Face], box: [Face]) -> Int {
  printed = ink_model.printed_faces(pattern, box)
  printed.sum(face => pattern.count(other => face.shared_side(other) is not none))
}

fn check_by_ink(solid: Solid, seed: Int) {
  question = Question(solid, seed, :hard)
  Sheet { pattern, boxes } = ink_model.read_sheet(sheet.draw(question))
  folded = ink_model.fold(pattern)
  unjoined = ink_model.count_unjoined(pattern, boxes[0])
  expect unjoined >= 1
  for at, box in boxes {
    expect ink_model.passes_edge_check(pattern, box)
    expect ink_model.count_unjoined(pattern, box) == unjoined
    expect count_folds(pattern, box) == count_folds(pattern, boxes[0])
    expect folded.can_show(box) == (at == question.answer)
    expect solid != :cube or not has_opposite_faces(folded, box)
    expect boxes.count(other => is_same_ink(box, other)) == 1
    expect question.choices[at].flaw is not some(:mirrored(_))
  }
}

test "any seed gives four different boxes that pass the edge check, of which one folds up" (
  solid: Solid,
  seed: Int,
) {
  set_time_limit(120s)
  check_by_ink(solid, seed)
}

test "each solid's first hundred seeds give questions that meet the hard rules" {
  set_time_limit(120s)
  solid = each(Solid.all)
  for seed in 0..100 { check_by_ink(solid, seed) }
}

test "a question isn't hard if it repeats a box, held another way" {
  question = Question(each(Solid.all), 1, :hard)
  expect is_hard(question.decoration, question.net.cuts, question.choices)
  var choices = copy question.choices
  choices[1].view = choices[0].view[1..] + choices[0].view[..1]
  expect not is_hard(question.decoration, question.net.cuts, choices)
}
