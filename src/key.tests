import ./ink_model { Face, Label }
import ./portraits
import ./question { Level }
import ./solid { Solid }

fn read_labels(key: Str, id: Str) -> List<Label> { ink_model.read_labels(ink_model.group(key, id)) }

// Returns the number that's printed beside the middle of a side of the pattern.
fn number_beside(labels: [Label], face: Face, side: Int) -> Text? {
  middle = face.corner(side).mix(face.corner(side + 1), 0.5)
  near = labels.filter(label => (label.at - middle).length() < 25.0)
  expect near.size <= 1
  near.first().map(label => copy label.words)
}

test "two edges have the same number exactly when they meet" (
  solid: Solid,
  seed: Int,
  level: Level,
) {
  key = draw(Question(solid, seed, level))
  faces = ink_model.read_pattern(key)
  labels = read_labels(key, "pattern-labels")
  folded = ink_model.fold(faces)
  for at, face in faces {
    for side in 0..face.corners.size {
      (other, other_side) = folded.meeting(at, side)
      number = number_beside(labels, face, side)
      expect (number is none) == (face.shared_side(faces[other]) is not none)
      expect number == number_beside(labels, faces[other], other_side)
    }
  }

  expect labels.all(label => labels.count(other => other.words == label.words) == 2)
}

// Returns the words for the edge where two faces meet on the folded pattern, if they do.
fn meeting_edge(key: Str, a: Face, b: Face) -> Text? {
  faces = ink_model.read_pattern(key)
  folded = ink_model.fold(faces)
  at = ink_model.find_face(faces, a)
  for side in 0..a.corners.size {
    if faces[folded.meeting(at, side).0].color == b.color {
      number = number_beside(read_labels(key, "pattern-labels"), faces[at], side)
      return if number is some(n) { "edge {n}" } else { "the fold" }
    }
  }

  none
}

fn check_box_labels(key: Str, box_id: Str, labels_id: Str) {
  view = ink_model.read_faces(key, box_id)
  labels = read_labels(key, labels_id)
  var numbered_count = 0
  for at, a in view {
    for b in view[..at] {
      (_, side) = a.shared_side(b) else continue
      spots = [0.2, 0.8].map(along => b.corner(side).mix(b.corner(side + 1), along))
      found = labels.first_where(label => spots.any(spot => (label.at - spot).length() < 6.0))
      words = if found is some(label) { "edge {label.words}" } else { "the fold" }
      expect meeting_edge(key, a, b) == words
      if found is not none { numbered_count += 1 }
    }
  }

  expect labels.size == numbered_count
}

// Checks that a box has this heading just above it, and its explanation just below.
fn check_panel(key: Str, letter: Str, heading: Str) {
  (low, high) = ink_model.bounds(ink_model.read_faces(key, "choice-{letter}"))
  column = ink_model.read_labels(key).filter(label => (label.at.x - low.x).abs() < 40.0)
  above = column.filter(label => high.y < label.at.y < high.y + 40.0)
  expect above.map(label => copy label.words) == ["{letter}: {heading}"]
  below = column.filter(label => low.y - 100.0 < label.at.y < low.y)
  expect below == read_labels(key, "explanation-{letter}")
}

test "the key names the box that folds up, and numbers its edges" (
  solid: Solid,
  seed: Int,
  level: Level,
) {
  question = Question(solid, seed, level)
  key = draw(question)
  answer = ink_model.between(key, "the answer is ", "<")
  expect ink_model.read_labels(key)[0].words == "Key: the answer is {answer}"
  expect key.count("This one folds up") == 1
  check_panel(key, answer, "This one folds up")
  expect ink_model.foldable_letters(sheet.draw(question)) == [answer]
  expect ink_model.foldable_letters(key) == [answer]
  check_box_labels(key, "choice-{answer}", "labels-{answer}")
}

// Whether two drawings are the same, except for their size and where they are on the page.
fn is_same_drawing(a: [Face], b: [Face]) -> Bool {
  if a.size != b.size { return false }
  for at, face in a {
    if not face.matches(b[at], 0) { return false }
    for other, neighbor in a {
      if face.shared_side(neighbor) != b[at].shared_side(b[other]) { return false }
    }
  }

  true
}

test "the key has the same pattern and boxes as the question sheet" (
  solid: Solid,
  seed: Int,
  level: Level,
) {
  question = Question(solid, seed, level)
  key = draw(question)
  (in_key, on_sheet) = (ink_model.read_sheet(key), ink_model.read_sheet(sheet.draw(question)))
  expect is_same_drawing(in_key.pattern, on_sheet.pattern)
  for at, box in in_key.boxes { expect is_same_drawing(box, on_sheet.boxes[at]) }

  ink_model.check_dashes(key)
}

fn symbol_name(face: Face) -> Text { portraits.name_of(face.color) }

// Lists the corners the other way around, so that `matches` compares the face's mirror image.
fn flipped(face: Face) -> Face {
  Face {
    ..face,
    corners: List.filled_by(face.corners.size, i => face.corner(face.corners.size + 1 - i)),
  }
}

// Whether these faces go clockwise around a corner once the pattern is folded.
fn really_go_clockwise(key: Str, view: [Face]) -> Bool {
  folded = ink_model.fold(ink_model.read_pattern(key))
  corners = view.map(shown => folded.corners_of(shown))
  normals = corners.map(face => (face[1] - face[0]).cross(face[2] - face[1]))
  corners[0].any(point => corners.all(face => face.any(other => (other - point).length() < 1.0)))
    and normals[0].cross(normals[1]).dot(normals[2]) < 0.0
}

// `change` is in the first sentence of the explanation, and one of the `clues` is in the second.
table Mistake | heading: Str    | change: Str      | clues: List<Str> {
  swapped     | "Swapped faces" | "changed places" | ["meet, at", "opposite", "share", "go clockwise"]
  turned      | "Turned face"   | "is rotated"     | ["See how it sits"]
  mirrored    | "Mirrored face" | "mirror image"   | ["never flips"]
}

// Judges by the ink what's wrong with a face, if anything. A turned arrow is also a mirror image of
// the right one, but it counts as turned.
fn mistake_in(face: Face, right: Face) -> Mistake? {
  if face.color != right.color { return :swapped }
  if face.matches(right, 0) { return none }
  for step in 1..face.corners.size {
    if face.matches(right, step) { return :turned }
  }

  :mirrored
}

// Returns every sentence that would be true of a box, judging only by the ink on the key.
fn true_sentences(key: Str, shown: [Face], mended: [Face]) -> List<Text> {
  sides = shown[0].corners.size
  turns: List<Str> = if sides == 3 {
    ["a third of a turn counterclockwise", "a third of a turn clockwise"]
  } else {
    ["a quarter turn counterclockwise", "a half turn", "a quarter turn clockwise"]
  }

  var sentences: List<Text> = ["Folding can turn a picture, but never flips it"]
  for at, face in shown {
    subject = "The {symbol_name(face)}"
    right = mended[at]
    if face.color != right.color {
      is_seen = mended.any(other => other.color == face.color)
      ending = if is_seen { "" } else { ", and should be out of sight" }
      sentences.push("{subject} has changed places with the {symbol_name(right)}{ending}")
    } else if not face.matches(right, 0) {
      for step in 0..sides {
        if mistake_in(face, right) == :mirrored and flipped(face).matches(right, step) {
          sentences.push("{subject} is a mirror image of the one on the pattern")
        }

        if step > 0 and right.matches(face, step) {
          sentences.push("{subject} is rotated {turns[step - 1]}")
        }
      }
    }

    for other in shown.filter(other => face.shared_side(other) is not none) {
      pair = "{subject} and the {symbol_name(other)}"
      if meeting_edge(key, face, other) is some(edge) {
        if shown.size == 2 {
          sentences.push("{pair} do meet, at {edge}, but not this way around")
        }

        if not face.matches(right, 0) {
          sentences.push("See how it sits against {edge}, where it meets the {symbol_name(other)}")
        }
      } else if sides == 4 {
        sentences.push("{pair} fold to opposite faces, so they can't be seen together")
      } else {
        sentences.push("{pair} don't share an edge once the pattern is folded")
      }
    }
  }

  // An order has to be the true view's, starting anywhere.
  for start in 0..mended.size {
    order = (mended[start..] + mended[..start]).reversed()
    if order.size > 2 and really_go_clockwise(key, order) {
      names = order.map(face => symbol_name(face))
      list = "{names[..names.size - 1].join(", ")} and {names[names.size - 1]}"
      sentences.push("The {list} should go clockwise around their corner, in that order")
    }
  }

  sentences
}

// Returns each true way to name a numbered edge where a box has two faces that can't meet like
// that.
fn true_edge_clues(key: Str, shown: [Face], mended: [Face]) -> List<Text> {
  folded = ink_model.fold(ink_model.read_pattern(key))
  var clues = List<Text>()
  for (a, b) in ink_model.touching_pairs(shown).flat_map(((a, b)) => [(a, b), (b, a)]) {
    edge = meeting_edge(key, mended[a], mended[b]) else panic("a true view's faces meet")
    if edge == "the fold" or folded.can_show([shown[a], shown[b]]) { continue }
    start = "It goes wrong at {edge}, where the {symbol_name(mended[a])}"
    right = symbol_name(mended[b])
    if [a, b].all(at => [a, b].any(other => shown[at].color == mended[other].color)) {
      clues.push("{start} and the {right} do meet, but not this way around")
    } else if shown[a].color == mended[a].color {
      clues.push("{start} should meet the {right}, not the {symbol_name(shown[b])}")
    }
  }

  clues
}

fn check_explanations(solid: Solid, seed: Int, level: Level) {
  key = draw(Question(solid, seed, level))
  folded = ink_model.fold(ink_model.read_pattern(key))
  for letter in letters {
    shown = ink_model.read_faces(key, "choice-{letter}")
    if folded.can_show(shown) { continue }
    mended = ink_model.read_faces(key, "mended-{letter}")
    expect folded.can_show(mended)
    check_box_labels(key, "mended-{letter}", "labels-{letter}")
    expect ink_model.caption_below(key, shown) == "as shown"
    expect ink_model.caption_below(key, mended) == "as it really folds"

    // The box has one flaw, which its heading names.
    mistakes =
      List.filled_by(shown.size, at => at).filter_map(at => mistake_in(shown[at], mended[at]))
    expect mistakes.size == 1 or mistakes == [Mistake.swapped, :swapped]
    check_panel(key, letter, mistakes[0].heading)

    // Just the faces that differ are outlined.
    outlines = ink_model.group(key, "flaw-{letter}")
      .trim()
      .lines()
      .map(line => ink_model.read_points(ink_model.attribute(line, "points")))
    for at, face in shown {
      is_outlined = outlines.any(points => face.corners.all(corner => points.has(corner)))
      expect is_outlined == not face.matches(mended[at], 0)
    }

    // A fifth row would run into the next panel.
    expect read_labels(key, "explanation-{letter}").size <= 4
    text = ink_model.read_paragraph(key, "explanation-{letter}")
    sentences = text.trim_suffix(".").split_text(". ").map(sentence => copy sentence)
    allowed = true_sentences(key, shown, mended)
    expect sentences.size == 2
    expect sentences[0].contains(mistakes[0].change)
    expect allowed.has(sentences[0])

    // However a clue is worded, it never asks for a face that the true view doesn't have.
    if sentences[1].cut_text(" should ") is (subject, some(_)) {
      for face in folded.faces.filter(face => subject.contains(symbol_name(face))) {
        expect mended.any(right => right.color == face.color)
      }
    }

    match level {
      :standard => {
        expect mistakes[0].clues.any(clue => sentences[1].contains(clue))
        expect allowed.has(sentences[1])
      }
      :hard => {
        expect mistakes[0] != :mirrored
        expect true_edge_clues(key, shown, mended).has(sentences[1])
      }
    }
  }
}

test "all that the key says of a false box is true of its ink" (
  solid: Solid,
  seed: Int,
  level: Level,
) {
  check_explanations(solid, seed, level)
}

test "the keys of each solid's first hundred seeds say only what's true of the false boxes" {
  set_time_limit(120s)
  solid = each(Solid.all)
  level = each(Level.all)
  for seed in 0..100 { check_explanations(solid, seed, level) }
}

test "a clue's order leaves out a face that should be out of sight" {
  expect ink_model.read_paragraph(draw(Question(:cube, 8)), "explanation-B")
    == "The letter F has changed places with the double arrow, and should be out of sight. The double arrow, cross and ring should go clockwise around their corner, in that order."
}

// These are from the program as it was when a clue took its order from the false box.
test "the order for a swap of two faces in sight hasn't changed" {
  (solid, seed, order) = each(
    (Solid.cube, 3, "The cross, heart and double arrow"),
    (Solid.cube, 5, "The musical note, letter J and double arrow"),
    (Solid.octahedron, 7, "The heart, letter F, ring and letter J"),
    (Solid.octahedron, 15, "The letter R, lightning bolt, bent arrow and double arrow"),
  )

  key = draw(Question(solid, seed))
  texts = letters.map(letter => ink_model.read_paragraph(key, "explanation-{letter}"))
  expect texts.any(text => text.contains("{order} should go clockwise"))
}
