import ./ink_model { Face, Folded }
import ./key_model { FalseBox, Mistake, PrintedKey, read_key }
import ./portraits
import ./question { Level }
import ./solid { Solid }

fn printed_key(solid: Solid, seed: Int, level: Level) -> PrintedKey {
  read_key(draw(Question(solid, seed, level)))
}

test "two edges have the same number exactly when they meet" (
  solid: Solid,
  seed: Int,
  level: Level,
) {
  key = printed_key(solid, seed, level)
  faces = key.folded.faces
  for at, face in faces {
    for side in 0..face.corners.size {
      (other, other_side) = key.folded.meeting(at, side)
      number = key.number_beside(face, side)
      expect (number is none) == (face.shared_side(faces[other]) is not none)
      expect number == key.number_beside(faces[other], other_side)
    }
  }

  expect key.numbers.all(label => key.numbers.count(other => other.words == label.words) == 2)
}

// Checks that a true view's cut edges have the pattern's numbers, and that its folds have none.
fn check_box_labels(key: PrintedKey, letter: Str, view: [Face]) {
  labels = key.labels_in("labels-{letter}")
  var numbered_count = 0
  for at, a in view {
    for b in view[..at] {
      (_, side) = a.shared_side(b) else continue
      spots = [0.2, 0.8].map(along => b.corner(side).mix(b.corner(side + 1), along))
      found = labels.first_where(label => spots.any(spot => (label.at - spot).length() < 6.0))
      words = if found is some(label) { "edge {label.words}" } else { "the fold" }
      expect key.meeting_edge(a, b) == words
      if found is not none { numbered_count += 1 }
    }
  }

  expect labels.size == numbered_count
}

// Checks that a box has this heading just above it, and its explanation just below.
fn check_panel(key: PrintedKey, letter: Str, box: [Face], heading: Str) {
  (low, high) = ink_model.bounds(box)
  column = ink_model.read_labels(key.svg).filter(label => (label.at.x - low.x).abs() < 40.0)
  above = column.filter(label => high.y < label.at.y < high.y + 40.0)
  expect above.map(label => copy label.words) == ["{letter}: {heading}"]
  below = column.filter(label => low.y - 100.0 < label.at.y < low.y)
  expect below == key.labels_in("explanation-{letter}")
}

test "the key names the box that folds up, and numbers its edges" (
  solid: Solid,
  seed: Int,
  level: Level,
) {
  question = Question(solid, seed, level)
  key = read_key(draw(question))
  answer = ink_model.between(key.svg, "the answer is ", "<")
  expect ink_model.read_labels(key.svg)[0].words == "Key: the answer is {answer}"
  expect key.svg.count("This one folds up") == 1
  expect ink_model.foldable_letters(sheet.draw(question)) == [answer]
  expect ink_model.foldable_letters(key.svg) == [answer]

  box = ink_model.read_faces(key.svg, "choice-{answer}")
  check_panel(key, answer, box, "This one folds up")
  check_box_labels(key, answer, box)
}

// Whether two drawings are the same, except for their size and where they are on the page.
fn is_same_drawing(a: [Face], b: [Face]) -> Bool {
  if a.size != b.size { return false }
  for at, face in a {
    if not face.matches(b[at], 0) { return false }
    for other, neighbor in a {
      if face.shared_side(neighbor) != b[at].shared_side(b[other]) { return false }
    }
  }

  true
}

test "the key has the same pattern and boxes as the question sheet" (
  solid: Solid,
  seed: Int,
  level: Level,
) {
  question = Question(solid, seed, level)
  key = draw(question)
  (in_key, on_sheet) = (ink_model.read_sheet(key), ink_model.read_sheet(sheet.draw(question)))
  expect is_same_drawing(in_key.pattern, on_sheet.pattern)
  for at, box in in_key.boxes { expect is_same_drawing(box, on_sheet.boxes[at]) }

  ink_model.check_dashes(key)
}

fn symbol_name(face: Face) -> Text { portraits.name_of(face.color) }

// Lists the corners the other way around, so that `matches` compares the face's mirror image.
fn flipped(face: Face) -> Face {
  Face {
    ..face,
    corners: List.filled_by(face.corners.size, i => face.corner(face.corners.size + 1 - i)),
  }
}

// Whether these faces go clockwise around a corner once the pattern is folded.
fn really_go_clockwise(folded: Folded, view: [Face]) -> Bool {
  corners = view.map(shown => folded.corners_of(shown))
  normals = corners.map(face => (face[1] - face[0]).cross(face[2] - face[1]))
  corners[0].any(point => corners.all(face => face.any(other => (other - point).length() < 1.0)))
    and normals[0].cross(normals[1]).dot(normals[2]) < 0.0
}

// Returns every sentence that would be true of a box, judging only by the ink on the key.
fn true_sentences(key: PrintedKey, box: FalseBox) -> List<Text> {
  FalseBox { shown, mended, .. } = box
  sides = shown[0].corners.size
  turns: List<Str> = if sides == 3 {
    ["a third of a turn counterclockwise", "a third of a turn clockwise"]
  } else {
    ["a quarter turn counterclockwise", "a half turn", "a quarter turn clockwise"]
  }

  var sentences: List<Text> = ["Folding can turn a picture, but never flips it"]
  for at, face in shown {
    subject = "The {symbol_name(face)}"
    right = mended[at]
    if face.color != right.color {
      is_seen = mended.any(other => other.color == face.color)
      ending = if is_seen { "" } else { ", and should be out of sight" }
      sentences.push("{subject} has changed places with the {symbol_name(right)}{ending}")
    } else if not face.matches(right, 0) {
      for step in 0..sides {
        if box.mistake_at(at) == :mirrored and flipped(face).matches(right, step) {
          sentences.push("{subject} is a mirror image of the one on the pattern")
        }

        if step > 0 and right.matches(face, step) {
          sentences.push("{subject} is rotated {turns[step - 1]}")
        }
      }
    }

    for other in shown.filter(other => face.shared_side(other) is not none) {
      pair = "{subject} and the {symbol_name(other)}"
      if key.meeting_edge(face, other) is some(edge) {
        if shown.size == 2 {
          sentences.push("{pair} do meet, at {edge}, but not this way around")
        }

        if not face.matches(right, 0) {
          sentences.push("See how it sits against {edge}, where it meets the {symbol_name(other)}")
        }
      } else if sides == 4 {
        sentences.push("{pair} fold to opposite faces, so they can't be seen together")
      } else {
        sentences.push("{pair} don't share an edge once the pattern is folded")
      }
    }
  }

  // An order has to be the true view's, starting anywhere.
  for start in 0..mended.size {
    order = (mended[start..] + mended[..start]).reversed()
    if order.size > 2 and really_go_clockwise(key.folded, order) {
      names = order.map(face => symbol_name(face))
      list = "{names[..names.size - 1].join(", ")} and {names[names.size - 1]}"
      sentences.push("The {list} should go clockwise around their corner, in that order")
    }
  }

  sentences
}

// Returns each true way to name a numbered edge where a box has two faces that can't meet like
// that.
fn true_edge_clues(key: PrintedKey, box: FalseBox) -> List<Text> {
  FalseBox { shown, mended, .. } = box
  var clues = List<Text>()
  for (a, b) in ink_model.touching_pairs(shown).flat_map(((a, b)) => [(a, b), (b, a)]) {
    edge = key.meeting_edge(mended[a], mended[b]) else panic("a true view's faces meet")
    if edge == "the fold" or key.folded.can_show([shown[a], shown[b]]) { continue }
    start = "It goes wrong at {edge}, where the {symbol_name(mended[a])}"
    right = symbol_name(mended[b])
    if [a, b].all(at => [a, b].any(other => shown[at].color == mended[other].color)) {
      clues.push("{start} and the {right} do meet, but not this way around")
    } else if shown[a].color == mended[a].color {
      clues.push("{start} should meet the {right}, not the {symbol_name(shown[b])}")
    }
  }

  clues
}

fn check_true_view(key: PrintedKey, box: FalseBox) {
  expect key.folded.can_show(box.mended)
  check_box_labels(key, box.letter, box.mended)
}

fn check_captions(key: PrintedKey, box: FalseBox) {
  expect ink_model.caption_below(key.svg, box.shown) == "as shown"
  expect ink_model.caption_below(key.svg, box.mended) == "as it really folds"
}

// Just the faces that differ are outlined.
fn check_outlines(key: PrintedKey, box: FalseBox) {
  outlines = ink_model.group(key.svg, "flaw-{box.letter}")
    .trim()
    .lines()
    .map(line => ink_model.read_points(ink_model.attribute(line, "points")))
  for at, face in box.shown {
    is_outlined = outlines.any(points => face.corners.all(corner => points.has(corner)))
    expect is_outlined == not face.matches(box.mended[at], 0)
  }
}

fn check_layout(key: PrintedKey, box: FalseBox) {
  check_panel(key, box.letter, box.shown, box.mistake().heading)

  // A fifth row would run into the next panel.
  expect key.labels_in("explanation-{box.letter}").size <= 4
}

test "each false box is beside a true view, whose edges are numbered" (
  solid: Solid,
  seed: Int,
  level: Level,
) {
  key = printed_key(solid, seed, level)
  for box in key.false_boxes() { check_true_view(key, box) }
}

test "captions tell a false box from its true view" (solid: Solid, seed: Int, level: Level) {
  key = printed_key(solid, seed, level)
  for box in key.false_boxes() { check_captions(key, box) }
}

test "just the wrong faces of a false box are outlined" (solid: Solid, seed: Int, level: Level) {
  key = printed_key(solid, seed, level)
  for box in key.false_boxes() { check_outlines(key, box) }
}

test "a false box's heading names its mistake, and its explanation fits below it" (
  solid: Solid,
  seed: Int,
  level: Level,
) {
  key = printed_key(solid, seed, level)
  for box in key.false_boxes() { check_layout(key, box) }
}

test "the keys of each solid's first hundred seeds draw their false boxes rightly" {
  set_time_limit(120s)
  solid = each(Solid.all)
  level = each(Level.all)
  for seed in 0..100 {
    key = printed_key(solid, seed, level)
    for box in key.false_boxes() {
      check_true_view(key, box)
      check_captions(key, box)
      check_outlines(key, box)
      check_layout(key, box)
    }
  }
}

// Returns the sentence that says what has changed, and the clue that says how to see it.
fn read_explanation(key: PrintedKey, box: FalseBox) -> (Text, Text) {
  text = ink_model.read_paragraph(key.svg, "explanation-{box.letter}")
  sentences = text.trim_suffix(".").split_text(". ").map(sentence => copy sentence)
  expect sentences.size == 2
  (sentences[0], sentences[1])
}

table change_words(mistake: Mistake) -> Str {
  :swapped  => "changed places"
  :turned   => "is rotated"
  :mirrored => "mirror image"
}

// A standard question's clue has one of these.
table clue_words(mistake: Mistake) -> List<Str> {
  :swapped  => ["meet, at", "opposite", "share", "go clockwise"]
  :turned   => ["See how it sits"]
  :mirrored => ["never flips"]
}

fn check_wording(key: PrintedKey, box: FalseBox, level: Level) {
  (change, clue) = read_explanation(key, box)
  mistake = box.mistake()
  allowed = true_sentences(key, box)
  expect change.contains(change_words(mistake))
  expect allowed.has(change)

  match level {
    :standard => {
      expect clue_words(mistake).any(words => clue.contains(words))
      expect allowed.has(clue)
    }
    :hard => {
      expect mistake != :mirrored
      expect true_edge_clues(key, box).has(clue)
    }
  }
}

// This doesn't go by the list of true sentences, so it would catch a mistake in that list too.
fn check_faces_asked_for(key: PrintedKey, box: FalseBox) {
  (_, clue) = read_explanation(key, box)
  (subject, some(_)) = clue.cut_text(" should ") else return
  for face in key.folded.faces.filter(face => subject.contains(symbol_name(face))) {
    expect box.mended.any(right => right.color == face.color)
  }
}

test "each sentence of an explanation is true of its box's ink" (
  solid: Solid,
  seed: Int,
  level: Level,
) {
  key = printed_key(solid, seed, level)
  for box in key.false_boxes() { check_wording(key, box, level) }
}

test "a clue never asks for a face that the true view doesn't have" (
  solid: Solid,
  seed: Int,
  level: Level,
) {
  key = printed_key(solid, seed, level)
  for box in key.false_boxes() { check_faces_asked_for(key, box) }
}

test "the keys of each solid's first hundred seeds explain their false boxes truly" {
  set_time_limit(120s)
  solid = each(Solid.all)
  level = each(Level.all)
  for seed in 0..100 {
    key = printed_key(solid, seed, level)
    for box in key.false_boxes() {
      check_wording(key, box, level)
      check_faces_asked_for(key, box)
    }
  }
}

test "a clue's order leaves out a face that should be out of sight" {
  expect ink_model.read_paragraph(draw(Question(:cube, 8)), "explanation-B")
    == "The letter F has changed places with the double arrow, and should be out of sight. The double arrow, cross and ring should go clockwise around their corner, in that order."
}

// These are from the program as it was when a clue took its order from the false box.
test "the order for a swap of two faces in sight hasn't changed" {
  (solid, seed, order) = each(
    (Solid.cube, 3, "The cross, heart and double arrow"),
    (Solid.cube, 5, "The musical note, letter J and double arrow"),
    (Solid.octahedron, 7, "The heart, letter F, ring and letter J"),
    (Solid.octahedron, 15, "The letter R, lightning bolt, bent arrow and double arrow"),
  )

  key = draw(Question(solid, seed))
  texts = letters.map(letter => ink_model.read_paragraph(key, "explanation-{letter}"))
  expect texts.any(text => text.contains("{order} should go clockwise"))
}
