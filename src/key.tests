// These test what a key draws, and where. explanation.tests has the words about each false box.
import ./ink_model { Face }
import ./key_model { FalseBox, PrintedKey, read_key }
import ./question { Level }
import ./solid { Solid }

fn printed_key(solid: Solid, seed: Int, level: Level) -> PrintedKey {
  read_key(draw(Question(solid, seed, level)))
}

test "two edges have the same number exactly when they meet" (
  solid: Solid,
  seed: Int,
  level: Level,
) {
  key = printed_key(solid, seed, level)
  faces = key.folded.faces
  for at, face in faces {
    for side in 0..face.corners.size {
      (other, other_side) = key.folded.meeting(at, side)
      number = key.number_beside(face, side)
      expect (number is none) == (face.shared_side(faces[other]) is not none)
      expect number == key.number_beside(faces[other], other_side)
    }
  }

  expect key.numbers.all(label => key.numbers.count(other => other.words == label.words) == 2)
}

// Checks that a true view's cut edges have the pattern's numbers, and that its folds have none.
fn check_box_labels(key: PrintedKey, letter: Str, view: [Face]) {
  labels = key.labels_in("labels-{letter}")
  var numbered_count = 0
  for at, a in view {
    for b in view[..at] {
      (_, side) = a.shared_side(b) else continue
      spots = [0.2, 0.8].map(along => b.corner(side).mix(b.corner(side + 1), along))
      found = labels.first_where(label => spots.any(spot => (label.at - spot).length() < 6.0))
      words = if found is some(label) { "edge {label.words}" } else { "the fold" }
      expect key.meeting_edge(a, b) == words
      if found is not none { numbered_count += 1 }
    }
  }

  expect labels.size == numbered_count
}

// Checks that a box has this heading just above it, and its explanation just below.
fn check_panel(key: PrintedKey, letter: Str, box: [Face], heading: Str) {
  (low, high) = ink_model.bounds(box)
  column = ink_model.read_labels(key.svg).filter(label => (label.at.x - low.x).abs() < 40.0)
  above = column.filter(label => high.y < label.at.y < high.y + 40.0)
  expect above.map(label => copy label.words) == ["{letter}: {heading}"]
  below = column.filter(label => low.y - 100.0 < label.at.y < low.y)
  expect below == key.labels_in("explanation-{letter}")
}

test "the key names the box that folds up, and numbers its edges" (
  solid: Solid,
  seed: Int,
  level: Level,
) {
  question = Question(solid, seed, level)
  key = read_key(draw(question))
  answer = ink_model.between(key.svg, "the answer is ", "<")
  expect ink_model.read_labels(key.svg)[0].words == "Key: the answer is {answer}"
  expect key.svg.count("This one folds up") == 1
  expect ink_model.foldable_letters(sheet.draw(question)) == [answer]
  expect ink_model.foldable_letters(key.svg) == [answer]

  box = ink_model.read_faces(key.svg, "choice-{answer}")
  check_panel(key, answer, box, "This one folds up")
  check_box_labels(key, answer, box)
}

// Whether two drawings are the same, except for their size and where they are on the page.
fn is_same_drawing(a: [Face], b: [Face]) -> Bool {
  if a.size != b.size { return false }
  for at, face in a {
    if not face.matches(b[at], 0) { return false }
    for other, neighbor in a {
      if face.shared_side(neighbor) != b[at].shared_side(b[other]) { return false }
    }
  }

  true
}

test "the key has the same pattern and boxes as the question sheet" (
  solid: Solid,
  seed: Int,
  level: Level,
) {
  question = Question(solid, seed, level)
  key = draw(question)
  (in_key, on_sheet) = (ink_model.read_sheet(key), ink_model.read_sheet(sheet.draw(question)))
  expect is_same_drawing(in_key.pattern, on_sheet.pattern)
  for at, box in in_key.boxes { expect is_same_drawing(box, on_sheet.boxes[at]) }

  ink_model.check_dashes(key)
}

fn check_true_view(key: PrintedKey, box: FalseBox) {
  expect key.folded.can_show(box.mended)
  check_box_labels(key, box.letter, box.mended)
}

fn check_captions(key: PrintedKey, box: FalseBox) {
  expect ink_model.caption_below(key.svg, box.shown) == "as shown"
  expect ink_model.caption_below(key.svg, box.mended) == "as it really folds"
}

// Just the faces that differ are outlined.
fn check_outlines(key: PrintedKey, box: FalseBox) {
  outlines = ink_model.group(key.svg, "flaw-{box.letter}")
    .trim()
    .lines()
    .map(line => ink_model.read_points(ink_model.attribute(line, "points")))
  for at, face in box.shown {
    is_outlined = outlines.any(points => face.corners.all(corner => points.has(corner)))
    expect is_outlined == not face.matches(box.mended[at], 0)
  }
}

fn check_layout(key: PrintedKey, box: FalseBox) {
  check_panel(key, box.letter, box.shown, box.mistake().heading)

  // A fifth row would run into the next panel.
  expect key.labels_in("explanation-{box.letter}").size <= 4
}

test "each false box is beside a true view, whose edges are numbered" (
  solid: Solid,
  seed: Int,
  level: Level,
) {
  key = printed_key(solid, seed, level)
  for box in key.false_boxes() { check_true_view(key, box) }
}

test "captions tell a false box from its true view" (solid: Solid, seed: Int, level: Level) {
  key = printed_key(solid, seed, level)
  for box in key.false_boxes() { check_captions(key, box) }
}

test "just the wrong faces of a false box are outlined" (solid: Solid, seed: Int, level: Level) {
  key = printed_key(solid, seed, level)
  for box in key.false_boxes() { check_outlines(key, box) }
}

test "a false box's heading names its mistake, and its explanation fits below it" (
  solid: Solid,
  seed: Int,
  level: Level,
) {
  key = printed_key(solid, seed, level)
  for box in key.false_boxes() { check_layout(key, box) }
}

test "the keys of each solid's first hundred seeds draw their false boxes rightly" {
  set_time_limit(120s)
  solid = each(Solid.all)
  level = each(Level.all)
  for seed in 0..100 {
    key = printed_key(solid, seed, level)
    for box in key.false_boxes() {
      check_true_view(key, box)
      check_captions(key, box)
      check_outlines(key, box)
      check_layout(key, box)
    }
  }
}
