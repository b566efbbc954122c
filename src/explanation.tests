// These hold what a key says of each false box against the ink beside it.
import ./answer { letters }
import ./ink_model { Face, Folded }
import ./key
import ./key_model { FalseBox, Mistake, PrintedKey, read_key }
import ./portraits
import ./question { Level }
import ./solid { Solid }

fn symbol_name(face: Face) -> Text { portraits.name_of(face.color) }

// Lists the corners the other way around, so that `matches` compares the face's mirror image.
fn flipped(face: Face) -> Face {
  Face {
    ..face,
    corners: List.filled_by(face.corners.size, i => face.corner(face.corners.size + 1 - i)),
  }
}

// Whether these faces go clockwise around a corner once the pattern is folded.
fn really_go_clockwise(folded: Folded, view: [Face]) -> Bool {
  corners = view.map(shown => folded.corners_of(shown))
  normals = corners.map(face => (face[1] - face[0]).cross(face[2] - face[1]))
  corners[0].any(point => corners.all(face => face.any(other => (other - point).length() < 1.0)))
    and normals[0].cross(normals[1]).dot(normals[2]) < 0.0
}

// Returns every sentence that would be true of a box, judging only by the ink on the key.
fn true_sentences(printed: PrintedKey, box: FalseBox) -> List<Text> {
  FalseBox { shown, mended, .. } = box
  sides = shown[0].corners.size
  turns: List<Str> = if sides == 3 {
    ["a third of a turn counterclockwise", "a third of a turn clockwise"]
  } else {
    ["a quarter turn counterclockwise", "a half turn", "a quarter turn clockwise"]
  }

  var sentences: List<Text> = ["Folding can turn a picture, but never flips it"]
  for at, face in shown {
    subject = "The {symbol_name(face)}"
    right = mended[at]
    if face.color != right.color {
      is_seen = mended.any(other => other.color == face.color)
      ending = if is_seen { "" } else { ", and should be out of sight" }
      sentences.push("{subject} has changed places with the {symbol_name(right)}{ending}")
    } else if not face.matches(right, 0) {
      for step in 0..sides {
        if box.mistake_at(at) == :mirrored and flipped(face).matches(right, step) {
          sentences.push("{subject} is a mirror image of the one on the pattern")
        }

        if step > 0 and right.matches(face, step) {
          sentences.push("{subject} is rotated {turns[step - 1]}")
        }
      }
    }

    for other in shown.filter(other => face.shared_side(other) is not none) {
      pair = "{subject} and the {symbol_name(other)}"
      if printed.meeting_edge(face, other) is some(edge) {
        if shown.size == 2 {
          sentences.push("{pair} do meet, at {edge}, but not this way around")
        }

        if not face.matches(right, 0) {
          sentences.push("See how it sits against {edge}, where it meets the {symbol_name(other)}")
        }
      } else if sides == 4 {
        sentences.push("{pair} fold to opposite faces, so they can't be seen together")
      } else {
        sentences.push("{pair} don't share an edge once the pattern is folded")
      }
    }
  }

  // An order has to be the true view's, starting anywhere.
  for start in 0..mended.size {
    order = (mended[start..] + mended[..start]).reversed()
    if order.size > 2 and really_go_clockwise(printed.folded, order) {
      names = order.map(face => symbol_name(face))
      list = "{names[..names.size - 1].join(", ")} and {names[names.size - 1]}"
      sentences.push("The {list} should go clockwise around their corner, in that order")
    }
  }

  sentences
}

// Returns each true way to name a numbered edge where a box has two faces that can't meet like
// that.
fn true_edge_clues(printed: PrintedKey, box: FalseBox) -> List<Text> {
  FalseBox { shown, mended, .. } = box
  var clues = List<Text>()
  for (a, b) in ink_model.touching_pairs(shown).flat_map(((a, b)) => [(a, b), (b, a)]) {
    edge = printed.meeting_edge(mended[a], mended[b]) else panic("a true view's faces meet")
    if edge == "the fold" or printed.folded.can_show([shown[a], shown[b]]) { continue }
    start = "It goes wrong at {edge}, where the {symbol_name(mended[a])}"
    right = symbol_name(mended[b])
    if [a, b].all(at => [a, b].any(other => shown[at].color == mended[other].color)) {
      clues.push("{start} and the {right} do meet, but not this way around")
    } else if shown[a].color == mended[a].color {
      clues.push("{start} should meet the {right}, not the {symbol_name(shown[b])}")
    }
  }

  clues
}

// Returns the sentence that says what has changed, and the clue that says how to see it.
fn read_explanation(printed: PrintedKey, box: FalseBox) -> (Text, Text) {
  text = ink_model.read_paragraph(printed.svg, "explanation-{box.letter}")
  sentences = text.trim_suffix(".").split_text(". ").map(sentence => copy sentence)
  expect sentences.size == 2
  (sentences[0], sentences[1])
}

table change_words(mistake: Mistake) -> Str {
  :swapped  => "changed places"
  :turned   => "is rotated"
  :mirrored => "mirror image"
}

// A standard question's clue has one of these.
table clue_words(mistake: Mistake) -> List<Str> {
  :swapped  => ["meet, at", "opposite", "share", "go clockwise"]
  :turned   => ["See how it sits"]
  :mirrored => ["never flips"]
}

fn check_wording(printed: PrintedKey, box: FalseBox, level: Level) {
  (change, clue) = read_explanation(printed, box)
  mistake = box.mistake()
  allowed = true_sentences(printed, box)
  expect change.contains(change_words(mistake))
  expect allowed.has(change)

  match level {
    :standard => {
      expect clue_words(mistake).any(words => clue.contains(words))
      expect allowed.has(clue)
    }
    :hard => {
      expect mistake != :mirrored
      expect true_edge_clues(printed, box).has(clue)
    }
  }
}

// This doesn't go by the list of true sentences, so it would catch a mistake in that list too.
fn check_faces_asked_for(printed: PrintedKey, box: FalseBox) {
  (_, clue) = read_explanation(printed, box)
  (subject, some(_)) = clue.cut_text(" should ") else return
  for face in printed.folded.faces.filter(face => subject.contains(symbol_name(face))) {
    expect box.mended.any(right => right.color == face.color)
  }
}

test "each sentence of an explanation is true of its box's ink" (
  solid: Solid,
  seed: Int,
  level: Level,
) {
  printed = read_key(key.draw(Question(solid, seed, level)))
  for box in printed.false_boxes() { check_wording(printed, box, level) }
}

test "a clue never asks for a face that the true view doesn't have" (
  solid: Solid,
  seed: Int,
  level: Level,
) {
  printed = read_key(key.draw(Question(solid, seed, level)))
  for box in printed.false_boxes() { check_faces_asked_for(printed, box) }
}

test "the keys of each solid's first hundred seeds explain their false boxes truly" {
  set_time_limit(120s)
  solid = each(Solid.all)
  level = each(Level.all)
  for seed in 0..100 {
    printed = read_key(key.draw(Question(solid, seed, level)))
    for box in printed.false_boxes() {
      check_wording(printed, box, level)
      check_faces_asked_for(printed, box)
    }
  }
}

test "a clue's order leaves out a face that should be out of sight" {
  expect ink_model.read_paragraph(key.draw(Question(:cube, 8)), "explanation-B")
    == "The letter F has changed places with the double arrow, and should be out of sight. The double arrow, cross and ring should go clockwise around their corner, in that order."
}

// These are from the program as it was when a clue took its order from the false box.
test "the order for a swap of two faces in sight hasn't changed" {
  (solid, seed, order) = each(
    (Solid.cube, 3, "The cross, heart and double arrow"),
    (Solid.cube, 5, "The musical note, letter J and double arrow"),
    (Solid.octahedron, 7, "The heart, letter F, ring and letter J"),
    (Solid.octahedron, 15, "The letter R, lightning bolt, bent arrow and double arrow"),
  )

  drawing = key.draw(Question(solid, seed))
  texts = letters.map(letter => ink_model.read_paragraph(drawing, "explanation-{letter}"))
  expect texts.any(text => text.contains("{order} should go clockwise"))
}
