// A model of what a reader finds on a key: its edge numbers, and each false box beside a true view.
// Like ink_model.tests, it uses none of the program's code.
import ./ink_model { Face, Folded, Label, box_letters }

// `numbers` are the labels around the pattern.
pub data PrintedKey { svg: Text, folded: Folded, numbers: List<Label> }

pub fn read_key(svg: Str) -> PrintedKey {
  numbers = ink_model.read_labels(ink_model.group(svg, "pattern-labels"))
  PrintedKey { svg, folded: ink_model.fold(ink_model.read_pattern(svg)), numbers }
}

pub fn PrintedKey.labels_in(self, id: Str) -> List<Label> {
  ink_model.read_labels(ink_model.group(@svg, id))
}

// Returns the number that's printed beside the middle of a side of the pattern.
pub fn PrintedKey.number_beside(self, face: Face, side: Int) -> Text? {
  middle = face.corner(side).mix(face.corner(side + 1), 0.5)
  near = @numbers.filter(label => (label.at - middle).length() < 25.0)
  expect near.size <= 1
  near.first().map(label => copy label.words)
}

// Returns the words for the edge where two faces meet on the folded pattern, if they do.
pub fn PrintedKey.meeting_edge(self, a: Face, b: Face) -> Text? {
  faces = @folded.faces
  at = ink_model.find_face(faces, a)
  for side in 0..a.corners.size {
    if faces[@folded.meeting(at, side).0].color == b.color {
      return if @number_beside(faces[at], side) is some(n) { "edge {n}" } else { "the fold" }
    }
  }

  none
}

// `shown` can't be folded from the pattern, and `mended` is the view that's drawn beside it.
pub data FalseBox { letter: Text, shown: List<Face>, mended: List<Face> }

pub fn PrintedKey.false_boxes(self) -> List<FalseBox> {
  var found = List<FalseBox>()
  for at, shown in ink_model.read_sheet(@svg).boxes {
    if @folded.can_show(shown) { continue }
    letter = box_letters[at]
    found.push(FalseBox { letter, shown, mended: ink_model.read_faces(@svg, "mended-{letter}") })
  }

  expect found.size == 3
  found
}

pub table Mistake | heading: Str {
  swapped         | "Swapped faces"
  turned          | "Turned face"
  mirrored        | "Mirrored face"
}

// Judges by the ink what's wrong with a face, if anything. A turned arrow is also a mirror image of
// the right one, but it counts as turned.
pub fn FalseBox.mistake_at(self, place: Int) -> Mistake? {
  (face, right) = (@shown[place], @mended[place])
  if face.color != right.color { return :swapped }
  if face.matches(right, 0) { return none }
  for step in 1..face.corners.size {
    if face.matches(right, step) { return :turned }
  }

  :mirrored
}

// A box has just one mistake, though a swap may show on two faces.
pub fn FalseBox.mistake(self) -> Mistake {
  mistakes = List.filled_by(@shown.size, at => at).filter_map(at => @mistake_at(at))
  expect mistakes.size == 1 or mistakes == [Mistake.swapped, :swapped]
  mistakes[0]
}
