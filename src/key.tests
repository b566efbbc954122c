import ./paper { Face }
import ./solid { Solid }

data Label { number: Text, at: paper.Point }

fn read_labels(key: Str, id: Str) -> List<Label> {
  paper.group(key, id).lines().filter(line => line.starts_with("<text")).map(line => {
    point = paper.read_points("{paper.attribute(line, "x")},{paper.attribute(line, "y")}")[0]
    Label { number: paper.between(line, ">", "<"), at: point }
  })
}

// Returns the number that's printed beside the middle of a side of the pattern.
fn number_beside(labels: [Label], face: Face, side: Int) -> Text? {
  middle = face.corner(side).mix(face.corner(side + 1), 0.5)
  near = labels.filter(label => (label.at - middle).length() < 25.0)
  expect near.size <= 1
  near.first().map(label => copy label.number)
}

test "two edges have the same number exactly when they meet" (solid: Solid, seed: Int) {
  key = draw(Question(solid, seed))
  faces = paper.read_faces(key, "pattern")
  labels = read_labels(key, "pattern-labels")
  folded = paper.fold(faces)
  for at, face in faces {
    for side in 0..face.corners.size {
      (other, other_side) = folded.meeting(at, side)
      number = number_beside(labels, face, side)
      expect (number is none) == (face.shared_side(faces[other]) is not none)
      expect number == number_beside(labels, faces[other], other_side)
    }
  }

  expect labels.all(label => labels.count(other => other.number == label.number) == 2)
}

// Returns the number of the edge where the faces with these two symbols meet, if it's cut.
fn number_between(key: Str, a: Face, b: Face) -> Text? {
  faces = paper.read_faces(key, "pattern")
  folded = paper.fold(faces)
  at = faces.find_where(face => face.color == a.color) else panic("it's on the pattern")
  for side in 0..a.corners.size {
    if faces[folded.meeting(at, side).0].color == b.color {
      return number_beside(read_labels(key, "pattern-labels"), faces[at], side)
    }
  }

  panic("the two faces don't meet")
}

fn check_box_labels(key: Str, box_id: Str, labels_id: Str) {
  view = paper.read_faces(key, box_id)
  labels = read_labels(key, labels_id)
  for at, a in view {
    for b in view[..at] {
      (_, side) = a.shared_side(b) else continue
      spot = b.corner(side).mix(b.corner(side + 1), 0.2)
      found = labels.first_where(label => (label.at - spot).length() < 6.0)
      expect found.map(label => copy label.number) == number_between(key, a, b)
    }
  }
}

test "the key names the box that folds up, and numbers its edges" (solid: Solid, seed: Int) {
  question = Question(solid, seed)
  key = draw(question)
  answer = paper.between(key, "the answer is ", "<")
  expect key.contains(">{answer}: This one folds up<") and key.count("This one folds up") == 1
  for drawing in [sheet.draw(question), key] {
    folded = paper.fold(paper.read_faces(drawing, "pattern"))
    for letter in letters {
      expect folded.can_show(paper.read_faces(drawing, "choice-{letter}")) == (letter == answer)
    }
  }

  check_box_labels(key, "choice-{answer}", "labels-{answer}")
}
