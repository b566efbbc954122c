// A coach can make a key from the seed on last month's sheet, so what a seed gives must never
// change. If one of these fails, old sheets would get the wrong key, so don't just update it.
import crc { crc32 }
import ./answer { letters }
import ./ink_model
import ./key
import ./question { Level, Question }
import ./sheet
import ./solid { Solid }

// Returns the key's answer, and what it says of each false box.
fn verdicts(solid: Solid, seed: Int) -> List<Text> {
  drawing = key.draw(Question(solid, seed))
  answer = ink_model.between(drawing, "the answer is ", "<")
  letters.map(letter => {
    words = ink_model.read_paragraph(drawing, "explanation-{letter}")
    if letter == answer { "{letter}: the answer" } else { "{letter}: {words.cut('.').0}" }
  })
}

test "seed 1 gives the questions that it always has" {
  expect verdicts(:tetrahedron, 1) == [
    "A: the answer",
    "B: The letter R is rotated a third of a turn clockwise",
    "C: The musical note is a mirror image of the one on the pattern",
    "D: The musical note has changed places with the straight arrow, and should be out of sight",
  ]

  expect verdicts(:cube, 1) == [
    "A: The lightning bolt is a mirror image of the one on the pattern",
    "B: The letter F is rotated a half turn",
    "C: The straight arrow has changed places with the heart, and should be out of sight",
    "D: the answer",
  ]

  expect verdicts(:octahedron, 1) == [
    "A: The letter F is rotated a third of a turn counterclockwise",
    "B: The letter F is a mirror image of the one on the pattern",
    "C: The letter R has changed places with the clover, and should be out of sight",
    "D: the answer",
  ]
}

// Sums up the faces and symbols that the sheets show, and where the key puts each edge number. It
// leaves out colors, pens and wording, which can change without making an old sheet wrong.
fn fingerprint(solid: Solid, seeds: [Int], level: Level = :standard) -> u32 {
  var sum: u32 = 0
  for seed in seeds {
    question = Question(solid, seed, level)
    drawn = ink_model.read_sheet(sheet.draw(question))
    for face in drawn.pattern + drawn.boxes.join([]) {
      for point in face.corners + face.ink { sum = crc32(sum, "{point.x},{point.y} ") }
    }

    for label in ink_model.read_labels(ink_model.group(key.draw(question), "pattern-labels")) {
      sum = crc32(sum, "{label.words} at {label.at.x},{label.at.y} ")
    }
  }

  sum
}

fn first_hundred(solid: Solid) -> u32 { fingerprint(solid, List.filled_by(100, seed => seed)) }

test first_hundred {
  :tetrahedron => 3671117312
  :cube        => 297764714
  :octahedron  => 3441660314
}

// 999,999,999 is the largest seed that's chosen at random.
fn far_seeds(solid: Solid) -> u32 {
  fingerprint(solid, [-1, 999_999_999, 1 << 32, Int.min_value(), Int.max_value()])
}

test far_seeds {
  :tetrahedron => 2391318216
  :cube        => 1435946157
  :octahedron  => 3719068114
}

fn hard_seeds(solid: Solid) -> u32 {
  far = [-1, 999_999_999_100, Int.min_value(), Int.max_value()]
  fingerprint(solid, List.filled_by(50, seed => seed) + far, :hard)
}

test hard_seeds {
  :tetrahedron => 555894918
  :cube        => 2132141227
  :octahedron  => 2827655903
}
