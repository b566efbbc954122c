fn levels_of(count: QuestionCount) -> Text {
  paper = Paper(Plan { count, solids: :octahedron, levels: :mixed, seed: 5 })
  paper.questions.map(question => question.level.name).join(" ")
}

// The first half is standard, rounding up.
test levels_of {
  1 => "standard"
  2 => "standard hard"
  3 => "standard standard hard"
  4 => "standard standard hard hard"
  5 => "standard standard standard hard hard"
}

test "each question is the single one for its seed, solid and level" (seed: PaperSeed) {
  paper = Paper(Plan { count: 5, solids: :mixed, levels: :mixed, seed })
  expect paper.questions.map(question => sheet.draw(question)) == [
    sheet.draw(Question(:cube, 1000 * seed + 1, :standard)),
    sheet.draw(Question(:tetrahedron, 1000 * seed + 2, :standard)),
    sheet.draw(Question(:octahedron, 1000 * seed + 3, :standard)),
    sheet.draw(Question(:cube, 1000 * seed + 4, :hard)),
    sheet.draw(Question(:tetrahedron, 1000 * seed + 5, :hard)),
  ]
}

test "the list has a line for each question" {
  paper = Paper(Plan { count: 2, solids: :mixed, levels: :mixed, seed: 0 })
  hard = letters[Question(:tetrahedron, 2, :hard).answer]
  expect paper.list() == "1 cube standard 1 D\n2 tetrahedron hard 2 {hard}\n"
}
