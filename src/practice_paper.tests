import ./sheet

fn levels_of(count: QuestionCount) -> Text {
  paper = Paper(Plan { count, solids: :octahedron, levels: :mixed, seed: 5 })
  paper.questions.map(question => question.level.name).join(" ")
}

// The first half is standard, rounding up.
test levels_of {
  1 => "standard"
  2 => "standard hard"
  3 => "standard standard hard"
  4 => "standard standard hard hard"
  5 => "standard standard standard hard hard"
}

test "each question is the single one for its seed, solid and level" (seed: PaperSeed) {
  paper = Paper(Plan { count: 5, solids: :mixed, levels: :mixed, seed })
  expect paper.questions.map(question => sheet.draw(question)) == [
    sheet.draw(Question(:cube, 1000 * seed + 1, :standard)),
    sheet.draw(Question(:tetrahedron, 1000 * seed + 2, :standard)),
    sheet.draw(Question(:octahedron, 1000 * seed + 3, :standard)),
    sheet.draw(Question(:cube, 1000 * seed + 4, :hard)),
    sheet.draw(Question(:tetrahedron, 1000 * seed + 5, :hard)),
  ]
}

test "the list has a line for each question" {
  paper = Paper(Plan { count: 2, solids: :mixed, levels: :mixed, seed: 0 })
  hard = letters[Question(:tetrahedron, 2, :hard).answer]
  expect paper.list() == "1 cube standard 1 D\n2 tetrahedron hard 2 {hard}\n"
}

// The hard cubes are slow to make, so the long papers are left to test/largest.sh.
type FewAnswers = List<Answer> where 1 <= it.size <= 4

test "each question has its wanted answer, and stays if it had that already" (
  answers: FewAnswers,
  solids: Solids,
  levels: Levels,
  seed: PaperSeed,
) {
  set_time_limit(120s)
  plan = Plan { count: answers.size, solids, levels, seed }
  chosen = Paper(Plan { ..plan, answers }).questions
  expect chosen.map(question => question.answer) == answers
  for at, usual in Paper(plan).questions {
    expect chosen[at].decoration.solid == usual.decoration.solid and chosen[at].level == usual.level
    expect (sheet.draw(chosen[at]) == sheet.draw(usual)) == (usual.answer == answers[at])
  }
}

test "no question appears twice in the longest paper, even if all have one answer" {
  answers = List.filled(100, Answer(each(0..4)))
  plan = Plan { count: 100, solids: :tetrahedron, levels: :standard, seed: 999_999_999, answers }
  questions = Paper(plan).questions
  expect Set.of(questions.map(question => question.seed)).size == 100
  expect questions.all(question => questions.count(other => question.has_boxes_of(other)) == 1)
}

// In each of these, the first seed with the wanted answer has the same boxes as a question that
// stays. That one comes earlier in one paper, and later in the other.
test "a replacement doesn't repeat a question that stays" {
  (seed, replaced, answer, kept) = each((8, 30, 2, 10), (809, 5, 1, 34))
  plan = Plan { count: 35, solids: :tetrahedron, levels: :hard, seed }
  usual = Paper(plan).questions
  expect usual[replaced].replacement(answer, []).has_boxes_of(usual[kept])

  var answers: List<Answer> = usual.map(question => question.answer)
  answers[replaced] = answer
  chosen = Paper(Plan { ..plan, answers }).questions
  expect chosen[kept].seed == usual[kept].seed
  expect chosen[replaced].answer == answer and not chosen[replaced].has_boxes_of(chosen[kept])
}
