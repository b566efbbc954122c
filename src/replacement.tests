import ./answer { letters }
import ./ink_model
import ./sheet

test "a replacement folds up into the wanted box, and its printed seed makes it again" (
  solid: Solid,
  seed: Int,
  level: Level,
  answer: Answer,
) {
  set_time_limit(120s)
  drawing = sheet.draw(Question(solid, seed, level).replacement(answer, []))
  expect ink_model.foldable_letters(drawing) == [letters[answer]]

  source = ink_model.between(drawing, ">{solid.name}, seed ", "<")
  printed_seed = source.cut(',').0.to_int() else panic("it names its seed")
  expect drawing == sheet.draw(Question(solid, printed_seed, level))
}

test "the smallest and largest seeds have replacements" {
  seed = each(Int.min_value(), -1, Int.max_value())
  answer = each(0..4)
  expect Question(:cube, seed).replacement(answer, []).answer == answer
}

test "a question that's already taken is passed over" {
  first = Question(each(Solid.all), 1)
  usual = first.replacement(0, [])
  expect first.replacement(0, [first]).seed == usual.seed
  next = first.replacement(0, [first, usual])
  expect next.seed > usual.seed and next.answer == 0
}

test "a replacement's seed doesn't hint at its answer" {
  var counts = Map<(Int, Int), Int>()
  for seed in 0..800 {
    question = Question(:tetrahedron, seed)
    for answer in 0..4 {
      tries = question.replacement(answer, []).seed / replacement_step
      counts.increment((min(tries, 5), answer))
    }
  }

  // For each number of tries, each answer has about a quarter of the questions.
  expect counts.size == 20
  for (tries, _), count in counts {
    total = counts.filter_map((key, n) => if key.0 == tries { n } else { none }).sum()
    expect 18 <= 100 * count / total <= 32
  }
}
