// These measure whether a hard question's answer can be guessed without looking at its pattern.
import ./question { Question }
import ./solid { Solid }
import ./symbol { Picture }

// What a candidate could notice about one box by comparing it with each of the four: the symbols
// that they share, and the most faces that can be made to agree.
fn likeness(question: Question, box: [Picture]) -> List<(Int, Int)> {
  sides = question.decoration.solid.side_count
  places = List.filled_by(box.size, place => place)
  question.choices
    .map(other => {
      shared = box.count(picture => other.view.any(shown => shown.symbol == picture.symbol))
      agreeing = places.map(start => {
        places.count(at => box[at].looks_like(other.view[(at + start) % box.size], sides))
      })

      (shared, agreeing.max() else panic("a box has faces"))
    })
    .sorted()
}

// Learns from the first half of the questions which kinds of box tend to be the answer, and then
// guesses the rest. It never sees a pattern.
fn percent_guessed(questions: [Question]) -> Int {
  var seen = Map<Text, Int>(), right = Map<Text, Int>(), guessed = 0
  half = questions.size / 2
  for number, question in questions {
    all_kinds = question.choices.map(choice => "{likeness(question, choice.view)}")
    kinds = all_kinds.map(kind => "{kind} among {all_kinds.sorted()}")
    if number < half {
      for kind in kinds { seen.increment(kind) }
      right.increment(kinds[question.answer])
    } else {
      guess = kinds.find_max_by(
        kind => F64((right.get(kind) else 0) + 1) / F64((seen.get(kind) else 0) + 4)
      )
      if guess == question.answer { guessed += 1 }
    }
  }

  100 * guessed / half
}

// The questions are slow to make, so these checks share them.
test "comparing the boxes doesn't point to the answer, and nor does the standard answer" {
  set_time_limit(300s)
  solid = each(Solid.all)
  questions = List.filled_by(800, seed => Question(solid, seed, :hard))

  // Chance gives 25%.
  expect 18 <= percent_guessed(questions) <= 32

  // Each standard answer goes with each hard one about 50 times.
  var pairs = Map<(Int, Int), Int>()
  for question in questions {
    pairs.increment((Question(solid, question.seed).answer, question.answer))
  }

  expect pairs.size == 16 and pairs.all((_, count) => 28 <= count <= 72)

  // The order of the pattern's faces in the source favors no view.
  rotations = Set.of(questions.map(question => copy question.choices[question.answer].rotation))
  expect rotations.size == solid.shape().rotations.size
}
