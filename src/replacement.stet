// Finds a question to take the place of one that has the wrong answer, or repeats another.
//
// Moving the boxes would be quicker, but the sheet's seed would then give the wrong key. A
// replacement is an ordinary question, with a seed of its own.
part of question

// This is above the seed of any question in a paper, so no two of those share a replacement.
pub const replacement_step = 1_000_000_000_000

// Returns this question if it has the wanted answer, and otherwise its replacement.
pub fn Question.with_answer(self, answer: Answer) -> Question {
  claim result.answer == answer
  claim if @answer == answer { result == self }

  if @answer == answer { self } else { @replacement(answer, []) }
}

// Returns a question of the same solid and level, that has this answer and the boxes of none of
// `others`. Every answer tries the same seeds, so the one that's printed doesn't give it away.
pub fn Question.replacement(self, answer: Answer, others: [Question]) -> Question {
  claim result.answer == answer
  claim result.decoration.solid == @decoration.solid and result.level == @level
  claim result.seed >= replacement_step and (result.seed - @seed) % replacement_step == 0
  claim every other in others { not result.has_boxes_of(other) }

  var seed = @seed.floor_mod(replacement_step)
  loop {
    seed += replacement_step
    question = Question(@decoration.solid, seed, @level)
    if question.answer == answer and not others.any(other => question.has_boxes_of(other)) {
      return question
    }
  }
}
