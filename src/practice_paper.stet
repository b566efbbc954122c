// A practice paper: a run of questions that one seed gives.
import ./answer { Answer, letters }
import ./question { Level, Question, replacement_step }
import ./solid { Solid }

pub type QuestionCount = Int where 1 <= it <= 100
pub type PaperSeed = Int where 0 <= it <= 999_999_999

pub table Solids | only: Solid? {
  tetrahedron    | :tetrahedron
  cube           | :cube
  octahedron     | :octahedron
  mixed          | none
}

pub table Levels | only: Level? {
  standard       | :standard
  hard           | :hard
  mixed          | none
}

// The options that make a paper.
pub data Plan {
  count: QuestionCount,
  solids: Solids,
  levels: Levels,
  seed: PaperSeed,
  answers: List<Answer>? = none,  // Without these, each question keeps the answer that it has.
} where answers is none or answers?.size == count

// The paper's own file, its key and its list are all made from one of these, so that they agree.
pub type Paper { pub readonly plan: Plan, pub readonly questions: List<Question> }
  claim @questions.size == @plan.count
  claim every at, question in @questions { is_question_number(@plan, at + 1, question) }
  claim if @plan.answers is some(answers) {
    every at, question in @questions { question.answer == answers[at] }
  }
  // With chosen answers, no question comes twice.
  claim if @plan.answers is not none {
    every later, question in @questions {
      every earlier in 0..later { not question.is_same_as(@questions[earlier]) }
    }
  }

// Whether a question has the seed, the solid and the level that belong to this number.
spec fn is_question_number(plan: Plan, number: Int, question: Question) -> Bool {
  solid = question.decoration.solid
  is_right_solid = match plan.solids {
    :tetrahedron => solid == :tetrahedron
    :cube => solid == :cube
    :octahedron => solid == :octahedron
    :mixed => (solid == :cube) == (number % 3 == 1) and (solid == :octahedron) == (number % 3 == 0)
  }

  is_hard = plan.levels == :hard or (plan.levels == :mixed and 2 * number > plan.count + 1)
  seed = if plan.answers is none { question.seed } else { question.seed % replacement_step }
  seed == 1000 * plan.seed + number and is_right_solid and (question.level == :hard) == is_hard
}

const mixed_solids = [Solid.cube, :tetrahedron, :octahedron]

pub fn Paper.new(plan: Plan) -> Paper {
  claim result.plan == plan

  var questions = List<Question>()
  for at in 0..plan.count {
    solid = plan.solids.only else mixed_solids[at % 3]
    level = plan.levels.only else if at < plan.count.ceil_div(2) { Level.standard } else { :hard }
    questions.push(Question(solid, 1000 * plan.seed + at + 1, level))
  }

  // This comes second, so that a replacement can't repeat a later question that stays.
  if plan.answers is some(answers) {
    for at, answer in answers {
      invariant every later in 0..at {
        every earlier in 0..later { not questions[later].is_same_as(questions[earlier]) }
      }

      question = questions[at]
      is_taken = questions[..at].any(earlier => question.is_same_as(earlier))
      if question.answer != answer or is_taken {
        questions[at] = question.replacement(answer, questions)
      }
    }
  }

  Paper { plan, questions }
}

// The positions of two questions that are the same.
pub data Repeat { earlier: Size, later: Size }

// Without chosen answers a repeat stays, since an old paper needs its key.
pub fn Paper.repeats(self) -> List<Repeat> {
  claim every repeat: Repeat { result.has(repeat) == is_repeat(@questions, repeat) }

  var repeats = List<Repeat>()
  for later, question in @questions {
    for earlier in 0..later {
      invariant every repeat: Repeat {
        is_done = repeat.later < later or (repeat.later == later and repeat.earlier < earlier)
        repeats.has(repeat) == (is_done and is_repeat(@questions, repeat))
      }

      if question.is_same_as(@questions[earlier]) { repeats.push(Repeat { earlier, later }) }
    }
  }

  repeats
}

spec fn is_repeat(questions: [Question], repeat: Repeat) -> Bool {
  repeat.earlier < repeat.later < questions.size
    and questions[repeat.later].is_same_as(questions[repeat.earlier])
}

// The answers, for marking.
pub fn Paper.list(self) -> Text {
  var lines = ""
  for at, question in @questions {
    source = "{question.decoration.solid.name} {question.level.name} {question.seed}"
    lines.add("{at + 1} {source} {letters[question.answer]}\n")
  }

  lines
}
