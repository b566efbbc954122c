// An answer, and the letter that stands for it.

// The position of the true box among a question's four.
pub type Answer = Int where 0 <= it <= 3

// Each box's letter, by its position.
pub const letters = ["A", "B", "C", "D"]

pub fn to_letters(answers: [Answer]) -> Text { answers.map(answer => letters[answer]).join("") }

// Reads letters in either case, as in "BDac". Returns none if the text has anything else.
pub fn from_letters(text: Str) -> List<Answer>? {
  claim (result is not none) == every byte in text.bytes { byte is 'A'..='D' | 'a'..='d' }
  claim if result is some(answers) { are_spelled(answers, text) }

  var answers = List<Answer>()
  for byte in text.bytes {
    answers.push(match byte {
      'A' | 'a' => 0
      'B' | 'b' => 1
      'C' | 'c' => 2
      'D' | 'd' => 3
      else => return none
    })
  }

  answers
}

// Whether the text is these answers' letters, in order and in either case.
pub spec fn are_spelled(answers: [Answer], text: Str) -> Bool {
  answers.size == text.size and every at, answer in answers {
    text.bytes[at] == 'A' + answer or text.bytes[at] == 'a' + answer
  }
}
