test "letters are read back as the answers that they were written for" (answers: List<Answer>) {
  expect from_letters(to_letters(answers)) == answers
  expect from_letters(to_letters(answers).lower_ascii()) == answers
}
