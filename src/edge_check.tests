import ./ink_model { Sheet }
import ./question { Question }
import ./sheet
import ./solid { Solid }

test "a box passes just when its ink does, and the true box always passes" {
  solid = each(Solid.all)
  for seed in 0..200 {
    question = Question(solid, seed)
    Sheet { pattern, boxes } = ink_model.read_sheet(sheet.draw(question))
    for at, choice in question.choices {
      is_passed = passes(question.decoration, question.net.cuts, choice.view)
      expect is_passed == ink_model.passes_edge_check(pattern, boxes[at])
      expect is_passed or at != question.answer
      expect unjoined_count(question.decoration, question.net.cuts, choice.view)
        == ink_model.count_unjoined(pattern, boxes[at])
    }
  }
}

// The share of standard questions whose false boxes can all be ruled out without folding.
fn percent_solved_edge_by_edge(solid: Solid) -> Int {
  solved = List.filled_by(1500, seed => Question(solid, seed)).count(question => {
    question.choices.count(choice => passes(question.decoration, question.net.cuts, choice.view))
      == 1
  })

  (solved + 7) / 15
}

// The owner measured these, so they show that `passes` is the check that was meant.
test percent_solved_edge_by_edge {
  :cube        => 83
  :tetrahedron => 67
  :octahedron  => 99
}
