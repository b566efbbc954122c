fn kind_of(flaw: Flaw) -> FlawKind {
  match flaw {
    :swapped(_, _) => :swapped
    :mirrored(_) => :mirrored
    :turned(_, _) => :turned
  }
}

test "any seed gives a question with one flaw of each kind" (solid: Solid, seed: Int) {
  question = Question(solid, seed)
  kinds = question.choices.filter_map(choice => choice.flaw).map(flaw => kind_of(flaw))
  expect kinds.size == 3 and Set.of(kinds).size == 3
}

test "no two choices show the same symbols" (solid: Solid, seed: Int) {
  shown = Question(solid, seed).choices
    .map(choice => { choice.view.map(picture => Int(picture.symbol)).sorted() })

  expect Set.of(shown).size == 4
}

test "no two choices are made from the same faces, even where a swap replaces one" {
  solid = each(Solid.all)
  for seed in 0..200 {
    faces = Question(solid, seed).choices.map(choice => {
      choice.rotation[..solid.shown_count].map(arrival => arrival.face).sorted()
    })

    expect Set.of(faces).size == 4
  }
}

test "a seed always gives the same question" (solid: Solid, seed: Int) {
  a = Question(solid, seed)
  b = Question(solid, seed)
  expect a.decoration == b.decoration and a.net.tiles == b.net.tiles and a.choices == b.choices
}

test "the answer and each kind of flaw are spread over the four positions" {
  solid = each(Solid.all)
  var counts = Map<(Int, FlawKind?), Int>()
  for seed in 0..400 {
    for at, choice in Question(solid, seed).choices {
      counts.increment((at, choice.flaw.map(flaw => kind_of(flaw))))
    }
  }

  expect counts.size == 16
  expect counts.all((_, count) => 70 <= count <= 130)
}
