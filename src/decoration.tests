fn upright(symbol: Symbol) -> Picture { Picture { symbol, base: 0, is_mirrored: false } }

// The top, left and right faces come first. The R is opposite the flag.
fn cube_with(top: Symbol) -> Decoration {
  symbols = [top, Symbol.flag, :arrow, :letter_r, :note, :heart]
  Decoration { solid: :cube, pictures: symbols.map(symbol => upright(symbol)) }
}

fn can_show_top(top: Symbol, steps: Int, is_mirrored: Bool) -> Bool {
  picture = Picture { ..upright(top).turned(steps, 4), is_mirrored }
  cube_with(top).can_show([picture, upright(:flag), upright(:arrow)])
}

test can_show_top {
  :letter_f, 0, false     => true
  :letter_f, 2, false     => false
  :letter_f, 0, true      => false
  :double_arrow, 1, false => false
  :double_arrow, 2, true  => true
  :bolt, 2, false         => true
  :bolt, 2, true          => false
  :pinwheel, 1, false     => true
  :pinwheel, 1, true      => false
  :cross, 3, true         => true
  :ring, 1, true          => true
}

test "three faces can be seen in any order that goes the same way around their corner" {
  cube = cube_with(:ring)
  expect cube.can_show([upright(:flag), upright(:arrow), upright(:ring)])
  expect not cube.can_show([upright(:arrow), upright(:flag), upright(:ring)])
}

test "opposite faces are never seen together" {
  flag = upright(:flag).turned(each(0..4), 4)
  letter = upright(:letter_r).turned(each(0..4), 4)
  expect not cube_with(:ring).can_show([upright(:ring), flag, letter])
}

test "each face gets a different symbol, and each family is used" (solid: Solid, seed: Int) {
  var rng = random.new(seed)
  symbols = decorate(solid, edit rng).pictures.map(picture => picture.symbol)
  expect symbols.size == solid.shape().faces.size
  expect Set.of(symbols).size == symbols.size
  expect Family.all.all(family => symbols.any(symbol => symbol.family == family))
  expect symbols.all(symbol => symbol.suits(solid.side_count))
}
