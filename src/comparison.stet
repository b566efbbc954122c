// Says whether two boxes are the same, and whether two seeds have given the same question, as now
// and then they do.
part of question

pub fn Question.is_same_as(self, other: Question) -> Bool {
  @has_boxes_of(other) and @has_pattern_of(other)
}

// Whether two questions have the same boxes, in any order and however they're held.
pub fn Question.has_boxes_of(self, other: Question) -> Bool {
  solid = @decoration.solid
  solid == other.decoration.solid
    and @choices.all(choice => other.choices.any(box => is_same_box(solid, choice.view, box.view)))
}

// Whether two patterns look alike, however they're turned on the page. They do just when one solid
// can be held so that its pictures and its cuts are where the other's are.
fn Question.has_pattern_of(self, other: Question) -> Bool {
  solid = @decoration.solid
  shape = solid.shape()
  solid == other.decoration.solid and shape.rotations.any(rotation => {
    pictures = rotation.map(arrival => @decoration.picture(arrival))
    looks_the_same(solid, pictures, other.decoration.pictures) and other.net.cuts.all(cut => {
      @net.cuts.has(shape.edge_at(solid.side_at(rotation, shape.edges[cut].first)))
    })
  })
}

// Whether two boxes look alike, however they're held. Turning a box about the middle of the view
// brings each picture to the next place.
fn is_same_box(solid: Solid, a: [Picture], b: [Picture]) -> Bool {
  start = b.find_where(picture => picture.symbol == a[0].symbol) else return false
  looks_the_same(solid, a, b[start..] + b[..start])
}

fn looks_the_same(solid: Solid, a: [Picture], b: [Picture]) -> Bool {
  first_difference(solid, a, b) is none
}

fn first_difference(solid: Solid, a: [Picture], b: [Picture]) -> Size? {
  for place, picture in a {
    if not picture.looks_like(b[place], solid.side_count) { return place }
  }

  none
}

fn has_same_symbols(a: [Picture], b: [Picture]) -> Bool {
  a.all(picture => has_symbol(b, picture.symbol))
}

// Counts the symbols that `a` has and `b` doesn't.
fn unshared_symbol_count(a: [Picture], b: [Picture]) -> Int {
  a.count(picture => not has_symbol(b, picture.symbol))
}

fn has_symbol(view: [Picture], symbol: Symbol) -> Bool {
  view.any(picture => picture.symbol == symbol)
}
