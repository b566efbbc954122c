// Says whether two seeds have given the same question, as now and then they do.
part of question

pub fn Question.is_same_as(self, other: Question) -> Bool {
  @has_boxes_of(other) and @has_pattern_of(other)
}

// Whether two questions have the same boxes, in any order and however they're held.
pub fn Question.has_boxes_of(self, other: Question) -> Bool {
  solid = @decoration.solid
  solid == other.decoration.solid
    and @choices.all(choice => other.choices.any(box => is_same_box(solid, choice.view, box.view)))
}

// Whether two patterns look alike, however they're turned on the page. They do just when one solid
// can be held so that its pictures and its cuts are where the other's are.
fn Question.has_pattern_of(self, other: Question) -> Bool {
  solid = @decoration.solid
  shape = solid.shape()
  solid == other.decoration.solid and shape.rotations.any(rotation => {
    pictures = rotation.map(arrival => @decoration.picture(arrival))
    looks_the_same(solid, pictures, other.decoration.pictures) and other.net.cuts.all(cut => {
      @net.cuts.has(shape.edge_at(solid.side_at(rotation, shape.edges[cut].first)))
    })
  })
}
