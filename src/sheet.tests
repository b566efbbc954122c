import ./ink_model
import ./question { Level }
import ./solid { Solid }

fn check_by_folding(solid: Solid, seed: Int, level: Level) {
  question = Question(solid, seed, level)
  expect ink_model.foldable_letters(draw(question)) == [letters[question.answer]]
}

test "folding the printed pattern gives the answer and no other box" (
  solid: Solid,
  seed: Int,
  level: Level,
) {
  check_by_folding(solid, seed, level)
}

test "in each solid's first hundred standard questions, only the answer folds up" {
  solid = each(Solid.all)
  for seed in 0..100 { check_by_folding(solid, seed, :standard) }
}

// Two convex faces are apart if one of them has a side with all of the other on its right.
fn is_beyond_a_side(a: ink_model.Face, b: ink_model.Face) -> Bool {
  for i, from in a.corners {
    along = (a.corner(i + 1) - from).normalize_or_zero()
    if b.corners.all(point => along.cross(point - from) < 0.1) { return true }
  }

  false
}

test "no printed faces overlap, or leave the margins" (solid: Solid, seed: Int, level: Level) {
  drawn = ink_model.read_sheet(draw(Question(solid, seed, level)))
  faces = drawn.pattern + drawn.boxes.join([])
  for at, a in faces {
    expect faces[..at].all(b => is_beyond_a_side(a, b) or is_beyond_a_side(b, a))
    expect a.corners.all(point => 30.0 < point.x < 810.0 and 100.0 < -point.y < 770.0)
  }
}

// Leaves out each symbol, and the positions, which are all that should tell the boxes apart.
fn styles(sheet: Str, letter: Str) -> List<Text> {
  ink_model.group(sheet, "choice-{letter}")
    .lines()
    .filter(line => line.contains(" points="))
    .map(line => line.replace(ink_model.attribute(line, "points"), ""))
}

test "the four boxes are drawn in the same style" (solid: Solid, seed: Int, level: Level) {
  sheet = draw(Question(solid, seed, level))
  expect letters.all(letter => styles(sheet, letter) == styles(sheet, "A"))
}

test "the pattern's folds are dashed, and its outline is solid" (
  solid: Solid,
  seed: Int,
  level: Level,
) {
  ink_model.check_dashes(draw(Question(solid, seed, level)))
}

test "each box has its own letter below it" (solid: Solid, seed: Int, level: Level) {
  sheet = draw(Question(solid, seed, level))
  boxes = ink_model.read_sheet(sheet).boxes
  for at, letter in ["A", "B", "C", "D"] {
    expect ink_model.caption_below(sheet, boxes[at]) == letter
  }
}

fn without_seed_pattern_or_symbols(solid: Solid, seed: Int, level: Level) -> List<Text> {
  sheet = draw(Question(solid, seed, level))
  sheet
    .replace(">{solid.name}, seed {seed}", ">")
    .replace(ink_model.group(sheet, "pattern"), "")
    .lines()
    .filter(line => not line.starts_with("<path"))
    .map(line => copy line)
}

test "the rest of a sheet never changes, so it can't hint at the answer" (
  solid: Solid,
  seed: Int,
  level: Level,
) {
  expect without_seed_pattern_or_symbols(solid, seed, level)
    == without_seed_pattern_or_symbols(solid, 0, level)
}

// Otherwise the true box and its turned copy would start a ring or a cross at the same point, and
// could be picked out in the source without the pattern.
test "faces of hard boxes that look the same list their points in the same order" {
  solid = each(Solid.all)
  for seed in 0..30 {
    boxes = ink_model.read_sheet(draw(Question(solid, seed, :hard))).boxes
    for place in 0..solid.shown_count {
      faces = boxes.map(box => copy box[place])
      for a in faces {
        for b in faces.filter(other => a.matches(other, 0)) {
          expect ink_model.is_near(a.ink[0] - a.corner(0), b.ink[0] - b.corner(0))
        }
      }
    }
  }
}
