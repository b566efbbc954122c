// A model of what a person with scissors would do. It reads a finished SVG, folds the pattern in
// space, and holds it against the boxes. It uses none of the program's code.
import vectors { Vec2, Vec3, vec2, vec3 }

// A point on the page, with y pointing up.
pub type Point = Vec2<F64>

// The corners go counterclockwise. `ink` has the points of the symbol's outline.
pub data Face { corners: List<Point>, ink: List<Point>, color: Text }

pub fn between(text: Str, start: Str, end: Str) -> Text {
  (_, some(rest)) = text.cut_text(start) else panic("{start} is missing")
  rest.cut_text(end).0
}

pub fn group(svg: Str, id: Str) -> Text { between(svg, "<g id=\"{id}\">", "</g>") }

pub fn attribute(element: Str, name: Str) -> Text { between(element, " {name}=\"", "\"") }

pub fn read_points(text: Str) -> List<Point> {
  numbers = text
    .replace("M", " ")
    .replace("Z", " ")
    .replace(",", " ")
    .words()
    .map(word => { word.to_float() else panic("{word} isn't a number") })

  List.filled_by(numbers.size / 2, i => vec2(numbers[2 * i], -numbers[2 * i + 1]))
}

pub fn read_faces(svg: Str, id: Str) -> List<Face> {
  lines = group(svg, id).lines()
  var faces = List<Face>()
  for at, line in lines {
    if not line.starts_with("<polygon") { continue }
    var corners = read_points(attribute(line, "points"))
    if (corners[1] - corners[0]).cross(corners[2] - corners[1]) < 0.0 { corners.reverse() }
    symbol = lines[at + 1]
    ink = read_points(attribute(symbol, "d"))
    faces.push(Face { corners, ink, color: attribute(symbol, "fill") })
  }

  faces
}

// The pattern and the four boxes, as a question sheet or a key draws them.
pub data Sheet { pattern: List<Face>, boxes: List<List<Face>> }

pub const box_letters = ["A", "B", "C", "D"]

pub fn read_sheet(svg: Str) -> Sheet {
  boxes = box_letters.map(letter => read_faces(svg, "choice-{letter}"))
  Sheet { pattern: read_pattern(svg), boxes }
}

pub fn read_pattern(svg: Str) -> List<Face> { read_faces(svg, "pattern") }

// Returns the letter of each box that can be folded from the pattern.
pub fn foldable_letters(svg: Str) -> List<Text> {
  Sheet { pattern, boxes } = read_sheet(svg)
  folded = fold(pattern)
  var found = List<Text>()
  for at, box in boxes {
    if folded.can_show(box) { found.push(box_letters[at]) }
  }

  found
}

// A line of text, and the point that it's anchored at.
pub data Label { words: Text, at: Point }

// Reads all of the text in an SVG, or in a group of one.
pub fn read_labels(svg: Str) -> List<Label> {
  svg.lines().filter(line => line.starts_with("<text")).map(line => {
    at = read_points("{attribute(line, "x")},{attribute(line, "y")}")[0]
    Label { words: between(line, ">", "<").replace("&#39;", "'"), at }
  })
}

pub fn read_paragraph(svg: Str, id: Str) -> Text {
  read_labels(group(svg, id)).map(row => copy row.words).join(" ")
}

pub fn is_near(a: Point, b: Point) -> Bool { (a - b).length_squared() < 0.04 }

pub fn Face.corner(self, index: Int) -> Point { @corners[index % @corners.size] }

// Returns the text that's printed just below a box, or none if there isn't any.
pub fn caption_below(svg: Str, box: [Face]) -> Text? {
  (low, high) = bounds(box)
  near = read_labels(svg).filter(label => {
    low.x < label.at.x < high.x and low.y - 50.0 < label.at.y < low.y
  })

  near.max_by(label => label.at.y).map(label => copy label.words)
}

// Returns the lower left and the upper right corners of a frame around these faces.
pub fn bounds(faces: [Face]) -> (Point, Point) {
  var low = faces[0].corners[0], high = low
  for face in faces {
    for corner in face.corners { (low, high) = (low.min(corner), high.max(corner)) }
  }

  (low, high)
}

// Every side of the pattern has a line along it, which is dashed just where two faces are joined.
pub fn check_dashes(svg: Str) {
  faces = read_pattern(svg)
  lines = svg.lines().filter(line => line.starts_with("<polyline"))
  for face in faces {
    folds = faces.filter_map(other => face.shared_side(other)).map(sides => sides.0)
    for side in 0..face.corners.size {
      along = lines.filter(line => {
        points = read_points(attribute(line, "points"))
        [side, side + 1].all(end => points.any(point => is_near(point, face.corner(end))))
      })

      expect not along.is_empty()
      expect along.all(line => (attribute(line, "stroke-dasharray") != "none") == folds.has(side))
    }
  }
}

// Returns the positions of the sides along which two faces touch on the page.
pub fn Face.shared_side(self, other: Face) -> (Int, Int)? {
  for i in 0..@corners.size {
    for j in 0..@corners.size {
      if is_near(@corner(i), other.corner(j + 1)) and is_near(@corner(i + 1), other.corner(j)) {
        return (i, j)
      }
    }
  }

  none
}

// Whether the two have the same ink, if this face's first corner is laid on the other's `shift`.
pub fn Face.matches(self, other: Face, shift: Int) -> Bool {
  if @color != other.color or @ink.size != other.ink.size { return false }
  @carry(@ink, other, shift).all(a => other.ink.any(b => is_near(a, b)))
}

// Moves points along with this face, as its first corner is laid on the other's `shift`.
fn Face.carry(self, points: [Point], other: Face, shift: Int) -> List<Point> {
  (u, v) = (@corner(1) - @corner(0), @corner(2) - @corner(0))
  origin = other.corner(shift)
  points.map(point => {
    offset = point - @corner(0)
    origin
      + (other.corner(shift + 1) - origin).scale(offset.cross(v) / u.cross(v))
      + (other.corner(shift + 2) - origin).scale(u.cross(offset) / u.cross(v))
  })
}

// Whether one pattern can be laid on another, printed side up, so that all of their ink agrees.
// A clover's inner corners are up to half a unit from its mirror image's, which nobody can see.
pub fn is_same_pattern(a: [Face], b: [Face]) -> Bool {
  below = b.first_where(face => face.color == a[0].color) else return false
  List.filled_by(below.corners.size, shift => shift).any(shift => {
    a.all(face => {
      moved = a[0].carry(face.corners + face.ink, below, shift)
      b.any(other => {
        points = other.corners + other.ink
        other.color == face.color and moved.all(p => points.any(q => (p - q).length() < 0.6))
      })
    })
  })
}

// `space` has the corners of each face, after folding.
pub data Folded { faces: List<Face>, space: List<List<Vec3<F64>>> }

// Folds each face away from the reader, by the angle of the solid that has so many faces.
pub fn fold(faces: [Face]) -> Folded {
  cosine = if faces.size == 4 { -1.0 / 3.0 } else if faces.size == 6 { 0.0 } else { 1.0 / 3.0 }
  var placed = Map<Int, List<Vec3<F64>>>(), waiting: List<Int> = [0]
  placed[0] = faces[0].corners.map(point => Vec3.of(point, 0.0))
  while waiting.pop() is some(parent) {
    held = copy (placed.get(parent) else panic("it was placed"))
    normal = (held[1] - held[0]).cross(held[2] - held[1]).normalize_or_zero()
    for next, face in faces {
      if placed.has(next) { continue }
      (i, j) = faces[parent].shared_side(face) else continue
      along = (held[(i + 1) % held.size] - held[i]).normalize_or_zero()
      away = along.cross(normal).scale(cosine) - normal.scale((1.0 - cosine * cosine).sqrt())
      hinge = (face.corner(j) - face.corner(j + 1)).normalize_or_zero()
      placed[next] = face.corners.map(point => {
        offset = point - face.corner(j + 1)
        held[i] + along.scale(offset.dot(hinge)) + away.scale(offset.cross(hinge))
      })

      waiting.push(next)
    }
  }

  space = List.filled_by(faces.size, at => copy (placed.get(at) else panic("a face is loose")))
  Folded { faces, space }
}

// Returns the face and the side that meet this side once the pattern is folded.
pub fn Folded.meeting(self, face: Int, side: Int) -> (Int, Int) {
  count = @space[face].size
  (from, to) = (@space[face][side % count], @space[face][(side + 1) % count])
  for other, corners in @space {
    for j in 0..count {
      if (corners[j] - to).length() < 1.0 and (corners[(j + 1) % count] - from).length() < 1.0 {
        return (other, j)
      }
    }
  }

  panic("the solid doesn't close")
}

// Returns the corners in space of the face that has the same symbol.
pub fn Folded.corners_of(self, shown: Face) -> List<Vec3<F64>> { @space[find_face(@faces, shown)] }

// Tries the view's first face on each face of the solid, each way around.
pub fn Folded.can_show(self, view: [Face]) -> Bool {
  for face in 0..@faces.size {
    for shift in 0..view[0].corners.size {
      if @fits(view, face, shift) { return true }
    }
  }

  false
}

fn Folded.fits(self, view: [Face], face: Int, shift: Int) -> Bool {
  if not view[0].matches(@faces[face], shift) { return false }
  if view.size == 1 { return true }
  (i, j) = view[0].shared_side(view[1]) else panic("each face of a view touches the next")
  (next, side) = @meeting(face, i + shift)
  @fits(view[1..], next, (side - j).floor_mod(view[0].corners.size))
}

// Returns the positions of each two faces that touch in a view.
pub fn touching_pairs(view: [Face]) -> List<(Int, Int)> {
  var pairs = List<(Int, Int)>()
  for a in 0..view.size {
    for b in 0..a {
      if view[a].shared_side(view[b]) is not none { pairs.push((a, b)) }
    }
  }

  pairs
}

// Returns the position of the pattern's face that has the same symbol.
pub fn find_face(pattern: [Face], shown: Face) -> Int {
  pattern.find_where(face => face.color == shown.color) else panic("it's on the pattern")
}

// Returns the pattern's own face for each of a view's.
pub fn printed_faces(pattern: [Face], view: [Face]) -> List<Face> {
  view.map(shown => copy pattern[find_face(pattern, shown)])
}

// Counts the pairs of faces that touch in a view, but not on the flat pattern.
pub fn count_unjoined(pattern: [Face], view: [Face]) -> Int {
  touching_pairs(view).count(((a, b)) => {
    pattern[find_face(pattern, view[a])].shared_side(pattern[find_face(pattern, view[b])]) is none
  })
}

// What a person can check edge by edge, without folding. It tries every way to lay the view's faces
// on the pattern's. `shifts` says how the first few have been turned.
pub fn passes_edge_check(pattern: [Face], view: [Face], shifts: [Int] = []) -> Bool {
  sides = view[0].corners.size
  if view.get(shifts.size) is some(next) {
    return List.filled_by(sides, shift => shift).any(shift => {
      next.matches(pattern[find_face(pattern, next)], shift)
        and passes_edge_check(pattern, view, shifts + [shift])
    })
  }

  touching_pairs(view).all(((a, b)) => {
    (i, j) = view[a].shared_side(view[b]) else panic("they touch")
    (first, second) = (pattern[find_face(pattern, view[a])], pattern[find_face(pattern, view[b])])
    used = ((i + shifts[a]) % sides, (j + shifts[b]) % sides)
    if first.shared_side(second) is some(fold) { return fold == used }
    is_on_outline(pattern, first, used.0) and is_on_outline(pattern, second, used.1)
  })
}

fn is_on_outline(pattern: [Face], face: Face, side: Int) -> Bool {
  not pattern.any(other => face.shared_side(other) is some((i, _)) and i == side)
}
