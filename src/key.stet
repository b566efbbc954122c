// The answer key: the pattern with its edges numbered, and a panel for each choice.
import markup
import vectors { vec2 }
import unicode/wrapping
import ./answer { letters }
import ./box_drawing
import ./explanation { explain }
import ./outline { Point, Polygon }
import ./pattern_drawing
import ./question { Choice, Flaw, Question }
import ./sheet { margin, width }
import ./solid { Side }
import ./svg { Font, Pen }

// A cube has the most cuts, which is seven.
const seam_colors = ["#b42318", "#1558b0", "#146c43", "#b45309", "#6a3d9a", "#0e6b7a", "#9d174d"]
const right_color = "#146c43"
const wrong_color = "#b42318"

// The centers of the two boxes are measured from their panel's corner.
const left_box = vec2(86.0, 120.0)
const right_box = vec2(278.0, 120.0)
const box_size = 164.0
const row_characters = 62.0

pub fn draw(question: Question) -> Text { picture(question).xml() }

pub fn picture(question: Question) -> Html {
  title = "Key: the answer is {letters[question.answer]}"
  hint = "Edges with the same number meet when the pattern is folded."
  var parts = sheet.small_heading(question, title, hint)

  faces = pattern_drawing.lay_out(question, vec2(width / 2.0, 320.0), vec2(680.0, 380.0))
  parts.push(pattern_drawing.draw(question, faces))
  parts.push(pattern_labels(question, faces))

  for at, choice in question.choices {
    corner = vec2(margin + 396.0 * F64(at % 2), 552.0 + 310.0 * F64(at / 2))
    parts.append(match choice.flaw {
      none => right_panel(question, letters[at], choice, corner)
      some(flaw) => wrong_panel(question, letters[at], choice, flaw, corner)
    })
  }

  svg.document(width, 1188.0, title, parts)
}

fn pattern_labels(question: Question, faces: [Polygon]) -> Html {
  solid = question.decoration.solid
  var parts = List<Html>()
  for seam, at in question.net.seams() {
    edge = solid.shape().edges[at]
    pen = Pen { color: seam_colors[seam], width: 4.0 }
    for side in [edge.first, edge.second] {
      parts.push(pattern_drawing.draw_side(faces, side, pen))
      (from, to) = outline.ends(faces[side.face], side.index)
      outward = (to - from).perpendicular().normalize() else panic("a side has a length")
      parts.append(badge(from.mix(to, 0.5) + outward.scale(15.0), seam, 11.0))
    }
  }

  svg.group("pattern-labels", parts)
}

fn badge(at: Point, seam: Size, radius: F64) -> List<Html> {
  font = Font { size: radius + 3.0, color: "#fff", weight: :bold, anchor: :middle }
  [
    svg.circle(at, radius, seam_colors[seam]),
    svg.text(at + vec2(0.0, font.size * 0.35), "{seam + 1}", font),
  ]
}

// `corner` is the top left of the panel.
fn right_panel(question: Question, letter: Str, choice: Choice, corner: Point) -> List<Html> {
  solid = question.decoration.solid
  faces = box_drawing.lay_out(solid, corner + left_box, box_size)
  text = "Every face is in its place, and every picture sits as it does on the pattern."
  panel_text(letter, "This one folds up", text, right_color, corner) + [
    box_drawing.draw("choice-{letter}", solid, choice.view, faces),
    box_labels("labels-{letter}", question, choice, faces),
  ]
}

// Shows a false view with its wrong faces outlined, beside the true view from the same side.
fn wrong_panel(
  question: Question,
  letter: Str,
  choice: Choice,
  flaw: Flaw,
  corner: Point,
) -> List<Html> {
  proved require question.choices.has(choice), choice.flaw == flaw

  solid = question.decoration.solid
  explanation = explain(question, choice, flaw)
  shown = box_drawing.lay_out(solid, corner + left_box, box_size)
  mended = box_drawing.lay_out(solid, corner + right_box, box_size)
  pen = Pen { color: wrong_color, width: 5.0 }
  caption = Font { size: 12.0, color: svg.faint_ink, anchor: :middle }
  below = vec2(0.0, box_size / 2.0 + 17.0)
  panel_text(letter, explanation.title, explanation.text, wrong_color, corner) + [
    box_drawing.draw("choice-{letter}", solid, choice.view, shown),
    svg.group("flaw-{letter}", explanation.places.map(place => svg.border(shown[place], pen))),
    svg.text(corner + left_box + below, "as shown", caption),
    box_drawing.draw("mended-{letter}", solid, question.decoration.view(choice.rotation), mended),
    box_labels("labels-{letter}", question, choice, mended),
    svg.text(corner + right_box + below, "as it really folds", caption),
  ]
}

fn panel_text(letter: Str, title: Str, text: Str, color: Str, corner: Point) -> List<Html> {
  var rows = List<Html>()
  for at, row in wrapping.at_spaces(text, row_characters, word => F64(word.size)) {
    rows.push(svg.text(corner + vec2(0.0, 240.0 + 16.0 * F64(at)), row, Font { size: 13.0 }))
  }

  font = Font { size: 17.0, color, weight: :bold }
  [
    svg.line([corner, corner + vec2(364.0, 0.0)], Pen { color }),
    svg.text(corner + vec2(0.0, 24.0), "{letter}: {title}", font),
    svg.group("explanation-{letter}", rows),
  ]
}

// Numbers the cut edges between the faces of a true view.
fn box_labels(id: Str, question: Question, choice: Choice, faces: [Polygon]) -> Html {
  solid = question.decoration.solid
  shape = solid.shape()
  seams = question.net.seams()
  middle = outline.center(faces.map(face => outline.center(face)))
  var parts = List<Html>()
  for edge in shape.edges {
    if not solid.shows_edge(edge) { continue }
    seam = seams.find(shape.edge_at(solid.side_at(choice.rotation, edge.first))) else continue

    // There's most room toward the outer end, away from the symbols and the other edges.
    (from, to) = outline.ends(faces[edge.first.face], edge.first.index)
    along = if (from - middle).length() > (to - middle).length() { 0.2 } else { 0.8 }
    parts.append(badge(from.mix(to, along), seam, 8.0))
  }

  svg.group(id, parts)
}
