// The answer key: the pattern with its edges numbered, and a panel for each choice.
import markup
import vectors { vec2 }
import ./box_drawing
import ./outline { Point, Polygon }
import ./pattern_drawing
import ./question { Choice, Question }
import ./sheet { letters, margin, width }
import ./solid { Side }
import ./svg { Font, Pen }

// A cube has the most cuts, which is seven.
const seam_colors = ["#b42318", "#1558b0", "#146c43", "#b45309", "#6a3d9a", "#0e6b7a", "#9d174d"]
const right_color = "#146c43"
const wrong_color = "#b42318"
const box_size = 164.0

pub fn draw(question: Question) -> Text {
  title = "Key: the answer is {letters[question.answer]}"
  hint = "Edges with the same number meet when the pattern is folded."
  var parts = sheet.heading(question, title, hint)

  faces = pattern_drawing.lay_out(question, vec2(width / 2.0, 320.0), vec2(680.0, 380.0))
  parts.push(pattern_drawing.draw(question, faces))
  parts.push(pattern_labels(question, faces))

  for at in 0..question.choices.size {
    parts.append(
      panel(question, at, vec2(margin + 396.0 * F64(at % 2), 562.0 + 304.0 * F64(at / 2)))
    )
  }

  svg.document(width, 1188.0, title, parts)
}

fn pattern_labels(question: Question, faces: [Polygon]) -> Html {
  solid = question.decoration.solid
  var parts = List<Html>()
  for seam, at in question.net.seams(solid) {
    edge = solid.shape().edges[at]
    for side in [edge.first, edge.second] {
      parts.push(pattern_drawing.draw_side(faces, side, Pen {
        color: seam_colors[seam],
        width: 4.0,
      }))

      (from, to) = outline.ends(faces[side.face], side.index)
      outward = (to - from).perpendicular().normalize() else panic("a side has a length")
      parts.append(badge(from.mix(to, 0.5) + outward.scale(15.0), seam, 11.0))
    }
  }

  svg.group("pattern-labels", parts)
}

fn badge(at: Point, seam: Size, radius: F64) -> List<Html> {
  font = Font { size: radius + 3.0, color: "#fff", weight: :bold, anchor: :middle }
  [
    svg.circle(at, radius, seam_colors[seam]),
    svg.text(at + vec2(0.0, font.size * 0.35), "{seam + 1}", font),
  ]
}

fn panel(question: Question, at: Size, corner: Point) -> List<Html> {
  solid = question.decoration.solid
  choice = question.choices[at]
  letter = letters[at]
  is_right = at == question.answer
  color = if is_right { right_color } else { wrong_color }
  verdict = if is_right { "This one folds up" } else { "This one can't be made" }
  var parts: List<Html> = [
    svg.line([corner, corner + vec2(364.0, 0.0)], Pen { color }),
    svg.text(corner + vec2(0.0, 24.0), "{letter}: {verdict}", Font {
      size: 17.0,
      color,
      weight: :bold,
    }),
  ]

  faces = box_drawing.lay_out(solid, corner + vec2(88.0, 120.0), box_size)
  parts.push(box_drawing.draw("choice-{letter}", solid, choice.view, faces))
  if is_right {
    parts.push(box_labels("labels-{letter}", question, choice, faces))
  }

  parts
}

// Numbers the cut edges between the faces of a true view.
fn box_labels(id: Str, question: Question, choice: Choice, faces: [Polygon]) -> Html {
  solid = question.decoration.solid
  shape = solid.shape()
  seams = question.net.seams(solid)
  var parts = List<Html>()
  for edge in shape.edges {
    if edge.first.face >= faces.size or edge.second.face >= faces.size { continue }
    seam = seams.find(shape.edge_at(solid.side_at(choice.rotation, edge.first))) else continue

    // The symbols come closest to an edge at its middle.
    (from, to) = outline.ends(faces[edge.first.face], edge.first.index)
    parts.append(badge(from.mix(to, 0.2), seam, 8.0))
  }

  svg.group(id, parts)
}
