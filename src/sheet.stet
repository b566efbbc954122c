// The question sheet: the pattern above a row of four boxes.
import markup
import vectors { vec2 }
import ./box_drawing
import ./pattern_drawing
import ./question { Question }
import ./svg { Font }

pub const width = 840.0
pub const margin = 40.0
pub const letters = ["A", "B", "C", "D"]

pub fn draw(question: Question) -> Text { picture(question).xml() }

pub fn picture(question: Question) -> Html {
  solid = question.decoration.solid
  title = "Which box folds up?"
  task = "Fold along the dashed lines, with the pictures on the outside. Which {solid.name} can you make?"
  var parts = heading(question, title, task)

  faces = pattern_drawing.lay_out(question, vec2(width / 2.0, 325.0), vec2(700.0, 420.0))
  parts.push(pattern_drawing.draw(question, faces))

  for at, choice in question.choices {
    x = margin + 85.0 + 197.0 * F64(at)
    shown = box_drawing.lay_out(solid, vec2(x, 670.0), 180.0)
    parts.push(box_drawing.draw("choice-{letters[at]}", solid, choice.view, shown))
    parts.push(svg.text(vec2(x, 794.0), letters[at], Font {
      size: 24.0,
      weight: :bold,
      anchor: :middle,
    }))
  }

  svg.document(width, 830.0, title, parts)
}

// The seed is on both sheets, so that a coach can match a question with its key.
pub fn heading(question: Question, title: Str, subtitle: Str) -> List<Html> {
  level = if question.level is :hard { ", hard" } else { "" }
  source = "{question.decoration.solid.name}, seed {question.seed}{level}"
  [
    svg.text(vec2(margin, 56.0), title, Font { size: 26.0, weight: :bold }),
    svg.text(vec2(width - margin, 56.0), source, Font {
      size: 13.0,
      color: svg.faint_ink,
      anchor: :end,
    }),
    svg.text(vec2(margin, 82.0), subtitle, Font { size: 15.0, color: svg.faint_ink }),
  ]
}
