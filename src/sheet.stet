// The question sheet: the pattern above a row of four boxes.
import markup
import vectors { vec2 }
import ./answer { letters }
import ./box_drawing
import ./decoration { View }
import ./pattern_drawing
import ./question { Choice, Question }
import ./svg { Font }

pub const width = 840.0
pub const margin = 40.0

const sheet_title = "Which box folds up?"
const how_to_fold = "Fold along the dashed lines, with the pictures on the outside."

fn what_to_find(question: Question) -> Text {
  "Which {question.decoration.solid.name} can you make?"
}

pub fn draw(question: Question) -> Text {
  picture(question, heading(question, sheet_title, "{how_to_fold} {what_to_find(question)}")).xml()
}

// A paper prints the sheet at 0.4 points to the unit, so its words have to be larger: 10 points or
// more for the instructions, and 9 for the seed.
pub fn picture_for_paper(question: Question) -> Html {
  source = "{question.decoration.solid.name}, seed {question.seed}, {question.level.name}"
  picture(question, [
    svg.text(vec2(margin, 28.0), sheet_title, Font { size: 26.0, weight: :bold }),
    svg.text(vec2(width - margin, 28.0), source, Font { size: 23.0, anchor: :end }),
    svg.text(vec2(margin, 63.0), how_to_fold, Font { size: 26.0 }),
    svg.text(vec2(margin, 95.0), what_to_find(question), Font { size: 26.0 }),
  ])
}

// `parts` are the words above the pattern.
fn picture(question: Question, take parts: List<Html>) -> Html {
  solid = question.decoration.solid
  faces = pattern_drawing.lay_out(question, vec2(width / 2.0, 325.0), vec2(700.0, 420.0))
  parts.push(pattern_drawing.draw(question, faces))

  for at, choice in question.choices {
    x = margin + 85.0 + 197.0 * F64(at)
    shown = box_drawing.lay_out(solid, vec2(x, 670.0), 180.0)
    parts.push(
      box_drawing.draw("choice-{letters[at]}", solid, view_to_draw(question, choice), shown)
    )
    parts.push(svg.text(vec2(x, 794.0), letters[at], Font {
      size: 24.0,
      weight: :bold,
      anchor: :middle,
    }))
  }

  svg.document(width, 830.0, sheet_title, parts)
}

// A turn that nobody can see still changes the order of a symbol's points in the source. A hard
// question's boxes are so alike that this would mark the answer. Standard sheets mustn't change.
fn view_to_draw(question: Question, choice: Choice) -> View {
  if question.level is :standard { return choice.view }
  choice.view.map(picture => picture.simplified(question.decoration.solid.side_count))
}

// The seed is on both sheets, so that a coach can match a question with its key.
pub fn heading(question: Question, title: Str, subtitle: Str) -> List<Html> {
  level = if question.level is :hard { ", hard" } else { "" }
  source = "{question.decoration.solid.name}, seed {question.seed}{level}"
  [
    svg.text(vec2(margin, 56.0), title, Font { size: 26.0, weight: :bold }),
    svg.text(vec2(width - margin, 56.0), source, Font {
      size: 13.0,
      color: svg.faint_ink,
      anchor: :end,
    }),
    svg.text(vec2(margin, 82.0), subtitle, Font { size: 15.0, color: svg.faint_ink }),
  ]
}
