// The question sheet: the pattern above a row of four boxes.
import markup
import vectors { vec2 }
import ./answer { letters }
import ./box_drawing
import ./decoration { View }
import ./pattern_drawing
import ./question { Choice, Question }
import ./svg { Font }

pub const width = 840.0
pub const margin = 40.0

const sheet_title = "Which box folds up?"
const how_to_fold = "Fold along the dashed lines, with the pictures on the outside."

fn what_to_find(question: Question) -> Text {
  "Which {question.decoration.solid.name} can you make?"
}

pub fn draw(question: Question) -> Text {
  instructions = "{how_to_fold} {what_to_find(question)}"
  picture(question, small_heading(question, sheet_title, instructions)).xml()
}

pub fn picture_for_paper(question: Question) -> Html { picture(question, large_heading(question)) }

// The heading of a single sheet, and of any question's key.
pub fn small_heading(question: Question, title: Str, subtitle: Str) -> List<Html> {
  source = source_line(question, names_standard: false)
  source_font = Font { size: 13.0, color: svg.faint_ink, anchor: :end }
  [
    svg.text(vec2(margin, 56.0), title, Font { size: 26.0, weight: :bold }),
    svg.text(vec2(width - margin, 56.0), source, source_font),
    svg.text(vec2(margin, 82.0), subtitle, Font { size: 15.0, color: svg.faint_ink }),
  ]
}

// A paper prints the sheet at 0.4 points to the unit, so its words have to be larger: 10 points or
// more for the instructions, and 9 for the seed.
fn large_heading(question: Question) -> List<Html> {
  source = source_line(question, names_standard: true)
  [
    svg.text(vec2(margin, 28.0), sheet_title, Font { size: 26.0, weight: :bold }),
    svg.text(vec2(width - margin, 28.0), source, Font { size: 23.0, anchor: :end }),
    svg.text(vec2(margin, 63.0), how_to_fold, Font { size: 26.0 }),
    svg.text(vec2(margin, 95.0), what_to_find(question), Font { size: 26.0 }),
  ]
}

// The solid, seed and level, by which a coach can match a question with its key, or make that
// again. Single sheets and keys leave out "standard", because they were in use before there were
// levels, and an old command has to keep its bytes.
fn source_line(question: Question, names_standard: Bool) -> Text {
  level = if names_standard or question.level is :hard { ", {question.level.name}" } else { "" }
  "{question.decoration.solid.name}, seed {question.seed}{level}"
}

fn picture(question: Question, take heading: List<Html>) -> Html {
  solid = question.decoration.solid
  faces = pattern_drawing.lay_out(question, vec2(width / 2.0, 325.0), vec2(700.0, 420.0))
  var parts = heading
  parts.push(pattern_drawing.draw(question, faces))

  for at, choice in question.choices {
    x = margin + 85.0 + 197.0 * F64(at)
    shown = box_drawing.lay_out(solid, vec2(x, 670.0), 180.0)
    parts.push(
      box_drawing.draw("choice-{letters[at]}", solid, view_to_draw(question, choice), shown)
    )
    parts.push(svg.text(vec2(x, 794.0), letters[at], Font {
      size: 24.0,
      weight: :bold,
      anchor: :middle,
    }))
  }

  svg.document(width, 830.0, sheet_title, parts)
}

// A turn that nobody can see still changes the order of a symbol's points in the source. A hard
// question's boxes are so alike that this would mark the answer, so such turns are undone. Standard
// boxes aren't near copies of each other, and were in use first. Undoing their turns would change
// the bytes that an old command gives, so they're drawn as they are.
fn view_to_draw(question: Question, choice: Choice) -> View {
  if question.level is :standard { return choice.view }
  choice.view.map(picture => picture.simplified(question.decoration.solid.side_count))
}
