// Lays out a paper or its key as one HTML file, for a browser to print.
import markup
import ./answer { letters, to_letters }
import ./key
import ./practice_paper { Paper, Plan }
import ./sheet

const style: Html = embed "paper_style.html"

// These two are apart from the rest of the style, since a key's bytes mustn't change. A question's
// number lines up with its title, and a hundred letters don't fit on one line.
const paper_style: Html = "<style>.question h2 \{ padding-top: 0; }</style>\n"
const letters_style: Html = "<style>.options \{ overflow-wrap: anywhere; }</style>\n"

// What a paper shows in place of the letters after --answers, which are its answers. Without the
// option, its line of options would give the wrong key.
pub const answers_placeholder = "SEE-KEY"

pub fn draw_paper(paper: Paper) -> Text {
  var pages = List<Html>()
  for first in 0..paper.questions.size by 2 {
    var parts = List<Html>()
    if first == 0 {
      name: Html = "<p class=\"name\">Name</p>"
      parts.push(header("Practice paper", paper.plan, answers_placeholder, name))
    }

    for at in first..min(first + 2, paper.questions.size) {
      parts.push(numbered("question", at + 1, sheet.picture_for_paper(paper.questions[at])))
    }

    pages.push(page(parts))
  }

  document("Practice paper", "{style}{paper_style}", pages)
}

pub fn draw_key(paper: Paper) -> Text {
  var answers = List<Html>(), pages = List<Html>()
  for at, question in paper.questions {
    answers.push("<li>{at + 1}. {letters[question.answer]}</li>\n")
    pages.push(page([numbered("key", at + 1, key.picture(question))]))
  }

  list: Html = "<ul class=\"answers\">\n{answers}</ul>\n"
  card = to_letters(paper.questions.map(question => question.answer))
  styles: Html = if paper.plan.answers is none { style } else { "{style}{letters_style}" }
  document("Answer key", styles, [page([header("Answer key", paper.plan, card, ""), list])] + pages)
}

// `answers` is what to show after --answers, if the plan has that option.
fn header(title: Str, plan: Plan, answers: Str, extra: Html) -> Html {
  options = "--questions {plan.count} --solid {plan.solids.name} --level {plan.levels.name}"
  chosen = if plan.answers is none { "" } else { " --answers {answers}" }
  """
    <header>
    <h1>{title}</h1>{extra}
    <p class="options">whichbox {options} --seed {plan.seed}{chosen}</p>
    </header>

    """
}

fn numbered(class: Str, number: Int, picture: Html) -> Html {
  "<div class=\"{class}\">\n<h2>Question {number}</h2>\n{picture}</div>\n"
}

fn page(parts: [Html]) -> Html { "<section>\n{parts}</section>\n" }

fn document(title: Str, styles: Html, pages: [Html]) -> Text {
  file: Html = """
    <!doctype html>
    <html lang="en">
    <head>
    <meta charset="utf-8">
    <title>{title}</title>
    {styles}</head>
    <body>
    {pages}</body>
    </html>

    """
  file.into_text()
}
