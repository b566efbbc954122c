// Lays out a paper or its key as one HTML file, for a browser to print.
import markup
import ./answer { letters, to_letters }
import ./key
import ./paper_style
import ./practice_paper { Paper, Plan }
import ./sheet

// What a paper shows in place of the letters after --answers, which are its answers. Without the
// option, its line of options would give the wrong key.
pub const answers_placeholder = "SEE-KEY"

pub fn draw_paper(paper: Paper) -> Text {
  var pages = List<Html>()
  for first in 0..paper.questions.size by 2 {
    var parts = List<Html>()
    if first == 0 { parts.push(paper_header(paper.plan)) }

    for at in first..min(first + 2, paper.questions.size) {
      parts.push(numbered("question", at + 1, sheet.picture_for_paper(paper.questions[at])))
    }

    pages.push(page(parts))
  }

  document("Practice paper", paper_style.for_paper, pages)
}

pub fn draw_key(paper: Paper) -> Text {
  var answers = List<Html>(), pages = List<Html>()
  for at, question in paper.questions {
    answers.push("<li>{at + 1}. {letters[question.answer]}</li>\n")
    pages.push(page([numbered("key", at + 1, key.picture(question))]))
  }

  list: Html = "<ul class=\"answers\">\n{answers}</ul>\n"
  style = if paper.plan.answers is none {
    paper_style.for_key
  } else {
    paper_style.for_key_with_letters
  }

  document("Answer key", style, [page([key_header(paper.plan), list])] + pages)
}

fn paper_header(plan: Plan) -> Html {
  command = command_line(plan, plan.answers.map(_ => answers_placeholder))
  header("<h1>Practice paper</h1><p class=\"name\">Name</p>", command)
}

fn key_header(plan: Plan) -> Html {
  command = command_line(plan, plan.answers.map(answers => to_letters(answers)))
  header("<h1>Answer key</h1>", command)
}

// The command that made a paper. `answers` is what to show after --answers, if it had that option.
fn command_line(plan: Plan, answers: Str?) -> Text {
  options = "--questions {plan.count} --solid {plan.solids.name} --level {plan.levels.name}"
  chosen = if answers is some(text) { " --answers {text}" } else { "" }
  "whichbox {options} --seed {plan.seed}{chosen}"
}

fn header(top_line: Html, command: Str) -> Html {
  "<header>\n{top_line}\n<p class=\"options\">{command}</p>\n</header>\n"
}

fn numbered(class: Str, number: Int, picture: Html) -> Html {
  "<div class=\"{class}\">\n<h2>Question {number}</h2>\n{picture}</div>\n"
}

fn page(parts: [Html]) -> Html { "<section>\n{parts}</section>\n" }

fn document(title: Str, style: Html, pages: [Html]) -> Text {
  file: Html = """
    <!doctype html>
    <html lang="en">
    <head>
    <meta charset="utf-8">
    <title>{title}</title>
    {style}</head>
    <body>
    {pages}</body>
    </html>

    """
  file.into_text()
}
