// Lays out a paper or its key as one HTML file, for a browser to print.
import markup
import ./key
import ./practice_paper { Paper, Plan }
import ./sheet { letters }

const style: Html = embed "booklet_style.html"

pub fn draw_paper(paper: Paper) -> Text {
  var pages = List<Html>()
  for first in 0..paper.questions.size by 2 {
    var parts = List<Html>()
    if first == 0 {
      parts.push(header("Practice paper", paper.plan, "<p class=\"name\">Name</p>"))
    }

    for at in first..min(first + 2, paper.questions.size) {
      parts.push(numbered("question", at + 1, sheet.picture(paper.questions[at])))
    }

    pages.push(page(parts))
  }

  document("Practice paper", pages)
}

pub fn draw_key(paper: Paper) -> Text {
  var answers = List<Html>(), pages = List<Html>()
  for at, question in paper.questions {
    answers.push("<li>{at + 1}. {letters[question.answer]}</li>\n")
    pages.push(page([numbered("key", at + 1, key.picture(question))]))
  }

  list: Html = "<ul class=\"answers\">\n{answers}</ul>\n"
  document("Answer key", [page([header("Answer key", paper.plan, ""), list])] + pages)
}

fn header(title: Str, plan: Plan, extra: Html) -> Html {
  options = "--questions {plan.count} --solid {plan.solids.name} --level {plan.levels.name}"
  """
    <header>
    <h1>{title}</h1>{extra}
    <p class="options">whichbox {options} --seed {plan.seed}</p>
    </header>

    """
}

fn numbered(class: Str, number: Int, picture: Html) -> Html {
  "<div class=\"{class}\">\n<h2>Question {number}</h2>\n{picture}</div>\n"
}

fn page(parts: [Html]) -> Html { "<section>\n{parts}</section>\n" }

fn document(title: Str, pages: [Html]) -> Text {
  file: Html = """
    <!doctype html>
    <html lang="en">
    <head>
    <meta charset="utf-8">
    <title>{title}</title>
    {style}</head>
    <body>
    {pages}</body>
    </html>

    """
  file.into_text()
}
