import crc { crc32 }
import ./answer { Answer }
import ./ink_model { between }
import ./practice_paper { Levels, PaperSeed, Solids }

fn pages_of(file: Str) -> List<Text> {
  file.split_text("<section>").map(page => page.cut_text("</section>").0.text())[1..]
}

// Returns the heading and the whole SVG of each question on a page.
fn read_questions(page: Str) -> List<(Text, Text)> {
  page.split_text("<div").list()[1..].map(part => {
    (between(part, "<h2>", "</h2>"), "<svg{between(part, "<svg", "</div>")}")
  })
}

// Returns the pattern, the boxes and their letters, which are all of a sheet but its heading.
fn drawings(svg: Str) -> Text { between(svg, "<g id=\"pattern\">", "</svg>") }

// The hard cubes are slow to make, so the long papers are left to test/largest.sh.
type FewQuestions = Int where 1 <= it <= 7

test "a paper, its key and its list agree on every question" (
  count: FewQuestions,
  solids: Solids,
  levels: Levels,
  seed: PaperSeed,
) {
  set_time_limit(120s)
  check_agreement(Paper(Plan { count, solids, levels, seed }))
}

test "a paper with chosen answers agrees with its key and its list" {
  set_time_limit(120s)
  answers: List<Answer> = [0, 1, 2, 3, 3, 0]
  seed = each(0, 3, 999_999_999)
  check_agreement(Paper(Plan { count: 6, solids: :mixed, levels: :mixed, seed, answers }))
}

fn check_agreement(paper: Paper) {
  count = paper.plan.count
  pages = pages_of(draw_paper(paper))
  key_pages = pages_of(draw_key(paper))
  expect pages.size == (count + 1) / 2 and key_pages.size == count + 1
  expect pages.sum(page => read_questions(page).size) == count

  answers = between(key_pages[0], "<ul class=\"answers\">\n", "</ul>").lines()
  lines = paper.list()
  expect answers.size == count and lines.lines().size == count
  for at, line in lines.lines() {
    [number, solid, level, question_seed, letter] = line.split(' ').list() else panic("five words")
    expect number == "{at + 1}" and answers[at] == "<li>{number}. {letter}</li>"

    (heading, question) = read_questions(pages[at / 2])[at % 2]
    [(key_heading, explained)] = read_questions(key_pages[at + 1]) else panic("one to a page")
    expect heading == "Question {number}" and key_heading == heading
    expect drawings(question) == drawings(sheet.draw(paper.questions[at]))
    expect explained == key.draw(paper.questions[at])

    source = ">{solid}, seed {question_seed}{if level == "hard" { ", hard" } else { "" }}<"
    expect explained.contains(source)
    expect question.contains(">{solid}, seed {question_seed}, {level}<")
    expect explained.contains(">Key: the answer is {letter}<")
    expect ink_model.foldable_letters(question) == [letter]
  }
}

test "the first pages show the options, and the paper's has a line for a name" {
  paper = Paper(Plan { count: 3, solids: :mixed, levels: :hard, seed: 12 })
  options = ">whichbox --questions 3 --solid mixed --level hard --seed 12<"
  first_page = pages_of(draw_paper(paper))[0]
  expect first_page.contains(options) and first_page.contains(">Name<")
  expect pages_of(draw_key(paper))[0].contains(options)
}

test "only the key shows the chosen letters" {
  paper = Paper(Plan { count: 3, solids: :cube, levels: :standard, seed: 12, answers: [3, 0, 1] })
  options = ">whichbox --questions 3 --solid cube --level standard --seed 12 --answers"
  expect pages_of(draw_paper(paper))[0].contains("{options} SEE-KEY<")
  expect pages_of(draw_key(paper))[0].contains("{options} DAB<")
}

// Only a ticket that lets these files change may change their sums.
test "a paper and its key haven't changed by a byte, if no answers are chosen" {
  paper = Paper(Plan { count: 6, solids: :mixed, levels: :mixed, seed: 3 })
  expect crc32(0, draw_paper(paper)) == 2043567590 and crc32(0, draw_key(paper)) == 3880327707
}

fn without_drawings_or_seeds(
  seed: PaperSeed,
  answers: List<Answer>? = none,
  levels: Levels = :mixed,
) -> Text {
  paper = Paper(Plan { count: 5, solids: :mixed, levels, seed, answers })
  var file = draw_paper(paper).replace("--seed {seed}", "--seed ")
  for question in paper.questions {
    file = file.replace(drawings(sheet.draw(question)), "").replace(", seed {question.seed},", ",")
  }

  file
}

// src/sheet.tests shows the same of the drawings themselves.
test "a paper's source changes only in its drawings and seeds, so it holds no answer" (
  seed: PaperSeed,
) {
  set_time_limit(120s)
  expect without_drawings_or_seeds(seed) == without_drawings_or_seeds(0)
}

type FiveAnswers = [Answer; 5]

test "a standard paper's source doesn't give its chosen answers away" (
  seed: PaperSeed,
  answers: FiveAnswers,
) {
  expect without_drawings_or_seeds(seed, copy answers[..], :standard)
    == without_drawings_or_seeds(0, [0, 0, 0, 0, 0], :standard)
}

// Hard cubes are slow to replace, so these get just a few cards.
test "the source of a paper with hard questions doesn't give its chosen answers away" {
  set_time_limit(120s)
  answer = each(0..4)
  expect without_drawings_or_seeds(7, [3, 1, 2, answer, 3 - answer])
    == without_drawings_or_seeds(0, [0, 0, 0, 0, 0])
}

test "neither file refers to anything outside it" {
  paper = Paper(Plan { count: 3, solids: :mixed, levels: :mixed, seed: 1 })
  file = each(draw_paper(paper), draw_key(paper))
  expect not ["href", "src=", "url(", "@import", "<script"].any(word => file.contains(word))
}

// Returns the size in points of each line of a page's pictures that has these words.
fn printed_sizes(file: Str, page: Str, words: Str) -> List<F64> {
  millimeters = between(file, ".question svg \{ height: ", "mm").to_float() else panic("a height")
  units = between(page, "viewBox=\"0 0 840 ", "\"").to_float() else panic("a height")
  page.lines().filter(line => line.starts_with("<text") and line.contains(words)).map(line => {
    size = ink_model.attribute(line, "font-size").to_float() else panic("a size")
    size * millimeters / units * 72.0 / 25.4
  })
}

test "a paper's instructions print at 10 points or more, and its seeds at 9" {
  paper = Paper(Plan { count: 4, solids: :cube, levels: :standard, seed: 7, answers: [1, 3, 0, 2] })
  file = draw_paper(paper)
  for at, question in paper.questions {
    page = pages_of(file)[at / 2]
    expect printed_sizes(file, page, "pictures on the outside").any(size => size >= 10.0)
    expect printed_sizes(file, page, "can you make?").any(size => size >= 10.0)
    expect printed_sizes(file, page, "cube, seed {question.seed}, standard")
      .any(size => size >= 9.0)
  }
}
