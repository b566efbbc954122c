// whichbox [--solid SOLID] [--level LEVEL] [--questions N] [--seed N] [--out FILE] [--key FILE]
//   [--answers LETTERS] [--list]
import cli
import io
import ./answer { Answer, are_spelled, from_letters }
import ./key
import ./paper_drawing
import ./practice_paper { Levels, Paper, PaperSeed, Plan, QuestionCount, Solids }
import ./question { Level, Question }
import ./sheet
import ./solid { Solid }

// Draws a folding question as SVG: a flat pattern, and four boxes of which it can make just one.
data Options {
  solid: Solids = :cube,  // the solid to unfold; a paper can mix them
  level: Levels = :standard,  // no hard box can be ruled out edge by edge; a paper can mix them
  questions: QuestionCount?,  // make a paper of this many questions, as HTML
  seed: Int?,  // the same seed gives the same question or paper (default: a random one)
  answers: Text?,  // where the true boxes go: a letter from A to D for each question, as in BDAC
  out: cli.File?,  // save the question or paper here, instead of printing it
  key: cli.File?,  // save the answer key here
  list: Bool,  // print only a paper's answers
}

Options is cli.Cli {
  solid as "--solid",
  level as "--level",
  questions as "--questions N",
  seed as "--seed N",
  answers as "--answers LETTERS",
  out as "-o --out FILE",
  key as "-k --key FILE"
}

// A random seed is short enough to copy from a printed sheet, and suits a paper too.
const random_seed_count = 1_000_000_000

type Job = single(Solid, Level, seed: Int, answer: Answer?) | paper(Plan) | list(Plan)

table Misuse      | message: LogLine {
  mixed_solid     | "--solid mixed needs --questions"
  mixed_level     | "--level mixed needs --questions"
  paper_seed      | "--seed has to be from 0 to 999999999 for a paper"
  incomplete_list | "--list needs --questions and --seed"
  saved_list      | "--list can't go with --out or --key"
  answer_letter   | "--answers takes only the letters A to D, with nothing between them"
  answer_count    | "--answers needs one letter for each question"
  see_key_typed   | "--answers SEE-KEY stands for the paper's letters, and leaving the option off gives the key to other questions. Either type the letters in its place, or make each question's key from its own seed: give just the --solid, --seed and --level that are printed above it, and --key"
}

fn read_answers(text: Str, count: QuestionCount) -> List<Answer> {
  claim succeeds
    == (text.size == count and every byte in text.bytes { byte is 'A'..='D' | 'a'..='d' })
  claim if succeeds { result.size == count and are_spelled(result, text) }

  answers = from_letters(text) else {
    if text.equals_no_case_ascii(paper_drawing.answers_placeholder) { fail Misuse.see_key_typed }
    fail Misuse.answer_letter
  }

  if answers.size != count { fail Misuse.answer_count }
  answers
}

fn choose_job(options: Options) -> Job {
  if options.list {
    if options.questions is none or options.seed is none { fail Misuse.incomplete_list }
    if options.out is not none or options.key is not none { fail Misuse.saved_list }
  }

  answers = options.answers.map(text => read_answers(text, options.questions else 1))
  seed = options.seed else Random.below(random_seed_count)
  count = options.questions else {
    solid = options.solid.only else fail Misuse.mixed_solid
    level = options.level.only else fail Misuse.mixed_level
    return :single(solid, level, seed, answers?.first())
  }

  paper_seed = PaperSeed.of(seed) else fail Misuse.paper_seed
  plan = Plan { count, solids: options.solid, levels: options.level, seed: paper_seed, answers }
  if options.list { :list(plan) } else { :paper(plan) }
}

fn run(job: Job, options: Options) {
  match job {
    :single(solid, level, seed, answer) => {
      var question = Question(solid, seed, level)
      if answer is some(wanted) { question = question.with_answer(wanted) }
      write_sheets(options, () => sheet.draw(question), () => key.draw(question))
    }
    :paper(plan) => {
      paper = make_paper(plan)
      write_sheets(
        options,
        () => paper_drawing.draw_paper(paper),
        () => paper_drawing.draw_key(paper),
      )
    }
    :list(plan) => {
      paper = make_paper(plan)
      io.save_or_print(none, add => add(paper.list()))
    }
  }
}

// The warning comes before any output, so that a failed save or a closed pipe can't lose it.
fn make_paper(plan: Plan) -> Paper {
  paper = Paper(plan)
  for repeat in paper.repeats() {
    (first, second) = (repeat.earlier + 1, repeat.later + 1)
    Log.line("whichbox: questions {first} and {second} are the same, so try another --seed")
  }

  paper
}

type SameFile {}

fn write_sheets(options: Options, draw_question: fn() -> Text, draw_key: fn() -> Text) {
  // A save makes a new file. So a stream that's redirected to the old one can only be recognized
  // before it, and a name that doesn't exist yet only after it. If the key's path is bad, the
  // second look reports that, once the question is safe.
  was_one_file = is_one_file(options) catch _ { false }
  io.save_or_print(options.out?.path(), add => add(draw_question()))
  key_file = options.key else return
  if was_one_file or is_one_file(options) { fail SameFile {} }
  io.save_or_print(key_file.path(), add => add(draw_key()))
}

// Whether the key would go to the same place as the question.
fn is_one_file(options: Options) -> Bool {
  key_file = options.key else return false
  io.is_same_file(options.out?.path() else "/dev/stdout", key_file.path())
}

fn main() -> u8 {
  options = cli.read<Options>("whichbox") catch e { return cli.report(e) }
  job = choose_job(options) catch e { return cli.report(cli.invalid("whichbox", e.message)) }
  run(job, options) catch e {
    return match e {
      SameFile(_) => io.report(2, "whichbox: --key is the question's file, so the key wasn't saved")
      io.Error(reason) => io.report(1, "whichbox: {reason}")
    }
  }

  0
}
