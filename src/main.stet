// whichbox [--solid SOLID] [--level LEVEL] [--seed N] [--out FILE] [--key FILE]
import cli
import io
import ./key
import ./question { Level, Question }
import ./sheet
import ./solid { Solid }

// Draws a folding question as SVG: a flat pattern, and four boxes of which it can make just one.
data Options {
  solid: Solid = :cube,      // the solid to unfold
  level: Level = :standard,  // a hard question can't be answered without folding
  seed: Int?,                // the same seed gives the same question (default: a random one)
  out: cli.File?,            // save the question here, instead of printing it
  key: cli.File?,            // save the answer key here
}

Options is cli.Cli {
  solid as "--solid",
  level as "--level",
  seed as "--seed N",
  out as "-o --out FILE",
  key as "-k --key FILE"
}

// A random seed is short enough to copy from a printed sheet.
const random_seed_count = 1_000_000_000

type SameFile {}

fn write_sheets(question: Question, options: Options) {
  // A save makes a new file. So a stream that's redirected to the old one can only be recognized
  // before it, and a name that doesn't exist yet only after it. If the key's path is bad, the
  // second look reports that, once the question is safe.
  was_one_file = is_one_file(options) catch _ { false }
  io.save_or_print(options.out?.path(), add => add(sheet.draw(question)))
  key_file = options.key else return
  if was_one_file or is_one_file(options) { fail SameFile {} }
  io.save_or_print(key_file.path(), add => add(key.draw(question)))
}

// Whether the key would go to the same place as the question.
fn is_one_file(options: Options) -> Bool {
  key_file = options.key else return false
  io.is_same_file(options.out?.path() else "/dev/stdout", key_file.path())
}

fn main() -> u8 {
  options = cli.read<Options>("whichbox") catch e { return cli.report(e) }
  seed = options.seed else Random.below(random_seed_count)
  question = Question(options.solid, seed, options.level)
  write_sheets(question, options) catch e {
    return match e {
      SameFile(_) => io.report(2, "whichbox: --key is the question's file, so the key wasn't saved")
      io.Error(reason) => io.report(1, "whichbox: {reason}")
    }
  }

  0
}
