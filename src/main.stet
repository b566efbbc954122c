// whichbox [--solid SOLID] [--seed N] [--out FILE] [--key FILE]
import cli
import io
import ./key
import ./question { Question }
import ./sheet
import ./solid { Solid }

// Draws a folding question as SVG: a flat pattern, and four boxes of which it can make just one.
data Options {
  solid: Solid = :cube,  // the solid to unfold
  seed: Int?,            // the same seed gives the same question (default: a random one)
  out: cli.File?,        // save the question here, instead of printing it
  key: cli.File?,        // save the answer key here
}

Options is cli.Cli {
  solid as "--solid", seed as "--seed N", out as "-o --out FILE", key as "-k --key FILE"
}

// A random seed is short enough to copy from a printed sheet.
const random_seed_count = 1_000_000_000

type SameFile {}

fn write_sheets(question: Question, options: Options) {
  io.save_or_print(options.out?.path(), add => add(sheet.draw(question)))
  key_file = options.key else return

  // Two names can only be compared once the file exists, so this has to follow the first save.
  if options.out is some(out) and io.is_same_file(out.path(), key_file.path()) { fail SameFile {} }
  io.save_or_print(key_file.path(), add => add(key.draw(question)))
}

fn main() -> u8 {
  options = cli.read<Options>("whichbox") catch e { return cli.report(e) }
  question = Question(options.solid, options.seed else Random.below(random_seed_count))
  write_sheets(question, options) catch e {
    return match e {
      SameFile(_) => io.report(2, "whichbox: --out and --key are one file, so the key wasn't saved")
      io.Error(reason) => io.report(1, "whichbox: {reason}")
    }
  }

  0
}
