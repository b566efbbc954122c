// whichbox [--solid SOLID] [--seed N] [--out FILE]
import cli
import io
import ./question { Question }
import ./sheet
import ./solid { Solid }

// Draws a folding question as SVG: a flat pattern, and four boxes of which it can make just one.
data Options {
  solid: Solid = :cube,  // the solid to unfold
  seed: Int?,            // the same seed gives the same question (default: a random one)
  out: cli.File?,        // save the question here, instead of printing it
}

Options is cli.Cli {
  solid as "--solid", seed as "--seed N", out as "-o --out FILE"
}

// A random seed is short enough to copy from a printed sheet.
const random_seed_count = 1_000_000_000

fn main() -> u8 {
  options = cli.read<Options>("whichbox") catch e { return cli.report(e) }
  question = Question(options.solid, options.seed else Random.below(random_seed_count))
  io.save_or_print(options.out?.path(), add => add(sheet.draw(question))) catch e {
    return io.report(1, "whichbox: {e}")
  }

  0
}
