// These tests run the real main on a simulated machine.
import crc { crc32 }
import server/scenarios { CommandResult, read_file, run_command }
import ./answer { to_letters }
import ./ink_model

fn with_tool(scene: fn()) { scenarios.run(main, autostart: false, scene) }

test "it prints a question, or saves it" with scenarios {
  solid = each(Solid.all)
  expected = sheet.draw(Question(solid, -7))
  with_tool(() => {
    expect run_command("--solid {solid.name} --seed -7") == CommandResult { stdout: expected }
    expect run_command("--solid {solid.name} --seed -7 -o q.svg") == CommandResult {}
    expect read_file("q.svg") == expected
  })
}

test "both sheets of a hard question say so, and standard is the default" with scenarios {
  question = Question(:cube, 7, :hard)
  with_tool(() => {
    printed = run_command("--level hard --seed 7 --key k.svg")
    expect printed == CommandResult { stdout: sheet.draw(question) }
    expect read_file("k.svg") == key.draw(question)
    expect [printed.stdout, key.draw(question)].all(svg => svg.contains(">cube, seed 7, hard<"))
    expect run_command("--level standard --seed 7") == run_command("--seed 7")
  })
}

test "by default it draws a new cube, whose sheet names the seed that repeats it" with scenarios {
  with_tool(() => {
    first = run_command("").stdout
    seed = ink_model.between(first, ">cube, seed ", "<")
    expect run_command("--seed {seed}").stdout == first
    expect run_command("").stdout != first
  })
}

test "the key belongs to the question, even when the seed is random" with scenarios {
  with_tool(() => {
    printed = run_command("--key k.svg").stdout
    seed = ink_model.between(printed, ">cube, seed ", "<").to_int() else panic("it names its seed")
    expect printed == sheet.draw(Question(:cube, seed))
    expect read_file("k.svg") == key.draw(Question(:cube, seed))
  })
}

test "the key never replaces the question" with scenarios {
  with_tool(() => {
    expect run_command("--seed 1 -o q.svg -k ./q.svg") == CommandResult {
      exit_code: 2,
      stderr: "whichbox: --key is the question's file, so the key wasn't saved\n",
    }

    expect read_file("q.svg") == sheet.draw(Question(:cube, 1))
  })
}

test "a wrong option exits with 2, and prints no picture" with scenarios {
  arguments = each("--solid sphere", "--seed x", "--seed 9223372036854775808", "extra")
  with_tool(() => {
    result = run_command(arguments)
    expect result.exit_code == 2 and result.stdout == "" and result.stderr != ""
  })
}

test "a file that can't be saved exits with 1" with scenarios {
  arguments = each("-o nowhere/q.svg", "-o q.svg -k nowhere/q.svg")
  with_tool(() => {
    expect run_command(arguments) == CommandResult {
      exit_code: 1,
      stderr: "whichbox: \"nowhere/q.svg\": no such file or folder\n",
    }
  })
}

test "--list prints a line for each question" with scenarios {
  with_tool(() => {
    expect run_command("--questions 4 --seed 7 --list") == CommandResult {
      stdout: "1 cube standard 7001 C\n2 cube standard 7002 D\n3 cube standard 7003 B\n4 cube standard 7004 C\n",
    }

    expect run_command("--questions 7 --solid mixed --level standard --seed 0 --list")
      == CommandResult {
        stdout: """
          1 cube standard 1 D
          2 tetrahedron standard 2 B
          3 octahedron standard 3 A
          4 cube standard 4 D
          5 tetrahedron standard 5 B
          6 octahedron standard 6 A
          7 cube standard 7 C

          """,
      }

    expect run_command("--questions 1 --solid octahedron --level mixed --seed 999999999 --list")
      == CommandResult { stdout: "1 octahedron standard 999999999001 B\n" }
  })
}

test "a paper is printed or saved, and the options that it shows make it again" with scenarios {
  with_tool(() => {
    printed = run_command("--questions 3 --solid mixed --level mixed --key k.html").stdout
    options = ink_model.between(printed, ">whichbox ", "<")
    expect run_command("{options} -o again.html -k again-k.html") == CommandResult {}
    expect read_file("again.html") == printed and read_file("again-k.html") == read_file("k.html")

    seed = options.cut_last(' ').1?.to_int() else panic("it ends with the seed")
    paper = Paper(Plan { count: 3, solids: :mixed, levels: :mixed, seed })
    expect printed == paper_drawing.draw_paper(paper)
      and read_file("k.html") == paper_drawing.draw_key(paper)
    expect run_command("--questions 3 --solid mixed --level mixed").stdout != printed
  })
}

test "the key never replaces the paper" with scenarios {
  with_tool(() => {
    result = run_command("--questions 2 --seed 7 --out both.html --key both.html")
    expect result.exit_code == 2 and result.stdout == "" and result.stderr.contains("--key")
    expect read_file("both.html") == run_command("--questions 2 --seed 7").stdout
  })
}

test "a wrong use of a paper's options names the option, and writes nothing" with scenarios {
  (arguments, named) = each(
    ("--questions 3 --seed 1000000000 --list", "--seed"),
    ("--questions 3 --seed 1000000000 -o p -k k", "--seed"),
    ("--questions 3 --seed -1 -o p -k k", "--seed"),
    ("--questions 101 --seed 7", "--questions"),
    ("--questions 0 -o p -k k", "--questions"),
    ("--questions many", "--questions"),
    ("--level mixed --seed 7", "--level"),
    ("--level easy -o p", "--level"),
    ("--solid mixed --seed 7", "--solid"),
    ("--solid mixed -o p -k k", "--solid"),
    ("--list --seed 7", "--list needs --questions"),
    ("--list --questions 3", "--list needs --questions and --seed"),
    ("--list --questions 3 --seed 7 -o p", "--list can't go with --out"),
    ("--list --questions 3 --seed 7 -k k", "--list can't go with --out or --key"),
  )

  with_tool(() => {
    result = run_command(arguments)
    expect result.exit_code == 2 and result.stdout == "" and result.stderr.contains(named)
    expect read_file("p") is none and read_file("k") is none
  })
}

test "--answers changes nothing in a question that has its letter already" with scenarios {
  with_tool(() => {
    expect run_command("--questions 4 --seed 7 --answers CDBC --list") == CommandResult {
      stdout: "1 cube standard 7001 C\n2 cube standard 7002 D\n3 cube standard 7003 B\n4 cube standard 7004 C\n",
    }

    expect run_command("--questions 6 --solid mixed --level mixed --seed 3 --answers bcBdbb --list")
      == CommandResult {
        stdout: """
          1 cube standard 3001 B
          2 tetrahedron standard 3002 C
          3 octahedron standard 3003 B
          4 cube hard 3004 D
          5 tetrahedron hard 3005 B
          6 octahedron hard 3006 B

          """,
      }

    expect run_command("--solid tetrahedron --seed 1 --answers A --out q.svg --key k.svg")
      == CommandResult {}
    expect run_command("--solid tetrahedron --seed 1 --key usual.svg").stdout == read_file("q.svg")
    expect read_file("k.svg") == read_file("usual.svg")
  })
}

// The same command has to give the same paper in later versions too, so don't just update this.
test "the list has the chosen letters, and the seeds of the replacements" with scenarios {
  with_tool(() => {
    expect run_command("--questions 4 --seed 7 --answers BDaC --list") == CommandResult {
      stdout: """
        1 cube standard 2000000007001 B
        2 cube standard 7002 D
        3 cube standard 1000000007003 A
        4 cube standard 7004 C

        """,
    }
  })
}

// These are pinned for the same reason.
test "mixed papers list the questions that they always have" with scenarios {
  mixed = "--solid mixed --level mixed --list"
  with_tool(() => {
    expect run_command("{mixed} --questions 5 --seed 41") == CommandResult {
      stdout: """
        1 cube standard 41001 B
        2 tetrahedron standard 41002 A
        3 octahedron standard 41003 B
        4 cube hard 41004 D
        5 tetrahedron hard 41005 B

        """,
    }

    expect run_command("{mixed} --questions 6 --seed 999999999 --answers DDDDDD") == CommandResult {
      stdout: """
        1 cube standard 7999999999001 D
        2 tetrahedron standard 999999999002 D
        3 octahedron standard 6999999999003 D
        4 cube hard 8999999999004 D
        5 tetrahedron hard 999999999005 D
        6 octahedron hard 2999999999006 D

        """,
    }
  })
}

// Only a ticket that lets these files change may change their sums.
test "a sheet, a paper and their keys haven't changed by a byte, if answers are chosen"
    with scenarios {
  (options, sum, key_sum) = each(
    ("--solid tetrahedron --seed -1 --answers B", 2135353735, 4205974424),
    ("--questions 1 --level hard --seed 5 --answers C", 3449980053, 3666512796),
  )

  with_tool(() => {
    result = run_command("{options} --key k")
    key_file = read_file("k") else panic("it was saved")
    expect result.exit_code == 0 and result.stderr == ""
    expect crc32(0, result.stdout) == sum and crc32(0, key_file) == key_sum
  })
}

test "a single question has its letter, and its sheet's seed gives its key" with scenarios {
  letter = each("A", "b", "C", "d")
  seed = each("", "--seed 1")
  options = each("--solid cube", "--solid octahedron --level hard")
  with_tool(() => {
    printed = run_command("{options} {seed} --answers {letter} --key k.svg").stdout
    expect ink_model.foldable_letters(printed) == [letter.upper_ascii()]
    expect read_file("k.svg")?.contains(">Key: the answer is {letter.upper_ascii()}<") == true

    printed_seed = ink_model.between(printed, ", seed ", "<").cut(',').0
    expect run_command("{options} --seed {printed_seed} --key again.svg").stdout == printed
    expect read_file("again.svg") == read_file("k.svg")
  })
}

test "with --answers, the key's options make the paper again, and the paper's give no wrong key"
    with scenarios {
  with_tool(() => {
    printed = run_command("--questions 3 --solid mixed --answers dAb --key k.html").stdout
    key_file = read_file("k.html") else panic("it was saved")
    expect key_file.contains("<li>1. D</li>\n<li>2. A</li>\n<li>3. B</li>")
    expect run_command("{ink_model.between(key_file, ">whichbox ", "<")} -k again.html").stdout
      == printed
    expect read_file("again.html") == key_file

    refused = run_command("{ink_model.between(printed, ">whichbox ", "<")} -k wrong.html")
    expect refused.exit_code == 2 and refused.stderr.contains("--answers")
    expect read_file("wrong.html") is none
  })
}

test "SEE-KEY is refused with a warning, and both ways back to a lost key" with scenarios {
  with_tool(() => {
    options = "--questions 4 --solid cube --level standard --seed 7 --answers SEE-KEY --key k.html"
    expect run_command(options) == CommandResult {
      exit_code: 2,
      stderr: "whichbox: --answers SEE-KEY stands for the paper's letters, and leaving the option off gives the key to other questions. Either type the letters in its place, or make each question's key from its own seed: give just the --solid, --seed and --level that are printed above it, and --key (see --help)\n",
    }

    expect read_file("k.html") is none
    expect run_command("--seed 1 --answers see-key") == run_command(options)
  })
}

// The hard cubes are slow to replace, so the cards are short.
type ShortCard = List<Answer> where 1 <= it.size <= 3

test "whatever a paper shows, typing it gives the right key or says how to get that" (
  card: ShortCard,
  is_chosen: Bool,
  solids: Solids,
  levels: Levels,
  seed: PaperSeed,
) with scenarios {
  set_time_limit(120s)
  letters = to_letters(card)
  plan = "--questions {card.size} --solid {solids.name} --level {levels.name} --seed {seed}"
  chosen = if is_chosen { " --answers {letters}" } else { "" }
  with_tool(() => {
    printed = run_command("{plan}{chosen} --key lost.html").stdout
    lost = read_file("lost.html") else panic("it was saved")

    options = ink_model.between(printed, ">whichbox ", "<")
    typed = run_command("{options} --key found.html")
    if is_chosen {
      expect typed.exit_code == 2 and read_file("found.html") is none
      expect ["other questions", "the letters", "own seed"].all(part => typed.stderr.contains(part))
      expect run_command("{options.lower_ascii()} --key found.html") == typed
      _ = run_command("{options.replace("SEE-KEY", letters)} --key found.html")
    }

    expect read_file("found.html") == lost

    sources = ink_model.read_labels(printed).filter(label => label.words.contains(", seed "))
    expect sources.size == card.size
    for at, source in sources {
      [solid, own_seed, level] = source.words.split_text(", ").list() else panic("three parts")
      _ = run_command("--solid {solid} --{own_seed} --level {level} --key one.svg")
      expect read_file("one.svg")
        == ink_model.between(lost, "<h2>Question {at + 1}</h2>\n", "</div>")
    }
  })
}

test "wrong letters name --answers, and write nothing" with scenarios {
  arguments = each(
    "--questions 4 --seed 7 --answers CDB --list",
    "--questions 4 --seed 7 --answers CDBE",
    "--questions 3 --seed 7 --answers C,D",
    "--seed 1 --answers DD",
    "--seed 1 --answers ''",
    "--questions 2 --answers ABC -o p -k k",
    "--questions 3 --answers 'A B' -o p -k k",
    "--questions 2 --answers Ä -o p -k k",
    "--questions 2 --answers -A -o p -k k",
    "--answers e -o p -k k",
    "--answers @ -o p -k k",
    "-o p -k k --answers",
  )

  with_tool(() => {
    result = run_command(arguments)
    expect result.exit_code == 2 and result.stdout == "" and result.stderr.contains("--answers")
    expect read_file("p") is none and read_file("k") is none
  })
}

// Returns the list of a hard paper with these letters, whose questions stay unless they're given
// another seed.
fn hard_list(solid: Str, seed: Int, card: Str, replaced: [(Int, Int)] = []) -> Text {
  var list = ""
  for at, letter in card.char_list() {
    own_seed =
      replaced.first_where(((number, _)) => number == at + 1)?.1 else (1000 * seed + at + 1)
    list.add("{at + 1} {solid} hard {own_seed} {letter}\n")
  }

  list
}

// Questions 47 and 54 of this paper are the same, and these are the letters that it has.
const repeating_paper = "--questions 54 --solid tetrahedron --level hard --seed 1588"
const repeating_card = "BAAAADCCAADBBADAAAADDACDADCBBBACADCDDDDCBCDDDADDDDDDCB"

test "with --answers, the later of two same questions is replaced" with scenarios {
  (seed, card, replaced) = each(
    (1588, repeating_card, (54, 1000001588054)),
    // The patterns of questions 2 and 87 are turned differently on the page.
    (
      2167,
      "DABBBCCBCDABCCCCCABBADCCDDACBBCBACCACCAACACAABCCBAABBDCDCDBDCAAAACCAADCBADDBADDACCCCBAB",
      (87, 4000002167087),
    ),
  )

  options = "--questions {card.size} --solid tetrahedron --level hard --seed {seed}"
  with_tool(() => {
    expect run_command("{options} --answers {card} --list")
      == CommandResult { stdout: hard_list("tetrahedron", seed, card, [replaced]) }
  })
}

test "a repeat stays if the question that it repeats is replaced for its letter" with scenarios {
  card = "BAAAADCCAADBBADAAAADDACDADCBBBACADCDDDDCBCDDDAADDDDDCB"
  with_tool(() => {
    expect run_command("{repeating_paper} --answers {card} --list")
      == CommandResult { stdout: hard_list("tetrahedron", 1588, card, [(47, 1000001588047)]) }
  })
}

// Questions 23 and 32 have the same boxes, under different patterns.
test "questions that only share their boxes stay, with no warning" with scenarios {
  card = "BDBBCDDADCDBDDCBACBBAABAAABDABCB"
  chosen = each("", "--answers {card}")
  with_tool(() => {
    expect run_command("--questions 32 --solid cube --level hard --seed 0 {chosen} --list")
      == CommandResult { stdout: hard_list("cube", 0, card) }
  })
}

test "without --answers a repeated question stays, and the coach is told" with scenarios {
  stderr = "whichbox: questions 47 and 54 are the same, so try another --seed\n"
  with_tool(() => {
    expect run_command("{repeating_paper} --list")
      == CommandResult { stdout: hard_list("tetrahedron", 1588, repeating_card), stderr }
    expect run_command("{repeating_paper} -o p.html -k k.html") == CommandResult { stderr }
    printed = read_file("p.html") else panic("it was saved")
    expect printed.contains("seed 1588047,") and printed.contains("seed 1588054,")
    expect run_command(repeating_paper) == CommandResult { stdout: printed, stderr }

    // The paper is saved even if its key can't be, so the warning mustn't be lost with that.
    expect run_command("{repeating_paper} -o p.html -k nowhere/k.html").stderr.starts_with(stderr)
  })
}
