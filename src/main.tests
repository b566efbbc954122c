// These tests run the real main on a simulated machine.
import server/scenarios { CommandResult, read_file, run_command }
import ./paper

fn with_tool(scene: fn()) { scenarios.run(main, autostart: false, scene) }

test "it prints a question, or saves it" with scenarios {
  solid = each(Solid.all)
  expected = sheet.draw(Question(solid, -7))
  with_tool(() => {
    expect run_command("--solid {solid.name} --seed -7") == CommandResult { stdout: expected }
    expect run_command("--solid {solid.name} --seed -7 -o q.svg") == CommandResult {}
    expect read_file("q.svg") == expected
  })
}

test "both sheets of a hard question say so, and standard is the default" with scenarios {
  question = Question(:cube, 7, :hard)
  with_tool(() => {
    printed = run_command("--level hard --seed 7 --key k.svg")
    expect printed == CommandResult { stdout: sheet.draw(question) }
    expect read_file("k.svg") == key.draw(question)
    expect [printed.stdout, key.draw(question)].all(svg => svg.contains(">cube, seed 7, hard<"))
    expect run_command("--level standard --seed 7") == run_command("--seed 7")
  })
}

test "by default it draws a new cube, whose sheet names the seed that repeats it" with scenarios {
  with_tool(() => {
    first = run_command("").stdout
    seed = paper.between(first, ">cube, seed ", "<")
    expect run_command("--seed {seed}").stdout == first
    expect run_command("").stdout != first
  })
}

test "the key belongs to the question, even when the seed is random" with scenarios {
  with_tool(() => {
    printed = run_command("--key k.svg").stdout
    seed = paper.between(printed, ">cube, seed ", "<").to_int() else panic("it names its seed")
    expect printed == sheet.draw(Question(:cube, seed))
    expect read_file("k.svg") == key.draw(Question(:cube, seed))
  })
}

test "the key never replaces the question" with scenarios {
  with_tool(() => {
    expect run_command("--seed 1 -o q.svg -k ./q.svg") == CommandResult {
      exit_code: 2,
      stderr: "whichbox: --key is the question's file, so the key wasn't saved\n",
    }

    expect read_file("q.svg") == sheet.draw(Question(:cube, 1))
  })
}

test "a wrong option exits with 2, and prints no picture" with scenarios {
  arguments = each("--solid sphere", "--seed x", "--seed 9223372036854775808", "extra")
  with_tool(() => {
    result = run_command(arguments)
    expect result.exit_code == 2 and result.stdout == "" and result.stderr != ""
  })
}

test "a file that can't be saved exits with 1" with scenarios {
  arguments = each("-o nowhere/q.svg", "-o q.svg -k nowhere/q.svg")
  with_tool(() => {
    expect run_command(arguments) == CommandResult {
      exit_code: 1,
      stderr: "whichbox: \"nowhere/q.svg\": no such file or folder\n",
    }
  })
}

test "--list prints a line for each question" with scenarios {
  with_tool(() => {
    expect run_command("--questions 4 --seed 7 --list") == CommandResult {
      stdout: "1 cube standard 7001 C\n2 cube standard 7002 D\n3 cube standard 7003 B\n4 cube standard 7004 C\n",
    }

    expect run_command("--questions 7 --solid mixed --level standard --seed 0 --list")
      == CommandResult {
        stdout: """
          1 cube standard 1 D
          2 tetrahedron standard 2 B
          3 octahedron standard 3 A
          4 cube standard 4 D
          5 tetrahedron standard 5 B
          6 octahedron standard 6 A
          7 cube standard 7 C

          """,
      }

    expect run_command("--questions 1 --solid octahedron --level mixed --seed 999999999 --list")
      == CommandResult { stdout: "1 octahedron standard 999999999001 B\n" }
  })
}

test "a paper is printed or saved, and the options that it shows make it again" with scenarios {
  with_tool(() => {
    printed = run_command("--questions 3 --solid mixed --level mixed --key k.html").stdout
    options = paper.between(printed, ">whichbox ", "<")
    expect run_command("{options} -o again.html -k again-k.html") == CommandResult {}
    expect read_file("again.html") == printed and read_file("again-k.html") == read_file("k.html")

    seed = options.cut_last(' ').1?.to_int() else panic("it ends with the seed")
    made = Paper(Plan { count: 3, solids: :mixed, levels: :mixed, seed })
    expect printed == booklet.draw_paper(made) and read_file("k.html") == booklet.draw_key(made)
    expect run_command("--questions 3 --solid mixed --level mixed").stdout != printed
  })
}

test "the key never replaces the paper" with scenarios {
  with_tool(() => {
    result = run_command("--questions 2 --seed 7 --out both.html --key both.html")
    expect result.exit_code == 2 and result.stdout == "" and result.stderr.contains("--key")
    expect read_file("both.html") == run_command("--questions 2 --seed 7").stdout
  })
}

test "a wrong use of a paper's options names the option, and writes nothing" with scenarios {
  (arguments, named) = each(
    ("--questions 3 --seed 1000000000 --list", "--seed"),
    ("--questions 3 --seed 1000000000 -o p -k k", "--seed"),
    ("--questions 3 --seed -1 -o p -k k", "--seed"),
    ("--questions 101 --seed 7", "--questions"),
    ("--questions 0 -o p -k k", "--questions"),
    ("--questions many", "--questions"),
    ("--level mixed --seed 7", "--level"),
    ("--level easy -o p", "--level"),
    ("--solid mixed -o p -k k", "--solid"),
    ("--list --seed 7", "--list needs --questions"),
    ("--list --questions 3", "--list needs --questions and --seed"),
    ("--list --questions 3 --seed 7 -o p", "--list can't go with --out"),
    ("--list --questions 3 --seed 7 -k k", "--list can't go with --out or --key"),
  )

  with_tool(() => {
    result = run_command(arguments)
    expect result.exit_code == 2 and result.stdout == "" and result.stderr.contains(named)
    expect read_file("p") is none and read_file("k") is none
  })
}
