// These tests run the real main on a simulated machine.
import server/scenarios { CommandResult, read_file, run_command }
import ./paper

fn with_tool(scene: fn()) { scenarios.run(main, autostart: false, scene) }

test "it prints a question, or saves it" with scenarios {
  solid = each(Solid.all)
  expected = sheet.draw(Question(solid, -7))
  with_tool(() => {
    expect run_command("--solid {solid.name} --seed -7") == CommandResult { stdout: expected }
    expect run_command("--solid {solid.name} --seed -7 -o q.svg") == CommandResult {}
    expect read_file("q.svg") == expected
  })
}

test "both sheets of a hard question say so, and standard is the default" with scenarios {
  question = Question(:cube, 7, :hard)
  with_tool(() => {
    printed = run_command("--level hard --seed 7 --key k.svg")
    expect printed == CommandResult { stdout: sheet.draw(question) }
    expect read_file("k.svg") == key.draw(question)
    expect [printed.stdout, key.draw(question)].all(svg => svg.contains(">cube, seed 7, hard<"))
    expect run_command("--level standard --seed 7") == run_command("--seed 7")
  })
}

test "by default it draws a new cube, whose sheet names the seed that repeats it" with scenarios {
  with_tool(() => {
    first = run_command("").stdout
    seed = paper.between(first, ">cube, seed ", "<")
    expect run_command("--seed {seed}").stdout == first
    expect run_command("").stdout != first
  })
}

test "the key belongs to the question, even when the seed is random" with scenarios {
  with_tool(() => {
    printed = run_command("--key k.svg").stdout
    seed = paper.between(printed, ">cube, seed ", "<").to_int() else panic("it names its seed")
    expect printed == sheet.draw(Question(:cube, seed))
    expect read_file("k.svg") == key.draw(Question(:cube, seed))
  })
}

test "the key never replaces the question" with scenarios {
  with_tool(() => {
    expect run_command("--seed 1 -o q.svg -k ./q.svg") == CommandResult {
      exit_code: 2,
      stderr: "whichbox: --key is the question's file, so the key wasn't saved\n",
    }

    expect read_file("q.svg") == sheet.draw(Question(:cube, 1))
  })
}

test "a wrong option exits with 2, and prints no picture" with scenarios {
  arguments = each("--solid sphere", "--seed x", "--seed 9223372036854775808", "extra")
  with_tool(() => {
    result = run_command(arguments)
    expect result.exit_code == 2 and result.stdout == "" and result.stderr != ""
  })
}

test "a file that can't be saved exits with 1" with scenarios {
  arguments = each("-o nowhere/q.svg", "-o q.svg -k nowhere/q.svg")
  with_tool(() => {
    expect run_command(arguments) == CommandResult {
      exit_code: 1,
      stderr: "whichbox: \"nowhere/q.svg\": no such file or folder\n",
    }
  })
}
