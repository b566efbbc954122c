// These tests run the real main on a simulated machine.
import server/scenarios { CommandResult, read_file, run_command }

fn with_tool(scene: fn()) { scenarios.run(main, autostart: false, scene) }

test "it prints a question, or saves it" with scenarios {
  solid = each(Solid.all)
  expected = sheet.draw(Question(solid, -7))
  with_tool(() => {
    expect run_command("--solid {solid.name} --seed -7") == CommandResult { stdout: expected }
    expect run_command("--solid {solid.name} --seed -7 -o q.svg") == CommandResult {}
    expect read_file("q.svg") == expected
  })
}

test "by default it draws a new cube, whose sheet names the seed that repeats it" with scenarios {
  with_tool(() => {
    first = run_command("").stdout
    (_, some(rest)) = first.cut_text(">cube, seed ") else panic("the sheet names its seed")
    expect run_command("--seed {rest.cut('<').0}").stdout == first
    expect run_command("").stdout != first
  })
}

test "a wrong option exits with 2, and prints no picture" with scenarios {
  arguments = each("--solid sphere", "--seed x", "--seed 9223372036854775808", "extra")
  with_tool(() => {
    result = run_command(arguments)
    expect result.exit_code == 2 and result.stdout == "" and result.stderr != ""
  })
}

test "a file that can't be saved exits with 1" with scenarios {
  with_tool(() => {
    expect run_command("-o nowhere/q.svg") == CommandResult {
      exit_code: 1,
      stderr: "whichbox: \"nowhere/q.svg\": no such file or folder\n",
    }
  })
}
