// These tests run the real main on a simulated machine.
import server/scenarios { CommandResult, run_command }

const valid: Str = embed "../examples/valid.json"

fn with_tool(scene: fn()) {
  scenarios.run(main, autostart: false, files: [("good", valid), ("cut", "\{\n  \"a\": ]")], scene)
}

const cut_report = """
  cut:2:8: error: the file must be JSON, but has a syntax error at line 2, column 8 [json]
  cut: invalid, 1 error

  """

test "a valid advisory passes, from a file or from standard input" with scenarios {
  with_tool(() => {
    expect run_command("good") == CommandResult { stdout: "good: valid\n" }
    expect run_command("-", input: valid) == CommandResult { stdout: "<stdin>: valid\n" }
  })
}

test "every file is checked, and the worst verdict is the exit code" with scenarios {
  with_tool(() => {
    expect run_command("cut good")
      == CommandResult { exit_code: 1, stdout: cut_report + "good: valid\n" }
    expect run_command("lost cut good") == CommandResult {
      exit_code: 2,
      stdout: cut_report + "good: valid\n",
      stderr: "csaf-validate: \"lost\": no such file or folder\n",
    }
  })
}

test "naming no file is a mistake, and not a pass" with scenarios {
  with_tool(() => {
    expect run_command("").exit_code == 2
    expect run_command("--help").stdout.contains("Profiles")
  })
}
