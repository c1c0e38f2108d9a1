// Tests of the command as a whole: its files, its exit code, its report and --strict.
//
// A rule's tests are beside the module that checks it, as in statuses.tests, and those of --warn
// are in warn.tests. To test what's found, change the sample with `samples.faults`. To test what's
// printed, write a file with `advisories.advisory` and give it to `run`.
import server/scenarios { CommandResult, run_command, write_file }
import ./advisories { advisory, products }
import ./samples { valid }

const faulty: Str = embed "../examples/faulty.json"

// Runs the real main on a simulated machine with just these files, each a name and its contents.
pub fn run(arguments: Str, files: [(Text, Text)] = [], input: Str = "") -> CommandResult {
  var outcome: CommandResult? = none
  scenarios.run(main, autostart: false, () => {
    for (name, contents) in files { write_file(name, contents) }
    outcome = run_command(arguments, input: input)
  })

  outcome else panic("the scene always runs")
}

const good_and_cut: List<(Text, Text)> = [("good", valid), ("cut", "\{\n  \"a\": ]")]

const cut_report = """
  cut:2:8: error: the file must be JSON, but has a syntax error at line 2, column 8 [json]
  cut: invalid, 1 error

  """

test "a valid advisory passes, from a file or from standard input" with scenarios {
  expect run("good", good_and_cut) == CommandResult { stdout: "good: valid\n" }
  expect run("-", input: valid) == CommandResult { stdout: "<stdin>: valid\n" }
}

test "every file is checked, and the worst verdict is the exit code" with scenarios {
  expect run("cut good", good_and_cut)
    == CommandResult { exit_code: 1, stdout: cut_report + "good: valid\n" }
  expect run("lost cut good", good_and_cut) == CommandResult {
    exit_code: 2,
    stdout: cut_report + "good: valid\n",
    stderr: "csaf-validate: \"lost\": no such file or folder\n",
  }
}

test "a byte-order mark is ignored, after a missing file and one that isn't JSON" with scenarios {
  files: List<(Text, Text)> = [
    ("cut.json", "\{\"document\": \{\n  \"title\": ]}\n"),
    ("marked.json", "\u{FEFF}" + advisory()),
  ]

  report = """
    cut.json:2:12: error: the file must be JSON, but has a syntax error at line 2, column 12 [json]
    cut.json: invalid, 1 error
    marked.json: valid

    """

  expect run("lost.json cut.json marked.json", files) == CommandResult {
    exit_code: 2,
    stdout: report,
    stderr: "csaf-validate: \"lost.json\": no such file or folder\n",
  }
}

test "naming no file is a mistake, and not a pass" with scenarios {
  expect run("").exit_code == 2
  expect run("--help").stdout.contains("Profiles")
}

test "the report locates and explains each finding, in the file's order" with scenarios {
  report = """
    <stdin>:52:27: warning: CSAF 2.0 has no "known_unaffected" here, so its contents aren't checked [schema]
      at /vulnerabilities/0/product_status/known_unaffected
    <stdin>:53:27: error: product "GW-1.0" is both first_affected and fixed for one vulnerability [6.1.6]
      at /vulnerabilities/0/product_status/fixed/1
      see /vulnerabilities/0/product_status/first_affected/0 (50:26)
    <stdin>:54:23: error: product "GW-1.2" isn't defined [6.1.1]
      at /vulnerabilities/0/product_status/recommended/0
    <stdin>: invalid, 2 errors, 1 warning

    """

  expect run("-", input: faulty) == CommandResult { exit_code: 1, stdout: report }
}

test "a warning doesn't fail an advisory, and can't forge a line or an escape" with scenarios {
  CommandResult { exit_code, stdout, .. } =
    run("-", input: valid.replace(`"lang"`, `"\u001b[2J\u009b\nx: valid"`))
  expect exit_code == 0
  expect stdout.lines().size == 3 and stdout.ends_with("<stdin>: valid, 1 warning\n")
  expect not stdout.chars.any(c => c != '\n' and c.is_unsafe_to_print())
}

test "a misspelled member is a warning, and under --strict an error" with scenarios {
  typo = advisory(tree: [products(["GW"])], vulnerabilities: [
    `{"product_status": {"known_afected": ["GW"], "fixed": ["GW"]}}`,
  ])

  finding = """
    CSAF 2.0 has no "known_afected" here, so its contents aren't checked [schema]
      at /vulnerabilities/0/product_status/known_afected
    """

  expect run("-", input: typo)
    == CommandResult { stdout: "<stdin>:4:38: warning: {finding}\n<stdin>: valid, 1 warning\n" }

  files: List<(Text, Text)> = [("typo", typo), ("good", valid)]
  expect run("--strict typo good", files) == CommandResult {
    exit_code: 1,
    stdout: "typo:4:38: error: {finding}\ntypo: invalid, 1 error\ngood: valid\n",
  }

  expect run("good typo --strict", files).exit_code == 1
}

test "--strict counts warnings with the errors, and changes nothing else" with scenarios {
  report = run("-", input: faulty).stdout
    .replace("warning:", "error:")
    .replace("2 errors, 1 warning", "3 errors")
  expect run("--strict -", input: faulty) == CommandResult { exit_code: 1, stdout: report }
  names = each("good", "cut good", "good lost", "")
  expect run("--strict {names}".trim(), good_and_cut) == run(names, good_and_cut)
  expect run("--help").stdout.contains("--strict")
}
