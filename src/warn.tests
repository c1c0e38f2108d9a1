// Tests of --warn through the command. report.tests tries each test's severity by itself, and
// history.tests has the histories whose errors stay.
import server/scenarios { CommandResult }
import ./advisories {
  advisory, cve, day_one, list, notes, product_status, products, revision, score, version_branch,
  vulnerability, worst_vector,
}
import ./cover { related_products, sound_vex }
import ./main { run }
import ./model { Plan }
import ./profiles { Profile }
import ./samples { valid }

// Every number that the report can print.
fn test_numbers() -> List<Text> {
  List.filled_by(33, at => at + 1).filter(n => n is not 8 | 10..=13 | 27).map(n => "6.1.{n}")
    + List.filled_by(11, at => "6.1.27.{at + 1}")
}

fn warn_of_all() -> Text { test_numbers().map(number => "--warn {number}").join(" ") }

// Those of the tests for which the report has an error.
fn failed_in(report: Str, numbers: [Text]) -> List<Text> {
  errors = report.lines().filter(line => line.contains(": error: "))
  numbers.filter(number => errors.any(line => line.ends_with(" [{number}]")))
}

// What standard error says of these tests, if --warn names them and they still give errors.
fn left_errors(numbers: [Text]) -> Text {
  numbers
    .map(number => "csaf-validate: --warn {number} left errors that must never pass\n")
    .join("")
}

const one_version = list("branches", [version_branch("1.0", "P1")])
const p1_fixed = product_status(`"fixed": ["P1"]`)

// It breaks nothing.
const plain = advisory(tree: [one_version])

// It breaks 6.1.31.
const ranged = advisory(tree: [
  list("branches", [version_branch("1.0", "P1"), version_branch("all versions", "P2")]),
])

const ranged_report = """
  ranged:2:171: warning: "all versions" is a range, so its category must be "product_version_range" [6.1.31]
    at /product_tree/branches/1/name
  ranged: valid, 1 warning

  """

// It breaks 6.1.31 and 6.1.27.5.
const noteless = advisory(
  "csaf_security_advisory",
  tree: [list("branches", [version_branch("<2.0", "P1")])],
  vulnerabilities: [vulnerability([cve(1000), p1_fixed])],
)

fn noteless_findings(severity_of_notes: Str) -> Text {
  """
    noteless:2:71: warning: "<2.0" is a range, so its category must be "product_version_range" [6.1.31]
      at /product_tree/branches/0/name
    noteless:4:1: {severity_of_notes}: csaf_security_advisory needs "notes" [6.1.27.5]
      at /vulnerabilities/0

    """
}

// It breaks 6.1.21.
const gap = advisory(version: "3", revisions: [
  revision("1", day_one, "First."),
  revision("3", "2026-03-09T10:00:00Z"),
])

// What --warn lowers.

const published: Str = embed "../examples/published.json"

test "README.md's example passes with one warning" with scenarios {
  report = """
    <stdin>:19:15: warning: "all versions" is a range, so its category must be "product_version_range" [6.1.31]
      at /product_tree/branches/0/name
    <stdin>: valid, 1 warning

    """

  expect run("--warn 6.1.31 -", input: published) == CommandResult { stdout: report }
}

test "--warn makes a test's errors warnings, and no other test's" with scenarios {
  expect run("--warn 6.1.31 ranged", [("ranged", ranged)])
    == CommandResult { stdout: ranged_report }
  expect run("--warn 6.1.31 --warn 6.1.31 noteless", [("noteless", noteless)]) == CommandResult {
    exit_code: 1,
    stdout: noteless_findings("error") + "noteless: invalid, 1 error, 1 warning\n",
  }
}

test "each --warn applies to every file, wherever it stands" with scenarios {
  files: List<(Text, Text)> = [("ranged", ranged), ("noteless", noteless), ("plain", plain)]
  report =
    ranged_report + noteless_findings("warning") + "noteless: valid, 2 warnings\nplain: valid\n"
  expect run("--warn 6.1.27.5 ranged noteless plain --warn 6.1.31", files)
    == CommandResult { stdout: report }
}

test "a named test keeps its see line, and is counted with the other warnings" with scenarios {
  twice = advisory(document: [`"owner": "PSIRT"`], tree: [one_version], vulnerabilities: [
    vulnerability([cve(1000), notes(), p1_fixed]),
    vulnerability([cve(1000), notes(), p1_fixed, `"title": "Again"`]),
  ])

  report = """
    twice:1:435: warning: CSAF 2.0 has no "owner" here, so its contents aren't checked [schema]
      at /document/owner
    twice:7:9: warning: "CVE-2026-1000" is used by more than one vulnerability [6.1.23]
      at /vulnerabilities/1/cve
      see /vulnerabilities/0/cve (4:9)
    twice: valid, 2 warnings

    """

  expect run("--warn 6.1.23 twice", [("twice", twice)]) == CommandResult { stdout: report }
}

test "--strict makes a named test an error again" with scenarios {
  arguments = each("--strict --warn 6.1.31 ranged", "--warn 6.1.31 ranged --strict")
  report = ranged_report.replace("warning", "error").replace("valid", "invalid")
  expect run(arguments, [("ranged", ranged)]) == CommandResult { exit_code: 1, stdout: report }
}

// What may follow --warn.

test "a test's number doesn't stand for a longer one" with scenarios {
  empty = advisory("csaf_security_advisory", tree: [one_version])
  report = """
    empty:1:1: error: csaf_security_advisory needs "vulnerabilities" [6.1.27.11]
    empty: invalid, 1 error

    """

  expect run("--warn 6.1.27.1 empty", [("empty", empty)])
    == CommandResult { exit_code: 1, stdout: report }
}

test "--warn takes every test's number, and --help lists it" with scenarios {
  expect run("{warn_of_all()} good", [("good", valid)]) == CommandResult { stdout: "good: valid\n" }
  expect run("--help").stdout.contains("--warn TEST")
}

test "anything else after --warn is a wrong command line" with scenarios {
  labels = ["schema", "json", "profile", "range_as_version", "[6.1.31]", "6.1.31,6.1.23"]
  numbers = ["6.1.27", "6.1.99", "6.1.8", "6.1.031", "6.1.31.", "6.", "6.1.31 --warn 6.1"]
  var commands: List<Text> = ["plain --warn", "plain --warn="]
  for value in labels[..] + numbers { commands += ["--warn {value} plain", "plain --warn {value}"] }

  outcome = run(each(commands), [("plain", plain)])
  expect outcome.exit_code == 2 and outcome.stdout.is_empty() and outcome.stderr.contains("--warn")
}

// What stays an error.

test "--warn passes no file that breaks a rule that must always hold" with scenarios {
  tree: List<Text> = [products(["GW"])]
  undefined = vulnerability([product_status(`"fixed": ["GW-9"]`)])
  contradictory = vulnerability([product_status(`"fixed": ["GW"], "last_affected": ["GW"]`)])
  too_low = vulnerability([list("scores", [score(["GW"], "3.1", worst_vector, "9.8", "LOW")])])
  no_vector = vulnerability([list("scores", [score(["GW"], "3.1", "hello")])])
  uncovered = vulnerability([
    cve(10001),
    notes(),
    product_status(`"known_affected": ["GW-1"], "known_not_affected": ["OS"]`),
  ])

  (label, input) = each(
    ("6.1.1", advisory(tree: tree, vulnerabilities: [undefined])),
    ("6.1.2", advisory(tree: [products(["P", "P"])])),
    ("6.1.3", sound_vex.replace(`"product_reference": "GW-1"`, `"product_reference": "GW-1:OS"`)),
    ("6.1.6", advisory(tree: tree, vulnerabilities: [contradictory])),
    ("6.1.9", advisory(tree: tree, vulnerabilities: [too_low])),
    ("6.1.16", advisory(version: "2")),
    ("6.1.21", advisory(version: "2", revisions: [revision("2", day_one)])),
    ("6.1.27.9", advisory("csaf_vex", tree: related_products, vulnerabilities: [uncovered])),
    ("6.1.27.10", advisory("csaf_vex", tree: related_products, vulnerabilities: [uncovered])),
    ("schema", advisory(tree: tree, vulnerabilities: [no_vector])),
  )

  warned = run("{warn_of_all()} -", input: input)
  expect warned.exit_code == 1 and warned.stdout.contains("[{label}]")
  unwarned = run("-", input: input)
  expect warned
    == CommandResult { ..unwarned, stderr: left_errors(failed_in(unwarned.stdout, test_numbers())) }
}

test "under --profile, --warn passes no file that breaks a row of it" with scenarios {
  files: List<(Text, Text)> = [("noteless", noteless), ("plain", plain)]
  expect run("--profile csaf_security_advisory {warn_of_all()} noteless", files) == CommandResult {
    exit_code: 1,
    stdout: noteless_findings("error") + "noteless: invalid, 1 error, 1 warning\n",
    stderr: left_errors(["6.1.27.5"]),
  }

  expect run("--profile csaf_vex {warn_of_all()} plain", files) == CommandResult {
    ..run("--profile csaf_vex plain", files),
    stderr: left_errors(["6.1.27.11"]),
  }
}

// What standard error says of those.

test "--warn says so when it can't lower a test's errors" with scenarios {
  report = """
    gap:1:467: error: the revision history skips version 2, before "3" [6.1.21]
      at /document/tracking/revision_history/1/number
    gap: invalid, 1 error
    good: valid

    """

  files: List<(Text, Text)> = [("gap", gap), ("good", advisory())]
  expect run("--warn 6.1.31 --warn 6.1.21 gap good", files) == CommandResult {
    exit_code: 1,
    stdout: report,
    stderr: "csaf-validate: --warn 6.1.21 left errors that must never pass\n",
  }
}

test "it says so once for each test, in the order first named, after the last file" with scenarios {
  undefined = advisory(tree: [products(["GW"])], vulnerabilities: [
    vulnerability([product_status(`"fixed": ["A", "B"]`)]),
  ])

  files: List<(Text, Text)> = [("gap", gap), ("undefined", undefined)]
  options = "--warn 6.1.1 --warn 6.1.6 --warn 6.1.21 --warn 6.1.1"
  names = "gap undefined gap lost"
  lost = "csaf-validate: \"lost\": no such file or folder\n"
  stdout = run(names, files).stdout
  expect run("{options} {names}", files)
    == CommandResult { exit_code: 2, stdout, stderr: lost + left_errors(["6.1.1", "6.1.21"]) }
  expect run("{options} {names} --strict", files)
    == CommandResult { exit_code: 2, stdout, stderr: lost }
}

test "every error that's left of a named test is explained, and nothing else is" (
  first: Plan,
  second: Plan,
  picks: List<u8>,
  is_strict: Bool,
  profile: Profile?,
) with scenarios {
  // A plan seldom breaks a test that's picked, so all but one of the tests are named after those.
  numbers = test_numbers()
  named = picks.map(pick => numbers[pick % numbers.size]) + numbers.filter(n => n != "6.1.2")
  var options = named.map(number => "--warn {number}")
  if is_strict { options.push("--strict") }
  if profile is some(required) { options.push("--profile {required.name}") }

  files: List<(Text, Text)> = [("first", first.written()), ("second", second.written())]
  CommandResult { stdout, stderr, .. } = run("{options.join(" ")} first second", files)
  expect stderr == if is_strict { "" } else { left_errors(failed_in(stdout, Set.of(named).keys())) }
}
