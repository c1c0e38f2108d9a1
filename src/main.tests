// Tests of the command as a whole: its files, its exit code, its report and --strict.
//
// A rule's tests are beside the module that checks it, as in statuses.tests, and those of --warn
// are in warn.tests. To test what's found, change the sample with `samples.faults`. To test what's
// printed, write a file with `advisories.advisory` and give it to `run`.
import server/scenarios { CommandResult, run_command, write_file }
import ./advisories { advisory, products }
import ./model { Plan }
import ./samples { laid_out, valid }

const faulty: Str = embed "../examples/faulty.json"

// Runs the real main on a simulated machine that has just these files, each a name and its
// contents.
pub fn run(arguments: Str, files: [(Text, Text)] = [], input: Str = "") -> CommandResult {
  var outcome: CommandResult? = none
  scenarios.run(main, autostart: false, () => {
    for (name, contents) in files { write_file(name, contents) }
    outcome = run_command(arguments, input: input)
  })

  outcome else panic("the scene always runs")
}

const good_and_cut: List<(Text, Text)> = [("good", valid), ("cut", "\{\n  \"a\": ]")]

fn with_tool(scene: fn()) {
  scenarios.run(main, autostart: false, files: [("good", valid), ("cut", "\{\n  \"a\": ]")], scene)
}

const cut_report = """
  cut:2:8: error: the file must be JSON, but has a syntax error at line 2, column 8 [json]
  cut: invalid, 1 error

  """

test "a valid advisory passes, from a file or from standard input" with scenarios {
  expect run("good", good_and_cut) == CommandResult { stdout: "good: valid\n" }
  expect run("-", input: valid) == CommandResult { stdout: "<stdin>: valid\n" }
}

test "every file is checked, and the worst verdict is the exit code" with scenarios {
  expect run("cut good", good_and_cut)
    == CommandResult { exit_code: 1, stdout: cut_report + "good: valid\n" }
  expect run("lost cut good", good_and_cut) == CommandResult {
    exit_code: 2,
    stdout: cut_report + "good: valid\n",
    stderr: "csaf-validate: \"lost\": no such file or folder\n",
  }
}

test "naming no file is a mistake, and not a pass" with scenarios {
  expect run("").exit_code == 2
  expect run("--help").stdout.contains("Profiles")
}

test "the report locates and explains each finding, in the file's order" with scenarios {
  report = """
    <stdin>:52:27: warning: CSAF 2.0 has no "known_unaffected" here, so its contents aren't checked [schema]
      at /vulnerabilities/0/product_status/known_unaffected
    <stdin>:53:27: error: product "GW-1.0" is both first_affected and fixed for one vulnerability [6.1.6]
      at /vulnerabilities/0/product_status/fixed/1
      see /vulnerabilities/0/product_status/first_affected/0 (50:26)
    <stdin>:54:23: error: product "GW-1.2" isn't defined [6.1.1]
      at /vulnerabilities/0/product_status/recommended/0
    <stdin>: invalid, 2 errors, 1 warning

    """

  expect run("-", input: faulty) == CommandResult { exit_code: 1, stdout: report }
}

test "a warning doesn't fail an advisory, and can't forge a line or an escape" with scenarios {
  CommandResult { exit_code, stdout, .. } =
    run("-", input: valid.replace(`"lang"`, `"\u001b[2J\u009b\nx: valid"`))
  expect exit_code == 0
  expect stdout.lines().size == 3 and stdout.ends_with("<stdin>: valid, 1 warning\n")
  expect not stdout.chars.any(c => c != '\n' and c.is_unsafe_to_print())
}

test "a misspelled member is a warning, and under --strict an error" with scenarios {
  typo = advisory(tree: [products(["GW"])], vulnerabilities: [
    `{"product_status": {"known_afected": ["GW"], "fixed": ["GW"]}}`,
  ])

  finding = """
    CSAF 2.0 has no "known_afected" here, so its contents aren't checked [schema]
      at /vulnerabilities/0/product_status/known_afected
    """

  expect run("-", input: typo)
    == CommandResult { stdout: "<stdin>:4:38: warning: {finding}\n<stdin>: valid, 1 warning\n" }

  files: List<(Text, Text)> = [("typo", typo), ("good", valid)]
  expect run("--strict typo good", files) == CommandResult {
    exit_code: 1,
    stdout: "typo:4:38: error: {finding}\ntypo: invalid, 1 error\ngood: valid\n",
  }

  expect run("good typo --strict", files).exit_code == 1
}

test "--strict counts warnings with the errors, and changes nothing else" with scenarios {
  report = run("-", input: faulty).stdout
    .replace("warning:", "error:")
    .replace("2 errors, 1 warning", "3 errors")
  expect run("--strict -", input: faulty) == CommandResult { exit_code: 1, stdout: report }
  names = each("good", "cut good", "good lost", "")
  expect run("--strict {names}".trim(), good_and_cut) == run(names, good_and_cut)
  expect run("--help").stdout.contains("--strict")
}

fn about_gateway(vulnerabilities: [Text]) -> Text {
  laid_out([`{"name": "Gateway 1.0", "product_id": "GW"}`], vulnerabilities)
}

// A vulnerability with one score. One for CVSS 2.0 has no severity.
fn scored(version: Str, vector: Str, score: Str, severity: Str = "CRITICAL") -> Text {
  var members = "\"version\": \"{version}\", \"vectorString\": \"{vector}\", \"baseScore\": {score}"
  if version != "2.0" { members += ", \"baseSeverity\": \"{severity}\"" }
  "\{\"scores\": [\{\"products\": [\"GW\"], \"cvss_v{version[..1]}\": \{{members}}}]}"
}

const worst_vector = "CVSS:3.1/AV:N/AC:L/PR:N/UI:N/S:U/C:H/I:H/A:H"

// An advisory with this category. `more` goes on its first line, as more members of its document,
// and each section starts a line.
fn of_category(category: Str, sections: [Text] = [], more: [Text] = []) -> Text {
  date = `"2026-03-02T10:00:00Z"`
  members: List<Text> = [
    "\"category\": \"{category}\"",
    `"csaf_version": "2.0", "title": "Gateway"`,
    `"publisher": {"category": "vendor", "name": "Example", "namespace": "https://example.com"}`,
    `"tracking": {"id": "EX-1", "status": "final", "version": "1"`,
    "\"initial_release_date\": {date}, \"current_release_date\": {date}",
    `"revision_history": [{"date": ` + date + `, "number": "1", "summary": "First."}]}`,
  ]

  document = `{"document": {` + (members + more).join(", ") + "}"
  document + sections.map(section => ",\n{section}").join("") + "}\n"
}

// Each vulnerability starts a line.
fn listing(vulnerabilities: [Text]) -> Text {
  "\"vulnerabilities\": [\n" + vulnerabilities.join(",\n") + "]"
}

const description = `"notes": [{"category": "description", "text": "Path traversal."}]`

// A vulnerability with a description, and then these members, a line for each.
fn described(cve: Str?, members: [Text]) -> Text {
  start = if cve is some(id) { "\"cve\": \"{id}\",\n" } else { "" }
  "\{{start}{description},\n" + members.join(",\n") + "}"
}

const four_products = [
  `"product_tree": {"full_product_names": [{"name": "GW-1", "product_id": "GW-1"}, {"name": "GW-2", "product_id": "GW-2"}, {"name": "GW-3", "product_id": "GW-3"}, {"name": "OS", "product_id": "OS"}]`,
  `"relationships": [{"category": "installed_on", "full_product_name": {"name": "GW-1:OS", "product_id": "GW-1:OS"}, "product_reference": "GW-1", "relates_to_product_reference": "OS"}]`,
  `"product_groups": [{"group_id": "OLD", "product_ids": ["GW-1", "GW-2"]}]}`,
].join(",\n")

fn vex(vulnerabilities: [Text]) -> Text {
  of_category("csaf_vex", [four_products, listing(vulnerabilities)])
}

const update = `"category": "vendor_fix", "details": "Update."`

fn sound_vex() -> Text {
  vex([
    described("CVE-2026-10001", [
      `"product_status": {"known_affected": ["GW-1", "GW-2", "GW-1:OS"], "known_not_affected": ["OS"], "fixed": ["GW-3"]}`,
      `"remediations": [{`
        + update
        + `, "group_ids": ["OLD"]}, {"category": "none_available", "details": "No fix yet.", "product_ids": ["GW-1:OS"]}]`,
      `"threats": [{"category": "impact", "details": "Not reachable.", "product_ids": ["OS"]}]`,
    ]),
    [
      `{"ids": [{"system_name": "Tracker", "text": "GW-77"}]`,
      `"notes": [{"category": "other", "text": "Path traversal."}]`,
      `"product_status": {"known_not_affected": ["GW-1", "GW-2"], "last_affected": ["GW-3"], "under_investigation": ["OS"]}`,
      `"flags": [{"label": "component_not_present", "group_ids": ["OLD"]}]}`,
    ].join(",\n"),
  ])
}

// A tree with a version of each name. Its products are P1, P2 and so on.
fn versions(names: [Str]) -> Text {
  var branches = List<Text>()
  for at, name in names {
    product = "\{\"name\": \"Gateway\", \"product_id\": \"P{at + 1}\"}"
    branches.push(
      "\{\"category\": \"product_version\", \"name\": \"{name}\", \"product\": {product}}"
    )
  }

  `"product_tree": {"branches": [` + branches.join(", ") + "]}"
}

const p1_fixed = `"product_status": {"fixed": ["P1"]}`

fn with_published(scene: fn()) {
  noteless = "\{\"cve\": \"CVE-2026-1000\",\n{p1_fixed}}"
  twice = [
    described("CVE-2026-1000", [p1_fixed]),
    described("CVE-2026-1000", [p1_fixed, `"title": "Again"`]),
  ]

  security = "csaf_security_advisory"
  with_tool(() => {
    write_file("a.json", of_category("csaf_base", [versions(["1.0", "all versions"])]))
    write_file("b.json", of_category(security, [versions(["<2.0"]), listing([noteless])]))
    write_file(
      "c.json",
      of_category("csaf_base", [versions(["1.0"]), listing(twice)], [`"owner": "PSIRT"`]),
    )
    write_file("d.json", of_category(security, [versions(["1.0"])]))
    write_file("e.json", of_category("csaf_base", [versions(["1.0"])]))
    scene()
  })
}

const a_warned = """
  a.json:2:171: warning: "all versions" is a range, so its category must be "product_version_range" [6.1.31]
    at /product_tree/branches/1/name
  a.json: valid, 1 warning

  """

fn b_findings(severity_of_notes: Str) -> Text {
  """
    b.json:2:71: warning: "<2.0" is a range, so its category must be "product_version_range" [6.1.31]
      at /product_tree/branches/0/name
    b.json:4:1: {severity_of_notes}: csaf_security_advisory needs "notes" [6.1.27.5]
      at /vulnerabilities/0

    """
}

test "--warn makes a test's errors warnings, and no other test's" with scenarios {
  with_published(() => {
    expect run_command("--warn 6.1.31 a.json") == CommandResult { stdout: a_warned }
    expect run_command("--warn 6.1.31 --warn 6.1.31 b.json") == CommandResult {
      exit_code: 1,
      stdout: b_findings("error") + "b.json: invalid, 1 error, 1 warning\n",
    }
  })
}

test "each --warn applies to every file, wherever it stands" with scenarios {
  report = a_warned + b_findings("warning") + "b.json: valid, 2 warnings\ne.json: valid\n"
  with_published(() => {
    expect run_command("--warn 6.1.27.5 a.json b.json e.json --warn 6.1.31")
      == CommandResult { stdout: report }
  })
}

test "a named test keeps its see line, and is counted with the other warnings" with scenarios {
  report = """
    c.json:1:435: warning: CSAF 2.0 has no "owner" here, so its contents aren't checked [schema]
      at /document/owner
    c.json:7:9: warning: "CVE-2026-1000" is used by more than one vulnerability [6.1.23]
      at /vulnerabilities/1/cve
      see /vulnerabilities/0/cve (4:9)
    c.json: valid, 2 warnings

    """

  with_published(() => {
    expect run_command("--warn 6.1.23 c.json") == CommandResult { stdout: report }
  })
}

test "--strict makes a named test an error again" with scenarios {
  report = a_warned.replace("warning", "error").replace("valid", "invalid")
  with_published(() => {
    expect run_command(each("--strict --warn 6.1.31 a.json", "--warn 6.1.31 a.json --strict"))
      == CommandResult { exit_code: 1, stdout: report }
  })
}

test "a test's number doesn't stand for a longer one" with scenarios {
  report = """
    d.json:1:1: error: csaf_security_advisory needs "vulnerabilities" [6.1.27.11]
    d.json: invalid, 1 error

    """

  with_published(() => {
    expect run_command("--warn 6.1.27.1 d.json") == CommandResult { exit_code: 1, stdout: report }
  })
}

// Every number that the report can print.
fn test_numbers() -> List<Text> {
  List.filled_by(33, at => at + 1).filter(n => n is not 8 | 10..=13 | 27).map(n => "6.1.{n}")
    + List.filled_by(11, at => "6.1.27.{at + 1}")
}

fn warn_of_all() -> Text { test_numbers().map(number => "--warn {number}").join(" ") }

test "--warn takes every test's number, and --help lists it" with scenarios {
  with_tool(() => {
    expect run_command("{warn_of_all()} good") == CommandResult { stdout: "good: valid\n" }
    expect run_command("--help").stdout.contains("--warn TEST")
  })
}

test "anything else after --warn is a wrong command line" with scenarios {
  with_published(() => {
    labels = ["schema", "json", "profile", "range_as_version", "[6.1.31]", "6.1.31,6.1.23"]
    numbers = ["6.1.27", "6.1.99", "6.1.8", "6.1.031", "6.1.31.", "6.", "6.1.31 --warn 6.1"]
    for value in labels[..] + numbers {
      for command in ["--warn {value} e.json", "e.json --warn {value}"] {
        run = run_command(command)
        expect run.exit_code == 2 and run.stdout.is_empty() and run.stderr.contains("--warn")
      }
    }

    run = run_command(each("e.json --warn", "e.json --warn="))
    expect run.exit_code == 2 and run.stdout.is_empty() and run.stderr.contains("--warn")
  })
}

test "--warn passes no file that breaks a rule that must always hold" with scenarios {
  uncovered = described("CVE-2026-10001", [
    `"product_status": {"known_affected": ["GW-1"], "known_not_affected": ["OS"]}`,
  ])

  (label, input) = each(
    ("6.1.1", about_gateway([`{"product_status": {"fixed": ["GW-9"]}}`])),
    (
      "6.1.2",
      laid_out([`{"name": "a", "product_id": "P"}`, `{"name": "b", "product_id": "P"}`], []),
    ),
    ("6.1.3", sound_vex().replace(`"product_reference": "GW-1"`, `"product_reference": "GW-1:OS"`)),
    ("6.1.6", about_gateway([`{"product_status": {"fixed": ["GW"], "last_affected": ["GW"]}}`])),
    ("6.1.9", about_gateway([scored("3.1", worst_vector, "9.8", "LOW")])),
    ("6.1.16", of_category("csaf_base").replace(`"version": "1"`, `"version": "2"`)),
    ("6.1.21", of_category("csaf_base").replace(`"1"`, `"2"`)),
    ("6.1.27.9", vex([uncovered])),
    ("6.1.27.10", vex([uncovered])),
    ("schema", about_gateway([scored("3.1", "hello", "9.8")])),
  )

  with_tool(() => {
    run = run_command("{warn_of_all()} -", input: input)
    expect run.exit_code == 1 and run.stdout.contains("[{label}]")
    plain = run_command("-", input: input)
    expect run
      == CommandResult { ..plain, stderr: left_errors(failed_in(plain.stdout, test_numbers())) }
  })
}

test "under --profile, --warn passes no file that breaks a row of it" with scenarios {
  with_published(() => {
    expect run_command("--profile csaf_security_advisory {warn_of_all()} b.json") == CommandResult {
      exit_code: 1,
      stdout: b_findings("error") + "b.json: invalid, 1 error, 1 warning\n",
      stderr: left_errors(["6.1.27.5"]),
    }

    expect run_command("--profile csaf_vex {warn_of_all()} e.json") == CommandResult {
      ..run_command("--profile csaf_vex e.json"),
      stderr: left_errors(["6.1.27.11"]),
    }
  })
}

// What standard error says of these tests, if --warn names them and they still give errors.
fn left_errors(numbers: [Text]) -> Text {
  numbers
    .map(number => "csaf-validate: --warn {number} left errors that must never pass\n")
    .join("")
}

// An advisory whose history has only versions 1 and 3.
fn with_gap() -> Text {
  third = `{"date": "2026-03-09T10:00:00Z", "number": "3", "summary": "Fixed."}`
  of_category("csaf_base")
    .replace(`"version": "1"`, `"version": "3"`)
    .replace(`"First."}`, `"First."}, ` + third)
}

test "--warn says so when it can't lower a test's errors" with scenarios {
  report = """
    gap.json:1:467: error: the revision history skips version 2, before "3" [6.1.21]
      at /document/tracking/revision_history/1/number
    gap.json: invalid, 1 error
    good.json: valid

    """

  with_tool(() => {
    write_file("gap.json", with_gap())
    write_file("good.json", of_category("csaf_base"))
    expect run_command("--warn 6.1.31 --warn 6.1.21 gap.json good.json") == CommandResult {
      exit_code: 1,
      stdout: report,
      stderr: "csaf-validate: --warn 6.1.21 left errors that must never pass\n",
    }
  })
}

test "it says so once for each test, in the order first named, after the last file" with scenarios {
  options = "--warn 6.1.1 --warn 6.1.6 --warn 6.1.21 --warn 6.1.1"
  files = "gap undefined gap lost"
  lost = "csaf-validate: \"lost\": no such file or folder\n"
  with_tool(() => {
    write_file("gap", with_gap())
    write_file("undefined", about_gateway([`{"product_status": {"fixed": ["A", "B"]}}`]))
    stdout = run_command(files).stdout
    expect run_command("{options} {files}")
      == CommandResult { exit_code: 2, stdout, stderr: lost + left_errors(["6.1.1", "6.1.21"]) }
    expect run_command("{options} {files} --strict")
      == CommandResult { exit_code: 2, stdout, stderr: lost }
  })
}

// Those of the tests for which the report has an error.
fn failed_in(report: Str, numbers: [Text]) -> List<Text> {
  errors = report.lines().filter(line => line.contains(": error: "))
  numbers.filter(number => errors.any(line => line.ends_with(" [{number}]")))
}

test "every error that's left of a named test is explained, and nothing else is" (
  first: Plan,
  second: Plan,
  picks: List<u8>,
  is_strict: Bool,
  profile: Profile?,
) with scenarios {
  // A plan seldom breaks a test that's picked, so all but one of the tests are named after those.
  numbers = test_numbers()
  named = picks.map(pick => numbers[pick % numbers.size]) + numbers.filter(n => n != "6.1.2")
  var options = named.map(number => "--warn {number}")
  if is_strict { options.push("--strict") }
  if profile is some(required) { options.push("--profile {required.name}") }

  with_tool(() => {
    write_file("first", first.written())
    write_file("second", second.written())
    run = run_command("{options.join(" ")} first second")
    expect run.stderr
      == if is_strict { "" } else { left_errors(failed_in(run.stdout, Set.of(named).keys())) }
  })
}
