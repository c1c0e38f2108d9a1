// Turns a file's findings into a verdict and the text that's printed.
import printf
import ./findings { Check, Finding }
import ./profiles { Profile }

// A later case outweighs an earlier one, when several files are checked.
pub table Verdict | exit_code: u8 {
  valid           | 0
  invalid         | 1
  unchecked       | 2
}

// What the command line asks of every file, by --strict, --profile and --warn.
pub data Policy { is_strict: Bool = false, required: Profile? = none, warned: List<Check> = [] }

pub fn verdict(found: [Finding], policy: Policy) -> Verdict {
  claim if policy.is_strict {
    result == if found.is_empty() { :valid } else { :invalid }
  } else {
    is_failed = findings.has_firm_error(found, policy.required) or any finding in found {
      finding.check.is_error and not policy.warned.has(finding.check)
    }

    result == if is_failed { :invalid } else { :valid }
  }

  if error_count(found, policy) > 0 { :invalid } else { :valid }
}

fn counts_as_error(finding: Finding, policy: Policy) -> Bool {
  // --warn never changes the severity of a test that it doesn't name.
  claim if not policy.warned.has(finding.check) {
    result == (policy.is_strict or finding.check.is_error)
  }

  is_warned = policy.warned.has(finding.check) and finding.check.may_warn(policy.required)
  policy.is_strict or (finding.check.is_error and not is_warned)
}

fn error_count(found: [Finding], policy: Policy) -> Int {
  found.count(finding => counts_as_error(finding, policy))
}

// The tests that --warn names, but that have an error here which must never pass. There are none
// under --strict, since that's reason enough for any error.
pub fn left_as_errors(found: [Finding], policy: Policy) -> List<Check> {
  if policy.is_strict { return [] }
  policy.warned.filter(named => {
    second_case = named.in_disorder()
    found.any(finding => {
      (finding.check == named or finding.check == second_case) and counts_as_error(finding, policy)
    })
  })
}

pub fn describe(file_name: Str, finding: Finding, policy: Policy) -> Text {
  Finding { check, place, message, related } = finding
  severity = if counts_as_error(finding, policy) { "error" } else { "warning" }
  var text = line("{file_name}:{place.position}: {severity}: {message} [{check.label}]")
  if not place.pointer.is_empty() { text += line("  at {place.pointer}") }
  if related is some(other) { text += line("  see {other.pointer} ({other.position})") }
  text
}

pub fn summary(file_name: Str, found: [Finding], policy: Policy) -> Text {
  errors = error_count(found, policy)
  warnings = found.size - errors
  var text = "{file_name}: {verdict(found, policy).name}"
  if errors > 0 { text += ", {errors.with_noun("error", "errors")}" }
  if warnings > 0 { text += ", {warnings.with_noun("warning", "warnings")}" }
  line(text)
}

// Text from an advisory mustn't be able to forge a line or control the terminal.
fn line(text: Str) -> Text { printf.replace_control_chars(text) + "\n" }
