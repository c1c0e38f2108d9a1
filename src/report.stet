// Turns a file's findings into a verdict and the text that's printed.
import printf
import ./findings { Finding }

// A later case outweighs an earlier one, when several files are checked.
pub table Verdict | exit_code: u8 {
  valid           | 0
  invalid         | 1
  unchecked       | 2
}

pub fn verdict(found: [Finding], is_strict: Bool) -> Verdict {
  claim if is_strict {
    result == if found.is_empty() { :valid } else { :invalid }
  } else {
    result == if found.any(finding => finding.check.is_error) { :invalid } else { :valid }
  }

  if error_count(found, is_strict) > 0 { :invalid } else { :valid }
}

fn counts_as_error(finding: Finding, is_strict: Bool) -> Bool {
  is_strict or finding.check.is_error
}

fn error_count(found: [Finding], is_strict: Bool) -> Int {
  found.count(finding => counts_as_error(finding, is_strict))
}

pub fn describe(file_name: Str, finding: Finding, is_strict: Bool) -> Text {
  Finding { check, place, message, related } = finding
  severity = if counts_as_error(finding, is_strict) { "error" } else { "warning" }
  var text = line("{file_name}:{place.position}: {severity}: {message} [{check.label}]")
  if not place.pointer.is_empty() { text += line("  at {place.pointer}") }
  if related is some(other) { text += line("  see {other.pointer} ({other.position})") }
  text
}

pub fn summary(file_name: Str, found: [Finding], is_strict: Bool) -> Text {
  errors = error_count(found, is_strict)
  warnings = found.size - errors
  var text = "{file_name}: {verdict(found, is_strict).name}"
  if errors > 0 { text += ", {errors.with_noun("error", "errors")}" }
  if warnings > 0 { text += ", {warnings.with_noun("warning", "warnings")}" }
  line(text)
}

// Text from an advisory mustn't be able to forge a line or control the terminal.
fn line(text: Str) -> Text { printf.replace_control_chars(text) + "\n" }
