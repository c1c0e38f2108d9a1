// Helpers for tests that change the sample advisory and validate it.
import json
import ./profiles { Profile }
import ./validate { validate }

pub const valid: Str = embed "../examples/valid.json"
pub const complete: Str = embed "../examples/complete.json"

// Each change is a JSON Pointer and the JSON to put there, or "" to remove what's there. A pointer
// that ends in /- adds an item to an array.
pub fn sample(changes: [(Text, Text)]) -> Text {
  var tree = json.parse(valid).tree()
  for (pointer, written) in changes {
    path = pointer.split('/').list()[1..]
    is_changed = if written.is_empty() {
      tree.remove_at(path) is not none
    } else if path.last() == "-" {
      tree.push_at(path[..path.size - 1], json.parse(written).tree())
    } else {
      tree.put_at(path, json.parse(written).tree())
    }

    expect is_changed
  }

  tree.json()
}

// The change that gives the sample another category.
pub fn declared(category: Str) -> (Text, Text) { ("/document/category", json.quote(category)) }

// A CVSS object with no findings.
pub fn harmless_cvss(version: Str) -> Text {
  start = if version == "2.0" { "AV:N/AC:L/Au:N" } else { "CVSS:{version}/AV:N/AC:L/PR:N/UI:N/S:U" }
  `{"version": "<1>", "vectorString": "<2>/C:N/I:N/A:N", "baseScore": 0, "baseSeverity": "NONE"}`
    .replace("<1>", version)
    .replace("<2>", start)
}

// Each finding's label and pointer.
pub fn faults_in(advisory: Str, required: Profile? = none) -> List<Text> {
  validate(advisory, required).map(finding => "{finding.check.label} {finding.place.pointer}")
}

// The same, each followed by the pointer of the value that it conflicts with, if there is one.
pub fn faults_and_causes_in(advisory: Str) -> List<Text> {
  validate(advisory).map(finding => {
    cause = if finding.related is some(other) { " see {other.pointer}" } else { "" }
    "{finding.check.label} {finding.place.pointer}{cause}"
  })
}

pub fn faults(changes: [(Text, Text)]) -> List<Text> { faults_in(sample(changes)) }

pub fn messages(changes: [(Text, Text)]) -> List<Text> {
  validate(sample(changes)).map(finding => finding.message)
}
