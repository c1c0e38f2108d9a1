// Writes advisories from their parts, for tests that run the command and expect its whole report.
// The layout is fixed, so that a test can expect each finding's line and column.
import json

pub const day_one = "2026-03-02T10:00:00Z"

// Line 1 has the whole document, which ends with the members in `document`. Then each member of the
// tree starts a line. So does the name "vulnerabilities", and so does each of its items. An empty
// section is left out.
pub fn advisory(
  category: Str = "csaf_base",
  document: [Text] = [],
  tree: [Text] = [],
  vulnerabilities: [Text] = [],
  status: Str = "final",
  version: Str = "1",
  revisions: [Text] = [revision("1", day_one, "First.")],
) -> Text {
  tracking = object([
    text("id", "EX-1"),
    text("status", status),
    text("version", version),
    text("initial_release_date", day_one),
    text("current_release_date", day_one),
    list("revision_history", revisions),
  ])

  required: List<Text> = [
    text("category", category),
    `"csaf_version": "2.0", "title": "Gateway"`,
    `"publisher": {"category": "vendor", "name": "Example", "namespace": "https://example.com"}`,
    member("tracking", tracking),
  ]

  var sections: List<Text> = [member("document", object(required + document))]
  if not tree.is_empty() { sections.push(member("product_tree", object_in_lines(tree))) }
  if not vulnerabilities.is_empty() {
    sections.push(member("vulnerabilities", "[\n" + vulnerabilities.join(",\n") + "]"))
  }

  object_in_lines(sections) + "\n"
}

pub fn member(name: Str, written: Str) -> Text { "\"{name}\": {written}" }
pub fn text(name: Str, value: Str) -> Text { member(name, json.quote(value)) }
pub fn list(name: Str, items: [Text]) -> Text { member(name, "[" + items.join(", ") + "]") }

pub fn texts(name: Str, values: [Str]) -> Text {
  list(name, values.map(value => json.quote(value)))
}

pub fn object(members: [Text]) -> Text { "\{" + members.join(", ") + "}" }
fn object_in_lines(members: [Text]) -> Text { "\{" + members.join(",\n") + "}" }

// Parts of the document.

pub fn revision(number: Str, date: Str, summary: Str = "Change.") -> Text {
  object([text("date", date), text("number", number), text("summary", summary)])
}

// A document's or a vulnerability's notes, one of each of these categories.
pub fn notes(categories: [Str] = ["description"]) -> Text {
  list("notes", categories.map(category => note(category)))
}

pub fn note(category: Str) -> Text {
  object([text("category", category), text("text", "Path traversal.")])
}

// Parts of the tree.

pub fn product(id: Str, more: [Text] = []) -> Text {
  object([text("name", "Gateway"), text("product_id", id)] + more)
}

pub fn products(ids: [Str]) -> Text { list("full_product_names", ids.map(id => product(id))) }

// A branch for one version, with its product.
pub fn version_branch(name: Str, id: Str) -> Text {
  object([text("category", "product_version"), text("name", name), member("product", product(id))])
}

pub fn relationship(id: Str, component: Str, host: Str) -> Text {
  object([
    text("category", "installed_on"),
    member("full_product_name", product(id)),
    text("product_reference", component),
    text("relates_to_product_reference", host),
  ])
}

pub fn group(id: Str, ids: [Str]) -> Text {
  object([text("group_id", id), texts("product_ids", ids)])
}

// Parts of a vulnerability.

// Each member starts a line.
pub fn vulnerability(members: [Text]) -> Text { object_in_lines(members) }

pub fn cve(number: Int) -> Text { text("cve", "CVE-2026-{number}") }

// Takes the members as they're written, such as `"fixed": ["GW"]`.
pub fn product_status(members: Str) -> Text { member("product_status", object([members])) }

// Takes its references as they're written, such as `"group_ids": ["OLD"]`.
pub fn remediation(references: Str) -> Text {
  object([text("category", "vendor_fix"), text("details", "Update."), references])
}

pub fn flag(references: Str, label: Str = "component_not_present") -> Text {
  object([text("label", label), references])
}

pub const worst_vector = "CVSS:3.1/AV:N/AC:L/PR:N/UI:N/S:U/C:H/I:H/A:H"

// One for CVSS 2.0 has no severity.
pub fn score(
  ids: [Str],
  version: Str,
  vector: Str,
  number: Str = "9.8",
  severity: Str = "CRITICAL",
) -> Text {
  var cvss: List<Text> = [
    text("version", version),
    text("vectorString", vector),
    member("baseScore", number),
  ]
  if version != "2.0" { cvss.push(text("baseSeverity", severity)) }
  object([texts("products", ids), member("cvss_v{version[..1]}", object(cvss))])
}
