import server/scenarios { CommandResult }
import ./advisories {
  advisory, cve, group, list, note, notes, product_status, products, relationship, remediation,
  vulnerability,
}
import ./main { run }
import ./samples { declared, faults }

const first = "/vulnerabilities/0"
const unaffected = "{first}/product_status/known_not_affected/0"
const affected = "{first}/product_status/known_affected"

// Five products, of which GW-1:OS is a relationship's, and the group OLD. It takes three lines.
pub const related_products: List<Text> = [
  products(["GW-1", "GW-2", "GW-3", "OS"]),
  list("relationships", [relationship("GW-1:OS", "GW-1", "OS")]),
  list("product_groups", [group("OLD", ["GW-1", "GW-2"])]),
]

// It covers its products in each of the ways that a VEX can.
pub const sound_vex = advisory("csaf_vex", tree: related_products, vulnerabilities: [
  vulnerability([
    cve(10001),
    notes(),
    product_status(
      `"known_affected": ["GW-1", "GW-2", "GW-1:OS"], "known_not_affected": ["OS"], "fixed": ["GW-3"]`
    ),
    list("remediations", [
      remediation(`"group_ids": ["OLD"]`),
      `{"category": "none_available", "details": "No fix yet.", "product_ids": ["GW-1:OS"]}`,
    ]),
    `"threats": [{"category": "impact", "details": "Not reachable.", "product_ids": ["OS"]}]`,
  ]),
  vulnerability([
    `"ids": [{"system_name": "Tracker", "text": "GW-77"}]`,
    notes(["other"]),
    product_status(
      `"known_not_affected": ["GW-1", "GW-2"], "last_affected": ["GW-3"], "under_investigation": ["OS"]`
    ),
    `"flags": [{"label": "component_not_present", "group_ids": ["OLD"]}]`,
  ]),
])

// The findings of the sample as a VEX. A threat covers its unaffected product, and the group OLD
// its two affected ones, which are GW-1.0 and GW-1.0 on that product.
fn vex_faults(changes: [(Text, Text)]) -> List<Text> {
  start: List<(Text, Text)> = [
    declared("csaf_vex"),
    ("{first}/notes", "[{note("other")}]"),
    ("{first}/threats", `[{"category": "impact", "details": "d", "product_ids": ["OS"]}]`),
  ]

  faults(start + changes)
}

test "only a VEX needs cover" {
  bare: List<(Text, Text)> = [("{first}/threats", ""), ("{first}/remediations", "")]
  expect vex_faults([]) == []
  expect vex_faults(bare)
    == ["6.1.27.10 {affected}/0", "6.1.27.10 {affected}/1", "6.1.27.9 {unaffected}"]
  expect vex_faults(bare + [declared(each("csaf_security_advisory", "csaf_base"))]) == []
}

test "only a threat of category impact covers a product" {
  category = "{first}/threats/0/category"
  expect vex_faults([(category, each(`"exploit_status"`, `"target_set"`))])
    == ["6.1.27.9 {unaffected}"]
  expect vex_faults([(category, `"Impact"`)]) == ["6.1.27.9 {unaffected}", "schema {category}"]
}

test "cover doesn't pass between a relationship and its parts" {
  (named, left_out) = each((`["GW-1.0", "OS"]`, 1), (`["GW-1.0:OS"]`, 0))
  remediation = "{first}/remediations/0"
  expect vex_faults([("{remediation}/group_ids", ""), ("{remediation}/product_ids", named)])
    == ["6.1.27.10 {affected}/{left_out}"]
}

test "a product is reported each time that it's listed, even if it's undefined" {
  expect vex_faults([(affected, `["OLD", "OLD"]`)]) == [
    "6.1.1 {affected}/0",
    "6.1.27.10 {affected}/0",
    "schema {affected}/1",
    "6.1.1 {affected}/1",
    "6.1.27.10 {affected}/1",
  ]
}

test "a malformed list needs no cover and gives none" {
  malformed = each(`"OS"`, `{"a": "OS"}`)
  expect vex_faults([(affected, malformed)]) == ["schema {affected}"]
  list = "{first}/threats/0/product_ids"
  expect vex_faults([(list, malformed)]) == ["6.1.27.9 {unaffected}", "schema {list}"]
}

test "a statement covers its products whatever else is wrong with it" {
  expect vex_faults([("{first}/remediations/0/category", "")]) == ["schema {first}/remediations/0"]
}

test "a product that a VEX doesn't cover is reported where it's listed" with scenarios {
  vex = advisory("csaf_vex", tree: related_products, vulnerabilities: [
    vulnerability([
      cve(10001),
      notes(),
      product_status(`"known_affected": ["GW-1", "GW-1:OS"], "known_not_affected": ["GW-3", "OS"]`),
      list("remediations", [remediation(`"group_ids": ["OLD"], "product_ids": ["OS"]`)]),
      list("threats", [
        `{"category": "exploit_status", "details": "Not reachable.", "product_ids": ["GW-3"]}`,
        `{"category": "impact", "details": "Not reachable."}`,
      ]),
    ]),
    vulnerability([
      cve(10002),
      notes(),
      product_status(`"known_affected": ["GW-2"], "known_not_affected": ["GW-1", "GW-1:OS"]`),
      `"flags": [{"label": "component_not_present", "product_ids": ["GW-1:OS", "GW-2"]}]`,
    ]),
  ])

  report = """
    vex.json:8:47: error: product "GW-1:OS" needs a remediation [6.1.27.10]
      at /vulnerabilities/0/product_status/known_affected/1
    vex.json:8:82: error: product "GW-3" needs a flag or an impact threat [6.1.27.9]
      at /vulnerabilities/0/product_status/known_not_affected/0
    vex.json:8:90: error: product "OS" needs a flag or an impact threat [6.1.27.9]
      at /vulnerabilities/0/product_status/known_not_affected/1
    vex.json:13:39: error: product "GW-2" needs a remediation [6.1.27.10]
      at /vulnerabilities/1/product_status/known_affected/0
    vex.json:13:71: error: product "GW-1" needs a flag or an impact threat [6.1.27.9]
      at /vulnerabilities/1/product_status/known_not_affected/0
    vex.json: invalid, 5 errors

    """

  expect run("vex.json", [("vex.json", vex)]) == CommandResult { exit_code: 1, stdout: report }
}

test "a lack of cover is reported beside a VEX's other faults, and after them" with scenarios {
  vex = advisory("csaf_vex", tree: related_products, vulnerabilities: [
    vulnerability([
      cve(10001),
      notes([]),
      product_status(`"known_affected": ["GW-9", "GW-1", 7]`),
      list("remediations", [remediation(`"group_ids": ["NEW"]`)]),
    ]),
    vulnerability([
      cve(10002),
      notes(),
      product_status(`"known_affected": ["GW-2"], "fixed": ["GW-2"]`),
      list("remediation", [remediation(`"product_ids": ["GW-2"]`)]),
    ]),
  ])

  report = """
    vex.json:7:10: error: "notes" must have at least 1 item [schema]
      at /vulnerabilities/0/notes
    vex.json:8:39: error: product "GW-9" isn't defined [6.1.1]
      at /vulnerabilities/0/product_status/known_affected/0
    vex.json:8:39: error: product "GW-9" needs a remediation [6.1.27.10]
      at /vulnerabilities/0/product_status/known_affected/0
    vex.json:8:47: error: product "GW-1" needs a remediation [6.1.27.10]
      at /vulnerabilities/0/product_status/known_affected/1
    vex.json:8:55: error: this item must be a string, not a number [schema]
      at /vulnerabilities/0/product_status/known_affected/2
    vex.json:9:81: error: group "NEW" isn't defined [6.1.4]
      at /vulnerabilities/0/remediations/0/group_ids/0
    vex.json:12:39: error: product "GW-2" needs a remediation [6.1.27.10]
      at /vulnerabilities/1/product_status/known_affected/0
    vex.json:12:58: error: product "GW-2" is both known_affected and fixed for one vulnerability [6.1.6]
      at /vulnerabilities/1/product_status/fixed/0
      see /vulnerabilities/1/product_status/known_affected/0 (12:39)
    vex.json:13:16: warning: CSAF 2.0 has no "remediation" here, so its contents aren't checked [schema]
      at /vulnerabilities/1/remediation
    vex.json: invalid, 8 errors, 1 warning

    """

  expect run("vex.json", [("vex.json", vex)]) == CommandResult { exit_code: 1, stdout: report }
}
