import server/scenarios { CommandResult }
import ./advisories {
  advisory, cve, list, notes, product_status, products, remediation, vulnerability,
}
import ./main { run }
import ./samples { faults, faults_in, messages, sample }

const statuses = "/vulnerabilities/0/product_status"

// SPEC.md's groups, by the names that an advisory uses.
const groups: List<List<Text>> = [
  ["first_affected", "known_affected", "last_affected"],
  ["known_not_affected"],
  ["fixed", "first_fixed"],
  ["under_investigation"],
]

test "a product fails in exactly those sets of statuses that span two groups" {
  every_name = groups.join([]) + ["recommended"]
  for chosen in 1..256 {
    var names = List<Text>()
    for bit, name in every_name {
      if ((chosen >> bit) & 1) == 1 { names.push(name) }
    }

    written = "\{" + names.map(name => "\"{name}\": [\"OS\"]").join(",") + "}"
    found = faults([(statuses, written)])
    expect found.all(fault => fault.starts_with("6.1.6 "))
    expect found.is_empty() == (groups.count(group => group.any(name => names.has(name))) <= 1)
  }
}

test "the later listing is blamed, and a recommendation before it hides nothing" {
  written = `{"recommended": ["OS"], "fixed": ["GW-1.1", "OS"], "last_affected": ["GW-1.0", "OS"]}`
  expect faults([(statuses, written)]) == ["6.1.6 {statuses}/last_affected/1"]
  expect messages([(statuses, written)])
    == [`product "OS" is both fixed and last_affected for one vulnerability`]
}

test "each vulnerability is judged by itself" {
  expect faults([("/vulnerabilities/-", `{"product_status": {"fixed": ["GW-1.0"]}}`)]) == []

  second = `{"product_status": {"fixed": ["OS"], "under_investigation": ["OS"]}}`
  expect faults([("/vulnerabilities/-", second)])
    == ["6.1.6 /vulnerabilities/1/product_status/under_investigation/0"]
}

test "a relationship's product doesn't share the statuses of its parts" {
  expect faults([(statuses, `{"known_affected": ["GW-1.0"], "fixed": ["GW-1.0:OS"]}`)]) == []
}

test "a contradiction is found beside other faults" {
  expect faults([(statuses, `{"fixed": [1, "X"], "known_affected": ["X"]}`)]) == [
    "schema {statuses}/fixed/0",
    "6.1.1 {statuses}/fixed/1",
    "6.1.1 {statuses}/known_affected/0",
    "6.1.6 {statuses}/known_affected/0",
  ]
}

test "items are joined by any one string as their CVE, however it's escaped" {
  (first, second, are_joined) = each(
    (`"CVE-2026-1000"`, `"CVE-2026-100\u0030"`, true),
    (`"bogus"`, `"bogus"`, true),
    (`"CVE-2026-1000"`, `"cve-2026-1000"`, false),
    (`"CVE-2026-1000"`, `"CVE-2026-01000"`, false),
    ("7", "7", false),
  )

  items = `[{"cve": "<1>", "product_status": {"fixed": ["OS"]}},`
    + `{"product_status": {"known_affected": ["OS"]}, "cve": "<2>"}]`
  input = sample([("/vulnerabilities", items)]).replace(`"<1>"`, first).replace(`"<2>"`, second)
  expect faults_in(input).has("6.1.6 /vulnerabilities/1/product_status/known_affected/0")
    == are_joined
}

test "an item's second product_status is checked by itself" {
  twice = `{"fixed": ["OS"]}, "product_status": {"known_affected": ["OS"], "first_fixed": ["OS"]}`
  expect faults_in(sample([(statuses, `"HERE"`)]).replace(`"HERE"`, twice))
    == ["schema {statuses}", "6.1.6 {statuses}/first_fixed/0"]
}

const tree: List<Text> = [products(["P1", "P2"])]

test "items with one CVE share their statuses, but not their cover" with scenarios {
  affected: List<Text> = [cve(1000), product_status(`"known_affected": ["P1"]`)]
  split = advisory(tree: tree, vulnerabilities: [
    vulnerability(affected),
    vulnerability([cve(1000), product_status(`"known_not_affected": ["P1"]`)]),
  ])

  remedied = list("remediations", [remediation(`"product_ids": ["P1"]`)])
  cover = advisory("csaf_vex", tree: tree, vulnerabilities: [
    vulnerability(affected + [notes(), remedied]),
    vulnerability(affected + [notes()]),
  ])

  report = """
    split.json:6:9: warning: "CVE-2026-1000" is used by more than one vulnerability [6.1.23]
      at /vulnerabilities/1/cve
      see /vulnerabilities/0/cve (4:9)
    split.json:7:43: error: product "P1" is both known_affected and known_not_affected for one vulnerability [6.1.6]
      at /vulnerabilities/1/product_status/known_not_affected/0
      see /vulnerabilities/0/product_status/known_affected/0 (5:39)
    split.json: invalid, 1 error, 1 warning
    cover.json:8:9: warning: "CVE-2026-1000" is used by more than one vulnerability [6.1.23]
      at /vulnerabilities/1/cve
      see /vulnerabilities/0/cve (4:9)
    cover.json:9:39: error: product "P1" needs a remediation [6.1.27.10]
      at /vulnerabilities/1/product_status/known_affected/0
    cover.json: invalid, 1 error, 1 warning

    """

  expect run("--warn 6.1.23 split.json cover.json", [("split.json", split), ("cover.json", cover)])
    == CommandResult { exit_code: 1, stdout: report }
}

test "a listing is compared with its product's first for that CVE, in any item" with scenarios {
  file = advisory(tree: tree, vulnerabilities: [
    vulnerability([cve(1000), product_status(`"recommended": ["P1"], "fixed": ["P2"]`)]),
    vulnerability([cve(2000), product_status(`"fixed": ["P1"], "known_affected": ["P2"]`)]),
    vulnerability([cve(1000), product_status(`"first_affected": ["P1"], "first_fixed": ["P2"]`)]),
    vulnerability([
      cve(1000),
      product_status(`"under_investigation": ["P2", "P1"], "last_affected": ["P1"]`),
    ]),
  ])

  report = """
    a.json:8:9: error: "CVE-2026-1000" is used by more than one vulnerability [6.1.23]
      at /vulnerabilities/2/cve
      see /vulnerabilities/0/cve (4:9)
    a.json:10:9: error: "CVE-2026-1000" is used by more than one vulnerability [6.1.23]
      at /vulnerabilities/3/cve
      see /vulnerabilities/0/cve (4:9)
    a.json:11:44: error: product "P2" is both fixed and under_investigation for one vulnerability [6.1.6]
      at /vulnerabilities/3/product_status/under_investigation/0
      see /vulnerabilities/0/product_status/fixed/0 (5:53)
    a.json:11:50: error: product "P1" is both first_affected and under_investigation for one vulnerability [6.1.6]
      at /vulnerabilities/3/product_status/under_investigation/1
      see /vulnerabilities/2/product_status/first_affected/0 (9:39)
    a.json: invalid, 4 errors

    """

  expect run("a.json", [("a.json", file)]) == CommandResult { exit_code: 1, stdout: report }
}

test "items with one CVE may agree, and nothing but a CVE joins items" with scenarios {
  agree = advisory(tree: tree, vulnerabilities: [
    vulnerability([cve(1000), product_status(`"known_affected": ["P1"], "fixed": ["P2"]`)]),
    vulnerability([
      cve(1000),
      product_status(`"last_affected": ["P1"], "recommended": ["P1", "P2"]`),
    ]),
  ])

  ids = `"ids": [{"system_name": "Tracker", "text": "7"}]`
  apart = advisory(tree: tree, vulnerabilities: [
    vulnerability([product_status(`"known_affected": ["P1"]`), ids]),
    vulnerability([product_status(`"known_not_affected": ["P1"]`), ids]),
    vulnerability([product_status(`"fixed": ["P1"]`)]),
    vulnerability([cve(1000), product_status(`"under_investigation": ["P1"]`)]),
  ])

  report = """
    agree.json:6:9: warning: "CVE-2026-1000" is used by more than one vulnerability [6.1.23]
      at /vulnerabilities/1/cve
      see /vulnerabilities/0/cve (4:9)
    agree.json: valid, 1 warning
    apart.json: valid

    """

  expect run("--warn 6.1.23 agree.json apart.json", [("agree.json", agree), ("apart.json", apart)])
    == CommandResult { stdout: report }
}
