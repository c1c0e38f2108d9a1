import ./samples { faults, faults_in, messages, sample }

const statuses = "/vulnerabilities/0/product_status"

// SPEC.md's groups, by the names that an advisory uses.
const groups: List<List<Text>> = [
  ["first_affected", "known_affected", "last_affected"],
  ["known_not_affected"],
  ["fixed", "first_fixed"],
  ["under_investigation"],
]

test "a product fails in exactly those sets of statuses that span two groups" {
  every_name = groups.join([]) + ["recommended"]
  for chosen in 1..256 {
    var names = List<Text>()
    for bit, name in every_name {
      if ((chosen >> bit) & 1) == 1 { names.push(name) }
    }

    written = "\{" + names.map(name => "\"{name}\": [\"OS\"]").join(",") + "}"
    found = faults([(statuses, written)])
    expect found.all(fault => fault.starts_with("6.1.6 "))
    expect found.is_empty() == (groups.count(group => group.any(name => names.has(name))) <= 1)
  }
}

test "the later listing is blamed, and a recommendation before it hides nothing" {
  written = `{"recommended": ["OS"], "fixed": ["GW-1.1", "OS"], "last_affected": ["GW-1.0", "OS"]}`
  expect faults([(statuses, written)]) == ["6.1.6 {statuses}/last_affected/1"]
  expect messages([(statuses, written)])
    == [`product "OS" is both fixed and last_affected for one vulnerability`]
}

test "each vulnerability is judged by itself" {
  expect faults([("/vulnerabilities/-", `{"product_status": {"fixed": ["GW-1.0"]}}`)]) == []

  second = `{"product_status": {"fixed": ["OS"], "under_investigation": ["OS"]}}`
  expect faults([("/vulnerabilities/-", second)])
    == ["6.1.6 /vulnerabilities/1/product_status/under_investigation/0"]
}

test "a relationship's product doesn't share the statuses of its parts" {
  expect faults([(statuses, `{"known_affected": ["GW-1.0"], "fixed": ["GW-1.0:OS"]}`)]) == []
}

test "a contradiction is found beside other faults" {
  expect faults([(statuses, `{"fixed": [1, "X"], "known_affected": ["X"]}`)]) == [
    "schema {statuses}/fixed/0",
    "6.1.1 {statuses}/fixed/1",
    "6.1.1 {statuses}/known_affected/0",
    "6.1.6 {statuses}/known_affected/0",
  ]
}

test "items are joined by any one string as their CVE, however it's escaped" {
  (first, second, are_joined) = each(
    (`"CVE-2026-1000"`, `"CVE-2026-100\u0030"`, true),
    (`"bogus"`, `"bogus"`, true),
    (`"CVE-2026-1000"`, `"cve-2026-1000"`, false),
    (`"CVE-2026-1000"`, `"CVE-2026-01000"`, false),
    ("7", "7", false),
  )

  items = `[{"cve": "<1>", "product_status": {"fixed": ["OS"]}},`
    + `{"product_status": {"known_affected": ["OS"]}, "cve": "<2>"}]`
  input = sample([("/vulnerabilities", items)]).replace(`"<1>"`, first).replace(`"<2>"`, second)
  expect faults_in(input).has("6.1.6 /vulnerabilities/1/product_status/known_affected/0")
    == are_joined
}

test "an item's second product_status is checked by itself" {
  twice = `{"fixed": ["OS"]}, "product_status": {"known_affected": ["OS"], "first_fixed": ["OS"]}`
  expect faults_in(sample([(statuses, `"HERE"`)]).replace(`"HERE"`, twice))
    == ["schema {statuses}", "6.1.6 {statuses}/first_fixed/0"]
}
