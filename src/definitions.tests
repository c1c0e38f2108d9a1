import ./samples { faults, faults_in, messages, sample }

// The places that sections 6.1.1 and 6.1.4 list, apart from the product statuses. Each has a
// pointer, what to put there, and the way from there to the ID.
table Use        | label: Str | pointer: Str                                      | written: Str     | below: Str {
  member         | "6.1.1"    | "/product_tree/product_groups/0/product_ids"      | `["X", "OS"]`    | "/0"
  component      | "6.1.1"    | "/product_tree/relationships/0/product_reference" | `"X"`            | ""
  host           | "6.1.1"    | "/product_tree/relationships/0/relates_to_product_reference" | `"X"` | ""
  remedied       | "6.1.1"    | "/vulnerabilities/0/remediations/0/product_ids"   | `["X"]`          | "/0"
  remedied_group | "6.1.4"    | "/vulnerabilities/0/remediations/0/group_ids"     | `["X"]`          | "/0"
}

test "an undefined ID is reported where it's used" {
  use = each(Use.all)
  expect faults([(use.pointer, use.written)]) == ["{use.label} {use.pointer}{use.below}"]
}

test "every status needs defined products" {
  status = each(schema.Status.all).name
  pointer = "/vulnerabilities/0/product_status/{status}"
  expect faults([(pointer, `["X"]`)]) == ["6.1.1 {pointer}/0"]
}

test "flags and threats need defined products and groups" {
  (list, members) = each(
    ("flags", `"label": "component_not_present"`),
    ("threats", `"category": "impact", "details": "d"`),
  )

  pointer = "/vulnerabilities/0/{list}"
  expect faults([(pointer, "[\{{members}, \"product_ids\": [\"X\"], \"group_ids\": [\"X\"]}]")])
    == ["6.1.1 {pointer}/0/product_ids/0", "6.1.4 {pointer}/0/group_ids/0"]
}

test "a score needs defined products" {
  score = `[{"products": ["X"], "cvss_v2": {"version": "2.0", "vectorString": "AV:N/AC:H/Au:M/C:N/I:N/A:P", "baseScore": 1}}]`
  expect faults([("/vulnerabilities/0/scores", score)])
    == ["6.1.1 /vulnerabilities/0/scores/0/products/0"]
}

test "a second definition is reported, whether the first is in a branch, a list or a relationship" {
  id = each("GW-1.1", "OS", "GW-1.0:OS")
  product = "\{\"name\": \"Again\", \"product_id\": \"{id}\"}"
  expect messages([("/product_tree/full_product_names/-", product)])
    == ["product \"{id}\" is defined more than once"]
}

test "a group is defined once, and may share its ID with a product" {
  groups = "/product_tree/product_groups"
  expect faults([("{groups}/-", `{"group_id": "OLD", "product_ids": ["OS", "GW-1.1"]}`)])
    == ["6.1.5 {groups}/1/group_id"]
  expect faults([("{groups}/-", `{"group_id": "OS", "product_ids": ["OS", "GW-1.1"]}`)]) == []
}

test "IDs are compared exactly, once their escapes are decoded" {
  pointer = "/vulnerabilities/0/product_status/recommended"
  expect faults([(pointer, each(`["os"]`, `["OS "]`, `["OLD"]`))]) == ["6.1.1 {pointer}/0"]
  expect faults_in(sample([]).replace(`"product_id":"OS"`, `"product_id":"\u004fS"`)) == []
}

test "a product_id in an unknown member defines nothing" {
  changes: List<(Text, Text)> = [
    ("/product_tree/extra", `{"product": {"name": "n", "product_id": "X"}}`),
    ("/vulnerabilities/0/product_status/recommended", `["X"]`),
  ]

  expect messages(changes).has(`product "X" isn't defined`)
}

test "a definition counts at any depth" {
  depth = each(1, 200, 6_000)
  branch = `{"category": "legacy", "name": "n", "branches": [`.repeat(depth)
    + `{"category": "legacy", "name": "n", "product": {"name": "n", "product_id": "DEEP"}}`
    + "]}".repeat(depth)
  advisory = sample([
    ("/product_tree/branches/-", `"BRANCH"`),
    ("/vulnerabilities/0/product_status/recommended", `["DEEP"]`),
  ])

  expect faults_in(advisory.replace(`"BRANCH"`, branch)) == []
  twice = faults_in(advisory.replace(`"BRANCH"`, "{branch}, {branch}"))
  expect twice.size == 1 and twice[0].starts_with("6.1.2 ")
}
