import server/scenarios { CommandResult }
import ./advisories {
  advisory, flag, list, member, object, product, score, text, vulnerability, worst_vector,
}
import ./main { run }
import ./samples { faults, harmless_cvss }

const first = "/vulnerabilities/0"

// The change that gives the sample's vulnerability this list.
fn with_list(name: Str, items: [Text]) -> (Text, Text) {
  ("{first}/{name}", "[" + items.join(",") + "]")
}

fn harmless_score(version: Str, product: Str) -> Text {
  "\{\"products\": [\"{product}\"], \"cvss_v{version[..1]}\": {harmless_cvss(version)}}"
}

test "a product has one score for each CVSS version" {
  scores = [
    harmless_score("2.0", "OS"),
    harmless_score("3.0", "OS"),
    harmless_score("3.1", "OS"),
    harmless_score("3.1", "GW-1.0"),
  ]
  expect faults([with_list("scores", scores)]) == []
  expect faults([with_list("scores", scores + [scores[each(0..4)]])])
    == ["6.1.7 {first}/scores/4/products/0"]
}

test "a CVE is used once" {
  expect faults([("/vulnerabilities/-", `{"cve": "CVE-2026-10002"}`)]) == []
  expect faults([("/vulnerabilities/-", `{"cve": "CVE-2026-10001"}`)])
    == ["6.1.23 /vulnerabilities/1/cve"]
}

test "a party has one involvement at any one time" {
  open = `{"party": "vendor", "status": "open", "date": "2026-03-02T10:00:00Z"}`
  done = `{"party": "vendor", "status": "completed", "date": "2026-03-02T11:00:00+01:00"}`
  expect faults([with_list("involvements", [open, done])])
    == ["6.1.24 {first}/involvements/1/party"]
  expect faults([with_list("involvements", [open, done.replace("+01", "-01")])]) == []
  expect faults([with_list("involvements", [open, done.replace("vendor", "user")])]) == []

  undated = `{"party": "vendor", "status": "open"}`
  expect faults([with_list("involvements", [undated, undated.replace("open", "disputed")])]) == []
}

test "a remediation or a flag names products, but a threat needn't" {
  expect faults([("{first}/remediations/0/group_ids", "")]) == ["6.1.29 {first}/remediations/0"]
  expect faults([with_list("flags", [`{"label": "component_not_present"}`])])
    == ["6.1.32 {first}/flags/0"]
  expect faults([with_list("threats", [`{"category": "impact", "details": "d"}`])]) == []
}

test "another vulnerability may score and flag the same product" {
  (scored, flagged) = (harmless_score("3.1", "OS"), flag(`"product_ids": ["OS"]`))
  second = ("/vulnerabilities/-", "\{\"scores\": [{scored}], \"flags\": [{flagged}]}")
  expect faults([with_list("scores", [scored]), with_list("flags", [flagged]), second]) == []
}

test "what's said twice, or of no product, is explained" with scenarios {
  hashes =
    ["ab", "cd"].map(pair => object([text("algorithm", "md5"), text("value", pair.repeat(16))]))
  binary = object([text("filename", "gw.bin"), list("file_hashes", hashes)])
  hashed =
    product("GW", [member("product_identification_helper", object([list("hashes", [binary])]))])
  item = vulnerability([
    list("scores", [
      score(["GW"], "3.1", worst_vector),
      score(["GW"], "3.0", worst_vector.replace("3.1", "3.0")),
      score(["OS", "GW"], "3.1", worst_vector),
    ]),
    list("involvements", [
      `{"party": "vendor", "status": "open", "date": "2026-03-02T10:00:00Z"}`,
      `{"party": "vendor", "status": "completed", "date": "2026-03-02T11:00:00+01:00"}`,
    ]),
    `"remediations": [{"category": "vendor_fix", "details": "Update."}]`,
    `"flags": [{"label": "component_not_present"}]`,
  ])

  file =
    advisory(tree: [list("full_product_names", [hashed, product("OS")])], vulnerabilities: [item])
  report = """
    twice.json:2:246: error: this file has more than one "md5" hash [6.1.25]
      at /product_tree/full_product_names/0/product_identification_helper/hashes/0/file_hashes/1/algorithm
      see /product_tree/full_product_names/0/product_identification_helper/hashes/0/file_hashes/0/algorithm (2:179)
    twice.json:4:359: error: product "GW" has more than one CVSS 3.1 score [6.1.7]
      at /vulnerabilities/0/scores/2/products/1
      see /vulnerabilities/0/scores/0/products/0 (4:27)
    twice.json:5:99: error: party "vendor" has more than one involvement with this date [6.1.24]
      at /vulnerabilities/0/involvements/1/party
      see /vulnerabilities/0/involvements/0/party (5:28)
    twice.json:6:18: error: this applies to no product: add "product_ids" or "group_ids" [6.1.29]
      at /vulnerabilities/0/remediations/0
    twice.json:7:11: error: this applies to no product: add "product_ids" or "group_ids" [6.1.32]
      at /vulnerabilities/0/flags/0
    twice.json: invalid, 5 errors

    """

  expect run("twice.json", [("twice.json", file)]) == CommandResult { exit_code: 1, stdout: report }
}
