import ./advisories { flag }
import ./samples { faults, harmless_cvss }

const first = "/vulnerabilities/0"

// The change that gives the sample's vulnerability this list.
fn with_list(name: Str, items: [Text]) -> (Text, Text) {
  ("{first}/{name}", "[" + items.join(",") + "]")
}

fn harmless_score(version: Str, product: Str) -> Text {
  "\{\"products\": [\"{product}\"], \"cvss_v{version[..1]}\": {harmless_cvss(version)}}"
}

test "a product has one score for each CVSS version" {
  scores = [
    harmless_score("2.0", "OS"),
    harmless_score("3.0", "OS"),
    harmless_score("3.1", "OS"),
    harmless_score("3.1", "GW-1.0"),
  ]
  expect faults([with_list("scores", scores)]) == []
  expect faults([with_list("scores", scores + [scores[each(0..4)]])])
    == ["6.1.7 {first}/scores/4/products/0"]
}

test "a CVE is used once" {
  expect faults([("/vulnerabilities/-", `{"cve": "CVE-2026-10002"}`)]) == []
  expect faults([("/vulnerabilities/-", `{"cve": "CVE-2026-10001"}`)])
    == ["6.1.23 /vulnerabilities/1/cve"]
}

test "a party has one involvement at any one time" {
  open = `{"party": "vendor", "status": "open", "date": "2026-03-02T10:00:00Z"}`
  done = `{"party": "vendor", "status": "completed", "date": "2026-03-02T11:00:00+01:00"}`
  expect faults([with_list("involvements", [open, done])])
    == ["6.1.24 {first}/involvements/1/party"]
  expect faults([with_list("involvements", [open, done.replace("+01", "-01")])]) == []
  expect faults([with_list("involvements", [open, done.replace("vendor", "user")])]) == []

  undated = `{"party": "vendor", "status": "open"}`
  expect faults([with_list("involvements", [undated, undated.replace("open", "disputed")])]) == []
}

test "a remediation or a flag names products, but a threat needn't" {
  expect faults([("{first}/remediations/0/group_ids", "")]) == ["6.1.29 {first}/remediations/0"]
  expect faults([with_list("flags", [`{"label": "component_not_present"}`])])
    == ["6.1.32 {first}/flags/0"]
  expect faults([with_list("threats", [`{"category": "impact", "details": "d"}`])]) == []
}

test "another vulnerability may score and flag the same product" {
  (scored, flagged) = (harmless_score("3.1", "OS"), flag(`"product_ids": ["OS"]`))
  second = ("/vulnerabilities/-", "\{\"scores\": [{scored}], \"flags\": [{flagged}]}")
  expect faults([with_list("scores", [scored]), with_list("flags", [flagged]), second]) == []
}
