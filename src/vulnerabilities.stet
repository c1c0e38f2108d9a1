// What a vulnerability says has to name its products, and can't be said twice.
import ./findings { Check, Finding, quoted }
import ./instant
import ./located { Id, Value }
import ./repeats
import ./structure { Advisory }

pub fn check(advisory: Advisory) -> List<Finding> {
  claim every finding in result {
    finding.check is :repeated_cve | :repeated_score | :repeated_involvement
      or finding.check is :remediation_without_product | :flag_without_product
  }

  vulnerabilities = advisory.all(:object(:vulnerability))
  var found = find_repeated_cves(vulnerabilities)
  for vulnerability in vulnerabilities {
    found += find_repeated_scores(vulnerability)
    found += find_repeated_involvements(vulnerability)
  }

  found
    + find_without_products(advisory.all(:object(:remediation)), :remediation_without_product)
    + find_without_products(advisory.all(:object(:flag)), :flag_without_product)
}

fn find_without_products(statements: [Value], check: Check) -> List<Finding> {
  claim every finding in result { finding.check == check }

  statements
    .filter(each => each.member("product_ids") is none and each.member("group_ids") is none)
    .map(
      each => Finding(check, each, `this applies to no product: add "product_ids" or "group_ids"`)
    )
}

fn find_repeated_cves(vulnerabilities: [Value]) -> List<Finding> {
  claim every finding in result { finding.check is :repeated_cve }

  cves = vulnerabilities.filter_map(vulnerability => vulnerability.member("cve")?.string())
  repeats.find(cves.map(cve => cve.text)).map(repeat => {
    cve = cves[repeat.again]
    message = "{quoted(cve.text)} is used by more than one vulnerability"
    Finding(:repeated_cve, cve.value, message, cves[repeat.first].value)
  })
}

fn find_repeated_involvements(vulnerability: Value) -> List<Finding> {
  claim every finding in result { finding.check is :repeated_involvement }

  dated = vulnerability.items_of("involvements").filter_map(involvement => {
    party = try involvement.member("party")?.string()
    (party, try instant.parse(try involvement.member("date")?.text()))
  })

  repeats.find(dated.map(((party, date)) => (party.text, date))).map(repeat => {
    party = dated[repeat.again].0
    message = "party {quoted(party.text)} has more than one involvement with this date"
    Finding(:repeated_involvement, party.value, message, dated[repeat.first].0.value)
  })
}

// For each product, the first score that names it, and the reference by which it does.
type FirstScores { by_product: Map<Text, (Id, Value)> = Map() }

// If another score names the product already, returns that one's reference.
fn FirstScores.add(edit self, product: Str, score: Value, take reference: Value) -> Value? {
  (first_score, first_reference) = @by_product.get_or_insert(product, (score.id, reference))
  if first_score == score.id { none } else { first_reference }
}

fn find_repeated_scores(vulnerability: Value) -> List<Finding> {
  claim every finding in result { finding.check is :repeated_score }

  var found = List<Finding>()
  for (member, version) in [("cvss_v2", "2.0"), ("cvss_v3", "3.0"), ("cvss_v3", "3.1")] {
    var first_scores = FirstScores {}
    for score in vulnerability.items_of("scores") {
      if score.member(member)?.member("version")?.text() != version { continue }
      for product in score.strings_of("products") {
        earlier = first_scores.add(product.text, score, product.value) else continue
        message = "product {quoted(product.text)} has more than one CVSS {version} score"
        found.push(Finding(:repeated_score, product.value, message, earlier))
      }
    }
  }

  found
}
