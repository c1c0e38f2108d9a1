// A VEX says what to do about each affected product, and why each unaffected one is safe.
//
// Thousands of vulnerabilities may name the same large groups, so a group is never expanded for one
// of them. Each product that's listed looks up its own groups instead.
import ./findings { Check, Finding, quoted }
import ./located { Value }
import ./schema { Status }
import ./structure { Advisory }

// What has to cover each product that has a status.
table Need      | status: Status      | check: Check           | wanted: Str {
  justification | :known_not_affected | :missing_justification | "a flag or an impact threat"
  remediation   | :known_affected     | :missing_remediation   | "a remediation"
}

fn Need.statements_in(self, vulnerability: Value) -> List<Value> {
  from vulnerability

  match self {
    :justification => vulnerability.items_of("flags")
      + vulnerability.items_of("threats").filter(threat => is_about_impact(threat))
    :remediation => vulnerability.items_of("remediations")
  }
}

fn is_about_impact(threat: Value) -> Bool { threat.member("category")?.text() == "impact" }

pub fn check(advisory: Advisory) -> List<Finding> {
  memberships = Memberships(advisory.all(:object(:product_group)))
  var found = List<Finding>()
  for vulnerability in advisory.all(:object(:vulnerability)) {
    found += find_uncovered(vulnerability, :justification, memberships)
    found += find_uncovered(vulnerability, :remediation, memberships)
  }

  found
}

fn find_uncovered(vulnerability: Value, need: Need, memberships: Memberships) -> List<Finding> {
  lists = vulnerability.member("product_status") else return []
  listed = lists.strings_of(need.status.name)
  statements = need.statements_in(vulnerability)
  products = named_by(statements, "product_ids")
  groups = named_by(statements, "group_ids")

  // A product may be in very many groups, so it's looked up just once, however often it's listed.
  var uncovered = Set.of(listed.map(product => product.text))
  uncovered.retain(
    product => not products.has(product) and not memberships.is_in_any(product, groups)
  )
  listed.filter(product => uncovered.has(product.text)).map(product => {
    Finding(need.check, product.value, "product {quoted(product.text)} needs {need.wanted}")
  })
}

// The IDs that any of the statements has in this list.
fn named_by(statements: [Value], list: Str) -> Set<Text> {
  var ids = Set<Text>()
  for statement in statements {
    for id in statement.strings_of(list) { ids.add(id.text) }
  }

  ids
}

type Memberships { groups_by_product: Map<Text, Set<Text>> }

fn Memberships.new(groups: [Value]) -> Memberships {
  var groups_by_product = Map<Text, Set<Text>>()
  for group in groups {
    id = group.member("group_id")?.text() else continue
    for product in group.strings_of("product_ids") {
      groups_by_product.get_or_insert(product.text, Set()).add(id)
    }
  }

  Memberships { groups_by_product }
}

fn Memberships.is_in_any(self, product: Str, groups: Set<Text>) -> Bool {
  // Either set may be very large, and `has_any` goes through the smaller.
  @groups_by_product.get(product) is some(own) and own.has_any(groups)
}
