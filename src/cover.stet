// A VEX says what to do about each affected product, and why each unaffected one is safe.
//
// Thousands of vulnerabilities may name the same large groups, so a group is never expanded for one
// of them. Each product that's listed looks up its own groups instead.
part proofs/cover

import ./findings { Check, Finding, quoted }
import ./located { Document, Value }
import ./places
import ./profile_rules { lists }
import ./rules
import ./schema { Status }
import ./structure { Advisory }

// What has to cover each product that has a status.
table Need      | status: Status      | check: Check           | wanted: Str {
  justification | :known_not_affected | :missing_justification | "a flag or an impact threat"
  remediation   | :known_affected     | :missing_remediation   | "a remediation"
}

fn Need.statements_in(self, vulnerability: Value) -> List<Value> {
  from vulnerability
  claim every statement: Value {
    result.has(statement) == @is_met_by(statement, vulnerability)
  }

  match self {
    :justification => vulnerability.items_of("flags")
      + vulnerability.items_of("threats").filter(threat => is_about_impact(threat))
    :remediation => vulnerability.items_of("remediations")
  }
}

fn is_about_impact(threat: Value) -> Bool { threat.member("category")?.text() == "impact" }

pub fn check(advisory: Advisory) -> List<Finding> {
  claim every finding in result {
    finding.check is :missing_justification | :missing_remediation
  }

  claim if structure.is_well_formed(advisory.document) {
    result.is_empty() == profile_rules.covers_its_products(advisory.document)
  }

  memberships = Memberships(advisory.all(:object(:product_group)))
  prove if structure.is_well_formed(advisory.document) {
    memberships.are_of(advisory.document)
  } by {
    prove every group: Value {
      if group.document == advisory.document {
        structure.has_shape(group, :object(:product_group)) == places.is_group(group)
      }
    } by {
      places.containers_agree(group)
    }
  }

  vulnerabilities = advisory.all(:object(:vulnerability))
  var found = List<Finding>()
  for at, vulnerability in vulnerabilities {
    invariant if memberships.are_of(advisory.document) {
      found.is_empty() == every done in 0..at { is_covered(vulnerabilities[done]) }
    }

    found += find_uncovered(vulnerability, :justification, memberships)
    found += find_uncovered(vulnerability, :remediation, memberships)
  }

  prove if structure.is_well_formed(advisory.document) {
    found.is_empty() == profile_rules.covers_its_products(advisory.document)
  } by {
    listings_are_found(advisory.document, vulnerabilities)
  }

  found
}

fn find_uncovered(vulnerability: Value, need: Need, memberships: Memberships) -> List<Finding> {
  claim every finding in result { finding.check == need.check }
  claim if memberships.are_of(vulnerability.document) {
    result.is_empty() == need.is_met_for_all(vulnerability)
  }

  statuses = vulnerability.member("product_status") else return []
  listed = statuses.strings_of(need.status.name)
  ids = Set.of(listed.map(product => product.text))
  uncovered = left_out(ids, need.statements_in(vulnerability), memberships)
  prove every product: Str {
    if memberships.are_of(vulnerability.document) {
      uncovered.has(product) == (ids.has(product) and not need.is_met(vulnerability, product))
    }
  } by {
    memberships_agree(memberships, vulnerability.document)
  }

  blamed = listed.filter(product => uncovered.has(product.text))
  prove every item: Value {
    if item.is_item_of(statuses, need.status.name) and item.string() is some(product) {
      listed.has(product)
        and ids.has(product.text)
        and (blamed.has(product) or not uncovered.has(product.text))
    }
  }

  blamed.map(product => {
    Finding(need.check, product.value, "product {quoted(product.text)} needs {need.wanted}")
  })
}

// Returns the products that none of the statements covers. A product may be in very many groups,
// so taking a set keeps it from being looked up each time that it's listed.
fn left_out(products: Set<Str>, statements: [Value], memberships: Memberships) -> Set<Str> {
  claim every product: Str {
    result.has(product)
      == (products.has(product)
        and not any statement in statements { memberships.lead_to(statement, product) })
  }

  named = named_by(statements, "product_ids")
  groups = named_by(statements, "group_ids")
  var left = copy products
  left.retain(product => not named.has(product) and not memberships.is_in_any(product, groups))
  left
}

// The IDs that any of the statements has in this list.
fn named_by(statements: [Value], list: Str) -> Set<Text> {
  claim every id: Str {
    result.has(id) == any statement in statements { lists(statement, list, id) }
  }

  var ids = Set<Text>()
  for statement in statements { ids.extend(ids_in(statement, list)) }

  ids
}

fn ids_in(object: Value, list: Str) -> List<Text> {
  claim every id: Str { result.has(id) == lists(object, list, id) }

  object.items_of(list).filter_map(item => item.text())
}

type Memberships { groups_by_product: Map<Text, Set<Text>> }

fn Memberships.new(groups: [Value]) -> Memberships {
  claim every product: Str {
    every id: Str {
      result.has(product, id) == any group in groups { is_in_group(group, product, id) }
    }
  }

  var memberships = Memberships { groups_by_product: Map() }
  for at, group in groups {
    invariant every product: Str {
      every id: Str {
        memberships.has(product, id) == any done in 0..at { is_in_group(groups[done], product, id) }
      }
    }

    group_id = group.member("group_id")?.text() else continue
    memberships.add(group_id, ids_in(group, "product_ids"))
  }

  memberships
}

fn Memberships.add(edit self, group: Str, products: [Text]) {
  claim every product: Str {
    every id: Str {
      @has(product, id) == ((old self).has(product, id) or (id == group and products.has(product)))
    }
  }

  for at, member in products {
    invariant every product: Str {
      every id: Str {
        @has(product, id)
          == ((old self).has(product, id) or (id == group and products[..at].has(product)))
      }
    }

    @groups_by_product.get_or_insert(member, Set()).add(group)
  }
}

fn Memberships.is_in_any(self, product: Str, groups: Set<Text>) -> Bool {
  claim result == any id: Str { @has(product, id) and groups.has(id) }

  // Either set may be very large, and `has_any` goes through the smaller.
  @groups_by_product.get(product) is some(own) and own.has_any(groups)
}
