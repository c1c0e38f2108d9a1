// Proves that the lookups of the check find what the rule speaks of.
part of cover

spec fn Need.is_met(self, vulnerability: Value, product: Str) -> Bool {
  match self {
    :justification => profile_rules.is_justified(vulnerability, product)
    :remediation => profile_rules.is_remedied(vulnerability, product)
  }
}

spec fn Need.is_met_by(self, statement: Value, vulnerability: Value) -> Bool {
  match self {
    :justification => statement.is_item_of(vulnerability, "flags")
      or (statement.is_item_of(vulnerability, "threats") and is_about_impact(statement))
    :remediation => statement.is_item_of(vulnerability, "remediations")
  }
}

spec fn Need.is_met_for_all(self, vulnerability: Value) -> Bool {
  opaque

  every item: Value {
    if vulnerability.member("product_status") is some(statuses)
        and item.is_item_of(statuses, @status.name)
        and item.text() is some(product) {
      @is_met(vulnerability, product)
    }
  }
}

spec fn is_covered(vulnerability: Value) -> Bool {
  Need.justification.is_met_for_all(vulnerability)
    and Need.remediation.is_met_for_all(vulnerability)
}

spec fn is_in_group(group: Value, product: Str, id: Str) -> Bool {
  group.member("group_id")?.text() == id and lists(group, "product_ids", product)
}

spec fn Memberships.has(self, product: Str, id: Str) -> Bool {
  @groups_by_product.get(product) is some(own) and own.has(id)
}

spec fn Memberships.are_of(self, document: Document) -> Bool {
  opaque

  every product: Str {
    every id: Str {
      @has(product, id) == any group: Value {
        group.document == document and places.is_group(group) and is_in_group(group, product, id)
      }
    }
  }
}

spec fn Memberships.lead_to(self, statement: Value, product: Str) -> Bool {
  lists(statement, "product_ids", product)
    or any id: Str { @has(product, id) and lists(statement, "group_ids", id) }
}

proof fn memberships_agree(memberships: Memberships, document: Document) {
  claim every statement: Value {
    every product: Str {
      if memberships.are_of(document) and statement.document == document {
        memberships.lead_to(statement, product) == profile_rules.covers(statement, product)
      }
    }
  }
}

proof fn listings_are_found(document: Document, vulnerabilities: [Value]) {
  require structure.is_well_formed(document)
  require every value: Value {
    vulnerabilities.has(value)
      == (value.document == document and structure.has_shape(value, :object(:vulnerability)))
  }

  claim profile_rules.covers_its_products(document)
    == every each in vulnerabilities { is_covered(each) }

  prove every value: Value {
    vulnerabilities.has(value) == (value.document == document and places.is_vulnerability(value))
  } by {
    places.containers_agree(value)
  }

  prove every listing: rules.Listing {
    rules.is_in(document, listing)
      == (vulnerabilities.has(listing.vulnerability)
        and listing.vulnerability.member("product_status") is some(statuses)
        and listing.product.is_item_of(statuses, listing.status.name)
        and listing.product.kind() is :string)
  } by {
    if vulnerabilities.has(listing.vulnerability) {
      places.lookups_agree(listing.vulnerability, "product_status")
      if listing.vulnerability.member("product_status") is some(statuses) {
        places.lookups_agree(statuses, listing.status.name)
      }
    }
  }

  prove every vulnerability in vulnerabilities {
    every need: Need {
      every product: Value {
        if profile_rules.covers_its_products(document)
            and vulnerability.member("product_status") is some(statuses)
            and product.is_item_of(statuses, need.status.name)
            and product.text() is some(text) {
          need.is_met(vulnerability, text)
        }
      }
    }
  } by {
    if profile_rules.covers_its_products(document)
        and vulnerability.member("product_status") is some(statuses)
        and product.is_item_of(statuses, need.status.name)
        and product.kind() is :string {
      prove rules.is_in(document, rules.Listing { vulnerability, status: need.status, product })
    }
  }
}
