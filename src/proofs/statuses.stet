// Proves that a conflict in one vulnerability's lists is a conflict by the rule, and the other way
// round.
part of statuses

spec fn Listing.is_in(self, product_status: Value) -> Bool {
  opaque

  @product.value.is_item_of(product_status, @status.name) and @product.value.text() == @product.text
}

spec fn Listing.is_in_any(self, product_statuses: [Value]) -> Bool {
  any product_status in product_statuses { @is_in(product_status) }
}

spec fn Listing.conflicts_with(self, other: Listing) -> Bool {
  @product.text == other.product.text and contradict(@status, other.status)
}

spec fn has_conflict(product_statuses: [Value]) -> Bool {
  opaque

  any a: Listing {
    any b: Listing {
      a.is_in_any(product_statuses) and b.is_in_any(product_statuses) and a.conflicts_with(b)
    }
  }
}

// Each is the `product_status` of an item, and the two items are one vulnerability.
spec fn belong_together(a: Value, b: Value, document: located.Document) -> Bool {
  opaque

  a.document == document
    and b.document == document
    and places.is_product_status(a)
    and places.is_product_status(b)
    and a.parent() is some(first)
    and b.parent() is some(second)
    and rules.are_one_vulnerability(first, second)
}

spec fn are_gathered(by_vulnerability: [List<Value>], document: located.Document) -> Bool {
  every a: Value {
    every b: Value {
      belong_together(a, b, document) == any product_statuses in by_vulnerability {
        product_statuses.has(a) and product_statuses.has(b)
      }
    }
  }
}

spec fn are_cves_of(cves: Map<Id, Str>, items: [Value]) -> Bool {
  (every item in items {
    if item.member("product_status") is some(product_status)
        and item.member("cve")?.text() is not none {
      cves.has(product_status.id)
    }
  })
    and every id, cve in cves {
      any item in items {
        item.member("product_status")?.id == id and item.member("cve")?.text() == cve
      }
    }
}

proof fn cve_is_found(product_status: Value, advisory: Advisory, cves: Map<Id, Str>) {
  require structure.is_well_formed(advisory.document)
  require are_cves_of(cves, advisory.all(:object(:vulnerability)))
  claim if product_status.document == advisory.document {
    structure.has_shape(product_status, :object(:product_status))
      == places.is_product_status(product_status)
  }

  claim if product_status.document == advisory.document
      and places.is_product_status(product_status) {
    product_status.parent() is some(item)
      and item.member("product_status") == product_status
      and cves.get(product_status.id) == item.member("cve")?.text()
  }

  places.schema_agrees(product_status)
  if product_status.document == advisory.document
      and places.is_product_status(product_status)
      and product_status.parent() is some(item) {
    places.containers_agree(item)
    places.lookups_agree(item, "product_status")
    places.lookups_agree(product_status, "")
  }
}

proof fn conflicts_are_gathered(document: located.Document, by_vulnerability: [List<Value>]) {
  require structure.is_well_formed(document) and are_gathered(by_vulnerability, document)
  claim rules.contradicts_itself(document)
    == any product_statuses in by_vulnerability { has_conflict(product_statuses) }

  prove every product_statuses in by_vulnerability {
    every x in product_statuses {
      every y in product_statuses {
        every a: Listing {
          every b: Listing {
            if a.is_in(x) and b.is_in(y) and a.conflicts_with(b) {
              rules.contradicts_itself(document)
            }
          }
        }
      }
    }
  } by {
    prove belong_together(x, y, document)
    places.lookups_agree(x, a.status.name)
    places.lookups_agree(y, b.status.name)
    if x.parent() is some(one) and y.parent() is some(other) {
      spec first = rules.Listing { vulnerability: one, status: a.status, product: a.product.value }
      spec second = rules.Listing {
        vulnerability: other,
        status: b.status,
        product: b.product.value,
      }

      prove rules.is_in(document, first)
        and rules.is_in(document, second)
        and rules.conflict(first, second)
    }
  }

  prove every a: rules.Listing {
    every b: rules.Listing {
      if rules.is_in(document, a) and rules.is_in(document, b) and rules.conflict(a, b) {
        any product_statuses in by_vulnerability { has_conflict(product_statuses) }
      }
    }
  } by {
    if places.lister(a.product, a.status.name) is some(x)
        and places.lister(b.product, b.status.name) is some(y)
        and a.product.string() is some(one)
        and b.product.string() is some(other) {
      places.lookups_agree(x, a.status.name)
      places.lookups_agree(y, b.status.name)
      spec first = Listing { status: a.status, product: one }
      spec second = Listing { status: b.status, product: other }
      prove first.is_in(x) and second.is_in(y) and first.conflicts_with(second)
      prove belong_together(x, y, document)
      prove every product_statuses in by_vulnerability {
        if product_statuses.has(x) and product_statuses.has(y) { has_conflict(product_statuses) }
      }
    }
  }
}
