// Proves that a conflict in one product_status is a conflict by the rule, and the other way round.
part of statuses

spec fn Listing.is_in(self, product_status: Value) -> Bool {
  opaque

  @product.value.is_item_of(product_status, @status.name) and @product.value.text() == @product.text
}

spec fn Listing.conflicts_with(self, other: Listing, product_status: Value) -> Bool {
  @is_in(product_status)
    and other.is_in(product_status)
    and @product.text == other.product.text
    and contradict(@status, other.status)
}

spec fn has_conflict(product_status: Value) -> Bool {
  opaque

  any a: Listing {
    any b: Listing { a.conflicts_with(b, product_status) }
  }
}

proof fn conflicts_are_in_lists(document: located.Document, all_lists: [Value]) {
  require structure.is_well_formed(document)
  require every lists: Value {
    all_lists.has(lists)
      == (lists.document == document and structure.has_shape(lists, :object(:product_status)))
  }

  claim rules.contradicts_itself(document) == any lists in all_lists { has_conflict(lists) }

  prove every lists in all_lists {
    every a: Listing {
      every b: Listing {
        if a.conflicts_with(b, lists) { rules.contradicts_itself(document) }
      }
    }
  } by {
    places.schema_agrees(lists)
    places.lookups_agree(lists, a.status.name)
    places.lookups_agree(lists, b.status.name)
    if lists.parent() is some(vulnerability) {
      spec first = rules.Listing { vulnerability, status: a.status, product: a.product.value }
      spec second = rules.Listing { vulnerability, status: b.status, product: b.product.value }
      prove rules.is_in(document, first)
        and rules.is_in(document, second)
        and rules.conflict(first, second)
    }
  }

  prove every a: rules.Listing {
    every b: rules.Listing {
      if rules.is_in(document, a) and rules.is_in(document, b) and rules.conflict(a, b) {
        any lists in all_lists { has_conflict(lists) }
      }
    }
  } by {
    places.lookups_agree(a.vulnerability, "product_status")
    if places.lister(a.product, a.status.name) is some(lists)
        and a.product.string() is some(first)
        and b.product.string() is some(second) {
      places.schema_agrees(lists)
      places.lookups_agree(lists, a.status.name)
      places.lookups_agree(lists, b.status.name)
      prove Listing { status: a.status, product: first }.conflicts_with(
        Listing { status: b.status, product: second },
        lists,
      )
      prove has_conflict(lists) and all_lists.has(lists)
    }
  }
}
