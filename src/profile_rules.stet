// What it is for a document to keep a profile, in the words of NOTES.md. Like rules.stet, this is
// only for claims, and has to be kept apart from the checks.
import ./located { Document, Value }
import ./places
import ./rules { Listing }

// Rows 9 and 10.
pub spec fn covers_its_products(document: Document) -> Bool {
  opaque

  every listing: Listing {
    if rules.is_in(document, listing) and listing.product.text() is some(product) {
      (listing.status != :known_not_affected or is_justified(listing.vulnerability, product))
        and (listing.status != :known_affected or is_remedied(listing.vulnerability, product))
    }
  }
}

pub spec fn is_justified(vulnerability: Value, product: Str) -> Bool {
  any statement: Value {
    covers(statement, product)
      and (statement.is_item_of(vulnerability, "flags")
        or (statement.is_item_of(vulnerability, "threats") and category_of(statement) == "impact"))
  }
}

pub spec fn is_remedied(vulnerability: Value, product: Str) -> Bool {
  any statement: Value {
    covers(statement, product) and statement.is_item_of(vulnerability, "remediations")
  }
}

pub spec fn covers(statement: Value, product: Str) -> Bool {
  opaque

  lists(statement, "product_ids", product) or any group: Value {
    group.document == statement.document
      and places.is_group(group)
      and lists(group, "product_ids", product)
      and group.member("group_id")?.text() is some(id)
      and lists(statement, "group_ids", id)
  }
}

pub spec fn lists(object: Value, name: Str, id: Str) -> Bool {
  opaque

  any item: Value { item.is_item_of(object, name) and item.text() == id }
}

spec fn category_of(object: Value) -> Str? { object.member("category")?.text() }
