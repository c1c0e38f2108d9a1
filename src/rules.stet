// What it is for a document to break each of the rules in NOTES.md. These are only for claims, and
// use none of the checks' code. They're about the JSON itself, by way of the standard's paths.
import ./located { Document, String, Value }
import ./places { holder, lister }
import ./schema { Role, Status }

pub spec fn is_id(document: Document, value: Value, role: Role) -> Bool {
  value.document == document and value.kind() is :string and match role {
    :product_definition => places.defines_product(value)
    :product_use => places.uses_product(value)
    :group_definition => places.defines_group(value)
    :group_use => places.uses_group(value)
  }
}

pub spec fn uses_undefined(document: Document, use: Role, definition: Role) -> Bool {
  opaque

  any used: Value {
    is_id(document, used, use) and not any defined: Value {
      is_id(document, defined, definition) and defined.text() == used.text()
    }
  }
}

pub spec fn defines_twice(document: Document, definition: Role) -> Bool {
  opaque

  any first: Value {
    any second: Value {
      is_id(document, first, definition)
        and is_id(document, second, definition)
        and first.id != second.id
        and first.text() == second.text()
    }
  }
}

pub spec fn defines_in_a_circle(document: Document) -> Bool {
  opaque

  any chain: Chain { is_circle(document, chain.links) }
}

// A relationship defines `product` in terms of two parts, so it makes two of these.
pub data Dependency { product: String, part: String }

pub spec data Chain { links: List<Dependency> }

// Each link's part is the product that the next one defines, and the last leads back to the first.
pub spec fn is_circle(document: Document, links: [Dependency]) -> Bool {
  links.size > 0
    and (every link in links { is_stated(document, link) })
    and (every i in 1..links.size { links[i - 1].part.text == links[i].product.text })
    and links[links.size - 1].part.text == links[0].product.text
}

pub spec fn is_stated(document: Document, link: Dependency) -> Bool {
  opaque

  Dependency { product, part } = link
  relationship = holder(holder(product.value, "product_id"), "full_product_name") else return false
  relationship.document == document
    and places.is_relationship(relationship)
    and (holder(part.value, "product_reference") == relationship
      or holder(part.value, "relates_to_product_reference") == relationship)
    and product.value.text() == product.text
    and part.value.text() == part.text
}

pub spec fn contradicts_itself(document: Document) -> Bool {
  opaque

  any first: Listing {
    any second: Listing {
      is_in(document, first) and is_in(document, second) and conflict(first, second)
    }
  }
}

// A vulnerability gives a product a status.
pub data Listing { vulnerability: Value, status: Status, product: Value }

pub spec fn is_in(document: Document, listing: Listing) -> Bool {
  listing.vulnerability.document == document
    and places.is_vulnerability(listing.vulnerability)
    and holder(lister(listing.product, listing.status.name), "product_status")
      == listing.vulnerability
    and listing.product.kind() is :string
}

pub spec fn conflict(a: Listing, b: Listing) -> Bool {
  a.vulnerability == b.vulnerability
    and a.product.text() == b.product.text()
    and contradict(a.status, b.status)
}

// The rule in SPEC.md's words. It doesn't use `statuses.group_of`, so that it checks that table
// too.
pub spec fn contradict(a: Status, b: Status) -> Bool {
  a != b
    and a != :recommended
    and b != :recommended
    and not (means_affected(a) and means_affected(b))
    and not (means_fixed(a) and means_fixed(b))
}

spec fn means_affected(status: Status) -> Bool {
  status is :first_affected | :known_affected | :last_affected
}

spec fn means_fixed(status: Status) -> Bool { status is :fixed | :first_fixed }
