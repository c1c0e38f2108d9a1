// What it is for a document to break each of the rules in NOTES.md. These are only for claims, and
// use none of the checks' code. They're about the JSON itself, by way of the standard's paths.
import ./located { Document, Value }
import ./places
import ./schema { Role }

pub spec fn is_id(document: Document, value: Value, role: Role) -> Bool {
  value.document == document and value.kind() is :string and match role {
    :product_definition => places.defines_product(value)
    :product_use => places.uses_product(value)
    :group_definition => places.defines_group(value)
    :group_use => places.uses_group(value)
  }
}

pub spec fn uses_undefined(document: Document, use: Role, definition: Role) -> Bool {
  opaque

  any used: Value {
    is_id(document, used, use) and not any defined: Value {
      is_id(document, defined, definition) and defined.text() == used.text()
    }
  }
}

pub spec fn defines_twice(document: Document, definition: Role) -> Bool {
  opaque

  any first: Value {
    any second: Value {
      is_id(document, first, definition)
        and is_id(document, second, definition)
        and first.id != second.id
        and first.text() == second.text()
    }
  }
}
