// What it is for a document to keep a profile, in the words of NOTES.md. Like rules.stet, this is
// only for claims, and has to be kept apart from the checks. It shares just their tests of which
// categories are look-alikes, and of which profile each one matches.
import ./categories
import ./located { Document, Value }
import ./places
import ./profiles { Profile }
import ./rules { Listing }

// No advisory that breaks these may pass, unless --warn names the test. `required` is what
// --profile names.
pub spec fn are_kept(document: Document, required: Profile?) -> Bool {
  opaque

  category(document) is some(name)
    and not categories.is_look_alike(name)
    and every profile: Profile {
      (required != profile or name == profile.name)
        and (name != profile.name or keeps(document, profile))
    }
}

// No advisory that breaks these may pass, whatever --warn names.
pub spec fn firm_ones_are_kept(document: Document, required: Profile?) -> Bool {
  (required is none or are_kept(document, required))
    and (not declares(document, :csaf_vex) or covers_its_products(document))
}

// Its category is the profile's name, spelled exactly or not.
pub spec fn declares(document: Document, profile: Profile) -> Bool {
  category(document) is some(name)
    and (name == profile.name or categories.profile_matching(name) == profile)
}

pub spec fn category(document: Document) -> Str? {
  category_of(try document.root().member("document"))
}

pub spec fn keeps(document: Document, profile: Profile) -> Bool {
  has_its_members(document, profile) and (profile != :csaf_vex or covers_its_products(document))
}

// What the readers of advisories rely on, whichever way the rules above are put together.
pub proof fn readers_are_safe(document: Document, required: Profile?, listing: Listing) {
  require are_kept(document, required) or firm_ones_are_kept(document, required)

  // A feed gets no file of another kind.
  claim if required is some(profile) {
    category(document) == profile.name and keeps(document, profile)
  }

  spec is_in_vex = declares(document, :csaf_vex) and rules.is_in(document, listing)

  // Nobody who's affected is left without a word on what to do about that very vulnerability.
  claim if is_in_vex
      and listing.status is :known_affected
      and listing.product.text() is some(product) {
    any remedy: Value {
      places.lister(remedy, "remediations") == listing.vulnerability and covers(remedy, product)
    }
  }

  // Nobody is told that they're safe without a reason.
  claim if is_in_vex
      and listing.status is :known_not_affected
      and listing.product.text() is some(product) {
    any reason: Value {
      covers(reason, product)
        and (places.lister(reason, "flags") == listing.vulnerability
          or (places.lister(reason, "threats") == listing.vulnerability
            and category_of(reason) == "impact"))
    }
  }

  prove if is_in_vex { covers_its_products(document) }

  prove every item: Value {
    (not item.is_item_of(listing.vulnerability, "flags")
        or places.lister(item, "flags") == listing.vulnerability)
      and (not item.is_item_of(listing.vulnerability, "threats")
        or places.lister(item, "threats") == listing.vulnerability)
  }
}

// All the rows but 9 and 10.
pub spec fn has_its_members(document: Document, profile: Profile) -> Bool {
  opaque

  every value: Value {
    if value.document == document { suits(value, profile) }
  }
}

pub spec fn suits(value: Value, profile: Profile) -> Bool {
  is_root = value.id == 0
  match profile {
    :csaf_security_incident_response => not places.is_document(value) or is_explained(value)
    :csaf_informational_advisory => (not places.is_document(value) or is_explained(value))
      and not (is_root and gives(value, "vulnerabilities"))
    :csaf_security_advisory => (not is_root
        or (gives(value, "product_tree") and gives(value, "vulnerabilities")))
      and (not places.is_vulnerability(value)
        or (gives(value, "notes") and gives(value, "product_status")))
    :csaf_vex => (not is_root or (gives(value, "product_tree") and gives(value, "vulnerabilities")))
      and (not places.is_vulnerability(value) or is_vex_entry(value))
  }
}

spec fn is_explained(document: Value) -> Bool {
  has_summary(document) and has_external_reference(document)
}

spec fn has_summary(document: Value) -> Bool {
  any note: Value {
    note.is_item_of(document, "notes")
      and category_of(note) is some("description" | "details" | "general" | "summary")
  }
}

spec fn has_external_reference(document: Value) -> Bool {
  any reference: Value {
    reference.is_item_of(document, "references")
      and reference.kind() is :object
      and (category_of(reference) == "external" or not gives(reference, "category"))
  }
}

spec fn is_vex_entry(vulnerability: Value) -> Bool {
  statuses = vulnerability.member("product_status")
  gives(vulnerability, "notes")
    and (gives(vulnerability, "cve") or gives(vulnerability, "ids"))
    and (gives(statuses, "fixed")
      or gives(statuses, "known_affected")
      or gives(statuses, "known_not_affected")
      or gives(statuses, "under_investigation"))
}

spec fn gives(object: Value?, name: Str) -> Bool { object?.member(name) is not none }

// Rows 9 and 10.
pub spec fn covers_its_products(document: Document) -> Bool {
  opaque

  every listing: Listing {
    if rules.is_in(document, listing) and listing.product.text() is some(product) {
      (listing.status != :known_not_affected or is_justified(listing.vulnerability, product))
        and (listing.status != :known_affected or is_remedied(listing.vulnerability, product))
    }
  }
}

pub spec fn is_justified(vulnerability: Value, product: Str) -> Bool {
  any statement: Value {
    covers(statement, product)
      and (statement.is_item_of(vulnerability, "flags")
        or (statement.is_item_of(vulnerability, "threats") and category_of(statement) == "impact"))
  }
}

pub spec fn is_remedied(vulnerability: Value, product: Str) -> Bool {
  any statement: Value {
    covers(statement, product) and statement.is_item_of(vulnerability, "remediations")
  }
}

pub spec fn covers(statement: Value, product: Str) -> Bool {
  opaque

  lists(statement, "product_ids", product) or any group: Value {
    group.document == statement.document
      and places.is_group(group)
      and lists(group, "product_ids", product)
      and group.member("group_id")?.text() is some(id)
      and lists(statement, "group_ids", id)
  }
}

pub spec fn lists(object: Value, name: Str, id: Str) -> Bool {
  opaque

  any item: Value { item.is_item_of(object, name) and item.text() == id }
}

spec fn category_of(object: Value) -> Str? { object.member("category")?.text() }
