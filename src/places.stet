// Where the standard puts the values that the rules are about. These paths are only for claims, and
// are written without the schema's table, so that they check it.
part proofs/places

import ./located { Value }
import ./schema { Object, Shape }
import ./structure { Slot, fits_its_slot, has_shape, is_well_formed, slot_of }

// If the value is an object's member with this name, returns the object.
pub spec fn holder(value: Value?, name: Str) -> Value? {
  claim if result is some(object) { value is some(member) and object.id < member.id }

  if value?.name() == name { value?.parent() } else { none }
}

// If the value is an item of an object's member with this name, returns the object.
pub spec fn lister(value: Value?, name: Str) -> Value? {
  claim if result is some(object) { value is some(item) and object.id < item.id }

  if value?.name() is none { holder(value?.parent(), name) } else { none }
}

spec fn is_root(value: Value?) -> Bool { value?.id == 0 }
pub spec fn is_document(value: Value?) -> Bool { is_root(holder(value, "document")) }
pub spec fn is_tracking(value: Value?) -> Bool { is_document(holder(value, "tracking")) }
spec fn is_tree(value: Value?) -> Bool { is_root(holder(value, "product_tree")) }
pub spec fn is_group(value: Value?) -> Bool { is_tree(lister(value, "product_groups")) }
pub spec fn is_relationship(value: Value?) -> Bool { is_tree(lister(value, "relationships")) }
pub spec fn is_vulnerability(value: Value?) -> Bool { is_root(lister(value, "vulnerabilities")) }
spec fn is_score(value: Value?) -> Bool { is_vulnerability(lister(value, "scores")) }

pub spec fn is_cvss_2(value: Value?) -> Bool { is_score(holder(value, "cvss_v2")) }
pub spec fn is_cvss_3(value: Value?) -> Bool { is_score(holder(value, "cvss_v3")) }

pub spec fn is_product_status(value: Value?) -> Bool {
  is_vulnerability(holder(value, "product_status"))
}

spec fn is_branch(value: Value?) -> Bool {
  decreases if value is some(branch) { branch.id + 1 } else { 0 }

  lister(value, "branches") is some(outer) and (is_tree(outer) or is_branch(outer))
}

pub spec fn is_product(value: Value?) -> Bool {
  is_branch(holder(value, "product"))
    or is_tree(lister(value, "full_product_names"))
    or is_relationship(holder(value, "full_product_name"))
}

spec fn is_statement(value: Value?) -> Bool {
  is_vulnerability(lister(value, "flags"))
    or is_vulnerability(lister(value, "remediations"))
    or is_vulnerability(lister(value, "threats"))
}

spec fn is_helper(value: Value?) -> Bool {
  is_product(holder(value, "product_identification_helper"))
}

pub spec fn is_cpe(value: Value) -> Bool { is_helper(holder(value, "cpe")) }
pub spec fn is_purl(value: Value) -> Bool { is_helper(holder(value, "purl")) }

pub spec fn defines_product(value: Value) -> Bool { is_product(holder(value, "product_id")) }

pub spec fn uses_product(value: Value) -> Bool {
  is_group(lister(value, "product_ids"))
    or is_relationship(holder(value, "product_reference"))
    or is_relationship(holder(value, "relates_to_product_reference"))
    or is_product_status(lister(value, "first_affected"))
    or is_product_status(lister(value, "known_affected"))
    or is_product_status(lister(value, "last_affected"))
    or is_product_status(lister(value, "known_not_affected"))
    or is_product_status(lister(value, "first_fixed"))
    or is_product_status(lister(value, "fixed"))
    or is_product_status(lister(value, "under_investigation"))
    or is_product_status(lister(value, "recommended"))
    or is_score(lister(value, "products"))
    or is_statement(lister(value, "product_ids"))
}

pub spec fn defines_group(value: Value) -> Bool { is_group(holder(value, "group_id")) }
pub spec fn uses_group(value: Value) -> Bool { is_statement(lister(value, "group_ids")) }

// The schema's table finds these values at these paths, and nowhere else.
pub proof fn schema_agrees(value: Value) {
  claim has_shape(value, :identifier(:product_definition))
    == (defines_product(value) and value.kind() is :string)
  claim has_shape(value, :identifier(:product_use))
    == (uses_product(value) and value.kind() is :string)
  claim has_shape(value, :identifier(:group_definition))
    == (defines_group(value) and value.kind() is :string)
  claim has_shape(value, :identifier(:group_use)) == (uses_group(value) and value.kind() is :string)
  claim has_shape(value, :object(:relationship))
    == (is_relationship(value) and value.kind() is :object)
  claim has_shape(value, :object(:product_status))
    == (is_product_status(value) and value.kind() is :object)
  claim has_shape(value, :object(:tracking)) == (is_tracking(value) and value.kind() is :object)
  claim has_shape(value, :object(:cvss_v2)) == (is_cvss_2(value) and value.kind() is :object)
  claim has_shape(value, :object(:cvss_v3)) == (is_cvss_3(value) and value.kind() is :object)

  shapes_follow_the_table(value)
  objects_agree(value)
  identifiers_agree(value)
}

// It finds the objects that a profile is about, too.
pub proof fn containers_agree(value: Value) {
  require is_well_formed(value.document)
  claim has_shape(value, :object(:advisory)) == (value.id == 0)
  claim has_shape(value, :object(:document)) == is_document(value)
  claim has_shape(value, :object(:product_group)) == is_group(value)
  claim has_shape(value, :object(:vulnerability)) == is_vulnerability(value)

  objects_agree(value)
  prove fits_its_slot(value.document.value(value.id))
}

// It gives each CPE and package URL its format.
pub proof fn formats_agree(value: Value) {
  claim if is_cpe(value) { slot_of(value) == Slot { shape: :string(:cpe) } }
  claim if is_purl(value) { slot_of(value) == Slot { shape: :string(:purl) } }

  shapes_follow_the_table(value)
  objects_agree(value.parent())
}

// In a well-formed document, a lookup by name misses nothing in these objects.
pub proof fn lookups_agree(object: Value, name: Str) {
  require is_well_formed(object.document)
  require is_vulnerability(object)
    or is_product_status(object)
    or is_relationship(object)
    or is_product(object)
    or is_tracking(object)
    or is_cvss_2(object)
    or is_cvss_3(object)
  claim object.kind() is :object
  claim every value: Value {
    (object.member(name) == value) == (holder(value, name) == object)
  }

  claim every value: Value {
    value.is_item_of(object, name) == (lister(value, name) == object)
  }

  objects_agree(object)
  members_are_found(object, name)
}
