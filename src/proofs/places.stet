// Proves that the schema's table agrees with the standard's paths.
part of places

// How a value is reached from the nearest object above it.
data Origin { object: Object, name: Str, is_item: Bool }

spec fn is_member(origin: Origin, object: Object, name: Str) -> Bool {
  origin.object == object and origin.name == name and not origin.is_item
}

spec fn is_item(origin: Origin, object: Object, name: Str) -> Bool {
  origin.object == object and origin.name == name and origin.is_item
}

spec fn shape_from(origin: Origin) -> Shape? {
  opaque

  member = try origin.object.member(origin.name)
  if (member.count is not :one) == origin.is_item { member.shape } else { none }
}

spec fn object_at(value: Value?) -> Object? {
  opaque

  slot = try slot_of(try value)
  if slot.count is :one and slot.shape is :object(object) { object } else { none }
}

spec fn origin_of(value: Value) -> Origin? {
  parent = try value.parent()
  if value.name() is some(name) {
    return Origin { object: try object_at(parent), name, is_item: false }
  }

  Origin { object: try object_at(parent.parent()), name: try parent.name(), is_item: true }
}

spec fn shape_at(value: Value) -> Shape? {
  if value.id == 0 { :object(:advisory) } else { shape_from(try origin_of(value)) }
}

proof fn shapes_follow_the_table(value: Value) {
  claim every shape: Shape {
    (slot_of(value) == Slot { shape }) == (shape_at(value) == shape)
  }

  claim object_at(value) == if shape_at(value) is some(:object(object)) { object } else { none }
}

spec fn has_its_object(origin: Origin, shape: Shape?) -> Bool {
  shape != :object(:advisory)
    and (shape == :object(:document)) == is_member(origin, :advisory, "document")
    and (shape == :object(:tracking)) == is_member(origin, :document, "tracking")
    and (shape == :object(:product_tree)) == is_member(origin, :advisory, "product_tree")
    and (shape == :object(:product_group)) == is_item(origin, :product_tree, "product_groups")
    and (shape == :object(:relationship)) == is_item(origin, :product_tree, "relationships")
    and (shape == :object(:branch))
      == (is_item(origin, :product_tree, "branches") or is_item(origin, :branch, "branches"))
    and (shape == :object(:product))
      == (is_member(origin, :branch, "product")
        or is_item(origin, :product_tree, "full_product_names")
        or is_member(origin, :relationship, "full_product_name"))
    and (shape == :object(:identification_helper))
      == is_member(origin, :product, "product_identification_helper")
    and (shape == :object(:vulnerability)) == is_item(origin, :advisory, "vulnerabilities")
    and (shape == :object(:product_status)) == is_member(origin, :vulnerability, "product_status")
    and (shape == :object(:score)) == is_item(origin, :vulnerability, "scores")
    and (shape == :object(:cvss_v2)) == is_member(origin, :score, "cvss_v2")
    and (shape == :object(:cvss_v3)) == is_member(origin, :score, "cvss_v3")
    and (shape == :object(:flag)) == is_item(origin, :vulnerability, "flags")
    and (shape == :object(:remediation)) == is_item(origin, :vulnerability, "remediations")
    and (shape == :object(:threat)) == is_item(origin, :vulnerability, "threats")
}

proof fn objects_in_table(origin: Origin) {
  claim has_its_object(origin, shape_from(origin)) by { cases origin.object }
}

spec fn has_its_role(origin: Origin, shape: Shape?) -> Bool {
  is_in_statement = origin.object is :flag | :remediation | :threat and origin.is_item
  (shape == :identifier(:product_definition)) == is_member(origin, :product, "product_id")
    and (shape == :identifier(:group_definition)) == is_member(origin, :product_group, "group_id")
    and (shape == :identifier(:group_use)) == (is_in_statement and origin.name == "group_ids")
    and (shape == :identifier(:product_use))
      == (is_item(origin, :product_group, "product_ids")
        or is_member(origin, :relationship, "product_reference")
        or is_member(origin, :relationship, "relates_to_product_reference")
        or (origin.object is :product_status and origin.is_item and is_status_name(origin.name))
        or is_item(origin, :score, "products")
        or (is_in_statement and origin.name == "product_ids"))
}

proof fn identifiers_in_table(origin: Origin) {
  claim has_its_role(origin, shape_from(origin)) by { cases origin.object }
}

spec fn is_status_name(name: Str) -> Bool {
  name is "first_affected" | "known_affected" | "last_affected" | "known_not_affected"
    or name is "first_fixed" | "fixed" | "under_investigation" | "recommended"
}

proof fn objects_agree(value: Value?) {
  decreases if value is some(present) { present.id + 1 } else { 0 }

  spec object = object_at(value)
  claim (object == :advisory) == is_root(value)
  claim (object == :document) == is_document(value)
  claim (object == :tracking) == is_tracking(value)
  claim (object == :product_tree) == is_tree(value)
  claim (object == :product_group) == is_group(value)
  claim (object == :relationship) == is_relationship(value)
  claim (object == :branch) == is_branch(value)
  claim (object == :product) == is_product(value)
  claim (object == :identification_helper) == is_helper(value)
  claim (object == :vulnerability) == is_vulnerability(value)
  claim (object == :product_status) == is_product_status(value)
  claim (object == :score) == is_score(value)
  claim (object == :cvss_v2) == is_cvss_2(value)
  claim (object == :cvss_v3) == is_cvss_3(value)
  claim (object == :flag) == is_vulnerability(lister(value, "flags"))
  claim (object == :remediation) == is_vulnerability(lister(value, "remediations"))
  claim (object == :threat) == is_vulnerability(lister(value, "threats"))

  if value is some(present) {
    shapes_follow_the_table(present)
    if origin_of(present) is some(origin) { objects_in_table(origin) }
    objects_agree(
      if present.name() is none { present.parent()?.parent() } else { present.parent() }
    )
  }
}

proof fn identifiers_agree(value: Value) {
  spec shape = shape_at(value)
  claim (shape == :identifier(:product_definition)) == defines_product(value)
  claim (shape == :identifier(:product_use)) == uses_product(value)
  claim (shape == :identifier(:group_definition)) == defines_group(value)
  claim (shape == :identifier(:group_use)) == uses_group(value)

  if origin_of(value) is some(origin) { identifiers_in_table(origin) }
  objects_agree(if value.name() is none { value.parent()?.parent() } else { value.parent() })
}

proof fn members_are_found(object: Value, name: Str) {
  require is_well_formed(object.document), object_at(object) is not none
  claim object.kind() is :object
  claim every value: Value {
    (object.member(name) == value) == (holder(value, name) == object)
  }

  claim every value: Value {
    value.is_item_of(object, name) == (lister(value, name) == object)
  }

  prove fits_its_slot(object.document.value(object.id))
}
