// Checks a document against the schema, and learns what each of its values stands for.
import json
import ./findings { Finding, has_error, quoted }
import ./formats { Format }
import ./forms
import ./instant
import ./located { Document, Kind, String, Value }
import ./repeats
import ./schema { Count, Object, Shape }
import ./version

// A document in which values can be found by their shapes, wherever they are.
pub type Advisory { pub readonly document: read Document, slots: List<Slot?> }
  claim @slots.size == @document.size()
  claim every id in 0..@slots.size { @slots[id] == slot_of(@document.value(id)) }

// What the schema expects of a value. One that's in an unknown or mistyped part has no slot.
pub data Slot { shape: Shape, count: Count = :one }

pub fn Slot.kind(self) -> Kind {
  if @count is :one { @shape.kind() } else { :array }
}

// What the schema expects of a value, going down from the root.
pub spec fn slot_of(value: Value) -> Slot? {
  decreases value.id

  parent = value.parent() else return Slot { shape: :object(:advisory) }
  (try slot_of(parent)).inner(parent, value)
}

pub spec fn has_shape(value: Value, shape: Shape) -> Bool {
  slot_of(value) == Slot { shape } and value.kind() == shape.kind()
}

// Returns the values that the schema gives this shape, in the order that they're written. One of
// the wrong JSON type is left out, as it has been reported already.
pub fn Advisory.all(self, shape: Shape) -> List<Value> {
  claim every value: Value {
    result.has(value) == (value.document == @document and has_shape(value, shape))
  }

  claim located.are_in_order(result)

  var values = List<Value>()
  for id, slot in @slots {
    invariant every value: Value {
      values.has(value)
        == (value.document == @document and value.id < id and has_shape(value, shape))
    }

    if slot == Slot { shape } and @document.value(id).kind() == shape.kind() {
      values.push(@document.value(id))
    }
  }

  values
}

// Returns a member that holds a string or a number, unless it's missing or `check` has faulted it.
pub fn Advisory.faultless_member(self, object: Value, name: Str) -> Value? {
  from object
  proved require object.document == @document
  claim result is none or result == object.member(name)
  claim if is_well_formed(@document) and has_expected_values(@document) {
    if object.member(name) is some(member)
        and slot_of(member) is some(Slot { shape, count: :one }) {
      if shape is :score | :choice(_) | :string(:text) { result == member }
    }
  }

  claim if is_well_formed(@document) and not has_faulty_category(@document) {
    if object.member(name) is some(member) and has_shape(member, :string(:document_category)) {
      result == member
    }
  }

  member = try object.member(name)
  slot = try @slots[member.id]
  is_repeated = object.children().any(other => other.name() == name and other.id != member.id)
  prove if is_well_formed(@document) {
    fits_its_slot(@document.value(object.id)) and fits_its_slot(@document.value(member.id))
  }

  prove if has_expected_values(@document) { is_as_expected(@document.value(member.id)) }
  prove has_faulty_category(@document) or not is_faulty_category(@document.value(member.id))
  if is_repeated or member.kind() != slot.kind() { return none }
  if unmet_expectation(member, slot.shape) is none { member } else { none }
}

// The part of the schema's demands that the rules depend on. The other checks pass over a value
// that doesn't meet them, so it has to be an error here.
pub spec fn is_well_formed(document: Document) -> Bool {
  opaque

  every id in 0..document.size() { fits_its_slot(document.value(id)) }
}

pub spec fn fits_its_slot(value: Value) -> Bool {
  opaque

  slot = slot_of(value) else return true
  if value.kind() != slot.kind() { return false }
  if slot.count is not :one { return not value.children().is_empty() }
  match slot.shape {
    :object(object) => has_required(value, object) and has_distinct_names(value)
    :string(:version) => value.text() is some(text) and version.parse(text) is not none
    :string(:date_time) => value.text() is some(text) and instant.parse(text) is not none
    else => true
  }
}

// In a well-formed document, an object has each member that the schema requires of it, and that
// member is well formed too.
pub proof fn required_members_are_there(value: Value, object: Object) {
  claim every name: Str {
    if is_well_formed(value.document)
        and slot_of(value) == Slot { shape: :object(object) }
        and object.member(name) is some(member)
        and member.is_required {
      value.member(name) is some(found)
        and slot_of(found) == Slot { shape: member.shape, count: member.count }
        and fits_its_slot(found)
        and (is_as_expected(found) or not has_expected_values(value.document))
    }
  }
}

// Each string and number has the form, the choice or the range that the schema gives it.
pub spec fn has_expected_values(document: Document) -> Bool {
  opaque

  every id in 0..document.size() { is_as_expected(document.value(id)) }
}

pub spec fn is_as_expected(value: Value) -> Bool {
  opaque

  slot = slot_of(value) else return true
  slot.count is not :one or value.kind() != slot.kind() or meets_expectation(value, slot.shape)
}

// This is the part of `unmet_expectation` that the rules depend on.
pub spec fn meets_expectation(value: Value, shape: Shape) -> Bool {
  if shape is :score {
    return value.as_written().to_float() is some(score) and 0.0 <= score <= 10.0
  }

  text = value.text() else return true
  match shape {
    :choice(choice) => choice.words().has(text)
    :string(:text) => not text.is_empty()
    :string(:cpe) => forms.is_cpe(text)
    :string(:purl) => forms.has_package_name(text)
    else => true
  }
}

pub spec fn has_faulty_category(document: Document) -> Bool {
  opaque

  any id in 0..document.size() { is_faulty_category(document.value(id)) }
}

spec fn is_faulty_category(value: Value) -> Bool {
  opaque

  has_shape(value, :string(:document_category))
    and value.text() is some(text)
    and not Format.document_category.accepts(text)
}

spec fn has_required(value: Value, object: Object) -> Bool {
  every member in object.members() {
    not member.is_required or value.member(member.name) is not none
  }
}

// No member is hidden by an earlier one with its name.
spec fn has_distinct_names(value: Value) -> Bool {
  every child: Value {
    if child.is_child_of(value) { child.name() is some(name) and value.member(name) == child }
  }
}

spec fn is_about_structure(found: [Finding]) -> Bool {
  every finding in found { finding.check is :structure | :unknown_member }
}

pub fn check(document: Document, edit found: List<Finding>) -> Advisory {
  from document
  claim result.document == document
  claim if is_about_structure(old found) { is_about_structure(found) }
  claim has_error(found) or is_well_formed(document)
  claim has_error(found) or has_expected_values(document)
  claim has_error(found) or not has_faulty_category(document)

  var slots = List<Slot?>.filled(document.size(), none)
  slots[0] = Slot { shape: :object(:advisory) }

  // A value comes after its parent, which has filled in its slot by then.
  for id in 0..document.size() {
    invariant every each in 0..slots.size {
      slots[each]
        == if document.value(each).parent() is some(parent) and parent.id >= id {
          none
        } else {
          slot_of(document.value(each))
        }
    }

    // Each value so far either fits its slot or has been reported.
    invariant has_error(found) or every done in 0..id { fits_its_slot(document.value(done)) }

    // The same goes for its form, choice or range.
    invariant has_error(found) or every done in 0..id { is_as_expected(document.value(done)) }

    slot = slots[id] else continue
    value = document.value(id)
    children = value.children()
    check_value(value, children, slot, edit found)
    fill_slots(value, children, slot, edit slots)
  }

  Advisory { document, slots }
}

fn check_value(value: Value, children: [Value], slot: Slot, edit found: List<Finding>) {
  proved require children == value.children() and slot_of(value) == slot
  claim only_adds(old found, found)
  claim has_error(found) or fits_its_slot(value)
  claim has_error(found) or is_as_expected(value)
  claim has_error(found) or not is_faulty_category(value)

  if value.kind() != slot.kind() {
    found.push(fault(value, "must be {slot.kind().description}, not {value.kind().description}"))
  } else if slot.count is not :one {
    check_array(value, children, slot.count, edit found)
  } else if slot.shape is :object(object) {
    check_object(value, children, object, edit found)
  } else if unmet_expectation(value, slot.shape) is some(expected) {
    found.push(fault(value, "must be {expected}, not {shown(value)}"))
  }
}

spec fn only_adds(earlier: [Finding], found: [Finding]) -> Bool {
  (not has_error(earlier) or has_error(found))
    and (not is_about_structure(earlier) or is_about_structure(found))
}

// Fills in the slots of the value's children.
fn fill_slots(value: Value, children: [Value], slot: Slot, edit slots: [Slot?]) {
  proved require children == value.children()
  proved require slot_of(value) == slot and slots.size == value.document.size()
  claim every id in 0..slots.size {
    slots[id]
      == if value.document.value(id).is_child_of(value) {
        slot_of(value.document.value(id))
      } else {
        (old slots)[id]
      }
  }

  for at, child in children {
    invariant every id in 0..slots.size {
      slots[id]
        == if children[..at].has(value.document.value(id)) {
          slot_of(value.document.value(id))
        } else {
          (old slots)[id]
        }
    }

    slots[child.id] = slot.inner(value, child)
  }
}

fn Slot.inner(self, value: Value, child: Value) -> Slot? {
  if value.kind() != @kind() { return none }
  if @count is not :one { return Slot { shape: @shape } }
  :object(object) = @shape else return none
  member = try object.member(try child.name())
  Slot { shape: member.shape, count: member.count }
}

fn fault(value: Value, problem: Str, related: Value? = none) -> Finding {
  claim result.check is :structure

  subject = if value.name() is some(name) {
    quoted(name)
  } else if value.id == 0 {
    "the advisory"
  } else {
    "this item"
  }

  Finding(:structure, value, "{subject} {problem}", related)
}

fn shown(value: Value) -> Text {
  if value.text() is some(text) { quoted(text) } else { "{value.as_written()}" }
}

// For a value of the right JSON type, returns what it should have been, if it's wrong.
fn unmet_expectation(value: Value, shape: Shape) -> Text? {
  claim if result is none { meets_expectation(value, shape) }
  claim if shape is :score | :choice(_) | :string(:text) and meets_expectation(value, shape) {
    result is none
  }

  claim if shape is :string(:document_category) and value.text() is some(text) {
    (result is none) == Format.document_category.accepts(text)
  }

  match shape {
    :object(_) => none
    :string(format) => unmet_format(try value.text(), format)
    :choice(choice) => {
      if choice.words().has(try value.text()) { return none }
      choice.words().map(word => quoted(word)).join(" or ")
    }
    :identifier(_) => {
      // Different halves of surrogate pairs all decode to U+FFFD, and would pass for one ID.
      if json.has_lone_surrogate(value.as_written()) { return "an ID in valid Unicode" }
      unmet_format(try value.text(), :text)
    }
    :score => {
      if value.as_written().to_float() is some(score) and 0.0 <= score <= 10.0 { return none }
      "a score from 0 to 10"
    }
  }
}

fn unmet_format(text: Str, format: Format) -> Text? {
  if format.accepts(text) { none } else { "{format.expected}" }
}

fn check_array(array: Value, items: [Value], count: Count, edit found: List<Finding>) {
  claim only_adds(old found, found)
  claim has_error(found) or items.size >= count.min_items

  if items.size < count.min_items {
    found.push(fault(array, "must have at least {count.min_items.with_noun("item", "items")}"))
  }

  if not count.is_unique { return }
  spellings = items.map(item => json.normalize(item.as_written())) catch _ {
    found.push(fault(array, "has an item that can't be read as JSON"))
    return
  }

  for repeat in repeats.find(spellings) {
    found.push(fault(items[repeat.again], "is already in the list", items[repeat.first]))
  }
}

fn check_object(value: Value, children: [Value], object: Object, edit found: List<Finding>) {
  proved require children == value.children() and value.kind() is :object
  claim only_adds(old found, found)
  claim has_error(found) or (has_required(value, object) and has_distinct_names(value))

  names = children.map(child => child.name() else panic("an object's children have names"))
  check_names_differ(value, children, names, edit found)
  for at, child in children {
    if object.member(names[at]) is none and not object.is_open() {
      message = "CSAF 2.0 has no {quoted(names[at])} here, so its contents aren't checked"
      found.push(Finding(:unknown_member, child, message))
    }
  }

  check_required(value, object, names, edit found)
  if names.size < object.min_members {
    least = object.min_members.with_noun("member", "members")
    found.push(fault(value, "must have at least {least}"))
  }

  if object is :branch and (names.size > 3 or names.has("branches") == names.has("product")) {
    problem = `must have either "branches" or "product", and otherwise only "category" and "name"`
    found.push(fault(value, problem))
  }
}

spec fn are_names_of(names: [Str], children: [Value]) -> Bool {
  names.size == children.size and every at in 0..names.size { children[at].name() == names[at] }
}

fn check_names_differ(value: Value, children: [Value], names: [Str], edit found: List<Finding>) {
  proved require children == value.children() and are_names_of(names, children)
  claim only_adds(old found, found)
  claim has_error(found) or has_distinct_names(value)

  found += repeats.find(names).map(repeat => {
    fault(children[repeat.again], "appears twice in one object", children[repeat.first])
  })
}

fn check_required(value: Value, object: Object, names: [Str], edit found: List<Finding>) {
  proved require are_names_of(names, value.children())
  claim only_adds(old found, found)
  claim has_error(found) or has_required(value, object)

  for member in object.members() {
    if member.is_required and not names.has(member.name) {
      found.push(fault(value, "must have {quoted(member.name)}"))
    }
  }
}
