// Checks a document against the schema, and learns what each of its values stands for.
import json
import ./findings { Finding, quoted }
import ./formats { Format }
import ./located { Document, Kind, String, Value }
import ./repeats
import ./schema { Count, Object, Role, Shape }

// A document in which values can be found by their shapes, wherever they are.
pub type Advisory { document: read Document, slots: List<Slot?> }
  claim @slots.size == @document.size()

// What the schema expects of a value. One that's in an unknown or mistyped part has no slot.
data Slot { shape: Shape, count: Count = :one }

fn Slot.kind(self) -> Kind {
  if @count is :one { @shape.kind() } else { :array }
}

// Returns the values that the schema gives this shape, in the order that they're written. One of
// the wrong JSON type is left out, as it has been reported already.
pub fn Advisory.all(self, shape: Shape) -> List<Value> {
  var values = List<Value>()
  for id, slot in @slots {
    if slot == Slot { shape } and @document.value(id).kind() == shape.kind() {
      values.push(@document.value(id))
    }
  }

  values
}

pub fn Advisory.identifiers(self, role: Role) -> List<String> {
  @all(:identifier(role)).filter_map(value => value.string())
}

pub fn check(document: Document, edit found: List<Finding>) -> Advisory {
  from document

  var slots = List<Slot?>.filled(document.size(), none)
  slots[0] = Slot { shape: :object(:advisory) }

  // A value comes after its parent, which has filled in its slot by then.
  for id in 0..document.size() {
    slot = slots[id] else continue
    value = document.value(id)
    if value.kind() != slot.kind() {
      found.push(fault(value, "must be {slot.kind().description}, not {value.kind().description}"))
    } else if slot.count is not :one {
      check_array(value, slot.count, edit found)
      for item in value.children() { slots[item.id] = Slot { shape: slot.shape } }
    } else if slot.shape is :object(object) {
      check_object(value, object, edit slots, edit found)
    } else if unmet_expectation(value, slot.shape) is some(expected) {
      found.push(fault(value, "must be {expected}, not {shown(value)}"))
    }
  }

  Advisory { document, slots }
}

fn fault(value: Value, problem: Str, related: Value? = none) -> Finding {
  subject = if value.name() is some(name) {
    quoted(name)
  } else if value.id == 0 {
    "the advisory"
  } else {
    "this item"
  }

  Finding(:structure, value, "{subject} {problem}", related)
}

fn shown(value: Value) -> Text {
  if value.text() is some(text) { quoted(text) } else { "{value.as_written()}" }
}

// For a value of the right JSON type, returns what it should have been, if it's wrong.
fn unmet_expectation(value: Value, shape: Shape) -> Text? {
  match shape {
    :object(_) => none
    :string(format) => unmet_format(try value.text(), format)
    :choice(choice) => {
      if choice.words().has(try value.text()) { return none }
      choice.words().map(word => quoted(word)).join(" or ")
    }
    :identifier(_) => {
      // Different halves of surrogate pairs all decode to U+FFFD, and would pass for one ID.
      if json.has_lone_surrogate(value.as_written()) { return "an ID in valid Unicode" }
      unmet_format(try value.text(), :text)
    }
    :score => {
      if value.as_written().to_float() is some(score) and 0.0 <= score <= 10.0 { return none }
      "a score from 0 to 10"
    }
  }
}

fn unmet_format(text: Str, format: Format) -> Text? {
  if format.accepts(text) { none } else { "{format.expected}" }
}

fn check_array(array: Value, count: Count, edit found: List<Finding>) {
  items = array.children()
  if items.size < count.min_items {
    found.push(fault(array, "must have at least {count.min_items.with_noun("item", "items")}"))
  }

  if not count.is_unique { return }
  spellings = items.map(item => json.normalize(item.as_written())) catch _ {
    found.push(fault(array, "has an item that can't be read as JSON"))
    return
  }

  for repeat in repeats.find(spellings) {
    found.push(fault(items[repeat.again], "is already in the list", items[repeat.first]))
  }
}

fn check_object(value: Value, object: Object, edit slots: [Slot?], edit found: List<Finding>) {
  proved require value.kind() is :object and slots.size == value.document.size()

  children = value.children()
  names = children.map(child => child.name() else panic("an object's children have names"))
  for repeat in repeats.find(names) {
    found.push(fault(children[repeat.again], "appears twice in one object", children[repeat.first]))
  }

  for at, child in children {
    if object.members().first_where(member => member.name == names[at]) is some(member) {
      slots[child.id] = Slot { shape: member.shape, count: member.count }
    } else if not object.is_open() {
      message = "CSAF 2.0 has no {quoted(names[at])} here, so its contents aren't checked"
      found.push(Finding(:unknown_member, child, message))
    }
  }

  for member in object.members() {
    if member.is_required and not names.has(member.name) {
      found.push(fault(value, "must have {quoted(member.name)}"))
    }
  }

  if names.size < object.min_members {
    least = object.min_members.with_noun("member", "members")
    found.push(fault(value, "must have at least {least}"))
  }

  if object is :branch and (names.size > 3 or names.has("branches") == names.has("product")) {
    problem = `must have either "branches" or "product", and otherwise only "category" and "name"`
    found.push(fault(value, problem))
  }
}
