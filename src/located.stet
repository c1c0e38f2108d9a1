// JSON whose values know where they are in the file.
//
// The values are kept in one flat list, in the order that they're written, so nothing that reads
// them has to recurse, and there's no limit on their depth. std/json checks the syntax and decodes
// the strings, but its own documents stop at 10,000 levels and don't keep positions.
import json

pub table Kind | description: Str {
  null         | "null"
  boolean      | "a boolean"
  number       | "a number"
  string       | "a string"
  array        | "an array"
  object       | "an object"
}

// Both count from 1, and a column counts characters.
pub data Position { line: Int = 1, column: Int = 1 }

Position is Ordered

Position is Shown {
  fn text(self) -> Text { "{@line}:{@column}" }
}

// A value's place in its document's list. A value comes after its parent, and the root is 0.
pub type Id = Size

// How a value is reached from its parent.
type Step = root | member(Text) | item(Size)

type Entry {
  kind: Kind,
  parent: Id,
  step: Step,
  position: Position,
  written: Str,  // The value as it is in the file.
  after: Id,     // The entry that follows all of this one's descendants, or 0 until that's known.
  text: Text,    // A string's decoded contents.
}

pub type Document { entries: List<Entry> }
  claim @entries.size > 0 and is_tree(@entries)
  claim every id in 0..@entries.size { is_closed(@entries, id) }

pub type Value { pub readonly document: read Document, pub readonly id: Id }
  claim @id < @document.entries.size

// Each value but the root is a member of an earlier object, or an item of an earlier array. All
// that's between the two is inside that parent too.
spec fn is_tree(entries: [Entry]) -> Bool {
  every id in 1..entries.size {
    entries[id].parent < id
      and is_step_of(entries[entries[id].parent].kind, entries[id].step)
      and every between in entries[id].parent + 1..id {
        entries[between].parent >= entries[id].parent
      }
  }
}

spec fn is_step_of(parent: Kind, step: Step) -> Bool {
  (parent is :object and step is :member(_)) or (parent is :array and step is :item(_))
}

// The entry's `after` is where its descendants end.
spec fn is_closed(entries: [Entry], id: Int) -> Bool {
  0 <= id < entries.size
    and id < entries[id].after <= entries.size
    and (every inside in id + 1..entries[id].after { entries[inside].parent >= id })
    and (entries[id].after == entries.size or entries[entries[id].after].parent < id)
}

pub type ParseError = malformed(Position, reason: Text) | too_large

const byte_order_mark: [u8] = [0xEF, 0xBB, 0xBF]
const separators = ascii_set(" \t\r\n,:")
const literal_bytes = ascii_set_where(c => c is 'a'..='z' | '0'..='9' | 'E' | '+' | '-' | '.')

pub fn parse(file: [u8]) -> Document {
  claim never panics
  claim terminates

  check_syntax(file)
  read_document(without_mark(file).utf8() else fail unreadable(Position {}))
}

fn without_mark(file: [u8]) -> [u8] { file.strip_prefix(byte_order_mark) else file }

fn check_syntax(file: [u8]) {
  options = json.Options { max_depth: 1, keep_deeper_raw: true, allow_duplicates: true }
  _ = json.parse_with(file, options) catch e {
    if e.cause is :too_large { fail ParseError.too_large }

    // std/json gives no offset for a byte that isn't UTF-8, or for a fault of the whole file.
    offset = e.offset else file.find_invalid_utf8() else 0
    var position = Position {}
    position.advance(without_mark(file.first_items(offset)))
    fail ParseError.malformed(position, "{e.reason}")
  }
}

fn unreadable(position: Position) -> ParseError { :malformed(position, "can't be read as JSON") }

fn Position.advance(edit self, bytes: [u8]) {
  require @line >= 1, @column >= 1, @line <= 1 << 60, @column <= 1 << 60
  claim 1 <= @line <= old @line + bytes.size and 1 <= @column <= old @column + bytes.size

  for byte in bytes {
    if byte == '\n' {
      self = Position { line: @line + 1 }
    } else if byte is not 0x80..=0xBF {  // These bytes continue a character.
      @column += 1
    }
  }
}

// This lets some mistakes by, such as a missing comma, which are for `check_syntax` to find. But it
// doesn't rely on that check: given any text, it makes a whole tree or fails.
fn read_document(source: Str) -> Document {
  var builder = Builder {}
  var name: Text? = none  // A member's name, until its value is reached.
  var position = Position {}, start: Size = 0, end: Size = 0
  loop {
    invariant start <= end <= source.size
    invariant 1 <= position.line <= start + 1 and 1 <= position.column <= start + 1
    decreases source.size - end

    previous = start
    start = source.skip(end, separators)
    position.advance(source.bytes[previous..start])
    if start == source.size { break }
    end = token_end(source, start) else fail unreadable(position)

    kind = kind_starting_with(source[start]) else {
      builder.close(source, end) else fail unreadable(position)
      continue
    }

    written = source.slice(start, end) else fail unreadable(position)
    text = if kind is :string { json.unquote(written) else fail unreadable(position) } else { "" }
    if name is none and builder.is_in_object() {
      name = text
    } else {
      entry = Entry { kind, parent: 0, step: :root, position, written, after: 0, text }
      builder.add(entry, name.take(), start) else fail unreadable(position)
    }
  }

  builder.finish() else fail unreadable(position)
}

// An array or an object whose end hasn't been reached, and where it starts in the file.
type Open { id: Id, start: Size, item_count: Size = 0 }

// A document that's still being read. `open` leads from the root to the innermost open value.
type Builder { entries: List<Entry> = [], open: List<Open> = [] }
  claim is_tree(@entries)
  claim every depth in 0..@open.size {
    @open[depth].id < @entries.size
      and @open[depth].item_count <= @entries.size
      and @entries[@open[depth].id].after == 0
      and @entries[@open[depth].id].kind is :array | :object
      and if depth == 0 {
        @open[depth].id == 0
      } else {
        @open[depth].id > 0 and @entries[@open[depth].id].parent == @open[depth - 1].id
      }
  }
  claim every id in 0..@entries.size {
    if @entries[id].after == 0 {
      @open.size > 0
        and id <= @open[@open.size - 1].id
        and every inside in id + 1..@entries.size { @entries[inside].parent >= id }
    } else {
      is_closed(@entries, id)
        and (@entries[id].after < @entries.size or @open.size == 0 or @open[@open.size - 1].id < id)
    }
  }

fn Builder.is_in_object(self) -> Bool {
  @open.last() is some(container) and @entries[container.id].kind is :object
}

// Returns none for a second root, or a member with no name.
fn Builder.add(edit self, take entry: Entry, take name: Text?, start: Size) -> ()? {
  id = @entries.size
  if edit @open.last() is some(container) {
    entry.parent = container.id
    entry.step = if @entries[container.id].kind is :array {
      :item(container.item_count)
    } else {
      :member(try name)
    }

    container.item_count += 1
  } else if id > 0 {
    return none
  }

  is_container = entry.kind is :array | :object
  entry.after = if is_container { 0 } else { id + 1 }
  @entries.push(entry)
  if is_container { @open.push(Open { id, start }) }
  ()
}

// Returns none if nothing is open.
fn Builder.close(edit self, source: Str, end: Size) -> ()? {
  from source

  Open { id, start, .. } = try @open.last()
  @entries[id].written = try source.slice(start, end)
  @entries[id].after = @entries.size
  _ = @open.pop()
  ()
}

fn Builder.finish(take self) -> Document? {
  if @entries.is_empty() or not @open.is_empty() { return none }
  Document { entries: @entries }
}

// Returns none for a closing bracket.
table kind_starting_with(byte: u8) -> Kind? {
  '}' or ']' => none
  '\{'       => :object
  '['        => :array
  '"'        => :string
  't' or 'f' => :boolean
  'n'        => :null
  else       => :number
}

// Returns none for a string that never ends.
fn token_end(source: [u8], start: Size) -> Size? {
  require start < source.size
  claim if result is some(end) { start < end <= source.size }

  if literal_bytes.has(source[start]) { return source.skip(start + 1, literal_bytes) }
  if source[start] != '"' { return start + 1 }
  var at = start + 1
  while at < source.size {
    if source[at] == '"' { return at + 1 }
    at += if source[at] == '\\' { 2 } else { 1 }
  }

  none
}

pub fn Document.size(self) -> Size { @entries.size }

pub fn Document.value(self, id: Id) -> Value {
  require id < @size()

  Value { document: self, id }
}

pub fn Document.root(self) -> Value { @value(0) }

fn Value.entry(self) -> read Entry { @document.entries[@id] }

pub fn Value.kind(self) -> Kind { @entry().kind }
pub fn Value.position(self) -> Position { @entry().position }
pub fn Value.as_written(self) -> Str { @entry().written }

// Returns none if this isn't a string.
pub fn Value.text(self) -> Str? {
  if @kind() is :string { @entry().text[..] } else { none }
}

// Returns none if this isn't a member of an object.
pub fn Value.name(self) -> Str? {
  if @entry().step is :member(name) { name[..] } else { none }
}

// Whether this is one of an object's members or an array's items.
pub spec fn Value.is_child_of(self, parent: Value) -> Bool {
  @document == parent.document and @id > 0 and @entry().parent == parent.id
}

pub spec fn Value.parent(self) -> Value? {
  claim if result is some(parent) { @is_child_of(parent) and parent.id < @id } else { @id == 0 }
  claim result?.kind()
    == if @id == 0 { none } else if @name() is none { Kind.array } else { Kind.object }

  if @id == 0 { none } else { @document.value(@entry().parent) }
}

// An object's members or an array's items.
pub fn Value.children(self) -> List<Value> {
  claim never panics
  claim terminates
  claim every child: Value { result.has(child) == child.is_child_of(self) }
  claim are_in_order(result)

  var children = List<Value>(), id = @id + 1
  while id < @entry().after {
    invariant @id < id <= @entry().after and children.size < id
    invariant id == @entry().after or @document.entries[id].parent == @id
    invariant every child: Value {
      children.has(child) == (child.is_child_of(self) and child.id < id)
    }

    decreases @document.entries.size - id

    children.push(@document.value(id))
    id = @document.entries[id].after
  }

  children
}

// They're in the order that they're written, and none is there twice.
pub spec fn are_in_order(values: [Value]) -> Bool {
  every j in 0..values.size {
    every i in 0..j { values[i].id < values[j].id }
  }
}

// Returns the first member with this name.
pub fn Value.member(self, name: Str) -> Value? {
  from self
  claim if result is some(member) { member.is_child_of(self) and member.name() == name }
  claim every child: Value {
    if child.is_child_of(self) and child.name() == name {
      result is some(first) and first.id <= child.id
    }
  }

  try @children().first_where(child => child.name() == name)
}

pub fn Value.has(self, name: Str) -> Bool { @member(name) is not none }

// The items of a member, which has none if it's missing or isn't an array.
pub fn Value.items_of(self, name: Str) -> List<Value> {
  from self
  claim every item: Value { result.has(item) == item.is_item_of(self, name) }
  claim are_in_order(result)

  if @member(name) is some(list) and list.kind() is :array { list.children() } else { [] }
}

pub spec fn Value.is_item_of(self, object: Value, name: Str) -> Bool {
  object.member(name) is some(list) and list.kind() is :array and @is_child_of(list)
}

// A value that's known to be a string.
pub data String { text: Str, value: Value }

pub fn Value.string(self) -> String? { String { text: try @text(), value: self } }

// The items of a member that are strings.
pub fn Value.strings_of(self, name: Str) -> List<String> {
  from self
  claim every string: String {
    result.has(string)
      == (string.value.is_item_of(self, name) and string.value.text() == string.text)
  }

  @items_of(name).filter_map(item => item.string())
}

// Without a limit, a report on a very deep document would grow with the square of its depth.
const max_pointer_steps = 24

// The value's JSON Pointer (RFC 6901). A very long one has "..." in place of its first steps.
pub fn Value.pointer(self) -> Text {
  var steps = List<Text>(), id = @id
  while id != 0 and steps.size < max_pointer_steps {
    entry = @document.entries[id]
    steps.push(match entry.step {
      :member(name) => "/" + name.replace("~", "~0").replace("/", "~1")
      :item(index) => "/{index}"
      :root => panic("only the first entry is the root")
    })

    id = entry.parent
  }

  if id != 0 { steps.push("...") }
  steps.reversed().join("")
}
