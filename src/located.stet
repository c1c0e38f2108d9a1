// JSON whose values know where they are in the file.
//
// The values are kept in one flat list, in the order that they're written, so nothing that reads
// them has to recurse, and there's no limit on their depth. std/json checks the syntax and decodes
// the strings, but its own documents stop at 10,000 levels and don't keep positions.
import json

pub table Kind | description: Str {
  null         | "null"
  boolean      | "a boolean"
  number       | "a number"
  string       | "a string"
  array        | "an array"
  object       | "an object"
}

// Both count from 1, and a column counts characters.
pub data Position { line: Int = 1, column: Int = 1 }

Position is Ordered

Position is Shown {
  fn text(self) -> Text { "{@line}:{@column}" }
}

// A value's place in its document's list. A value comes after its parent, and the root is 0.
pub type Id = Size

// How a value is reached from its parent.
type Step = root | member(Text) | item(Size)

type Entry {
  kind: Kind,
  parent: Id,
  step: Step,
  position: Position,
  start: Size,  // The value is written at source[start..end].
  end: Size,
  after: Id,   // The entry that follows all of this one's descendants.
  text: Text,  // A string's decoded contents.
}

pub type Document { source: Str, entries: List<Entry> }
pub type Value { document: read Document, pub readonly id: Id }

pub type ParseError = malformed(Position, reason: Text) | too_large

const byte_order_mark: [u8] = [0xEF, 0xBB, 0xBF]
const separators = ascii_set(" \t\r\n,:")
const literal_bytes = ascii_set_where(c => c is 'a'..='z' | '0'..='9' | 'E' | '+' | '-' | '.')

pub fn parse(file: [u8]) -> Document {
  check_syntax(file)
  source = without_mark(file).utf8() else panic("valid JSON is UTF-8")
  Document { source, entries: list_entries(source) }
}

fn without_mark(file: [u8]) -> [u8] { file.strip_prefix(byte_order_mark) else file }

fn check_syntax(file: [u8]) {
  options = json.Options { max_depth: 1, keep_deeper_raw: true, allow_duplicates: true }
  _ = json.parse_with(file, options) catch e {
    if e.cause is :too_large { fail ParseError.too_large }
    var position = Position {}
    position.advance(without_mark(file[..e.offset else 0]))
    fail ParseError.malformed(position, "{e.reason}")
  }
}

fn Position.advance(edit self, bytes: [u8]) {
  for byte in bytes {
    if byte == '\n' {
      self = Position { line: @line + 1 }
    } else if byte is not 0x80..=0xBF {  // These bytes continue a character.
      @column += 1
    }
  }
}

// An array or an object whose end hasn't been reached.
type Open { id: Id, item_count: Size = 0 }

// The source has to be valid JSON.
fn list_entries(source: Str) -> List<Entry> {
  var entries = List<Entry>(), open = List<Open>()
  var name: Text? = none  // A member's name, until its value is reached.
  var position = Position {}, start = 0, end = 0
  loop {
    previous = start
    start = source.skip(end, separators)
    if start == source.size { return entries }
    position.advance(source.bytes[previous..start])
    end = token_end(source, start)

    kind = kind_starting_with(source[start]) else {
      closed = open.pop() else panic("brackets are balanced")
      entries[closed.id].end = end
      entries[closed.id].after = entries.size
      continue
    }

    text = if kind is :string { decode(source[start..end]) } else { "" }
    var parent: Id = 0, step = Step.root
    if edit open.last() is some(container) {
      parent = container.id
      if entries[parent].kind is :array {
        step = :item(container.item_count)
        container.item_count += 1
      } else if name.take() is some(member_name) {
        step = :member(member_name)
      } else {
        name = text
        continue
      }
    }

    id = entries.size
    entries.push(Entry { kind, parent, step, position, start, end, after: id + 1, text })
    if kind is :array | :object { open.push(Open { id }) }
  }
}

// Returns none for a closing bracket.
table kind_starting_with(byte: u8) -> Kind? {
  '}' or ']' => none
  '\{'       => :object
  '['        => :array
  '"'        => :string
  't' or 'f' => :boolean
  'n'        => :null
  else       => :number
}

fn token_end(source: [u8], start: Size) -> Size {
  if literal_bytes.has(source[start]) { return source.skip(start, literal_bytes) }
  if source[start] != '"' { return start + 1 }
  var at = start + 1
  while source[at] != '"' {
    at += if source[at] == '\\' { 2 } else { 1 }
  }

  at + 1
}

fn decode(quoted: Str) -> Text { json.unquote(quoted) else panic("the syntax was checked") }

pub fn Document.size(self) -> Size { @entries.size }
pub fn Document.value(self, id: Id) -> Value { Value { document: self, id } }
pub fn Document.root(self) -> Value { @value(0) }

fn Value.entry(self) -> read Entry { @document.entries[@id] }

pub fn Value.kind(self) -> Kind { @entry().kind }
pub fn Value.position(self) -> Position { @entry().position }
pub fn Value.as_written(self) -> Str { @document.source[@entry().start..@entry().end] }

// Returns none if this isn't a string.
pub fn Value.text(self) -> Str? {
  if @kind() is :string { @entry().text[..] } else { none }
}

// Returns none if this isn't a member of an object.
pub fn Value.name(self) -> Str? {
  if @entry().step is :member(name) { name[..] } else { none }
}

// An object's members or an array's items.
pub fn Value.children(self) -> List<Value> {
  var children = List<Value>(), id = @id + 1
  while id < @entry().after {
    children.push(@document.value(id))
    id = @document.entries[id].after
  }

  children
}

// Returns the first member with this name.
pub fn Value.member(self, name: Str) -> Value? {
  from self

  try @children().first_where(child => child.name() == name)
}

// The items of a member, which has none if it's missing or isn't an array.
pub fn Value.items_of(self, name: Str) -> List<Value> {
  from self

  if @member(name) is some(list) and list.kind() is :array { list.children() } else { [] }
}

// A value that's known to be a string.
pub data String { text: Str, value: Value }

pub fn Value.string(self) -> String? { String { text: try @text(), value: self } }

// The items of a member that are strings.
pub fn Value.strings_of(self, name: Str) -> List<String> {
  from self

  @items_of(name).filter_map(item => item.string())
}

// Without a limit, a report on a very deep document would grow with the square of its depth.
const max_pointer_steps = 24

// The value's JSON Pointer (RFC 6901). A very long one has "..." in place of its first steps.
pub fn Value.pointer(self) -> Text {
  var steps = List<Text>(), id = @id
  while id != 0 and steps.size < max_pointer_steps {
    entry = @document.entries[id]
    steps.push(match entry.step {
      :member(name) => "/" + name.replace("~", "~0").replace("/", "~1")
      :item(index) => "/{index}"
      :root => panic("only the first entry is the root")
    })

    id = entry.parent
  }

  if id != 0 { steps.push("...") }
  steps.reversed().join("")
}
