// Writes a value again, from what the document knows of its parts.
fn rewritten(value: Value) -> Text {
  parts = value.children().map(child => {
    label = if child.name() is some(name) { json.quote(name) + ":" } else { "" }
    label + rewritten(child)
  })

  match value.kind() {
    :object => "\{" + parts.join(",") + "}"
    :array => "[" + parts.join(",") + "]"
    :string => json.quote(value.text() else panic("a string has text"))
    :null | :boolean | :number => "{value.as_written()}"
  }
}

test "any JSON reads back, compact or indented" (sample: json.Sample) {
  compact = sample.tree().json()
  expect rewritten(parse(compact).root()) == compact
  expect rewritten(parse(json.pretty(compact)).root()) == compact
}

test "a value knows its line, its column in characters and its pointer" {
  source = "\u{FEFF}\{\r\n  \"é/~\": [-1.5E+3, \{\"\\u0061\": \"x\\\\\"}]\n}"
  document = parse(source)
  item = document.root().items_of("é/~")[1]
  value = try item.member("a")
  expect item.position() == Position { line: 2, column: 20 }
  expect item.as_written() == `{"\u0061": "x\\"}`
  expect value.text() == `x\`
  expect value.pointer() == "/é~1~0/1/a"
  expect document.root().pointer() == ""
}

test "a member that's missing or of another kind has no items or text" {
  document = parse(`{"a": {"b": 1}}`)
  expect document.root().items_of(each("a", "b")).is_empty()
  expect document.root().member("a")?.text() is none
}

test "depth has no limit, and a long pointer is shortened" {
  source = "[".repeat(20_000) + "]".repeat(20_000)
  document = parse(source)
  expect document.size() == 20_000
  expect document.value(24).pointer() == "/0".repeat(24)
  expect document.value(19_999).pointer() == "..." + "/0".repeat(24)
}

test "a syntax error is located, however deep it is" {
  expect parse("[[[1,\n  ]]]") fails :malformed(Position { line: 2, column: 3 }, _)
  expect parse("\u{FEFF}[x]") fails :malformed(Position { line: 1, column: 2 }, _)
  expect parse(each("", "\{", "[1] 2", `[["\x"]]`, "[[01]]", "\u{FEFF}\u{FEFF}1")) fails :malformed(
    _, _,
  )
  expect parse(['[', '[', '"', 0xFF, '"', ']', ']']) fails :malformed(_, _)
}

test "the reader refuses what makes no tree, even without the syntax check" {
  source = each("", "]", "[", "[]]", "1 2", `"a`, `"a\`, `"\x"`, `{"a": [}`, "é", "[é]")
  expect read_document(source) fails :malformed(_, _)
}

const tokens: List<Text> = ["[", "]", "\{", "}", ",", `"a":`, `"é\\"`, "-1.5e+3", "\""]

test "every run of up to six tokens is read as std/json reads it, or refused as that refuses it" {
  set_time_limit(120s)
  for length in 0..=6 {
    for code in 0..tokens.size.pow(length) {
      source =
        List.filled_by(length, at => tokens[code / tokens.size.pow(at) % tokens.size]).join("")
      expected = json.parse(source).root().json() catch _ { "refused" }
      actual = rewritten(parse(source).root()) catch _ { "refused" }
      expect actual == expected
    }
  }
}

// A byte that continues no character, one that starts none, a character that's cut short, one
// that's longer than it need be, and half a surrogate pair.
const not_utf8: List<List<u8>> = [[0xA9], [0xFC], [0xE2, 0x82], [0xC0, 0xAF], [0xED, 0xA0, 0x80]]

test "bytes that no JSON has are located, wherever they're put" (sample: json.Sample, cut: Size) {
  source = json.pretty(sample.tree().json())
  before = source.first_bytes(cut % (source.size + 1))
  after = source[before.size..]
  for mark in ["", "\u{FEFF}"] {
    for stray in not_utf8 {
      expect fault_position(concat([mark, before, stray, after])) == position_after(before)
    }

    // If a control character leaves half a number or a word, that's what is blamed.
    expect fault_position(concat([mark, before, "\u{1B}", after]))
      == position_after(without_half_literal(before, after))
  }
}

fn fault_position(file: [u8]) -> Position? {
  _ = parse(file) catch e {
    return if e is :malformed(position, _) { position } else { none }
  }

  none
}

fn position_after(text: Str) -> Position {
  lines = text.split('\n').list()
  Position { line: lines.size, column: lines[lines.size - 1].char_count() + 1 }
}

// In indented JSON, a literal ends its line, where a string would have a quote still to come.
fn without_half_literal(before: Str, after: Str) -> Str {
  if after.cut('\n').0.has('"') { return before }
  rest = before.trim_end_chars(literal_bytes)
  if fault_position(before[rest.size..]) is none { before } else { rest }
}
