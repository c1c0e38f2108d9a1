// Writes a value again, from what the document knows of its parts.
fn rewritten(value: Value) -> Text {
  parts = value.children().map(child => {
    label = if child.name() is some(name) { json.quote(name) + ":" } else { "" }
    label + rewritten(child)
  })

  match value.kind() {
    :object => "\{" + parts.join(",") + "}"
    :array => "[" + parts.join(",") + "]"
    :string => json.quote(value.text() else panic("a string has text"))
    :null | :boolean | :number => "{value.as_written()}"
  }
}

test "any JSON reads back, compact or indented" (sample: json.Sample) {
  compact = sample.tree().json()
  expect rewritten(parse(compact).root()) == compact
  expect rewritten(parse(json.pretty(compact)).root()) == compact
}

test "a value knows its line, its column in characters and its pointer" {
  source = "\u{FEFF}\{\r\n  \"é/~\": [-1.5E+3, \{\"\\u0061\": \"x\\\\\"}]\n}"
  document = parse(source)
  item = document.root().items_of("é/~")[1]
  value = try item.member("a")
  expect item.position() == Position { line: 2, column: 20 }
  expect item.as_written() == `{"\u0061": "x\\"}`
  expect value.text() == `x\`
  expect value.pointer() == "/é~1~0/1/a"
  expect document.root().pointer() == ""
}

test "a member that's missing or of another kind has no items or text" {
  document = parse(`{"a": {"b": 1}}`)
  expect document.root().items_of(each("a", "b")).is_empty()
  expect document.root().member("a")?.text() is none
}

test "depth has no limit, and a long pointer is shortened" {
  source = "[".repeat(20_000) + "]".repeat(20_000)
  document = parse(source)
  expect document.size() == 20_000
  expect document.value(24).pointer() == "/0".repeat(24)
  expect document.value(19_999).pointer() == "..." + "/0".repeat(24)
}

test "a syntax error is located, however deep it is" {
  expect parse("[[[1,\n  ]]]") fails :malformed(Position { line: 2, column: 3 }, _)
  expect parse("\u{FEFF}[x]") fails :malformed(Position { line: 1, column: 2 }, _)
  expect parse(each("", "\{", "[1] 2", `[["\x"]]`, "[[01]]", "\u{FEFF}\u{FEFF}1")) fails :malformed(
    _, _,
  )
  expect parse(['[', '[', '"', 0xFF, '"', ']', ']']) fails :malformed(_, _)
}

test "the reader refuses what makes no tree, even without the syntax check" {
  source = each("", "]", "[", "[]]", "1 2", `"a`, `"a\`, `"\x"`, `{"a": [}`, "é", "[é]")
  expect read_document(source) fails :malformed(_, _)
}

const tokens: List<Text> = ["[", "]", "\{", "}", ",", `"a":`, `"é\\"`, "-1.5e+3", "\""]

test "every run of up to six tokens is read as std/json reads it, or refused as that refuses it" {
  set_time_limit(120s)
  for length in 0..=6 {
    for code in 0..tokens.size.pow(length) {
      source =
        List.filled_by(length, at => tokens[code / tokens.size.pow(at) % tokens.size]).join("")
      expected = json.parse(source).root().json() catch _ { "refused" }
      actual = rewritten(parse(source).root()) catch _ { "refused" }
      expect actual == expected
    }
  }
}
