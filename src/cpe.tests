const letters = "abcdefghijklmnopqrstuvwxyzABCDEFGHIJKLMNOPQRSTUVWXYZ"
const digits = "0123456789"
const marks = `!"#$%&'()*+,/:;<=>?@[\]^{|}~` + "`"

// The bytes, in order, that make a name when they're put between the two texts.
fn fillers(before: Str, after: Str) -> List<u8> {
  var found = List<u8>()
  for code in 0..256 {
    if is_name(concat([before, [u8(code)], after])) { found.push(u8(code)) }
  }

  found
}

fn in_order(text: Str) -> List<u8> { text.bytes.sorted() }

// A 2.3 name with this as one of its fields, which count from 1.
fn with_field(number: Int, field: Str) -> Text {
  "cpe:2.3:a" + ":*".repeat(number - 1) + ":{field}" + ":*".repeat(10 - number)
}

test "a 2.3 name has a part and exactly ten fields" {
  expect fillers("cpe:2.3:", ":*".repeat(10)) == in_order("aho*-")
  expect not is_name(each("cpe:2.3:", "cpe:2.3:aa", "CPE:2.3:a", " cpe:2.3:a") + ":*".repeat(10))
  for count in 0..13 {
    expect is_name("cpe:2.3:a" + ":*".repeat(count)) == (count == 10)
  }

  expect not is_name(with_field(10, each("*:", "a\n")))
  expect not is_name("cpe:2.3:a" + `:a\:b` + ":*".repeat(8))
}

test "a field is a star, or a body with wildcards only at its ends" {
  number = each(1, 2, 3, 4, 5, 7, 8, 9, 10)
  good = ["*", "-", "1.0", "*a", "a*", "*a*", "??a???", "*a?", "?-*", `\*`, `a\\`, `c\+\+\:lib`]
  bad = [
    "",
    "?",
    "??",
    "**",
    "*?",
    "?*",
    "**a",
    "a**",
    "*?a",
    "?*a",
    "a?*",
    "a*?",
    "1.*.3",
    "a?b",
    "c++",
    "a b",
    "é",
    `a\`,
    `a\\\`,
    `\\+`,
  ]

  expect good.filter(field => not is_name(with_field(number, field))) == []
  expect bad.filter(field => is_name(with_field(number, field))) == []
}

test "a body's punctuation is escaped, except for three marks that can't be" {
  expect fillers("cpe:2.3:a:x", "x" + ":*".repeat(9)) == in_order(letters + digits + "-._")
  expect fillers(`cpe:2.3:a:x\`, "x" + ":*".repeat(9)) == in_order(marks)
}

test "the sixth field is a language" {
  good = ["*", "-", "en", "GSW", "en-US", "gsw-ch", "es-419"]
  bad = [
    "", "e", "engl", "english", "e1", "en-", "-US", "en_US", "en-U", "en-USA", "en-41", "en-4190",
    "en-U1", "en-41a", "en-US-x", "en*", "?en", "--", "**", "é",
  ]

  expect good.filter(field => not is_name(with_field(6, field))) == []
  expect bad.filter(field => is_name(with_field(6, field))) == []
}

test "a 2.2 name has an optional part and up to six fields" {
  expect fillers("cpe:/", "") == in_order("ahoAHO:")
  expect fillers("cpe:/a:x", "x") == in_order(letters + digits + "._-~%:")
  start = each("cpe:/", "cpe:/a", "CPE:/H", "cPe:/o")
  field = each(":", ":x")
  for count in 0..9 { expect is_name(start + field.repeat(count)) == (count <= 6) }
  expect not is_name(each("", "cpe:", "cpe:/aa", "cpe://", " cpe:/a"))
}
