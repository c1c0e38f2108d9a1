test "integers and semantic versions are told apart" {
  expect parse(each("0", "12", "99999999999999999999999"))?.scheme == :integer
  expect parse(each("0.0.0", "1.20.3", "1.0.0+01.a-b", "1.0.0-0.x-y.0a+b"))?.scheme == :semantic
}

test "anything else is refused" {
  expect parse(each("", "01", "-1", "+1", "v1", "1-rc", "1+b", "1.0", "1.0.0.0", "1.00.0")) is none
  expect parse("1.0.0" + each("-", "+", "-01", "-a..b", "+a+b", "-é", " ")) is none
}

test "a hyphen in build metadata doesn't make a pre-release" {
  expect parse("1.0.0+a-b") == parse("1.0.0")
  expect parse("1.0.0-a+b")?.is_prerelease() == true
}

test "releases compare by number, part by part" (a: (u8, u8, u8), b: (u8, u8, u8)) {
  first = try parse("{a.0}.{a.1}.{a.2}")
  second = try parse("{b.0}.{b.1}.{b.2}")
  expect (first.release < second.release) == (a < b)
}

test "pre-releases rank as in SemVer's own example" {
  parts = [
    "-9", "-10", "-alpha", "-alpha.1", "-alpha.beta", "-beta", "-beta.2", "-beta.11", "-rc.1",
  ]
  texts = parts.map(part => "1.0.0{part}") + ["1", "1.0.1-0"]
  (a, b) = (each(0..texts.size), each(0..texts.size))
  expect ((try parse(texts[a])).rank() < (try parse(texts[b])).rank()) == (a < b)
}

test "a name that begins another ranks below it, and a number below any word" {
  (low, high) = each(("a.z", "a-"), ("9.z", "10"), ("99", "-"), ("99", "1a"), ("10a", "9a"))
  expect (try parse("1.0.0-{low}")).rank() < (try parse("1.0.0-{high}")).rank()
}

test "the next number is one more" {
  n = each(0..1200)
  expect Number.parse("{n}")?.next() == Number.parse("{n + 1}")
}
