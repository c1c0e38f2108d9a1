fn check(format: Format, good: [Str], bad: [Str]) {
  expect good.filter(text => not format.accepts(text)) == []
  expect bad.filter(text => format.accepts(text)) == []
}

test "no format accepts an empty string" { expect not each(Format.all).accepts("") }

test "URIs" {
  check(
    :uri,
    good: ["https://example.com/a%2Fb?c=d#e", "urn:a:b", "http://[::1]:99999", "git+ssh://a@b/c"],
    bad: ["example.com", "/a:b", ":a", "1a:b", "a:b c", "a:é", "a:%2", "a:%zz", "a:#b#c", "a:|"],
  )
}

test "language tags" {
  check(
    :language,
    good: [
      "en", "de-AT", "zh-cmn-Hans-CN", "es-419", "de-CH-1901", "en-u-ca-x-a", "X-a", "i-Mingo",
    ],
    bad: [
      "e", "en_US", "en-", "en-x", "x", "en-US-GB", "en-u", "en-u-a-bc", "12", "abcd-efg", "i-a",
    ],
  )
}

test "tracking IDs and document categories" {
  check(:tracking_id, good: ["a", "-EX 1.", "é"], bad: [" a", "a\t", "a\nb", "a\u{A0}"])
  check(:document_category, good: ["a", "csaf_vex", "A b"], bad: ["_a", "a-", "a.", " a", "a\rb"])
}

test "vulnerability and weakness IDs" {
  check(:cve, good: ["CVE-1999-0001", "CVE-2026-1234567"], bad: [
    "cve-2026-1234", "CVE-26-1234", "CVE-2026-123", "CVE-2026-1234-5",
  ])

  check(:cwe, good: ["CWE-1", "CWE-999999"], bad: ["CWE-", "CWE-022", "CWE-1000000", "22"])
}

test "ways to identify a product" {
  check(:hash, good: ["aF09".repeat(8)], bad: ["a".repeat(31), "g".repeat(32)])
  check(:purl, good: ["pkg:npm/%40a/b@1"], bad: ["pkg:npm", "pkg:npm/", "pkg:1a/b", "pkg:a/b c"])
  check(:cpe, good: ["cpe:/a:b:c", "cpe:2.3:a:b:c:1:*:*:*:*:*:*:*"], bad: ["cpe:a", "a:b:c"])
}

test "a package URL has a name" {
  check(
    :purl,
    good: [
      "pkg:npm/%40example/core@1.0", "pkg:npm/@example/core@1.0", "pkg:a/b", "pkg:a//b//",
      "pkg:rpm/example/gateway/?arch=x86_64#a/@b", "pkg:a/b#c/@d", "pkg:a/b?c=/@d", "pkg:a/b@",
    ],
    bad: [
      "pkg:maven/@1.3.4", "pkg:npm/?arch=x86/64", "pkg:a/#b/c", "pkg:a///", "pkg:a/b/@1",
      "pkg:a/b/@1//", "pkg:a/@", "pkg:a/@1#b/c?d", "pkg:a/@1?b/c#d",
    ],
  )
}

test "no text makes a format panic" (format: Format, text: Text) { _ = format.accepts(text) }
