import server/scenarios { CommandResult }
import ./advisories { advisory, list, member, object, product, text }
import ./main { run }

fn check(format: Format, good: [Str], bad: [Str]) {
  expect good.filter(text => not format.accepts(text)) == []
  expect bad.filter(text => format.accepts(text)) == []
}

test "no format accepts an empty string" { expect not each(Format.all).accepts("") }

test "URIs" {
  check(
    :uri,
    good: ["https://example.com/a%2Fb?c=d#e", "urn:a:b", "http://[::1]:99999", "git+ssh://a@b/c"],
    bad: ["example.com", "/a:b", ":a", "1a:b", "a:b c", "a:é", "a:%2", "a:%zz", "a:#b#c", "a:|"],
  )
}

test "language tags" {
  check(
    :language,
    good: [
      "en", "de-AT", "zh-cmn-Hans-CN", "es-419", "de-CH-1901", "en-u-ca-x-a", "X-a", "i-Mingo",
    ],
    bad: [
      "e", "en_US", "en-", "en-x", "x", "en-US-GB", "en-u", "en-u-a-bc", "12", "abcd-efg", "i-a",
    ],
  )
}

test "tracking IDs and document categories" {
  check(:tracking_id, good: ["a", "-EX 1.", "é"], bad: [" a", "a\t", "a\nb", "a\u{A0}"])
  check(:document_category, good: ["a", "csaf_vex", "A b"], bad: ["_a", "a-", "a.", " a", "a\rb"])
}

test "vulnerability and weakness IDs" {
  check(:cve, good: ["CVE-1999-0001", "CVE-2026-1234567"], bad: [
    "cve-2026-1234", "CVE-26-1234", "CVE-2026-123", "CVE-2026-1234-5",
  ])

  check(:cwe, good: ["CWE-1", "CWE-999999"], bad: ["CWE-", "CWE-022", "CWE-1000000", "22"])
}

test "ways to identify a product" {
  check(:hash, good: ["aF09".repeat(8)], bad: ["a".repeat(31), "g".repeat(32)])
  check(:purl, good: ["pkg:npm/%40a/b@1"], bad: ["pkg:npm", "pkg:npm/", "pkg:1a/b", "pkg:a/b c"])
  check(:cpe, good: ["cpe:/a:b:c", "cpe:2.3:a:b:c:1:*:*:*:*:*:*:*"], bad: ["cpe:a", "a:b:c"])
}

test "a package URL has a name" {
  check(
    :purl,
    good: [
      "pkg:npm/%40example/core@1.0", "pkg:npm/@example/core@1.0", "pkg:a/b", "pkg:a//b//",
      "pkg:rpm/example/gateway/?arch=x86_64#a/@b", "pkg:a/b#c/@d", "pkg:a/b?c=/@d", "pkg:a/b@",
    ],
    bad: [
      "pkg:maven/@1.3.4", "pkg:npm/?arch=x86/64", "pkg:a/#b/c", "pkg:a///", "pkg:a/b/@1",
      "pkg:a/b/@1//", "pkg:a/@", "pkg:a/@1#b/c?d", "pkg:a/@1?b/c#d",
    ],
  )
}

test "no text makes a format panic" (format: Format, text: Text) { _ = format.accepts(text) }

// An advisory with a product for each of these CPEs, and then for each package URL. They start on
// line 3, a line for each.
fn identified_by(cpes: [Str], purls: [Str]) -> Text {
  var products = List<Text>()
  for at, helper in cpes.map(cpe => text("cpe", cpe)) + purls.map(purl => text("purl", purl)) {
    products.push(
      "\n" + product("P{at}", [member("product_identification_helper", object([helper]))])
    )
  }

  advisory(tree: [list("full_product_names", products)])
}

test "a broken CPE or package URL is reported at its string" with scenarios {
  cpes = [
    "cpe:2.3:a:example:gateway:1.0",
    "cpe:2.3:a:example:web gateway:1.0:*:*:*:*:*:*:*",
    "cpe:2.3:a:example:c++:1.0:*:*:*:*:*:*:*",
    "cpe:2.3:a:example:gateway:1.0:*:*:english:*:*:*:*",
    "cpe:2.3:a:example:gateway:1.*.3:*:*:*:*:*:*:*",
    "cpe:2.3:a:example:gateway:1.0:*:*:*:*:*:*:*:*",
    "cpe:/a:example:gateway:1:2:3:en:x",
    "gateway",
  ]

  purls = ["pkg:maven/@1.3.4", "pkg:npm/?arch=x86/64"]
  var report = ""
  for at, broken in cpes[..] + purls {
    (name, column, form) = if at < cpes.size {
      ("cpe", 82, "a well-formed CPE 2.2 or 2.3 name")
    } else {
      ("purl", 83, "a package URL such as pkg:npm/example@1.0")
    }

    report += "<stdin>:{at + 3}:{column}: error: \"{name}\" must be {form}, not \"{broken}\" [schema]\n"
    report += "  at /product_tree/full_product_names/{at}/product_identification_helper/{name}\n"
  }

  expect run("-", input: identified_by(cpes, purls))
    == CommandResult { exit_code: 1, stdout: report + "<stdin>: invalid, 10 errors\n" }
}

test "well-formed CPEs and package URLs have no findings" with scenarios {
  cpes = [
    "cpe:2.3:a:example:gateway:1.0:*:*:*:*:*:*:*",
    `cpe:2.3:a:example:c\+\+\:lib:1.*:-:*:en-US:*:node.js:??64:*`,
    `cpe:2.3:h:example:back\\:-:*:*:es-419:*:*:*:*`,
    "cpe:/a:redhat:enterprise_linux:9::appstream",
    "cpe:/O:example:os%21:1:2:~~x~~~:en",
    "cpe:/",
  ]

  purls = [
    "pkg:npm/%40example/core@1.0",
    "pkg:npm/@example/core@1.0",
    "pkg:rpm/example/gateway/?arch=x86_64#a/@b",
  ]

  expect run("--strict -", input: identified_by(cpes, purls))
    == CommandResult { stdout: "<stdin>: valid\n" }
}
