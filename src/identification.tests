import server/scenarios { CommandResult }
import ./advisories { advisory, list, version_branch }
import ./categories
import ./main { run }
import ./samples { faults }

const branch = "/product_tree/branches/0/branches/0/branches/0"

test "a product version isn't a range" {
  name = ("{branch}/name", each(`"<=4.2"`, `">4"`, `"Prior to 4.2"`, `"all versions"`))
  expect faults([name]) == ["6.1.31 {branch}/name"]
  expect faults([name, ("{branch}/category", `"product_version_range"`)]) == []
}

test "a version may have a range's word inside a longer one" {
  expect faults([("{branch}/name", each(`"2.0-small"`, `"after-eight"`))]) == []
}

// The codes of the characters that pass, in the Basic Multilingual Plane, which has all whitespace.
fn codes_where(passes: fn(Char) -> Bool) -> List<Int> {
  List.filled_by(0x10000, code => code).filter(code => Char.of(u32(code)) is some(c) and passes(c))
}

test "just the characters that are whitespace in a category set off a version's words" {
  whitespace = codes_where(c => c is not '-' | '_' and categories.is_look_alike("v{c}ex"))
  expect whitespace.size == 25  // That's how many JavaScript's \s matches.
  expect codes_where(c => c is not '<' | '>' and is_range("4.2{c}Prior")) == whitespace
  expect codes_where(c => c is not '<' | '>' and is_range("{c}all{c}{c}4")) == whitespace
}

test "a file has one hash for each algorithm" {
  helper = "{branch}/product/product_identification_helper"
  md5 = `{"algorithm": "md5", "value": "d41d8cd98f00b204e9800998ecf8427e"}`
  file = "\{\"filename\": \"f\", \"file_hashes\": [{md5}]}"
  two_files = (helper, "\{\"hashes\": [{file}, {file}]}")
  expect faults([two_files]) == []
  expect faults([two_files, ("{helper}/hashes/1/file_hashes/-", md5.replace("d41", "000"))])
    == ["6.1.25 {helper}/hashes/1/file_hashes/1/algorithm"]
}

test "a range is no version, even if it's pasted with unusual spaces" with scenarios {
  names = [
    ("a.json", "all\u{A0}versions", true),
    ("b.json", "4.2 and\u{3000}earlier", true),
    ("c.json", "4.2\u{A0}small", false),
    ("d.json", "4.2\u{202F}Prior", true),
  ]

  var report = "", files = List<(Text, Text)>()
  for (file, name, is_range) in names {
    files.push((file, advisory(tree: [list("branches", [version_branch(name, "P1")])])))
    report += if is_range {
      """
        {file}:2:71: error: "{name}" is a range, so its category must be "product_version_range" [6.1.31]
          at /product_tree/branches/0/name
        {file}: invalid, 1 error

        """
    } else {
      "{file}: valid\n"
    }
  }

  expect run("a.json b.json c.json d.json", files) == CommandResult { exit_code: 1, stdout: report }
}
