// The versions and hashes by which a reader recognizes a product are unambiguous.
import unicode
import ./findings { Finding, quoted }
import ./formats
import ./located { Value }
import ./repeats
import ./structure { Advisory }

pub fn check(advisory: Advisory) -> List<Finding> {
  claim every finding in result {
    finding.check is :range_as_version | :repeated_hash_algorithm
  }

  advisory.all(:object(:branch)).filter_map(branch => check_version_name(branch))
    + advisory.all(:object(:hashes)).flat_map(hashes => find_repeated_algorithms(hashes))
}

fn check_version_name(branch: Value) -> Finding? {
  if branch.member("category")?.text() != "product_version" { return none }
  name = try branch.member("name")?.string()
  if not is_range(name.text) { return none }
  message = "{quoted(name.text)} is a range, so its category must be \"product_version_range\""
  Finding(:range_as_version, name.value, message)
}

// Only a whole word counts, so that a version such as "2.0-small" or "after-eight" passes.
fn is_range(name: Str) -> Bool {
  name.has('<')
    or name.has('>')
    or unicode.split_where(name.lower_ascii(), formats.is_whitespace).any(word => {
      word is "after" | "all" | "before" | "earlier" | "later" | "prior" | "versions"
    })
}

fn find_repeated_algorithms(hashes: Value) -> List<Finding> {
  names = hashes.items_of("file_hashes").filter_map(hash => hash.member("algorithm")?.string())
  repeats.find(names.map(name => name.text)).map(repeat => {
    name = names[repeat.again]
    message = "this file has more than one {quoted(name.text)} hash"
    Finding(:repeated_hash_algorithm, name.value, message, names[repeat.first].value)
  })
}
