// Runs every check on one file.
import ./cycles
import ./definitions
import ./findings { Finding, Place }
import ./history
import ./identification
import ./located
import ./statuses
import ./structure
import ./translation
import ./vulnerabilities

pub data TooLarge {}

// Returns the findings in the order of their places in the file.
pub fn validate(file: [u8]) -> List<Finding> {
  document = located.parse(file) catch e {
    :malformed(position, reason) = e else fail TooLarge {}
    place = Place { position, pointer: "" }
    return [Finding { check: :syntax, place, message: "the file {reason}" }]
  }

  var found = List<Finding>()
  advisory = structure.check(document, edit found)
  found += definitions.check(advisory)
  found += cycles.check(advisory)
  found += statuses.check(advisory)
  found += history.check(advisory)
  found += vulnerabilities.check(advisory)
  found += identification.check(advisory)
  found += translation.check(advisory)
  found.sorted_by(finding => finding.place.position)
}
