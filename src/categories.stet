// A document's category says which profile it keeps.
import ./located { String }
import ./profiles { Profile }
import ./structure { Advisory }

pub fn declared_profile(advisory: Advisory) -> Profile? {
  Profile.from_name(try category_of(advisory)?.text)
}

// Returns none if it's missing or has a fault in its structure.
fn category_of(advisory: Advisory) -> String? {
  from advisory

  document = try advisory.document.root().member("document")
  advisory.faultless_member(document, "category")?.string()
}
