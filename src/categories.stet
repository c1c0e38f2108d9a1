// A document's category says which profile it keeps, and has to spell that profile's name exactly.
part proofs/categories

import ./findings { Finding, quoted }
import ./formats
import ./located { Document, String, Value }
import ./profile_rules
import ./profiles { Profile }
import ./schema { Object, Shape }
import ./structure { Advisory }

// The category of such a document is checked. Any other has an error in its structure.
pub spec fn is_readable(document: Document) -> Bool {
  structure.is_well_formed(document) and not structure.has_faulty_category(document)
}

pub fn declared_profile(advisory: Advisory) -> Profile? {
  claim if is_readable(advisory.document) {
    every profile: Profile {
      (result == profile) == profile_rules.declares(advisory.document, profile)
    }
  }

  profile_matching(try category_of(advisory)?.text)
}

pub fn check(advisory: Advisory, required: Profile?) -> List<Finding> {
  claim every finding in result { finding.check is :reserved_category | :wrong_category }
  claim if is_readable(advisory.document) {
    profile_rules.category(advisory.document) is some(name)
      and result.is_empty()
        == (not is_look_alike(name) and (required is none or required?.name == name))
      and (required is none or result.is_empty() or findings.reports(result, :wrong_category))
  }

  category = category_of(advisory) else return []
  var found = List<Finding>()
  if is_look_alike(category.text) {
    message = "category {quoted(category.text)} is reserved, but isn't a profile's exact name"
    found.push(Finding(:reserved_category, category.value, message))
  }

  if required is some(profile) and category.text != profile.name {
    message = "category must be {quoted(profile.name)}, not {quoted(category.text)}"
    found.push(Finding(:wrong_category, category.value, message))
  }

  found
}

// Returns none if it's missing or has a fault in its structure.
fn category_of(advisory: Advisory) -> String? {
  from advisory
  claim if is_readable(advisory.document) {
    result is some(category) and profile_rules.category(advisory.document) == category.text
  }

  proof has_its_category(advisory.document)
  document = try advisory.document.root().member("document")
  advisory.faultless_member(document, "category")?.string()
}

fn is_exact(category: Str) -> Bool {
  category == "csaf_base" or Profile.from_name(category) is not none
}

pub fn is_look_alike(category: Str) -> Bool {
  if is_exact(category) { return false }
  category.lower_ascii().starts_with("csaf_") or profile_matching(category) is not none
}

// The profile that has this name, ignoring case, separators and whether it begins with "csaf".
pub fn profile_matching(category: Str) -> Profile? {
  claim every profile: Profile { category != profile.name or result == profile }
  claim category != "csaf_base" or result is none

  // The comparison below would give an exact name the same answer, but it's only tested. Taking
  // those names first is what proves the claims above, and so that each selects its own profile.
  if is_exact(category) { return Profile.from_name(category) }

  bare = without_separators(category.lower_ascii())
  Profile.all.first_where(profile => {
    name = without_separators(profile.name)
    bare == name or bare == name.trim_prefix("csaf")
  })
}

fn without_separators(text: Str) -> Text {
  var kept = ""
  for c in text.chars {
    if c is not '-' | '_' and not formats.is_whitespace(c) { kept.push_char(c) }
  }

  kept
}
