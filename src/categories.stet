// A document's category says which profile it keeps, and mustn't just seem to.
import ./findings { Finding, quoted }
import ./formats
import ./located { String }
import ./profiles { Profile }
import ./structure { Advisory }

pub fn declared_profile(advisory: Advisory) -> Profile? {
  Profile.from_name(try category_of(advisory)?.text)
}

pub fn check(advisory: Advisory, required: Profile?) -> List<Finding> {
  claim every finding in result { finding.check.is_about_profile() }

  category = category_of(advisory) else return []
  var found = List<Finding>()
  if is_look_alike(category.text) {
    message = "category {quoted(category.text)} is reserved, but isn't a profile's exact name"
    found.push(Finding(:reserved_category, category.value, message))
  }

  if required is some(profile) and category.text != profile.name {
    message = "category must be {quoted(profile.name)}, not {quoted(category.text)}"
    found.push(Finding(:wrong_category, category.value, message))
  }

  found
}

// Returns none if it's missing or has a fault in its structure.
fn category_of(advisory: Advisory) -> String? {
  from advisory

  document = try advisory.document.root().member("document")
  advisory.faultless_member(document, "category")?.string()
}

fn is_look_alike(category: Str) -> Bool {
  if category == "csaf_base" or Profile.from_name(category) is not none { return false }
  lower = category.lower_ascii()
  bare = without_separators(lower)
  lower.starts_with("csaf_") or Profile.all.any(profile => {
    name = without_separators(profile.name)
    bare == name or bare == name.trim_prefix("csaf")
  })
}

fn without_separators(text: Str) -> Text {
  var kept = ""
  for c in text.chars {
    if c is not '-' | '_' and not formats.is_whitespace(c) { kept.push_char(c) }
  }

  kept
}
