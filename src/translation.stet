// A translation says which other language it was made from.
import ./findings { Finding, quoted }
import ./located { Value }
import ./structure { Advisory }

pub fn check(advisory: Advisory) -> List<Finding> {
  claim every finding in result { finding.check is :missing_source_language | :same_language }

  advisory.all(:object(:document)).filter_map(document => check_languages(document))
}

fn check_languages(document: Value) -> Finding? {
  source = document.member("source_lang") else {
    category = try document.member("publisher")?.member("category")
    if category.text() != "translator" { return none }
    return Finding(:missing_source_language, category, `a translator must give a "source_lang"`)
  }

  language = try document.member("lang")?.string()
  if not language.text.equals_no_case_ascii(try source.text()) { return none }
  message = "a document in {quoted(language.text)} can't be translated from the same language"
  Finding(:same_language, source, message, language.value)
}
