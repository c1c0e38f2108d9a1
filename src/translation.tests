import server/scenarios { CommandResult }
import ./advisories { advisory, text }
import ./main { run }
import ./samples { faults }

test "a translator gives the source language" {
  translator: (Text, Text) = ("/document/publisher/category", `"translator"`)
  expect faults([translator]) == ["6.1.15 /document/publisher/category"]
  expect faults([translator, ("/document/source_lang", `"de"`)]) == []
}

test "the source language differs from the document's, and not just by case" {
  expect faults([("/document/source_lang", each(`"en"`, `"EN"`))])
    == ["6.1.28 /document/source_lang"]
  expect faults([("/document/source_lang", `"en-GB"`)]) == []
}

test "a translation is told what's wrong with its languages" with scenarios {
  files: List<(Text, Text)> = [
    ("translator.json", advisory().replace(`"vendor"`, `"translator"`)),
    ("language.json", advisory(document: [text("lang", "en"), text("source_lang", "EN")])),
  ]

  report = """
    translator.json:1:109: error: a translator must give a "source_lang" [6.1.15]
      at /document/publisher/category
    translator.json: invalid, 1 error
    language.json:1:455: error: a document in "en" can't be translated from the same language [6.1.28]
      at /document/source_lang
      see /document/lang (1:434)
    language.json: invalid, 1 error

    """

  expect run("translator.json language.json", files)
    == CommandResult { exit_code: 1, stdout: report }
}
