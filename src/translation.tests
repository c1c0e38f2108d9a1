import ./samples { faults }

test "a translator gives the source language" {
  translator: (Text, Text) = ("/document/publisher/category", `"translator"`)
  expect faults([translator]) == ["6.1.15 /document/publisher/category"]
  expect faults([translator, ("/document/source_lang", `"de"`)]) == []
}

test "the source language differs from the document's, and not just by case" {
  expect faults([("/document/source_lang", each(`"en"`, `"EN"`))])
    == ["6.1.28 /document/source_lang"]
  expect faults([("/document/source_lang", `"en-GB"`)]) == []
}
