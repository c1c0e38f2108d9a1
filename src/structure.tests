import ./samples { faults, faults_in, messages, sample }
import ./validate { validate }

test "an advisory needs only its document" {
  expect faults([("/product_tree", ""), ("/vulnerabilities", "")]) == []
  expect faults_in(each("\{}", "[]", "null")) == ["schema "]
}

test "a required member is reported at the object that lacks it" {
  expect faults([("/document/tracking/id", "")]) == ["schema /document/tracking"]
  expect messages([("/document/title", "")]) == [`"document" must have "title"`]
}

test "a value of the wrong type is reported once, without its contents" {
  expect messages([("/document/publisher", "[1, 2]")])
    == [`"publisher" must be an object, not an array`]
  expect messages([("/document/notes", "null")]) == [`"notes" must be an array, not null`]
  expect messages([("/document/notes", "[1]")]) == ["this item must be an object, not a number"]
}

test "strings have to fit their formats and choices" {
  expect messages([("/document/csaf_version", `"2.1"`)])
    == [`"csaf_version" must be "2.0", not "2.1"`]
  pointer = each("/document/title", "/document/lang", "/document/tracking/status")
  expect faults([(pointer, `""`)]) == ["schema {pointer}"]
}

test "lists and some objects can't be empty" {
  expect faults([("/document/notes", "[]")]) == ["schema /document/notes"]
  expect faults([("/document/distribution", "\{}")]) == ["schema /document/distribution"]
}

test "only some lists have to be unique" {
  expect faults([("/document/acknowledgments", `[{"names": ["a", "a"]}]`)]) == []
  expect faults([("/document/tracking/aliases", `["a", "b", "a"]`)])
    == ["schema /document/tracking/aliases/2"]
}

test "an unknown member is only a warning" {
  found = validate(sample([("/document/titel", `{"title": 1}`)]))
  expect found.map(finding => finding.check.is_error) == [false]
}

test "a repeated name is an error, however it's spelled" {
  advisory = sample([]).replace(`"lang":"en"`, `"lang":"en","l\u0061ng":"de"`)
  expect faults_in(advisory) == ["schema /document/lang"]
}
