import server/scenarios { CommandResult }
import ./advisories { advisory, list, member, object, product }
import ./main { run }
import ./samples { complete, faults, faults_in, messages, sample }
import ./validate { validate }

test "an advisory needs only its document" {
  expect faults([("/product_tree", ""), ("/vulnerabilities", "")]) == []
  expect faults_in(each("\{}", "[]", "null")) == ["schema "]
}

test "a required member is reported at the object that lacks it" {
  expect faults([("/document/tracking/id", "")]) == ["schema /document/tracking"]
  expect messages([("/document/title", "")]) == [`"document" must have "title"`]
}

test "a value of the wrong type is reported once, without its contents" {
  expect messages([("/document/publisher", "[1, 2]")])
    == [`"publisher" must be an object, not an array`]
  expect messages([("/document/notes", "null")]) == [`"notes" must be an array, not null`]
  expect messages([("/document/notes", "[1]")]) == ["this item must be an object, not a number"]
}

test "strings have to fit their formats and choices" {
  expect messages([("/document/csaf_version", `"2.1"`)])
    == [`"csaf_version" must be "2.0", not "2.1"`]
  pointer = each("/document/title", "/document/lang", "/document/tracking/status")
  expect faults([(pointer, `""`)]) == ["schema {pointer}"]
}

test "lists and some objects can't be empty" {
  expect faults([("/document/notes", "[]")]) == ["schema /document/notes"]
  expect faults([("/document/distribution", "\{}")]) == ["schema /document/distribution"]
}

test "only some lists have to be unique" {
  expect faults([("/document/acknowledgments", `[{"names": ["a", "a"]}]`)]) == []
  expect faults([("/document/tracking/aliases", `["a", "b", "a"]`)])
    == ["schema /document/tracking/aliases/2"]
}

test "an unknown member is only a warning" {
  found = validate(sample([("/document/titel", `{"title": 1}`)]))
  expect found.map(finding => finding.check.is_error) == [false]
}

test "a repeated name is an error, however it's spelled" {
  advisory = sample([]).replace(`"lang":"en"`, `"lang":"en","l\u0061ng":"de"`)
  expect faults_in(advisory) == ["schema /document/lang"]
}

test "an advisory with every member that CSAF defines has no findings" {
  expect faults_in(complete) == []
}

test "the complete advisory does have every member" {
  document = located.parse(complete)
  var found = List<Finding>()
  advisory = check(document, edit found)
  for object in Object.all {
    values = advisory.all(:object(object))
    absent = object.members().filter(member => values.all(v => v.member(member.name) is none))
    expect absent == []
  }
}

test "a branch has either branches or a product, and nothing else" {
  vendor = "/product_tree/branches/0"
  expect faults([("{vendor}/product", `{"name": "n", "product_id": "n"}`)]) == ["schema {vendor}"]
  expect faults([("{vendor}/branches/-", `{"category": "legacy", "name": "n"}`)])
    == ["schema {vendor}/branches/1"]
  expect faults([("{vendor}/note", "1")]) == ["schema {vendor}", "schema {vendor}/note"]
}

test "an unknown member of a branch is an error as well as a warning" with scenarios {
  branch = object([
    `"category": "product_version", "name": "1.0"`,
    member("product", product("GW")),
    `"note": "Old."`,
  ])

  report = """
    branch.json:2:31: error: this item must have either "branches" or "product", and otherwise only "category" and "name" [schema]
      at /product_tree/branches/0
    branch.json:2:138: warning: CSAF 2.0 has no "note" here, so its contents aren't checked [schema]
      at /product_tree/branches/0/note
    branch.json: invalid, 1 error, 1 warning

    """

  expect run("branch.json", [("branch.json", advisory(tree: [list("branches", [branch])]))])
    == CommandResult { exit_code: 1, stdout: report }
}

test "a product group has at least two products" {
  products = "/product_tree/product_groups/0/product_ids"
  expect faults([(products, `["OS"]`)]) == ["schema {products}"]
}

test "objects in a set are compared by value" {
  ids = `[{"system_name": "a", "text": "b"}, {"text": "\u0062", "system_name": "a"}]`
  expect faults([("/vulnerabilities/0/ids", ids)]) == ["schema /vulnerabilities/0/ids/1"]
}

test "a base score is from 0 to 10" {
  (score, is_valid) =
    each(("0", true), ("1e1", true), ("10.1", false), ("-1", false), ("1e999", false))
  advisory = complete.replace(`"baseScore": 7.5`, "\"baseScore\": {score}")
  severity = if score == "0" { `"NONE"` } else { `"CRITICAL"` }
  expect faults_in(advisory.replace(`"HIGH"`, severity)).is_empty() == is_valid
}

test "an ID can't have half a surrogate pair" {
  advisory = sample([("/product_tree/full_product_names/-", `{"name": "n", "product_id": "HALF"}`)])
  expect faults_in(advisory.replace("HALF", `\ud83d\ude00`)) == []
  expect faults_in(advisory.replace("HALF", `\ud83d`))
    == ["schema /product_tree/full_product_names/1/product_id"]
}

// The program's proof that it can't crash leaves out `json.normalize`, which compares these items.
test "any two copies of a value in a set are found" (item: json.Sample) {
  compact = item.tree().json()
  advisory = sample([("/document/tracking/aliases", `["ITEMS"]`)])
  expect repeats_in(advisory.replace(`"ITEMS"`, "{compact}, {json.pretty(compact)}")) == 1
}

test "so are copies of the oddest values" {
  nines = "9".repeat(400)
  item = each(
    "1e{nines}",
    "-0.{nines}E-{nines}",
    "0e+{nines}",
    "10e9223372036854775807",
    "0.01e-9223372036854775808",
    `"\ud83d\u0000"`,
    `{"": {}, "\udc00": [], "": 1}`,
    `{"b": 1, "a": `.repeat(20_000) + "1" + "}".repeat(20_000),
  )

  advisory = sample([("/document/tracking/aliases", `["ITEMS"]`)])
  expect repeats_in(advisory.replace(`"ITEMS"`, "{item}, {item}")) == 1
}

fn repeats_in(advisory: Str) -> Int {
  validate(advisory).count(finding => finding.message == "this item is already in the list")
}

// The members that the standard requires, by the name of the object or of the list that it's in.
table required_in(name: Str) -> Str {
  ""                          => "document"
  "document"                  => "category csaf_version publisher title tracking"
  "aggregate_severity"        => "text"
  "tlp"                       => "label"
  "notes"                     => "category text"
  "publisher"                 => "category name namespace"
  "references"                => "summary url"
  "tracking"                  => "current_release_date id initial_release_date revision_history status version"
  "generator"                 => "engine"
  "engine"                    => "name"
  "revision_history"          => "date number summary"
  "branches"                  => "category name"
  "product" or "full_product_name" or "full_product_names" => "name product_id"
  "hashes"                    => "file_hashes filename"
  "file_hashes"               => "algorithm value"
  "x_generic_uris"            => "namespace uri"
  "product_groups"            => "group_id product_ids"
  "relationships"             => "category full_product_name product_reference relates_to_product_reference"
  "cwe"                       => "id name"
  "flags"                     => "label"
  "ids"                       => "system_name text"
  "involvements"              => "party status"
  "remediations" or "threats" => "category details"
  "restart_required"          => "category"
  "scores"                    => "products"
  "cvss_v2"                   => "version vectorString baseScore"
  "cvss_v3"                   => "version vectorString baseScore baseSeverity"
  else                        => ""
}

// The proofs take the schema's word for what's required. With no "tracking", say, an advisory would
// have no history to be faulty.
test "a member is missed just when the standard requires it" {
  document = located.parse(complete)
  tree = json.parse(complete).tree()
  for id in 1..document.size() {
    name = document.value(id).name() else continue
    pointer = document.value(id).pointer()
    path = pointer.split('/').list()[1..]
    owner = path[..path.size - 1].last_where(step => step.to_int() is none) else ""
    var changed = copy tree
    expect changed.remove_at(path) is not none
    is_missed = validate(changed.json()).any(finding => {
      finding.check.is_error and finding.message.ends_with("must have \"{name}\"")
    })

    expect (pointer, is_missed) == (pointer, required_in(owner).words().has(name))
  }
}

test "an unknown member is found in every object but CVSS's, so that --strict fails it" {
  document = located.parse(complete)
  for id in 0..document.size() {
    object = document.value(id)
    if object.kind() is not :object or object.name() is some("cvss_v2" | "cvss_v3") { continue }

    pointer = "{object.pointer()}/typo"
    var changed = json.parse(complete).tree()
    expect changed.put_at(pointer.split('/').list()[1..], json.parse("1").tree())
    expect faults_in(changed.json()).has("schema {pointer}")
  }
}
