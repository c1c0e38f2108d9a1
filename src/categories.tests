import ./samples { declared, faults, faults_in, sample }

test "a category that's missing or faulty selects no profile" {
  expect faults([("/document/category", "")]) == ["schema /document"]
  category = each(`"csaf_vex "`, `["csaf_vex"]`, `"csaf_vex", "category": "csaf_vex"`)
  expect faults_in(sample([declared("HERE")]).replace(`"HERE"`, category))
    == ["schema /document/category"]
}
