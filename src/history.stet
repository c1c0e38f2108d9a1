// The revision history is in order and complete, and agrees with the document's version and status.
import ./findings { Finding, quoted }
import ./instant { Instant }
import ./located { String, Value }
import ./repeats
import ./structure { Advisory }
import ./version { Number, Version }

// A version, and where it's written.
data Label { version: Version, written: String }
data Revision { number: Label, date: Instant }

pub fn check(advisory: Advisory) -> List<Finding> {
  claim every finding in result { finding.check.is_about_history() }

  advisory.all(:object(:tracking)).flat_map(tracking => check_tracking(tracking))
}

fn check_tracking(tracking: Value) -> List<Finding> {
  claim every finding in result { finding.check.is_about_history() }

  items = tracking.items_of("revision_history")
  current = read_label(tracking, "version")
  numbers = items.filter_map(item => read_label(item, "number"))
  is_released = tracking.member("status")?.text() is some("final" | "interim")

  var found = find_repeated(numbers)
  for number in numbers { found += check_revision_number(number, is_released) }
  if is_released and current is some(label) { found += check_released_version(label) }

  // A history with a malformed entry or two kinds of number has no order to check.
  mixed = find_mixed(if current is some(label) { [label] + numbers } else { numbers })
  revisions = items.filter_map(item => read_revision(item))
  if not mixed.is_empty() or revisions.size < items.size { return found + mixed }

  // Revisions with the same date are taken in the order of their numbers.
  by_date = revisions.sorted_by(revision => (revision.date, revision.number.version.release))
  found += find_unsorted(by_date) + find_gaps(numbers)
  if current is some(label) and by_date.last() is some(latest) {
    found += check_is_latest(label, latest.number)
  }

  found
}

fn read_label(object: Value, name: Str) -> Label? {
  from object

  written = try object.member(name)?.string()
  Label { version: try version.parse(written.text), written }
}

fn read_revision(item: Value) -> Revision? {
  date = try instant.parse(try item.member("date")?.text())
  Revision { number: try read_label(item, "number"), date }
}

fn Label.quoted(self) -> Text { quoted(@written.text) }

fn find_repeated(numbers: [Label]) -> List<Finding> {
  claim every finding in result { finding.check is :repeated_revision }

  repeats.find(numbers.map(number => number.written.text)).map(repeat => {
    number = numbers[repeat.again]
    message = "revision {number.quoted()} is listed more than once"
    Finding(:repeated_revision, number.written.value, message, numbers[repeat.first].written.value)
  })
}

fn check_revision_number(number: Label, is_released: Bool) -> List<Finding> {
  claim every finding in result { finding.check is :prerelease_revision | :unreleased_revision }

  var found = List<Finding>()
  if number.version.is_prerelease {
    message = "the revision history can't list the pre-release {number.quoted()}"
    found.push(Finding(:prerelease_revision, number.written.value, message))
  }

  if is_released and number.version.is_initial_development() {
    message = "only a draft may list revision {number.quoted()}, which is before version 1"
    found.push(Finding(:unreleased_revision, number.written.value, message))
  }

  found
}

fn check_released_version(current: Label) -> List<Finding> {
  if current.version.is_prerelease {
    message = "only a draft may have the pre-release version {current.quoted()}"
    [Finding(:released_prerelease, current.written.value, message)]
  } else if current.version.is_initial_development() {
    message = "only a draft may have version {current.quoted()}, which is before version 1"
    [Finding(:should_be_draft, current.written.value, message)]
  } else {
    []
  }
}

fn find_mixed(labels: [Label]) -> List<Finding> {
  claim every finding in result { finding.check is :mixed_versioning }

  first = labels.first() else return []
  labels.filter(label => label.version.scheme != first.version.scheme).map(label => {
    this = "{label.quoted()} is {label.version.scheme.description}"
    other = "{first.quoted()} is {first.version.scheme.description}"
    Finding(:mixed_versioning, label.written.value, "{this}, but {other}", first.written.value)
  })
}

fn find_unsorted(by_date: [Revision]) -> List<Finding> {
  claim every finding in result { finding.check is :unsorted_history }

  var found = List<Finding>()
  for at in 1..by_date.size {
    (earlier, later) = (by_date[at - 1].number, by_date[at].number)
    if later.version.release < earlier.version.release {
      message = "revision {later.quoted()} is dated after the higher revision {earlier.quoted()}"
      found.push(Finding(:unsorted_history, later.written.value, message, earlier.written.value))
    }
  }

  found
}

// Major versions start at 0 or 1, and skip none. They're taken in the order of their numbers, so
// that a revision with a wrong date isn't also said to be missing.
fn find_gaps(numbers: [Label]) -> List<Finding> {
  claim every finding in result { finding.check is :missing_revision }

  var found = List<Finding>(), expected = Number.zero().next()
  for number in numbers.sorted_by(number => number.version.release) {
    major = number.version.release.major
    if major > expected {
      message = "the revision history skips version {expected}, before {number.quoted()}"
      found.push(Finding(:missing_revision, number.written.value, message))
    }

    expected = major.next()
  }

  found
}

// A draft may be a pre-release of its latest revision. In any other document, a pre-release has
// been reported already, so it's ignored for all.
fn check_is_latest(current: Label, latest: Label) -> List<Finding> {
  if current.version.release == latest.version.release { return [] }
  message = "the version is {current.quoted()}, but the latest revision is {latest.quoted()}"
  [Finding(:not_latest_version, current.written.value, message, latest.written.value)]
}
