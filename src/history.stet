// The revision history is in order and complete, and agrees with the document's version and status.
//
// A history has two kinds of fault. *Disorder* breaks rule 5 in NOTES.md, and must never pass: the
// history is out of order, has a gap or disagrees with its version. The others are *blemishes*,
// which --warn may lower.
part proofs/history

import ./findings { Finding, has_firm_error, quoted }
import ./instant { Instant }
import ./located { String, Value }
import ./places
import ./repeats
import ./rules { is_lower, major_of }
import ./schema
import ./structure { Advisory }
import ./version { Number, Version }

// A version, and where it's written.
pub data Label { version: Version, written: String }
pub data Revision { number: Label, date: Instant }

type Disorder =
  // By 6.1.14, 6.1.16 or 6.1.21.
  | reported(List<Finding>)
  // Those three tests ignore pre-release parts, and skip a history with two kinds of number. So all
  // that shows is the pre-release (6.1.19, 6.1.20) or the mixture (6.1.30). Those findings then
  // have to stay errors, or --warn could pass a history that breaks rule 5.
  | hidden

pub fn check(advisory: Advisory) -> List<Finding> {
  claim are_about_history(result)
  claim if structure.is_well_formed(advisory.document) {
    findings.reports_history(result) == rules.has_faulty_history(advisory.document)
  }

  claim if structure.is_well_formed(advisory.document) {
    has_firm_error(result, required: none) or not rules.has_disordered_history(advisory.document)
  }

  trackings = advisory.all(:object(:tracking))
  prove every tracking in trackings {
    if structure.is_well_formed(advisory.document) {
      places.is_tracking(tracking) and is_readable(tracking)
    }
  } by {
    places.schema_agrees(tracking)
    history_is_readable(tracking)
  }

  var found = List<Finding>()
  for at, tracking in trackings {
    invariant are_about_history(found)
    invariant if structure.is_well_formed(advisory.document) {
      found.is_empty() == every done in 0..at { rules.has_sound_history(trackings[done]) }
    }

    invariant if structure.is_well_formed(advisory.document) {
      has_firm_error(found, required: none)
        or every done in 0..at { not rules.is_disordered(trackings[done]) }
    }

    found += check_tracking(tracking)
  }

  prove every tracking: Value {
    if structure.is_well_formed(advisory.document)
        and tracking.document == advisory.document
        and places.is_tracking(tracking) {
      trackings.has(tracking)
    }
  } by {
    places.schema_agrees(tracking)
    places.lookups_agree(tracking, "version")
  }

  prove findings.reports_history(found) != found.is_empty() by {
    if not found.is_empty() { prove findings.reports(found, found[0].check) }
  }

  found
}

fn check_tracking(tracking: Value) -> List<Finding> {
  claim are_about_history(result)
  claim if is_readable(tracking) { result.is_empty() == rules.has_sound_history(tracking) }
  claim if is_readable(tracking) {
    has_firm_error(result, required: none) or not rules.is_disordered(tracking)
  }

  items = tracking.items_of("revision_history")
  current = read_label(tracking, "version")
  numbers = items.filter_map(item => read_label(item, "number"))
  revisions = items.filter_map(item => read_revision(item))
  is_released = tracking.member("status")?.text() is some("final" | "interim")
  prove if is_readable(tracking) {
    revisions.size == items.size and numbers == revisions.map(revision => revision.number)
  } by {
    all_are_read(items)
  }

  // A history with a malformed entry has no order to check.
  check_history(
    current,
    numbers,
    if revisions.size == items.size { revisions } else { none },
    is_released,
  )
}

fn check_history(
  current: Label?,
  numbers: [Label],
  revisions: [Revision]?,
  is_released: Bool,
) -> List<Finding> {
  claim are_about_history(result)
  claim if current is some(label)
      and revisions is some(all)
      and not all.is_empty()
      and numbers == all.map(revision => revision.number) {
    result.is_empty() == rules.is_sound(label, all, is_released)
      and (has_firm_error(result, required: none) or rules.is_in_step_by_release(label, all))
  }

  blemishes = find_blemishes(current, numbers, is_released)
  all = revisions else return blemishes
  match find_disorder(current, numbers, all, is_released, blemishes) {
    none => blemishes
    some(:reported(faults)) => blemishes + faults
    some(:hidden) => blemishes.map(each => Finding { ..each, check: each.check.in_disorder() })
  }
}

fn find_blemishes(current: Label?, numbers: [Label], is_released: Bool) -> List<Finding> {
  var found = find_repeated(numbers) + check_revision_numbers(numbers, is_released)
  if is_released and current is some(label) { found += check_released_version(label) }
  found + find_mixed(current, numbers)
}

fn find_disorder(
  current: Label?,
  numbers: [Label],
  revisions: [Revision],
  is_released: Bool,
  blemishes: [Finding],
) -> Disorder? {
  faults = check_order(current, revisions) + find_gaps(numbers)
  is_mixed = blemishes.any(blemish => blemish.check is :mixed_versioning)
  if not faults.is_empty() and not is_mixed { return :reported(faults) }

  // Only a blemish can hide disorder, so a sound history isn't sorted a second time.
  is_hidden = not blemishes.is_empty()
    and current is some(label)
    and not (faults.is_empty() and is_in_step_by_rank(label.version, revisions, is_released))
  if is_hidden { :hidden } else { none }
}

// Whether the revisions rise to the version, counting what `check_order` ignores: their pre-release
// parts, and the version's kind of number.
fn is_in_step_by_rank(current: Version, revisions: [Revision], is_released: Bool) -> Bool {
  by_date = revisions.map(revision => (revision.date, revision.number.version.rank())).sorted()
  ranks = by_date.map(((_, rank)) => rank)
  highest = ranks.last() else return false
  ranks.is_sorted() and revisions.any(revision => {
    number = revision.number.version
    number.rank() == highest
      and number.scheme == current.scheme
      and (not is_released or number.prerelease == current.prerelease)
  })
}

fn check_order(current: Label?, revisions: [Revision]) -> List<Finding> {
  claim every finding in result { finding.check is :unsorted_history | :not_latest_version }
  claim if current is some(label) and not revisions.is_empty() {
    result.is_empty() == (rules.is_in_order(revisions) and rules.is_highest(label, revisions))
  }

  // Revisions with the same date are taken in the order of their numbers.
  by_date = revisions.sorted_by(revision => (revision.date, revision.number.version.release))
  var found = find_unsorted(by_date)
  prove found.is_empty() == rules.is_in_order(revisions)
  if current is some(label) and by_date.last() is some(latest) {
    prove if found.is_empty() {
      every revision in revisions { not is_lower(latest.number, revision.number) }
    }

    prove if found.is_empty() {
      rules.is_highest(label, revisions) == (label.version.release == latest.number.version.release)
    }

    found += check_is_latest(label, latest.number)
  }

  found
}

fn read_label(object: Value, name: Str) -> Label? {
  from object
  claim result == rules.label_in(object, name)

  written = try object.member(name)?.string()
  Label { version: try version.parse(written.text), written }
}

fn read_revision(item: Value) -> Revision? {
  claim result == rules.revision_in(item)

  date = try instant.parse(try item.member("date")?.text())
  Revision { number: try read_label(item, "number"), date }
}

fn Label.quoted(self) -> Text { quoted(@written.text) }

fn find_repeated(numbers: [Label]) -> List<Finding> {
  claim every finding in result { finding.check is :repeated_revision }
  claim result.is_empty() == rules.has_no_repeat(numbers)

  repeats.find(numbers.map(number => number.written.text)).map(repeat => {
    number = numbers[repeat.again]
    message = "revision {number.quoted()} is listed more than once"
    Finding(:repeated_revision, number.written.value, message, numbers[repeat.first].written.value)
  })
}

fn check_revision_numbers(numbers: [Label], is_released: Bool) -> List<Finding> {
  claim are_about_history(result)
  claim result.is_empty() == every number in numbers { rules.may_list(number.version, is_released) }

  var found = List<Finding>()
  for number in numbers { found += check_revision_number(number, is_released) }
  found
}

fn check_revision_number(number: Label, is_released: Bool) -> List<Finding> {
  claim every finding in result { finding.check is :prerelease_revision | :unreleased_revision }
  claim result.is_empty() == rules.may_list(number.version, is_released)

  var found = List<Finding>()
  if number.version.is_prerelease() {
    message = "the revision history can't list the pre-release {number.quoted()}"
    found.push(Finding(:prerelease_revision, number.written.value, message))
  }

  if is_released and number.version.is_initial_development() {
    message = "only a draft may list revision {number.quoted()}, which is before version 1"
    found.push(Finding(:unreleased_revision, number.written.value, message))
  }

  found
}

fn check_released_version(current: Label) -> List<Finding> {
  claim are_about_history(result)
  claim result.is_empty() == rules.may_list(current.version, is_released: true)

  if current.version.is_prerelease() {
    message = "only a draft may have the pre-release version {current.quoted()}"
    [Finding(:released_prerelease, current.written.value, message)]
  } else if current.version.is_initial_development() {
    message = "only a draft may have version {current.quoted()}, which is before version 1"
    [Finding(:should_be_draft, current.written.value, message)]
  } else {
    []
  }
}

fn find_mixed(current: Label?, numbers: [Label]) -> List<Finding> {
  claim every finding in result { finding.check is :mixed_versioning }
  claim if current is some(label) {
    result.is_empty() == every number in numbers { number.version.scheme == label.version.scheme }
  }

  first = current else numbers.first() else return []
  numbers.filter(label => label.version.scheme != first.version.scheme).map(label => {
    this = "{label.quoted()} is {label.version.scheme.description}"
    other = "{first.quoted()} is {first.version.scheme.description}"
    Finding(:mixed_versioning, label.written.value, "{this}, but {other}", first.written.value)
  })
}

fn find_unsorted(by_date: [Revision]) -> List<Finding> {
  claim every finding in result { finding.check is :unsorted_history }
  claim result.is_empty() == rises(by_date, by_date.size)

  var found = List<Finding>()
  for at in 1..by_date.size {
    invariant found.is_empty() == rises(by_date, at)

    (earlier, later) = (by_date[at - 1].number, by_date[at].number)
    if later.version.release < earlier.version.release {
      message = "revision {later.quoted()} is dated after the higher revision {earlier.quoted()}"
      found.push(Finding(:unsorted_history, later.written.value, message, earlier.written.value))
    }
  }

  found
}

// Major versions start at 0 or 1, and skip none. They're taken in the order of their numbers, so
// that a revision with a wrong date isn't also said to be missing.
fn find_gaps(numbers: [Label]) -> List<Finding> {
  claim every finding in result { finding.check is :missing_revision }
  claim result.is_empty() == rules.has_no_gap(numbers)

  sorted = numbers.sorted_by(number => number.version.release)
  prove every j in 0..sorted.size {
    every i in 0..j { major_of(sorted[i]) <= major_of(sorted[j]) }
  } by {
    version.order_is_numeric(sorted[i].version.release.major, sorted[j].version.release.major)
  }

  var found = List<Finding>(), expected = Number.zero().next()
  for at, number in sorted {
    invariant expected.value() == if at == 0 { 1 } else { major_of(sorted[at - 1]) + 1 }
    invariant found.is_empty() == every i in 0..at { follows(sorted, i) }

    major = number.version.release.major
    proof version.order_is_numeric(expected, major)
    if major > expected {
      message = "the revision history skips version {expected}, before {number.quoted()}"
      found.push(Finding(:missing_revision, number.written.value, message))
    }

    expected = major.next()
  }

  proof gaps_are_jumps(sorted)
  prove rules.has_no_gap(sorted) == rules.has_no_gap(numbers)
  found
}

// A draft may be a pre-release of its latest revision. In any other document, a pre-release has
// been reported already, so it's ignored for all.
fn check_is_latest(current: Label, latest: Label) -> List<Finding> {
  if current.version.release == latest.version.release { return [] }
  message = "the version is {current.quoted()}, but the latest revision is {latest.quoted()}"
  [Finding(:not_latest_version, current.written.value, message, latest.written.value)]
}
