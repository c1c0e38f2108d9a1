// What it is for a document to break each of the rules in NOTES.md. These are only for claims.
// They're about the JSON itself, by way of the standard's paths, and share no code with the checks
// but the readers of JSON, versions and dates, and the one that gives a score its severity. Keep
// them apart, or one slip would change both.
import ./cvss
import ./cycles { Dependency }
import ./forms
import ./history { Label, Revision }
import ./instant
import ./located { Document, Value }
import ./places { holder, lister }
import ./schema { Role, Status }
import ./structure
import ./version { Version }

// No advisory that breaks one of these may pass, unless --warn names its test.
pub spec fn are_kept(document: Document) -> Bool {
  firm_ones_are_kept(document)
    and not uses_undefined(document, :group_use, :group_definition)
    and not defines_twice(document, :group_definition)
    and not has_faulty_history(document)
}

// No advisory that breaks one of these may pass, whatever --warn names.
pub spec fn firm_ones_are_kept(document: Document) -> Bool {
  structure.is_well_formed(document)
    and not uses_undefined(document, :product_use, :product_definition)
    and not defines_twice(document, :product_definition)
    and not defines_in_a_circle(document)
    and not contradicts_itself(document)
    and not has_disordered_history(document)
    and not has_broken_identifier(document)
    and not has_broken_vector(document)
    and not has_wrong_severity(document)
}

pub spec fn has_broken_identifier(document: Document) -> Bool {
  opaque

  any value: Value { value.document == document and is_broken_identifier(value) }
}

pub spec fn is_broken_identifier(value: Value) -> Bool {
  (places.is_cpe(value) and not (value.text() is some(cpe) and forms.is_cpe(cpe)))
    or (places.is_purl(value) and not (value.text() is some(purl) and forms.has_package_name(purl)))
}

pub spec fn has_broken_vector(document: Document) -> Bool {
  opaque

  any score: Value {
    score.document == document
      and (places.is_cvss_2(score) or places.is_cvss_3(score))
      and not has_its_vector(score)
  }
}

pub spec fn has_its_vector(score: Value) -> Bool {
  opaque

  score.member("version")?.text() is some(number)
    and score.member("vectorString")?.text() is some(vector)
    and forms.is_vector(vector, number)
}

pub spec fn has_wrong_severity(document: Document) -> Bool {
  opaque

  any score: Value {
    score.document == document and places.is_cvss_3(score) and not has_its_severity(score)
  }
}

pub spec fn has_its_severity(score: Value) -> Bool {
  opaque

  score.member("baseScore") is some(number)
    and score.member("baseSeverity")?.text() is some(severity)
    and cvss.severity_of(number.as_written()) == severity
}

pub spec fn is_id(document: Document, value: Value, role: Role) -> Bool {
  value.document == document and value.kind() is :string and match role {
    :product_definition => places.defines_product(value)
    :product_use => places.uses_product(value)
    :group_definition => places.defines_group(value)
    :group_use => places.uses_group(value)
  }
}

pub spec fn uses_undefined(document: Document, use: Role, definition: Role) -> Bool {
  opaque

  any used: Value {
    is_id(document, used, use) and not any defined: Value {
      is_id(document, defined, definition) and defined.text() == used.text()
    }
  }
}

pub spec fn defines_twice(document: Document, definition: Role) -> Bool {
  opaque

  any first: Value {
    any second: Value {
      is_id(document, first, definition)
        and is_id(document, second, definition)
        and first.id != second.id
        and first.text() == second.text()
    }
  }
}

pub spec fn defines_in_a_circle(document: Document) -> Bool {
  opaque

  any chain: Chain { is_circle(document, chain.links) }
}

pub spec data Chain { links: List<Dependency> }

// Each link's part is the product that the next one defines, and the last leads back to the first.
pub spec fn is_circle(document: Document, links: [Dependency]) -> Bool {
  links.size > 0
    and (every link in links { is_stated(document, link) })
    and (every i in 1..links.size { links[i - 1].part.text == links[i].product.text })
    and links[links.size - 1].part.text == links[0].product.text
}

pub spec fn is_stated(document: Document, link: Dependency) -> Bool {
  opaque

  Dependency { product, part } = link
  relationship = holder(holder(product.value, "product_id"), "full_product_name") else return false
  relationship.document == document
    and places.is_relationship(relationship)
    and (holder(part.value, "product_reference") == relationship
      or holder(part.value, "relates_to_product_reference") == relationship)
    and product.value.text() == product.text
    and part.value.text() == part.text
}

pub spec fn contradicts_itself(document: Document) -> Bool {
  opaque

  any first: Listing {
    any second: Listing {
      is_in(document, first) and is_in(document, second) and conflict(first, second)
    }
  }
}

// An item of `vulnerabilities` gives a product a status.
pub data Listing { vulnerability: Value, status: Status, product: Value }

pub spec fn is_in(document: Document, listing: Listing) -> Bool {
  listing.vulnerability.document == document
    and places.is_vulnerability(listing.vulnerability)
    and holder(lister(listing.product, listing.status.name), "product_status")
      == listing.vulnerability
    and listing.product.kind() is :string
}

pub spec fn conflict(a: Listing, b: Listing) -> Bool {
  are_one_vulnerability(a.vulnerability, b.vulnerability)
    and a.product.text() == b.product.text()
    and contradict(a.status, b.status)
}

// A reader looks a vulnerability up by its CVE, and may find any of the items that have it.
pub spec fn are_one_vulnerability(a: Value, b: Value) -> Bool {
  a == b or (a.member("cve")?.text() is some(cve) and b.member("cve")?.text() == cve)
}

// The rule in SPEC.md's words. It doesn't use `statuses.group_of`, so that it checks that table
// too.
pub spec fn contradict(a: Status, b: Status) -> Bool {
  a != b
    and a != :recommended
    and b != :recommended
    and not (means_affected(a) and means_affected(b))
    and not (means_fixed(a) and means_fixed(b))
}

spec fn means_affected(status: Status) -> Bool {
  status is :first_affected | :known_affected | :last_affected
}

spec fn means_fixed(status: Status) -> Bool { status is :fixed | :first_fixed }

pub spec fn has_faulty_history(document: Document) -> Bool {
  opaque

  any tracking: Value {
    tracking.document == document
      and places.is_tracking(tracking)
      and not has_sound_history(tracking)
  }
}

pub spec fn has_sound_history(tracking: Value) -> Bool {
  opaque

  current = label_in(tracking, "version") else return false
  items = tracking.items_of("revision_history")
  status = tracking.member("status")?.text()
  (every item in items { revision_in(item) is not none })
    and is_sound(
      current,
      items.filter_map(item => revision_in(item)),
      status == "final" or status == "interim",
    )
}

pub spec fn has_disordered_history(document: Document) -> Bool {
  opaque

  any tracking: Value {
    tracking.document == document and places.is_tracking(tracking) and is_disordered(tracking)
  }
}

pub spec fn is_disordered(tracking: Value) -> Bool {
  opaque

  current = label_in(tracking, "version") else return true
  not is_in_step_by_release(
    current,
    tracking.items_of("revision_history").filter_map(item => revision_in(item)),
  )
}

// The part of `is_sound` that --warn can't waive. It goes by major, minor and patch alone. Rule 5
// also counts pre-release parts and kinds of number, which only history.tests checks.
pub spec fn is_in_step_by_release(current: Label, revisions: [Revision]) -> Bool {
  has_no_gap(revisions.map(revision => revision.number))
    and is_in_order(revisions)
    and is_highest(current, revisions)
}

pub spec fn label_in(object: Value, name: Str) -> Label? {
  written = try object.member(name)?.string()
  Label { version: try version.parse(written.text), written }
}

pub spec fn revision_in(item: Value) -> Revision? {
  Revision {
    number: try label_in(item, "number"),
    date: try instant.parse(try item.member("date")?.text()),
  }
}

pub spec fn is_sound(current: Label, revisions: [Revision], is_released: Bool) -> Bool {
  opaque

  numbers = revisions.map(revision => revision.number)
  (every number in numbers { number.version.scheme == current.version.scheme })
    and (every number in numbers { may_list(number.version, is_released) })
    and (not is_released or may_list(current.version, is_released))
    and has_no_repeat(numbers)
    and has_no_gap(numbers)
    and is_in_order(revisions)
    and is_highest(current, revisions)
}

// A history has no pre-release, and only a draft's has a version before 1.
pub spec fn may_list(number: Version, is_released: Bool) -> Bool {
  not number.is_prerelease() and (not is_released or number.release.major.value() >= 1)
}

pub spec fn has_no_repeat(numbers: [Label]) -> Bool {
  every j in 0..numbers.size {
    every i in 0..j { numbers[i].written.text != numbers[j].written.text }
  }
}

pub spec fn major_of(number: Label) -> Int { number.version.release.major.value() }

// Each major version after 1 has the one before it.
pub spec fn has_no_gap(numbers: [Label]) -> Bool {
  every number in numbers {
    major_of(number) <= 1 or any other in numbers { major_of(other) == major_of(number) - 1 }
  }
}

// No revision is dated after a higher one.
pub spec fn is_in_order(revisions: [Revision]) -> Bool {
  every early in revisions {
    every late in revisions {
      not (early.date < late.date and is_lower(late.number, early.number))
    }
  }
}

// The version is one of the revisions, and none is higher.
pub spec fn is_highest(current: Label, revisions: [Revision]) -> Bool {
  (any revision in revisions { not is_lower(revision.number, current) })
    and every revision in revisions { not is_lower(current, revision.number) }
}

// Compares major, minor and patch as whole numbers.
pub spec fn is_lower(a: Label, b: Label) -> Bool {
  opaque

  claim result == (a.version.release < b.version.release) by {
    version.order_is_numeric(a.version.release.major, b.version.release.major)
    version.order_is_numeric(a.version.release.minor, b.version.release.minor)
    version.order_is_numeric(a.version.release.patch, b.version.release.patch)
  }

  (x, y) = (a.version.release, b.version.release)
  if x.major.value() != y.major.value() { return x.major.value() < y.major.value() }
  if x.minor.value() != y.minor.value() { return x.minor.value() < y.minor.value() }
  x.patch.value() < y.patch.value()
}
