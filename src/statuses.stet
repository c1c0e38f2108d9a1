// For one vulnerability, no product is in more than one status group. Here all the items of
// `vulnerabilities` that have the same CVE are one vulnerability.
part proofs/statuses

import ./findings { Finding, quoted, reports }
import ./located { Id, String, Value }
import ./places
import ./repeats
import ./rules { contradict }
import ./schema { Status }
import ./structure { Advisory }

type StatusGroup = affected | not_affected | fixed | under_investigation

table group_of(status: Status) -> StatusGroup? {
  :first_affected or :known_affected or :last_affected => :affected
  :known_not_affected                                  => :not_affected
  :first_fixed or :fixed                               => :fixed
  :under_investigation                                 => :under_investigation
  :recommended                                         => none
}

// One product in one of a vulnerability's status lists.
data Listing { status: Status, product: String }

// What a `product_status` is about. It stands alone if its item has no CVE, or if it's the item's
// second.
type Subject = cve(Str) | alone(Id)

pub fn check(advisory: Advisory) -> List<Finding> {
  claim every finding in result { finding.check is :contradicting_status }
  claim if structure.is_well_formed(advisory.document) {
    reports(result, :contradicting_status) == rules.contradicts_itself(advisory.document)
  }

  by_vulnerability = gather_by_vulnerability(advisory)
  var found = List<Finding>()
  for at, product_statuses in by_vulnerability {
    invariant found.is_empty() == every done in 0..at { not has_conflict(by_vulnerability[done]) }

    found += check_vulnerability(product_statuses)
  }

  proof findings.reports_only(found, :contradicting_status)
  prove if structure.is_well_formed(advisory.document) {
    found.is_empty() != rules.contradicts_itself(advisory.document)
  } by {
    conflicts_are_gathered(advisory.document, by_vulnerability)
  }

  found
}

// For each vulnerability, returns the `product_status` of each of its items, in the file's order.
//
// This starts from every `product_status`, and not from the items, since an item may have a second
// one that has to be checked too. But code can't go up from a value to its parent. So the items'
// CVEs are first put in a map, where `subject_of` looks each `product_status` up.
fn gather_by_vulnerability(advisory: Advisory) -> List<List<Value>> {
  from advisory
  claim if structure.is_well_formed(advisory.document) { are_gathered(result, advisory.document) }

  cves = cves_by_product_status(advisory.all(:object(:vulnerability)))
  product_statuses = advisory.all(:object(:product_status))
  by_subject = product_statuses.group_by(product_status => subject_of(product_status, cves))
  prove every a: Value {
    every b: Value {
      if structure.is_well_formed(advisory.document) {
        belong_together(a, b, advisory.document)
          == (product_statuses.has(a)
            and product_statuses.has(b)
            and subject_of(a, cves) == subject_of(b, cves))
      }
    }
  } by {
    cve_is_found(a, advisory, cves)
    cve_is_found(b, advisory, cves)
  }

  prove every product_status in product_statuses {
    by_subject.get(subject_of(product_status, cves)) is some(gathered)
      and by_subject.values().has(gathered)
      and every other in product_statuses {
        subject_of(other, cves) != subject_of(product_status, cves) or gathered.has(other)
      }
  }

  by_subject.values()
}

// Each item's CVE, by the place of its first `product_status`.
fn cves_by_product_status(items: [Value]) -> Map<Id, Str> {
  from items
  claim are_cves_of(result, items)

  var cves = Map<Id, Str>()
  for at, item in items {
    invariant are_cves_of(cves, items[..at])

    product_status = item.member("product_status") else continue
    cves[product_status.id] = item.member("cve")?.text() else continue
  }

  cves
}

fn subject_of(product_status: Value, cves: Map<Id, Str>) -> Subject {
  from cves

  if cves.get(product_status.id) is some(cve) { :cve(cve) } else { :alone(product_status.id) }
}

fn check_vulnerability(product_statuses: [Value]) -> List<Finding> {
  claim every finding in result { finding.check is :contradicting_status }
  claim result.is_empty() != has_conflict(product_statuses)

  find_contradictions(product_statuses.flat_map(product_status => listings_in(product_status)))
}

// They're in the order that they're written, so that it's the later of two that's blamed.
fn listings_in(product_status: Value) -> List<Listing> {
  claim every listing: Listing { result.has(listing) == listing.is_in(product_status) }

  var listings = List<Listing>()
  for at, status in Status.all {
    invariant every listing: Listing {
      listings.has(listing) == (listing.is_in(product_status) and Int(listing.status) < at)
    }

    listings += product_status.strings_of(status.name).map(product => Listing { status, product })
  }

  listings.sorted_by(listing => listing.product.value.id)
}

// Reports each listing whose group differs from the first that its product was given.
fn find_contradictions(listings: [Listing]) -> List<Finding> {
  claim every finding in result {
    finding.check is :contradicting_status and finding.check.is_error
  }

  claim result.is_empty() == every a in listings {
    every b in listings {
      not (a.product.text == b.product.text and contradict(a.status, b.status))
    }
  }

  // Nobody is told that they're safe by an advisory that also knows them to be affected.
  claim every safe in listings {
    if result.is_empty() and safe.status is :known_not_affected | :fixed {
      not listings.any(
        other => other.product.text == safe.product.text and other.status is :known_affected
      )
    }
  }

  // A recommendation gets a key of its own, so it's never compared with a status in a group.
  keys = listings.map(listing => (listing.product.text, group_of(listing.status) is none))
  firsts = repeats.first_positions(keys)
  var found = List<Finding>()
  for at, listing in listings {
    invariant found.is_empty() == every i in 0..at {
      group_of(listings[i].status) == group_of(listings[firsts[i]].status)
    }

    first = listings[firsts[at]]
    if group_of(listing.status) != group_of(first.status) {
      found.push(contradiction(first, listing))
    }
  }

  found
}

fn contradiction(first: Listing, second: Listing) -> Finding {
  both = "{first.status.name} and {second.status.name}"
  message = "product {quoted(first.product.text)} is both {both} for one vulnerability"
  Finding(:contradicting_status, second.product.value, message, first.product.value)
}
