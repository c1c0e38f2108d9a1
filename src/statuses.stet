// For one vulnerability, no product is in more than one status group. Here all the items of
// `vulnerabilities` that have the same CVE are one vulnerability.
part proofs/statuses

import ./findings { Finding, quoted, reports }
import ./located { Id, String, Value }
import ./places
import ./repeats
import ./rules { contradict }
import ./schema { Status }
import ./structure { Advisory }

type Group = affected | not_affected | fixed | under_investigation

table group_of(status: Status) -> Group? {
  :first_affected or :known_affected or :last_affected => :affected
  :known_not_affected                                  => :not_affected
  :first_fixed or :fixed                               => :fixed
  :under_investigation                                 => :under_investigation
  :recommended                                         => none
}

// One product in one of a vulnerability's status lists.
data Listing { status: Status, product: String }

// What a `product_status` is about. One with no CVE stands alone.
type Subject = cve(Str) | alone(Id)

pub fn check(advisory: Advisory) -> List<Finding> {
  claim every finding in result { finding.check is :contradicting_status }
  claim if structure.is_well_formed(advisory.document) {
    reports(result, :contradicting_status) == rules.contradicts_itself(advisory.document)
  }

  vulnerabilities = lists_by_vulnerability(advisory)
  var found = List<Finding>()
  for at, all_lists in vulnerabilities {
    invariant found.is_empty() == every done in 0..at { not has_conflict(vulnerabilities[done]) }

    found += check_lists(all_lists)
  }

  proof findings.reports_only(found, :contradicting_status)
  prove if structure.is_well_formed(advisory.document) {
    found.is_empty() != rules.contradicts_itself(advisory.document)
  } by {
    conflicts_are_in_lists(advisory.document, vulnerabilities)
  }

  found
}

// For each vulnerability, returns the `product_status` of each of its items, in the file's order.
fn lists_by_vulnerability(advisory: Advisory) -> List<List<Value>> {
  from advisory
  claim if structure.is_well_formed(advisory.document) { are_gathered(result, advisory.document) }

  cves = cves_by_lists(advisory.all(:object(:vulnerability)))
  all_lists = advisory.all(:object(:product_status))
  groups = all_lists.group_by(lists => subject_of(lists, cves))
  prove every a: Value {
    every b: Value {
      if structure.is_well_formed(advisory.document) {
        belong_together(a, b, advisory.document)
          == (all_lists.has(a) and all_lists.has(b) and subject_of(a, cves) == subject_of(b, cves))
      }
    }
  } by {
    cve_is_found(a, advisory, cves)
    cve_is_found(b, advisory, cves)
  }

  prove every lists in all_lists {
    groups.get(subject_of(lists, cves)) is some(group)
      and groups.values().has(group)
      and every other in all_lists {
        subject_of(other, cves) != subject_of(lists, cves) or group.has(other)
      }
  }

  groups.values()
}

// Each item's CVE, by the place of its `product_status`.
fn cves_by_lists(items: [Value]) -> Map<Id, Str> {
  from items
  claim are_cves_of(result, items)

  var cves = Map<Id, Str>()
  for at, item in items {
    invariant are_cves_of(cves, items[..at])

    lists = item.member("product_status") else continue
    cves[lists.id] = item.member("cve")?.text() else continue
  }

  cves
}

fn subject_of(lists: Value, cves: Map<Id, Str>) -> Subject {
  from cves

  if cves.get(lists.id) is some(cve) { :cve(cve) } else { :alone(lists.id) }
}

fn check_lists(all_lists: [Value]) -> List<Finding> {
  claim every finding in result { finding.check is :contradicting_status }
  claim result.is_empty() != has_conflict(all_lists)

  find_contradictions(all_lists.flat_map(lists => listings_in(lists)))
}

// They're in the order that they're written, so that it's the later of two that's blamed.
fn listings_in(product_status: Value) -> List<Listing> {
  claim every listing: Listing { result.has(listing) == listing.is_in(product_status) }

  var listings = List<Listing>()
  for at, status in Status.all {
    invariant every listing: Listing {
      listings.has(listing) == (listing.is_in(product_status) and Int(listing.status) < at)
    }

    listings += product_status.strings_of(status.name).map(product => Listing { status, product })
  }

  listings.sorted_by(listing => listing.product.value.id)
}

// Reports each listing whose group differs from the first that its product was given.
fn find_contradictions(listings: [Listing]) -> List<Finding> {
  claim every finding in result {
    finding.check is :contradicting_status and finding.check.is_error
  }

  claim result.is_empty() == every a in listings {
    every b in listings {
      not (a.product.text == b.product.text and contradict(a.status, b.status))
    }
  }

  // Nobody is told that they're safe by an advisory that also knows them to be affected.
  claim every safe in listings {
    if result.is_empty() and safe.status is :known_not_affected | :fixed {
      not listings.any(
        other => other.product.text == safe.product.text and other.status is :known_affected
      )
    }
  }

  // A recommendation gets a key of its own, so it's never compared with a status in a group.
  keys = listings.map(listing => (listing.product.text, group_of(listing.status) is none))
  firsts = repeats.first_positions(keys)
  var found = List<Finding>()
  for at, listing in listings {
    invariant found.is_empty() == every i in 0..at {
      group_of(listings[i].status) == group_of(listings[firsts[i]].status)
    }

    first = listings[firsts[at]]
    if group_of(listing.status) != group_of(first.status) {
      found.push(contradiction(first, listing))
    }
  }

  found
}

fn contradiction(first: Listing, second: Listing) -> Finding {
  both = "{first.status.name} and {second.status.name}"
  message = "product {quoted(first.product.text)} is both {both} for one vulnerability"
  Finding(:contradicting_status, second.product.value, message, first.product.value)
}
