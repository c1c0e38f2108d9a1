// For one vulnerability, no product is in more than one status group.
part proofs/statuses

import ./findings { Finding, quoted, reports }
import ./located { String, Value }
import ./places
import ./repeats
import ./rules { contradict }
import ./schema { Status }
import ./structure { Advisory }

type Group = affected | not_affected | fixed | under_investigation

table group_of(status: Status) -> Group? {
  :first_affected or :known_affected or :last_affected => :affected
  :known_not_affected                                  => :not_affected
  :first_fixed or :fixed                               => :fixed
  :under_investigation                                 => :under_investigation
  :recommended                                         => none
}

// One product in one of a vulnerability's status lists.
data Listing { status: Status, product: String }

pub fn check(advisory: Advisory) -> List<Finding> {
  claim every finding in result { finding.check is :contradicting_status }
  claim if structure.is_well_formed(advisory.document) {
    reports(result, :contradicting_status) == rules.contradicts_itself(advisory.document)
  }

  all_lists = advisory.all(:object(:product_status))
  var found = List<Finding>()
  for at, lists in all_lists {
    invariant found.is_empty() == every done in 0..at { not has_conflict(all_lists[done]) }

    found += check_lists(lists)
  }

  proof findings.reports_only(found, :contradicting_status)
  prove if structure.is_well_formed(advisory.document) {
    found.is_empty() != rules.contradicts_itself(advisory.document)
  } by {
    conflicts_are_in_lists(advisory.document, all_lists)
  }

  found
}

fn check_lists(product_status: Value) -> List<Finding> {
  claim every finding in result { finding.check is :contradicting_status }
  claim result.is_empty() != has_conflict(product_status)

  find_contradictions(listings_in(product_status))
}

// They're in the order that they're written, so that it's the later of two that's blamed.
fn listings_in(product_status: Value) -> List<Listing> {
  claim every listing: Listing { result.has(listing) == listing.is_in(product_status) }

  var listings = List<Listing>()
  for at, status in Status.all {
    invariant every listing: Listing {
      listings.has(listing) == (listing.is_in(product_status) and Int(listing.status) < at)
    }

    listings += product_status.strings_of(status.name).map(product => Listing { status, product })
  }

  listings.sorted_by(listing => listing.product.value.id)
}

// Reports each listing whose group differs from the first that its product was given.
fn find_contradictions(listings: [Listing]) -> List<Finding> {
  claim every finding in result {
    finding.check is :contradicting_status and finding.check.is_error
  }

  claim result.is_empty() == every a in listings {
    every b in listings {
      not (a.product.text == b.product.text and contradict(a.status, b.status))
    }
  }

  // Nobody is told that they're safe by an advisory that also knows them to be affected.
  claim every safe in listings {
    if result.is_empty() and safe.status is :known_not_affected | :fixed {
      not listings.any(
        other => other.product.text == safe.product.text and other.status is :known_affected
      )
    }
  }

  // A recommendation gets a key of its own, so it's never compared with a status in a group.
  keys = listings.map(listing => (listing.product.text, group_of(listing.status) is none))
  firsts = repeats.first_positions(keys)
  var found = List<Finding>()
  for at, listing in listings {
    invariant found.is_empty() == every i in 0..at {
      group_of(listings[i].status) == group_of(listings[firsts[i]].status)
    }

    first = listings[firsts[at]]
    if group_of(listing.status) != group_of(first.status) {
      found.push(contradiction(first, listing))
    }
  }

  found
}

fn contradiction(first: Listing, second: Listing) -> Finding {
  both = "{first.status.name} and {second.status.name}"
  message = "product {quoted(first.product.text)} is both {both} for one vulnerability"
  Finding(:contradicting_status, second.product.value, message, first.product.value)
}
