import ./samples { faults, messages }

// The changes that give the sample this status, version, and revisions with numbers and dates.
fn tracking(status: Str, current: Str, revisions: [(Text, Text)]) -> List<(Text, Text)> {
  items = revisions.map(((number, date)) => {
    "\{\"number\": \"{number}\", \"date\": \"{date}\", \"summary\": \"s\"}"
  })

  [
    ("/document/tracking/status", "\"{status}\""),
    ("/document/tracking/version", "\"{current}\""),
    ("/document/tracking/revision_history", "[" + items.join(",") + "]"),
  ]
}

fn day(n: Int) -> Text { "2026-03-{(n + 1).zero_pad(2)}T00:00:00Z" }

// The labels of the findings for revisions that are a day apart.
fn labels(status: Str, current: Str, numbers: Str) -> List<Text> {
  var revisions = List<(Text, Text)>()
  for at, number in numbers.words().list() { revisions.push((number, day(at))) }
  faults(tracking(status, current, revisions)).map(fault => "{fault.cut(' ').0}")
}

test "valid histories pass" {
  expect labels("final", "11", "1 2 3 4 5 6 7 8 9 10 11") == []
  expect labels("interim", "2.3.0+b", "1.0.0 1.9.0 1.10.5 2.3.0+a") == []
  expect labels("draft", "0", "0") == []
  expect labels("draft", "1.0.0-rc.1", "0.1.0 0.9.0 1.0.0") == []
}

test "each rule has its own finding" {
  expect labels("final", "3", "2 1 3") == ["6.1.14"]
  expect labels("final", "1.0.1", "1.0.0") == ["6.1.16"]
  expect labels("draft", "2.0.0-rc", "1.0.0") == ["6.1.16"]
  expect labels("final", "0.9.0", "0.9.0") == ["6.1.18", "6.1.17"]
  expect labels("interim", "1", "0 1") == ["6.1.18"]
  expect labels("draft", "1.0.0", "1.0.0-rc 1.0.0") == ["6.1.19"]
  expect labels("interim", "1.0.0-rc", "1.0.0") == ["6.1.20"]
  expect labels("final", "2", "2") == ["6.1.21"]
  expect labels("final", "3.0.0", "1.0.0 3.0.0") == ["6.1.21"]
  expect labels("final", "1", "1 1") == ["6.1.22"]
  expect labels("final", "2", "1.0.0 2") == ["6.1.30"]
  expect labels("final", "1.0.0", "1") == ["6.1.30"]
}

test "a gap names the first version that's missing, however large the next is" {
  huge = "99999999999999999999"
  expect messages(tracking("final", huge, [("1", day(0)), (huge, day(1))]))
    == ["the revision history skips version 2, before \"{huge}\""]
}

test "dates are compared in UTC" {
  (early, late) = ("2026-03-02T01:00:00+05:00", "2026-03-01T23:00:00Z")
  expect faults(tracking("final", "2", [("1", early), ("2", late)])) == []
  expect faults(tracking("final", "2", [("1", late), ("2", early)]))
    == ["6.1.14 /document/tracking/revision_history/0/number", "6.1.16 /document/tracking/version"]
}

test "a malformed revision isn't also said to be missing" {
  expect labels("final", "3", "1 v2 3") == ["schema"]
  expect faults(tracking("final", "2", [("1", day(0)), ("2", "today")]))
    == ["schema /document/tracking/revision_history/1/date"]
}

// A revision is a number from 0 to 3 and one of two days, so there are ties in any order.
test "every history of up to three revisions matches the standard's rules" {
  (size, current, is_draft) = (each(1..=3), each(0..4), each(false, true))
  for code in 0..(1 << (3 * size)) {
    revisions = List.filled_by(size, i => ((code >> (3 * i)) & 3, (code >> (3 * i + 2)) & 1))
    numbers = revisions.map(revision => revision.0)
    is_valid = revisions.all(a => revisions.all(b => not (a.1 < b.1 and a.0 > b.0)))
      and numbers.all(n => numbers.count(other => other == n) == 1)
      and numbers.all(n => n <= 1 or numbers.has(n - 1))
      and numbers.max() == current
      and (is_draft or not numbers.has(0))

    written: List<(Text, Text)> = revisions.map(((number, date)) => ("{number}", day(date)))
    changes = tracking(if is_draft { "draft" } else { "final" }, "{current}", written)
    expect faults(changes).is_empty() == is_valid
  }
}
