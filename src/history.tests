import time
import server/scenarios { CommandResult }
import ./advisories { advisory, revision }
import ./findings { Check }
import ./main { run }
import ./report { Policy }
import ./samples { faults, faults_and_causes_in, messages, sample }
import ./validate { validate }

// The changes that give the sample this status, version, and revisions with numbers and dates.
fn tracking(status: Str, current: Str, revisions: [(Text, Text)]) -> List<(Text, Text)> {
  items = revisions.map(((number, date)) => revision(number, date))
  [
    ("/document/tracking/status", "\"{status}\""),
    ("/document/tracking/version", "\"{current}\""),
    ("/document/tracking/revision_history", "[" + items.join(",") + "]"),
  ]
}

fn day(n: Int) -> Text { "2026-03-{(n + 1).zero_pad(2)}T00:00:00Z" }

// An advisory with revisions that are a day apart.
fn daily(status: Str, current: Str, numbers: Str) -> Text {
  var revisions = List<Text>()
  for at, number in numbers.words().list() { revisions.push(revision(number, day(at))) }
  advisory(status: status, version: current, revisions: revisions)
}

fn labels(status: Str, current: Str, numbers: Str) -> List<Text> {
  validate(daily(status, current, numbers)).map(finding => "{finding.check.label}")
}

// Whether it's valid when --warn names every test.
fn can_pass(file: Str) -> Bool {
  report.verdict(validate(file), Policy { warned: Check.all }) is :valid
}

test "valid histories pass" {
  expect labels("final", "11", "1 2 3 4 5 6 7 8 9 10 11") == []
  expect labels("interim", "2.3.0+b", "1.0.0 1.9.0 1.10.5 2.3.0+a") == []
  expect labels("draft", "0", "0") == []
  expect labels("draft", "1.0.0-rc.1", "0.1.0 0.9.0 1.0.0") == []
}

test "each rule has its own finding" {
  expect labels("final", "3", "2 1 3") == ["6.1.14"]
  expect labels("final", "1.0.1", "1.0.0") == ["6.1.16"]
  expect labels("draft", "2.0.0-rc", "1.0.0") == ["6.1.16"]
  expect labels("final", "0.9.0", "0.9.0") == ["6.1.17", "6.1.18"]
  expect labels("interim", "1", "0 1") == ["6.1.18"]
  expect labels("draft", "1.0.0", "1.0.0-rc 1.0.0") == ["6.1.19"]
  expect labels("interim", "1.0.0-rc", "1.0.0") == ["6.1.20"]
  expect labels("final", "2", "2") == ["6.1.21"]
  expect labels("final", "3.0.0", "1.0.0 3.0.0") == ["6.1.21"]
  expect labels("final", "1", "1 1") == ["6.1.22"]
  expect labels("final", "2", "1.0.0 2") == ["6.1.30"]
  expect labels("final", "1.0.0", "1") == ["6.1.30"]
}

test "--warn can pass a blemished history that's in step with its version" {
  (status, current, numbers) = each(
    ("final", "0.9.0", "0.9.0"),
    ("final", "1", "0 1 1"),
    ("final", "2", "1.0.0 2"),
    ("final", "1.0.0", "1.0.0-rc.9 1.0.0-rc.10 1.0.0"),
    ("final", "1.0.0-rc+b", "1.0.0-rc"),
    ("draft", "1.0.0-rc.2", "1.0.0-rc.1"),
  )

  expect labels(status, current, numbers) != [] and can_pass(daily(status, current, numbers))
}

test "--warn can't pass a history that's out of step, whichever test reports it" {
  (current, numbers, label) = each(
    ("3", "2 1 3", "6.1.14"),
    ("3", "2 1.0.0 3", "6.1.30"),
    ("3", "1.0.0 3", "6.1.30"),
    ("1", "1 2.0.0", "6.1.30"),
    ("1.0.0", "1", "6.1.30"),
    ("1.0.0", "1.0.0 1.0.0-rc", "6.1.19"),
    ("1.0.0", "1.0.0-rc", "6.1.19"),
    ("1.0.0-rc", "1.0.0", "6.1.20"),
  )

  expect labels("final", current, numbers) == [label]
  expect not can_pass(daily("final", current, numbers))
  expect not can_pass(daily("final", "1.0.0", "1.0.0-rc.10 1.0.0-rc.9 1.0.0"))
  expect not can_pass(daily("final", "1.0.0-rc.2", "1.0.0-rc.1"))
}

test "a pre-release can be a warning beside a finding that says the history is out of step" {
  found = validate(daily("final", "3.0.0", "1.0.0-rc 3.0.0"))
  expect report.summary("f", found, Policy { warned: Check.all })
    == "f: invalid, 1 error, 1 warning\n"
}

test "a gap names the first version that's missing, however large the next is" {
  huge = "99999999999999999999"
  expect messages(tracking("final", huge, [("1", day(0)), (huge, day(1))]))
    == ["the revision history skips version 2, before \"{huge}\""]
}

test "dates are compared in UTC" {
  (early, late) = ("2026-03-02T01:00:00+05:00", "2026-03-01T23:00:00Z")
  expect faults(tracking("final", "2", [("1", early), ("2", late)])) == []
  expect faults(tracking("final", "2", [("1", late), ("2", early)]))
    == ["6.1.14 /document/tracking/revision_history/0/number", "6.1.16 /document/tracking/version"]
}

test "a malformed revision isn't also said to be missing" {
  expect labels("final", "3", "1 v2 3") == ["schema"]
  expect faults(tracking("final", "2", [("1", day(0)), ("2", "today")]))
    == ["schema /document/tracking/revision_history/1/date"]
}

// A revision is a number from 0 to 3 and one of two days, so there are ties in any order.
test "every history of up to three revisions matches the standard's rules" {
  (size, current, is_draft) = (each(1..=3), each(0..4), each(false, true))
  for code in 0..(1 << (3 * size)) {
    revisions = List.filled_by(size, i => ((code >> (3 * i)) & 3, (code >> (3 * i + 2)) & 1))
    numbers = revisions.map(revision => revision.0)
    is_valid = revisions.all(a => revisions.all(b => not (a.1 < b.1 and a.0 > b.0)))
      and numbers.all(n => numbers.count(other => other == n) == 1)
      and numbers.all(n => n <= 1 or numbers.has(n - 1))
      and numbers.max() == current
      and (is_draft or not numbers.has(0))

    written: List<(Text, Text)> = revisions.map(((number, date)) => ("{number}", day(date)))
    changes = tracking(if is_draft { "draft" } else { "final" }, "{current}", written)
    expect faults(changes).is_empty() == is_valid
  }
}

test "each finding about a history is explained, and those at one place keep their order"
    with scenarios {
  zones = advisory(version: "2", revisions: [
    revision("1", "2026-03-01T23:00:00Z"),
    revision("2", "2026-03-02T01:00:00+05:00"),
  ])

  files: List<(Text, Text)> = [
    ("zones.json", zones),
    ("early.json", daily("interim", "0.9.0", "0.9.0")),
    ("all.json", daily("final", "1", "0.1.0-rc 0.1.0-rc 1")),
    ("draft.json", daily("draft", "1.0.0-rc.1", "0.9.0 1.0.0")),
  ]

  report = """
    zones.json:1:232: error: the version is "2", but the latest revision is "1" [6.1.16]
      at /document/tracking/version
      see /document/tracking/revision_history/0/number (1:397)
    zones.json:1:397: error: revision "1" is dated after the higher revision "2" [6.1.14]
      at /document/tracking/revision_history/0/number
      see /document/tracking/revision_history/1/number (1:473)
    zones.json: invalid, 2 errors
    early.json:1:234: error: only a draft may have version "0.9.0", which is before version 1 [6.1.17]
      at /document/tracking/version
    early.json:1:403: error: only a draft may list revision "0.9.0", which is before version 1 [6.1.18]
      at /document/tracking/revision_history/0/number
    early.json: invalid, 2 errors
    all.json:1:397: error: the revision history can't list the pre-release "0.1.0-rc" [6.1.19]
      at /document/tracking/revision_history/0/number
    all.json:1:397: error: only a draft may list revision "0.1.0-rc", which is before version 1 [6.1.18]
      at /document/tracking/revision_history/0/number
    all.json:1:397: error: "0.1.0-rc" is a semantic version, but "1" is an integer [6.1.30]
      at /document/tracking/revision_history/0/number
      see /document/tracking/version (1:232)
    all.json:1:475: error: revision "0.1.0-rc" is listed more than once [6.1.22]
      at /document/tracking/revision_history/1/number
      see /document/tracking/revision_history/0/number (1:397)
    all.json:1:475: error: the revision history can't list the pre-release "0.1.0-rc" [6.1.19]
      at /document/tracking/revision_history/1/number
    all.json:1:475: error: only a draft may list revision "0.1.0-rc", which is before version 1 [6.1.18]
      at /document/tracking/revision_history/1/number
    all.json:1:475: error: "0.1.0-rc" is a semantic version, but "1" is an integer [6.1.30]
      at /document/tracking/revision_history/1/number
      see /document/tracking/version (1:232)
    all.json: invalid, 7 errors
    draft.json: valid

    """

  expect run("zones.json early.json all.json draft.json", files)
    == CommandResult { exit_code: 1, stdout: report }
}

const warn_of_three = "--warn 6.1.19 --warn 6.1.20 --warn 6.1.30"

test "--warn lowers 6.1.19, 6.1.20 and 6.1.30 in a history that's in step" with scenarios {
  files: List<(Text, Text)> = [
    ("rising.json", daily("final", "1.0.0", "1.0.0-rc.9 1.0.0-rc.10 1.0.0")),
    ("same.json", daily("final", "1.0.0-rc+b", "1.0.0-rc")),
    ("kinds.json", daily("final", "2", "1.0.0 2")),
  ]

  report = """
    rising.json:1:401: warning: the revision history can't list the pre-release "1.0.0-rc.9" [6.1.19]
      at /document/tracking/revision_history/0/number
    rising.json:1:481: warning: the revision history can't list the pre-release "1.0.0-rc.10" [6.1.19]
      at /document/tracking/revision_history/1/number
    rising.json: valid, 2 warnings
    same.json:1:232: warning: only a draft may have the pre-release version "1.0.0-rc+b" [6.1.20]
      at /document/tracking/version
    same.json:1:406: warning: the revision history can't list the pre-release "1.0.0-rc" [6.1.19]
      at /document/tracking/revision_history/0/number
    same.json: valid, 2 warnings
    kinds.json:1:397: warning: "1.0.0" is a semantic version, but "2" is an integer [6.1.30]
      at /document/tracking/revision_history/0/number
      see /document/tracking/version (1:232)
    kinds.json: valid, 1 warning

    """

  expect run("{warn_of_three} rising.json same.json kinds.json", files)
    == CommandResult { stdout: report }
}

test "those three stay errors where they hide disorder, and 6.1.22 doesn't" with scenarios {
  files: List<(Text, Text)> = [
    ("falling.json", daily("final", "1.0.0", "1.0.0-rc.10 1.0.0-rc.9 1.0.0")),
    ("other.json", daily("final", "1.0.0-rc", "1.0.0")),
    ("gap.json", daily("final", "3", "1.0.0 3 3")),
  ]

  report = """
    falling.json:1:401: error: the revision history can't list the pre-release "1.0.0-rc.10" [6.1.19]
      at /document/tracking/revision_history/0/number
    falling.json:1:482: error: the revision history can't list the pre-release "1.0.0-rc.9" [6.1.19]
      at /document/tracking/revision_history/1/number
    falling.json: invalid, 2 errors
    other.json:1:232: error: only a draft may have the pre-release version "1.0.0-rc" [6.1.20]
      at /document/tracking/version
    other.json: invalid, 1 error
    gap.json:1:397: error: "1.0.0" is a semantic version, but "3" is an integer [6.1.30]
      at /document/tracking/revision_history/0/number
      see /document/tracking/version (1:232)
    gap.json:1:543: warning: revision "3" is listed more than once [6.1.22]
      at /document/tracking/revision_history/2/number
      see /document/tracking/revision_history/1/number (1:472)
    gap.json: invalid, 1 error, 1 warning

    """

  stderr = """
    csaf-validate: --warn 6.1.19 left errors that must never pass
    csaf-validate: --warn 6.1.20 left errors that must never pass
    csaf-validate: --warn 6.1.30 left errors that must never pass

    """

  expect run("{warn_of_three} --warn 6.1.22 falling.json other.json gap.json", files)
    == CommandResult { exit_code: 1, stdout: report, stderr }
}

test "they're lowered where the disorder has its own finding, or a date is malformed"
    with scenarios {
  unread = advisory(version: "3.0.0", revisions: [
    revision("1.0.0-rc", day(0)),
    revision("3.0.0", "today"),
  ])

  files: List<(Text, Text)> = [
    ("told.json", daily("final", "3.0.0", "1.0.0-rc 3.0.0")),
    ("unread.json", unread),
  ]

  report = """
    told.json:1:401: warning: the revision history can't list the pre-release "1.0.0-rc" [6.1.19]
      at /document/tracking/revision_history/0/number
    told.json:1:479: error: the revision history skips version 2, before "3.0.0" [6.1.21]
      at /document/tracking/revision_history/1/number
    told.json: invalid, 1 error, 1 warning
    unread.json:1:401: warning: the revision history can't list the pre-release "1.0.0-rc" [6.1.19]
      at /document/tracking/revision_history/0/number
    unread.json:1:445: error: "date" must be an RFC 3339 timestamp such as 2026-03-02T10:00:00Z, not "today" [schema]
      at /document/tracking/revision_history/1/date
    unread.json: invalid, 1 error, 1 warning

    """

  expect run("{warn_of_three} told.json unread.json", files)
    == CommandResult { exit_code: 1, stdout: report }
}

// The rest of this file is a model, which starts from a valid history and may then make slips in
// it.

type Part = major | minor | patch
type Suffix = plain | build_a | build_b | prerelease

data Name { is_semantic: Bool, release: (i128, i128, i128), suffix: Suffix = :plain }

// A time is in half seconds. The same one can be spelled with different offsets.
data Entry { name: Name, time: Int, offset: Offset, has_bad_number: Bool, has_bad_date: Bool }

table Offset | hours: Int | written: Str {
  utc        | 0          | "Z"
  ahead      | 9          | "+09:00"
  behind     | -9         | "-09:00"
}

// These make numbers that sort differently as text, or that don't fit in 64 bits.
table Jump | size: i128 {
  one      | 1
  eight    | 8
  nine     | 9
  huge     | 99_999_999_999_999_999_999
}

data Update { part: Part, jump: Jump, is_later: Bool, offset: Offset }

type Rename = add(Part, Jump) | subtract(Part) | suffix(Suffix) | other_scheme

type Slip =
  | drop(u8)
  | repeat(u8)
  | swap_with_first(u8)
  | redate(u8, like: u8)
  | rename(u8, Rename)
  | rename_version(Rename)
  | spoil_number(u8)
  | spoil_date(u8)

type Slips = List<Slip> where it.size <= 3
type Status = draft | interim | final

data Story {
  status: Status,
  is_semantic: Bool,
  starts_at_zero: Bool,
  is_long: Bool,
  updates: List<Update>,
  slips: Slips,
}

data History { status: Status, current: Name, entries: List<Entry> }

fn Name.written(self) -> Text {
  (major, minor, patch) = @release
  if not @is_semantic { return "{major}" }
  "{major}.{minor}.{patch}" + match @suffix {
    :plain => ""
    :build_a => "+a"
    :build_b => "+b-1"
    :prerelease => "-rc.1+a"
  }
}

fn Name.rename(edit self, rename: Rename) {
  (major, minor, patch) = @release
  match rename {
    :add(:major, jump) => @release = (major + jump.size, 0, 0)
    :add(:minor, jump) => @release = (major, minor + jump.size, 0)
    :add(:patch, jump) => @release = (major, minor, patch + jump.size)
    :subtract(:major) => @release.0 = max(major - 1, 0)
    :subtract(:minor) => @release.1 = max(minor - 1, 0)
    :subtract(:patch) => @release.2 = max(patch - 1, 0)
    :suffix(suffix) => @suffix = suffix
    :other_scheme => @is_semantic = not @is_semantic
  }

  if not @is_semantic {
    self = Name { is_semantic: false, release: (@release.0, 0, 0) }
  }
}

fn Entry.written(self) -> (Text, Text) {
  local = time.format(Moment.from_ms(1_772_409_590_000 + @time * 500) + 1h * @offset.hours)
  date = if @has_bad_date { "2026-02-30T00:00:00Z" } else { local.replace("Z", @offset.written) }
  (if @has_bad_number { "0{@name.written()}" } else { @name.written() }, date)
}

fn Story.history(self) -> History {
  var name = Name {
    is_semantic: @is_semantic,
    release: (if @starts_at_zero { 0 } else { 1 }, 0, 0),
  }

  var entry = Entry { name, time: 0, offset: :utc, has_bad_number: false, has_bad_date: false }
  var entries: List<Entry> = [entry]
  major = Update { part: :major, jump: :one, is_later: false, offset: :utc }
  for update in List.filled(if @is_long { 8 } else { 0 }, major) + @updates {
    is_major = update.part is :major or not @is_semantic
    name.rename(if is_major { :add(:major, :one) } else { :add(update.part, update.jump) })
    entry = Entry { ..entry, name, time: entry.time + Int(update.is_later), offset: update.offset }
    entries.push(entry)
  }

  var history = History { status: @status, current: name, entries }
  for slip in @slips { history.make(slip) }
  history
}

fn History.make(edit self, slip: Slip) {
  size = @entries.size
  match slip {
    :drop(at) => if size > 1 { @entries.remove(at % size) }
    :repeat(at) => @entries.push(@entries[at % size])
    :swap_with_first(at) => @entries.swap(0, at % size)
    :redate(at, like) => @entries[at % size].time = @entries[like % size].time
    :rename(at, rename) => @entries[at % size].name.rename(rename)
    :rename_version(rename) => @current.rename(rename)
    :spoil_number(at) => @entries[at % size].has_bad_number = true
    :spoil_date(at) => @entries[at % size].has_bad_date = true
  }
}

const version_at = "/document/tracking/version"

fn revision_at(at: Int) -> Text { "/document/tracking/revision_history/{at}" }
fn number_at(at: Int) -> Text { "{revision_at(at)}/number" }

// The faults that don't depend on the revisions' order.
fn History.naming_faults(self) -> List<Text> {
  var found = List<Text>()
  is_draft = @status is :draft
  if not is_draft and @current.suffix is :prerelease {
    found.push("6.1.20 {version_at}")
  } else if not is_draft and @current.release.0 == 0 {
    found.push("6.1.17 {version_at}")
  }

  for at, entry in @entries {
    if entry.has_bad_date { found.push("schema {revision_at(at)}/date") }
    if entry.has_bad_number {
      found.push("schema {number_at(at)}")
      continue
    }

    if entry.name.suffix is :prerelease { found.push("6.1.19 {number_at(at)}") }
    if not is_draft and entry.name.release.0 == 0 { found.push("6.1.18 {number_at(at)}") }
    if entry.name.is_semantic != @current.is_semantic {
      found.push("6.1.30 {number_at(at)} see {version_at}")
    }

    first = @entries[..at].find_where(each => each.name == entry.name and not each.has_bad_number)
    if first is some(other) { found.push("6.1.22 {number_at(at)} see {number_at(other)}") }
  }

  found
}

fn History.order_faults(self) -> List<Text> {
  var found = List<Text>()
  can_be_ordered = @entries.all(each => {
    not each.has_bad_date
      and not each.has_bad_number
      and each.name.is_semantic == @current.is_semantic
  })

  if not can_be_ordered { return [] }
  keys = List.filled_by(@entries.size, at => (@entries[at].time, @entries[at].name.release, at))
  for key in keys {
    (_, release, at) = key
    if keys.filter(other => other < key).max() is some(previous) and previous.1 > release {
      found.push("6.1.14 {number_at(at)} see {number_at(previous.2)}")
    }

    starts_its_major =
      not keys.any(each => each.1.0 == release.0 and (each.1, each.2) < (release, at))
    if starts_its_major and release.0 > 1 and not keys.any(each => each.1.0 == release.0 - 1) {
      found.push("6.1.21 {number_at(at)}")
    }

    if keys.max() == key and release != @current.release {
      found.push("6.1.16 {version_at} see {number_at(at)}")
    }
  }

  found
}

test "a history has just the findings that a plain model says, in their places" (story: Story) {
  history = story.history()
  found = faults_and_causes_in(history.advisory())
  expect found.sorted() == (history.naming_faults() + history.order_faults()).sorted()
  if story.slips.is_empty() and (story.status is :draft or not story.starts_at_zero) {
    expect found == []
  }
}

fn Name.rank(self) -> ((i128, i128, i128), Bool) { (@release, @suffix is not :prerelease) }

// All of rule 5 in NOTES.md, with its pre-release parts and kinds of number.
fn History.is_fully_in_step(self) -> Bool {
  names = @entries.map(entry => entry.name)
  majors = names.map(name => name.release.0)
  @entries.all(a => @entries.all(b => not (a.time < b.time and a.name.rank() > b.name.rank())))
    and majors.all(major => major <= 1 or majors.has(major - 1))
    and names.any(name => {
      names.all(other => other.rank() <= name.rank())
        and name.is_semantic == @current.is_semantic
        and name.release == @current.release
        and (@status is :draft or name.rank() == @current.rank())
    })
}

fn History.advisory(self) -> Text {
  sample(tracking(@status.name, @current.written(), @entries.map(entry => entry.written())))
}

test "--warn can pass just the histories that the model says are in step" (story: Story) {
  history = story.history()
  is_spoiled = history.entries.any(entry => entry.has_bad_number or entry.has_bad_date)
  expect can_pass(history.advisory()) == (history.is_fully_in_step() and not is_spoiled)
}

test "so it can of every history of two revisions, with ties, pre-releases and both kinds" {
  var names = List<Name>()
  for major in 1..=2 {
    name = Name { is_semantic: true, release: (major, 0, 0) }
    names += [name, Name { ..name, suffix: :prerelease }, Name { ..name, is_semantic: false }]
  }

  (status, current, time) = (each(Status.draft, Status.final), each(names), each(0, 1))
  for name in names {
    first = Entry { name, time: 0, offset: :utc, has_bad_number: false, has_bad_date: false }
    for other in names {
      history = History { status, current, entries: [first, Entry { ..first, name: other, time }] }
      expect can_pass(history.advisory()) == history.is_fully_in_step()
    }
  }
}
