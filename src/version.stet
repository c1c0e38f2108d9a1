// A document's version, which is an integer or a semantic version (section 3.1.11).
part proofs/version

// A whole number of any length. Without leading zeros, a longer one is larger.
pub type Number { length: Size, digits: Text }
  claim @length == @digits.size > 0
  claim every digit in @digits.bytes { '0' <= digit <= '9' }
  claim @length == 1 or @digits[0] != '0'

Number is Ordered

Number is Shown {
  fn text(self) -> Text { @digits }
}

pub spec fn Number.value(self) -> Int {
  claim result >= 0

  value_of(@digits.bytes)
}

pub spec fn value_of(digits: [u8]) -> Int { value_of_digits(digits, 10) }

// Numbers compare as the whole numbers that they stand for.
pub proof fn order_is_numeric(a: Number, b: Number) {
  claim (a < b) == (a.value() < b.value())
  claim (a == b) == (a.value() == b.value())

  spec x = a.digits.bytes
  spec y = b.digits.bytes
  if x.size == y.size {
    same_length(x, y)
  } else if x.size < y.size {
    shorter_is_less(x, y)
  } else {
    shorter_is_less(y, x)
  }
}

pub fn Number.parse(text: Str) -> Number? {
  claim if result is some(number) { number.value() == value_of(text.bytes) }

  if not is_digits(text) or (text.size > 1 and text.starts_with("0")) { return none }
  Number { length: text.size, digits: text }
}

pub fn Number.zero() -> Number {
  claim result.value() == 0

  Number { length: 1, digits: "0" }
}

pub fn Number.next(self) -> Number {
  claim result.value() == @value() + 1

  digits = if @digits.bytes.find_last_where(digit => digit != '9') is some(at) {
    "{@digits[..at]}{Char(@digits[at] + 1)}" + "0".repeat(@length - at - 1)
  } else {
    "1" + "0".repeat(@length)
  }

  proof carries(
    @digits.bytes,
    digits.bytes,
    @digits.bytes.find_last_where(digit => digit != '9') else -1,
  )
  Number { length: digits.size, digits }
}

pub table Scheme | description: Str {
  integer        | "an integer"
  semantic       | "a semantic version"
}

// An integer version is all `major`.
pub data Release { major: Number, minor: Number = Number.zero(), patch: Number = Number.zero() }

Release is Ordered

// Build metadata is dropped, since no comparison may use it. `prerelease` is a `sort_key`.
pub data Version { scheme: Scheme, release: Release, prerelease: Text = "" }

pub fn Version.is_prerelease(self) -> Bool { not @prerelease.is_empty() }

// Orders versions as SemVer does, so a release comes after its pre-releases.
pub fn Version.rank(self) -> (Release, Bool, Text) { (@release, not @is_prerelease(), @prerelease) }

// Whether this is 0 or 0.y.z, which are for the time before the first release.
pub fn Version.is_initial_development(self) -> Bool {
  claim result == (@release.major.value() == 0) by {
    order_is_numeric(@release.major, Number.zero())
  }

  @release.major == Number.zero()
}

pub fn parse(text: Str) -> Version? {
  if Number.parse(text) is some(major) {
    return Version { scheme: :integer, release: Release { major } }
  }

  (before_build, build) = text.cut('+')
  (core, prerelease) = before_build.cut('-')
  if build is some(names) and not names.split('.').all(is_identifier) { return none }
  if prerelease is some(names) and not names.split('.').all(is_prerelease_identifier) {
    return none
  }

  [major, minor, patch] = core.split('.').list() else return none
  release = Release {
    major: try Number.parse(major),
    minor: try Number.parse(minor),
    patch: try Number.parse(patch),
  }

  names = prerelease else return Version { scheme: :semantic, release }
  Version { scheme: :semantic, release, prerelease: sort_key(names) }
}

// Respells a pre-release part so that it compares as text: name by name, with numbers before words,
// and a longer number after a shorter one. Space and # are below all that a name can hold, and ~ is
// above.
fn sort_key(prerelease: Str) -> Text {
  var key = ""
  for name in prerelease.split('.') {
    if is_digits(name) { key += "#" + "~".repeat(name.size) }
    key += "{name} "
  }

  key
}

fn is_digits(text: Str) -> Bool { not text.is_empty() and text.bytes.all(c => c.is_digit()) }

fn is_identifier(text: Str) -> Bool {
  not text.is_empty() and text.bytes.all(c => c.is_digit() or c.is_letter() or c == '-')
}

fn is_prerelease_identifier(text: Str) -> Bool {
  if is_digits(text) { Number.parse(text) is not none } else { is_identifier(text) }
}
