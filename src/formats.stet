// The forms that CSAF's schema gives to strings.
import ./cpe
import ./forms
import ./instant
import ./version

// `expected` completes the words "must be".
pub table Format    | expected: Str {
  text              | "a string that isn't empty"
  date_time         | "an RFC 3339 timestamp such as 2026-03-02T10:00:00Z"
  uri               | "a URI such as https://example.com/a%20b"
  version           | "a version such as 2 or 1.0.3"
  language          | "a language tag such as en or de-AT"
  tracking_id       | "one line with no whitespace at either end"
  document_category | "one line with no whitespace, hyphen, underscore or dot at either end"
  cve               | "a CVE ID such as CVE-2026-10001"
  cwe               | "a CWE ID such as CWE-22"
  hash              | "at least 32 hexadecimal digits"
  purl              | "a package URL such as pkg:npm/example@1.0"
  cpe               | "a well-formed CPE 2.2 or 2.3 name"
}

pub fn Format.accepts(self, text: Str) -> Bool {
  claim if self is :cpe { result == forms.is_cpe(text) }
  claim if self is :purl and result { forms.has_package_name(text) }

  match self {
    :text => not text.is_empty()
    :date_time => instant.parse(text) is not none
    :uri => is_uri(text)
    :version => version.parse(text) is not none
    :language => is_language_tag(text)
    :tracking_id => is_trimmed_line(text, "")
    :document_category => is_trimmed_line(text, "-_.")
    :cve => is_cve(text)
    :cwe => text.strip_prefix("CWE-") is some(n) and is_run(n, digits, 1, 6) and n[0] != '0'
    :hash => is_run(text, hex_digits, 32)
    :purl => is_purl(text)
    :cpe => cpe.is_name(text)
  }
}

const digits = ascii_set_where(c => c.is_digit())
const hex_digits = ascii_set("0123456789abcdefABCDEF")
const letters = ascii_set_where(c => c.is_letter())
const alphanumerics = ascii_set_where(c => c.is_letter() or c.is_digit())
const scheme_bytes = ascii_set_where(c => alphanumerics.has(c) or "+-.".has(c))
const uri_bytes = ascii_set_where(c => alphanumerics.has(c) or "-._~:/?#[]@!$&'()*+,;=%".has(c))

// Whether the text is made only of bytes from the set, and its size is within the limits.
fn is_run(text: [u8], set: AsciiSet, least: Int, most: Int = Int.max_value()) -> Bool {
  least <= text.size <= most and text.skip(0, set) == text.size
}

// This checks RFC 3986's scheme, characters and escapes, and not the grammar of each part. The url
// module refuses some valid URIs, and accepts characters that no URI may have.
fn is_uri(text: Str) -> Bool {
  (scheme, some(rest)) = text.cut(':') else return false
  is_run(scheme, scheme_bytes, 1)
    and scheme[0].is_letter()
    and is_run(rest, uri_bytes, 0)
    and rest.count("#") <= 1
    and rest.split('%').list()[1..].all(escaped => escaped.skip(0, hex_digits) >= 2)
}

fn is_purl(text: Str) -> Bool {
  claim if result { forms.has_package_name(text) }

  (kind, some(rest)) = (text.strip_prefix("pkg:") else return false).cut('/') else return false
  is_uri(text) and is_run(kind, scheme_bytes, 1) and not kind[0].is_digit() and names_package(rest)
}

const path_ends = ascii_set("?#")

// `rest` is what follows a package URL's type. Its name is the path's last piece that isn't empty,
// and an @ at the start of that piece would begin the version.
fn names_package(rest: [u8]) -> Bool {
  claim result == forms.ends_in_name(forms.path_of(rest).parts('/'))

  path = rest[..(rest.find_in(path_ends) else rest.size)]
  spec pieces = path.parts('/')
  var is_named = false
  for at, piece in path.split('/') {
    invariant at <= pieces.size and _rest.remaining() == pieces[at..]
    invariant is_named == forms.ends_in_name(pieces[..at])

    if not piece.is_empty() { is_named = piece[0] != '@' }
  }

  is_named
}

fn is_cve(text: Str) -> Bool {
  ["CVE", year, number] = text.split('-').list() else return false
  is_run(year, digits, 4, 4) and is_run(number, digits, 4)
}

// The schema's patterns are JavaScript's, so these are its line terminators and its \s.
fn is_line_break(c: Char) -> Bool { c is '\n' | '\r' | '\u{2028}' | '\u{2029}' }

pub fn is_whitespace(c: Char) -> Bool {
  is_line_break(c)
    or c is '\t'..='\r' | ' ' | '\u{A0}' | '\u{1680}' | '\u{2000}'..='\u{200A}'
    or c is '\u{202F}' | '\u{205F}' | '\u{3000}' | '\u{FEFF}'
}

fn is_trimmed_line(text: Str, banned_at_ends: Str) -> Bool {
  chars = text.char_list()
  ends = [chars.first() else return false, chars.last() else return false]
  not chars.any(is_line_break)
    and not ends.any(c => is_whitespace(c) or banned_at_ends.char_list().has(c))
}

// BCP 47's grammar, without the grandfathered tags that the schema leaves out.
fn is_language_tag(text: Str) -> Bool {
  tag = text.lower_ascii()
  if tag is "i-default" | "i-mingo" { return true }
  subtags = tag.split('-').list()
  if not subtags.all(subtag => is_run(subtag, alphanumerics, 1, 8)) { return false }

  // Whatever follows an x is for private use.
  private_start = subtags.find_where(subtag => subtag == "x") else subtags.size
  if private_start == subtags.size - 1 { return false }
  private_start == 0 or is_public_tag(subtags[..private_start])
}

// Each subtag is one to eight letters or digits.
fn is_public_tag(subtags: [Str]) -> Bool {
  require not subtags.is_empty()

  if not is_run(subtags[0], letters, 2) { return false }
  var at: Size = 1
  if subtags[0].size <= 3 {
    at = skip(subtags, at, 3, extended => is_run(extended, letters, 3, 3))
  }

  at = skip(subtags, at, 1, script => is_run(script, letters, 4, 4))
  at = skip(subtags, at, 1, region => is_run(region, letters, 2, 2) or is_run(region, digits, 3, 3))
  at = skip(subtags, at, subtags.size, variant => {
    variant.size >= 5 or (variant.size == 4 and variant[0].is_digit())
  })

  // An extension is one character, followed by at least one longer subtag.
  while at < subtags.size {
    end = skip(subtags, at + 1, subtags.size, subtag => subtag.size >= 2)
    if subtags[at].size != 1 or end == at + 1 { return false }
    at = end
  }

  true
}

// Returns the position after a run of at most `most` subtags that fit.
fn skip(subtags: [Str], start: Size, most: Size, fits: fn(Str) -> Bool) -> Size {
  claim result >= start

  var at = start
  while at < subtags.size and at - start < most and fits(subtags[at]) { at += 1 }
  at
}
