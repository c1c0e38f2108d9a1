// The two ways to write a CPE name, which identifies a product.
import ./forms

pub fn is_name(text: [u8]) -> Bool {
  claim result == forms.is_cpe(text)

  if text.strip_prefix("cpe:2.3:") is some(rest) { return is_2_3(rest) }
  text.lower_ascii().strip_prefix("cpe:/") is some(rest) and is_2_2(rest)
}

const plain_bytes = ascii_set_where(c => c.is_letter() or c.is_digit() or c is '-' | '.' | '_')
const escaped_bytes = ascii_set_where(c => c is '!'..='~' and not plain_bytes.has(c))
const uri_bytes = ascii_set_where(c => plain_bytes.has(c) or c is '~' | '%')

// The text is what follows "cpe:/", in lower case.
fn is_2_2(text: [u8]) -> Bool {
  claim result == forms.is_cpe_2_2(text)

  spec pieces = text.parts(':')
  for at, piece in text.split(':') {
    invariant at <= pieces.size and at <= 7 and _rest.remaining() == pieces[at..]
    invariant at == 0 or pieces[0] is [] | ['a'] | ['h'] | ['o']

    if at == 0 {
      if piece is not [] | ['a'] | ['h'] | ['o'] { return false }
    } else if at > 6 or not piece.all(c => uri_bytes.has(c)) {
      return false
    }
  }

  true
}

const field_count = 10
const language_field = 6

// The text is what follows "cpe:2.3:". It can't be split at its colons, since some may be escaped.
fn is_2_3(text: [u8]) -> Bool {
  claim result == forms.is_cpe_2_3(text)

  if text.first() is not some('a' | 'h' | 'o' | '*' | '-') { return false }
  var at: Size = 1
  for done in 0..field_count {
    invariant forms.are_fields(text, at, done + 1) == forms.are_fields(text, 1, 1)

    if text.get(at) != ':' { return false }
    end = if done + 1 == language_field {
      language_end(text, at + 1)
    } else {
      field_end(text, at + 1)
    }

    at = end else return false
  }

  at == text.size
}

// Returns none if no field starts there.
fn field_end(text: [u8], start: Size) -> Size? {
  require start <= text.size
  claim if result is some(end) {
    start < end <= text.size and forms.is_field(text, start, end)
  }

  claim every end in start..text.size + 1 {
    if forms.is_field(text, start, end) and forms.is_between_fields(text, end) { result == end }
  }

  body = wildcards_end(text, start)
  end = body_end(text, body)
  if end > body { return wildcards_end(text, end) }
  if text.get(start) == '*' { start + 1 } else { none }
}

fn wildcards_end(text: [u8], start: Size) -> Size {
  require start <= text.size
  claim start <= result <= text.size and forms.are_wildcards(text, start, result)
  claim every end in start..text.size + 1 {
    if forms.are_wildcards(text, start, end) and text.get(end) is not some('*' | '?') {
      result == end
    }
  }

  if text.get(start) == '*' { start + 1 } else { text.skip(start, "?") }
}

fn body_end(text: [u8], start: Size) -> Size {
  require start <= text.size
  claim start <= result <= text.size and forms.is_body(text, start, result)
  claim every end in start..text.size + 1 {
    if forms.is_body(text, start, end) and text.get(end) is none | some(':' | '*' | '?') {
      result == end
    }
  }

  var at = start
  while at < text.size {
    invariant every end in at..text.size + 1 {
      if forms.is_body(text, at, end) { forms.is_body(text, start, end) }
    }

    invariant every end in start..text.size + 1 {
      if forms.is_body(text, start, end) and text.get(end) is none | some(':' | '*' | '?') {
        at <= end and forms.is_body(text, at, end)
      }
    }

    if plain_bytes.has(text[at]) {
      at += 1
    } else if text[at] == '\\' and text.get(at + 1) is some(mark) and escaped_bytes.has(mark) {
      at += 2
    } else {
      break
    }
  }

  at
}

// Returns none if what's before the next colon isn't a language.
fn language_end(text: [u8], start: Size) -> Size? {
  require start <= text.size
  claim if result is some(end) {
    start <= end <= text.size and forms.is_language(text[start..end])
  }

  claim every end in start..text.size + 1 {
    if forms.is_language(text[start..end]) and forms.is_between_fields(text, end) { result == end }
  }

  end = start + text[start..].find_or_end(':')
  if is_language(text[start..end]) { end } else { none }
}

fn is_language(field: [u8]) -> Bool {
  claim result == forms.is_language(field)

  if field is ['*'] | ['-'] { return true }
  (language, suffix) = field.cut('-')
  if not (2 <= language.size <= 3 and language.all(c => c.is_letter())) { return false }
  region = suffix else return true
  (region.size == 2 and region.all(c => c.is_letter()))
    or (region.size == 3 and region.all(c => c.is_digit()))
}
