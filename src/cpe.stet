// The two ways to write a CPE name, which identifies a product.

pub fn is_name(text: [u8]) -> Bool {
  if text.strip_prefix("cpe:2.3:") is some(rest) { return is_2_3(rest) }
  text.lower_ascii().strip_prefix("cpe:/") is some(rest) and is_2_2(rest)
}

const plain_bytes = ascii_set_where(c => c.is_letter() or c.is_digit() or c is '-' | '.' | '_')
const escaped_bytes = ascii_set_where(c => c is '!'..='~' and not plain_bytes.has(c))
const uri_bytes = ascii_set_where(c => plain_bytes.has(c) or c is '~' | '%' | ':')

// The text is what follows "cpe:/", in lower case.
fn is_2_2(text: [u8]) -> Bool {
  fields = if text.first() is some('a' | 'h' | 'o') { text[1..] } else { text }
  fields.first() is none | some(':')
    and fields.all(c => uri_bytes.has(c))
    and fields.count(c => c == ':') <= 6
}

const field_count = 10
const language_field = 6

// The text is what follows "cpe:2.3:". It can't be split at its colons, since some may be escaped.
fn is_2_3(text: [u8]) -> Bool {
  if text.first() is not some('a' | 'h' | 'o' | '*' | '-') { return false }
  var at: Size = 1
  for done in 0..field_count {
    if text.get(at) != ':' { return false }
    end = if done + 1 == language_field {
      language_end(text, at + 1)
    } else {
      field_end(text, at + 1)
    }

    at = end else return false
  }

  at == text.size
}

// Returns none if no field starts there.
fn field_end(text: [u8], start: Size) -> Size? {
  require start <= text.size

  body = wildcards_end(text, start)
  end = body_end(text, body)
  if end > body { return wildcards_end(text, end) }
  if text.get(start) == '*' { start + 1 } else { none }
}

fn wildcards_end(text: [u8], start: Size) -> Size {
  require start <= text.size

  if text.get(start) == '*' { start + 1 } else { text.skip(start, "?") }
}

fn body_end(text: [u8], start: Size) -> Size {
  require start <= text.size

  var at = start
  while at < text.size {
    if plain_bytes.has(text[at]) {
      at += 1
    } else if text[at] == '\\' and text.get(at + 1) is some(mark) and escaped_bytes.has(mark) {
      at += 2
    } else {
      break
    }
  }

  at
}

// Returns none if what's before the next colon isn't a language.
fn language_end(text: [u8], start: Size) -> Size? {
  require start <= text.size

  end = start + text[start..].find_or_end(':')
  if is_language(text[start..end]) { end } else { none }
}

fn is_language(field: [u8]) -> Bool {
  if field is ['*'] | ['-'] { return true }
  (language, suffix) = field.cut('-')
  if not (2 <= language.size <= 3 and language.all(c => c.is_letter())) { return false }
  region = suffix else return true
  (region.size == 2 and region.all(c => c.is_letter()))
    or (region.size == 3 and region.all(c => c.is_digit()))
}
