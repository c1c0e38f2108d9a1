// The forms that NOTES.md gives to strings, in its own terms. These are only for claims. Keep them
// apart from the code that reads those strings, or one slip would change both.

pub spec fn is_cpe(text: [u8]) -> Bool {
  opaque

  (text.strip_prefix("cpe:2.3:") is some(rest) and is_cpe_2_3(rest))
    or (text.lower_ascii().strip_prefix("cpe:/") is some(lower) and is_cpe_2_2(lower))
}

pub spec fn is_cpe_2_2(rest: [u8]) -> Bool {
  pieces = rest.parts(':')
  pieces.size <= 7 and pieces[0] is [] | ['a'] | ['h'] | ['o'] and every i in 1..pieces.size {
    every c in pieces[i] { is_plain(c) or c is '~' | '%' }
  }
}

pub spec fn is_cpe_2_3(rest: [u8]) -> Bool {
  rest.size > 0 and rest[0] is 'a' | 'h' | 'o' | '*' | '-' and are_fields(rest, 1, 1)
}

// What follows `at` can be cut into the fields from this number to the tenth, each after a colon.
pub spec fn are_fields(text: [u8], at: Int, number: Int) -> Bool {
  decreases 11 - number
  claim if result { is_between_fields(text, at) }

  if number > 10 { return at == text.size }
  0 <= at < text.size and text[at] == ':' and any end in at + 1..text.size + 1 {
    (if number == 6 { is_language(text[at + 1..end]) } else { is_field(text, at + 1, end) })
      and are_fields(text, end, number + 1)
  }
}

pub spec fn is_between_fields(text: [u8], at: Int) -> Bool {
  at == text.size or text.get(at) == ':'
}

pub spec fn is_field(text: [u8], start: Int, end: Int) -> Bool {
  opaque

  is_star(text, start, end) or any body in start..end {
    any after in body + 1..end + 1 {
      are_wildcards(text, start, body)
        and is_body(text, body, after)
        and are_wildcards(text, after, end)
    }
  }
}

spec fn is_star(text: [u8], start: Int, end: Int) -> Bool {
  end == start + 1 and text.get(start) == '*'
}

// There may be none.
pub spec fn are_wildcards(text: [u8], start: Int, end: Int) -> Bool {
  is_star(text, start, end) or every at in start..end { text.get(at) == '?' }
}

// It may be empty.
pub spec fn is_body(text: [u8], start: Int, end: Int) -> Bool {
  decreases end - start

  if not (0 <= start < end <= text.size) { return start == end }
  if text[start] != '\\' {
    return is_plain(text[start]) and is_body(text, start + 1, end)
  }

  start + 2 <= end and is_other_mark(text[start + 1]) and is_body(text, start + 2, end)
}

spec fn is_letter(c: u8) -> Bool { c is 'a'..='z' | 'A'..='Z' }
spec fn is_plain(c: u8) -> Bool { is_letter(c) or c is '0'..='9' | '-' | '.' | '_' }

// ASCII's punctuation, other than the three plain marks.
spec fn is_other_mark(c: u8) -> Bool {
  c is '!'..=',' | '/' | ':'..='@' | '['..='^' | '`' | '\{'..='~'
}

pub spec fn is_language(field: [u8]) -> Bool {
  opaque

  field == "*" or field == "-" or any size in 2..4 {
    size <= field.size
      and (every at in 0..size { is_letter(field[at]) })
      and (size == field.size or (field[size] == '-' and is_region(field[size + 1..])))
  }
}

spec fn is_region(text: [u8]) -> Bool {
  (text.size == 2 and every c in text { is_letter(c) })
    or (text.size == 3 and every c in text { c is '0'..='9' })
}

// Its type ends at the first slash.
pub spec fn has_package_name(purl: [u8]) -> Bool {
  rest = purl.cut('/').1 else return false
  ends_in_name(path_of(rest).parts('/'))
}

pub spec fn path_of(rest: [u8]) -> [u8] {
  rest[..(rest.find_where(c => c is '?' | '#') else rest.size)]
}

// The last piece that isn't empty exists, and doesn't begin with @.
pub spec fn ends_in_name(pieces: [[u8]]) -> Bool {
  any last in 0..pieces.size {
    not pieces[last].is_empty()
      and pieces[last][0] != '@'
      and every later in last + 1..pieces.size { pieces[later].is_empty() }
  }
}

pub spec fn is_vector(text: [u8], version: [u8]) -> Bool {
  opaque

  if version == "2.0" {
    return are_metrics(text.parts('/'), version) and has_base(text.parts('/'), version)
  }

  if version != "3.0" and version != "3.1" { return false }
  rest =
    text.strip_prefix(if version == "3.0" { "CVSS:3.0/" } else { "CVSS:3.1/" }) else return false
  are_metrics(rest.parts('/'), version) and has_base(rest.parts('/'), version)
}

pub spec fn name_of(metric: [u8]) -> [u8] { metric.cut(':').0 }

// Each is one of the version's, and none is there twice.
pub spec fn are_metrics(metrics: [[u8]], version: [u8]) -> Bool {
  (every metric in metrics {
    metric.cut(':').1 is some(value) and is_metric(name_of(metric), value, version)
  })
    and every j in 0..metrics.size {
      every i in 0..j { name_of(metrics[i]) != name_of(metrics[j]) }
    }
}

pub spec fn has(metrics: [[u8]], name: [u8]) -> Bool {
  any metric in metrics { name_of(metric) == name }
}

pub spec fn has_base(metrics: [[u8]], version: [u8]) -> Bool {
  has(metrics, "AV")
    and has(metrics, "AC")
    and has(metrics, "C")
    and has(metrics, "I")
    and has(metrics, "A")
    and if version == "2.0" {
      has(metrics, "Au")
    } else {
      has(metrics, "PR") and has(metrics, "UI") and has(metrics, "S")
    }
}

pub spec fn is_metric(name: [u8], value: [u8], version: [u8]) -> Bool {
  opaque

  if version == "2.0" {
    is_base_2(name, value) or is_optional_2(name, value)
  } else {
    is_base_3(name, value) or is_optional_3(name, value)
  }
}

spec fn is_base_2(name: [u8], value: [u8]) -> Bool {
  match name {
    "AV" => value is "N" | "A" | "L"
    "AC" => value is "L" | "M" | "H"
    "Au" => value is "M" | "S" | "N"
    "C" | "I" | "A" => value is "N" | "P" | "C"
    else => false
  }
}

spec fn is_optional_2(name: [u8], value: [u8]) -> Bool {
  match name {
    "E" => value is "U" | "POC" | "F" | "H" | "ND"
    "RL" => value is "OF" | "TF" | "W" | "U" | "ND"
    "RC" => value is "UC" | "UR" | "C" | "ND"
    "CDP" => value is "N" | "L" | "LM" | "MH" | "H" | "ND"
    "TD" => value is "N" | "L" | "M" | "H" | "ND"
    "CR" | "IR" | "AR" => value is "L" | "M" | "H" | "ND"
    else => false
  }
}

spec fn is_base_3(name: [u8], value: [u8]) -> Bool {
  match name {
    "AV" => value is "N" | "A" | "L" | "P"
    "AC" => value is "L" | "H"
    "PR" => value is "N" | "L" | "H"
    "UI" => value is "N" | "R"
    "S" => value is "U" | "C"
    "C" | "I" | "A" => value is "N" | "L" | "H"
    else => false
  }
}

spec fn is_optional_3(name: [u8], value: [u8]) -> Bool {
  match name {
    "E" => value is "U" | "P" | "F" | "H" | "X"
    "RL" => value is "O" | "T" | "W" | "U" | "X"
    "RC" => value is "U" | "R" | "C" | "X"
    "CR" | "IR" | "AR" => value is "L" | "M" | "H" | "X"
    "MAV" | "MAC" | "MPR" | "MUI" | "MS" | "MC" | "MI" | "MA" =>
      value == "X" or is_base_3(name[1..], value)
    else => false
  }
}
