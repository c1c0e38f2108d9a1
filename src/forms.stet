// The forms that NOTES.md gives to strings, in its own terms. These are only for claims. Keep them
// apart from the code that reads those strings, or one slip would change both.

// Its type ends at the first slash.
pub spec fn has_package_name(purl: [u8]) -> Bool {
  rest = purl.cut('/').1 else return false
  ends_in_name(path_of(rest).parts('/'))
}

pub spec fn path_of(rest: [u8]) -> [u8] {
  rest[..(rest.find_where(c => c is '?' | '#') else rest.size)]
}

// The last piece that isn't empty exists, and doesn't begin with @.
pub spec fn ends_in_name(pieces: [[u8]]) -> Bool {
  any last in 0..pieces.size {
    not pieces[last].is_empty()
      and pieces[last][0] != '@'
      and every later in last + 1..pieces.size { pieces[later].is_empty() }
  }
}

pub spec fn is_vector(text: [u8], version: [u8]) -> Bool {
  opaque

  if version == "2.0" {
    return are_metrics(text.parts('/'), version) and has_base(text.parts('/'), version)
  }

  if version != "3.0" and version != "3.1" { return false }
  rest =
    text.strip_prefix(if version == "3.0" { "CVSS:3.0/" } else { "CVSS:3.1/" }) else return false
  are_metrics(rest.parts('/'), version) and has_base(rest.parts('/'), version)
}

pub spec fn name_of(metric: [u8]) -> [u8] { metric.cut(':').0 }

// Each is one of the version's, and none is there twice.
pub spec fn are_metrics(metrics: [[u8]], version: [u8]) -> Bool {
  (every metric in metrics {
    metric.cut(':').1 is some(value) and is_metric(name_of(metric), value, version)
  })
    and every j in 0..metrics.size {
      every i in 0..j { name_of(metrics[i]) != name_of(metrics[j]) }
    }
}

pub spec fn has(metrics: [[u8]], name: [u8]) -> Bool {
  any metric in metrics { name_of(metric) == name }
}

pub spec fn has_base(metrics: [[u8]], version: [u8]) -> Bool {
  has(metrics, "AV")
    and has(metrics, "AC")
    and has(metrics, "C")
    and has(metrics, "I")
    and has(metrics, "A")
    and if version == "2.0" {
      has(metrics, "Au")
    } else {
      has(metrics, "PR") and has(metrics, "UI") and has(metrics, "S")
    }
}

pub spec fn is_metric(name: [u8], value: [u8], version: [u8]) -> Bool {
  opaque

  if version == "2.0" {
    is_base_2(name, value) or is_optional_2(name, value)
  } else {
    is_base_3(name, value) or is_optional_3(name, value)
  }
}

spec fn is_base_2(name: [u8], value: [u8]) -> Bool {
  match name {
    "AV" => value is "N" | "A" | "L"
    "AC" => value is "L" | "M" | "H"
    "Au" => value is "M" | "S" | "N"
    "C" | "I" | "A" => value is "N" | "P" | "C"
    else => false
  }
}

spec fn is_optional_2(name: [u8], value: [u8]) -> Bool {
  match name {
    "E" => value is "U" | "POC" | "F" | "H" | "ND"
    "RL" => value is "OF" | "TF" | "W" | "U" | "ND"
    "RC" => value is "UC" | "UR" | "C" | "ND"
    "CDP" => value is "N" | "L" | "LM" | "MH" | "H" | "ND"
    "TD" => value is "N" | "L" | "M" | "H" | "ND"
    "CR" | "IR" | "AR" => value is "L" | "M" | "H" | "ND"
    else => false
  }
}

spec fn is_base_3(name: [u8], value: [u8]) -> Bool {
  match name {
    "AV" => value is "N" | "A" | "L" | "P"
    "AC" => value is "L" | "H"
    "PR" => value is "N" | "L" | "H"
    "UI" => value is "N" | "R"
    "S" => value is "U" | "C"
    "C" | "I" | "A" => value is "N" | "L" | "H"
    else => false
  }
}

spec fn is_optional_3(name: [u8], value: [u8]) -> Bool {
  match name {
    "E" => value is "U" | "P" | "F" | "H" | "X"
    "RL" => value is "O" | "T" | "W" | "U" | "X"
    "RC" => value is "U" | "R" | "C" | "X"
    "CR" | "IR" | "AR" => value is "L" | "M" | "H" | "X"
    "MAV" | "MAC" | "MPR" | "MUI" | "MS" | "MC" | "MI" | "MA" =>
      value == "X" or is_base_3(name[1..], value)
    else => false
  }
}
