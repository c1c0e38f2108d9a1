// The form of a CVSS vector, and the severity that goes with a score.
import ./forms

pub table Version | number: Str | prefix: Str {
  v2_0            | "2.0"       | ""
  v3_0            | "3.0"       | "CVSS:3.0/"
  v3_1            | "3.1"       | "CVSS:3.1/"
}

pub fn Version.parse(number: Str) -> Version? {
  try Version.all.first_where(version => version.number == number)
}

pub fn is_vector(text: Str, version: Version) -> Bool {
  claim result == forms.is_vector(text, version.number)

  metrics = text.strip_prefix(version.prefix) else return false
  var names = List<Str>()
  spec all = metrics.parts('/')
  spec has_base = forms.has_base(all, version.number)
  prove forms.is_vector(text, version.number)
    == (forms.are_metrics(all, version.number) and has_base)

  for metric in metrics.split('/') {
    invariant names.size <= all.size and _rest.remaining() == all[names.size..]
    invariant every i in 0..names.size { names[i] == forms.name_of(all[i]) }
    invariant forms.are_metrics(all[..names.size], version.number)

    (name, some(value)) = metric.cut(':') else return false
    if not version.allows(name, value) or names.has(name) { return false }
    names.push(name)
  }

  prove every name: Str { names.has(name) == forms.has(all, name) }
  prove version.base_names().all(name => names.has(name)) == has_base
  version.base_names().all(name => names.has(name))
}

fn Version.base_names(self) -> List<Str> {
  match self {
    :v2_0 => ["AV", "AC", "Au", "C", "I", "A"]
    :v3_0 | :v3_1 => ["AV", "AC", "PR", "UI", "S", "C", "I", "A"]
  }
}

fn Version.allows(self, name: Str, value: Str) -> Bool {
  claim result == forms.is_metric(name, value, @number)

  match self {
    :v2_0 => is_metric_2(name, value)
    :v3_0 | :v3_1 => is_metric_3(name, value)
  }
}

table is_metric_2(name: Str, value: Str) -> Bool {
  "AV"                 | "N" or "A" or "L"                         => true
  "AC"                 | "L" or "M" or "H"                         => true
  "Au"                 | "M" or "S" or "N"                         => true
  "C" or "I" or "A"    | "N" or "P" or "C"                         => true
  "E"                  | "U" or "POC" or "F" or "H" or "ND"        => true
  "RL"                 | "OF" or "TF" or "W" or "U" or "ND"        => true
  "RC"                 | "UC" or "UR" or "C" or "ND"               => true
  "CDP"                | "N" or "L" or "LM" or "MH" or "H" or "ND" => true
  "TD"                 | "N" or "L" or "M" or "H" or "ND"          => true
  "CR" or "IR" or "AR" | "L" or "M" or "H" or "ND"                 => true
  _                    | _                                         => false
}

table is_metric_3(name: Str, value: Str) -> Bool {
  "AV"                 | "N" or "A" or "L" or "P"        => true
  "AC"                 | "L" or "H"                      => true
  "PR"                 | "N" or "L" or "H"               => true
  "UI"                 | "N" or "R"                      => true
  "S"                  | "U" or "C"                      => true
  "C" or "I" or "A"    | "N" or "L" or "H"               => true
  "E"                  | "U" or "P" or "F" or "H" or "X" => true
  "RL"                 | "O" or "T" or "W" or "U" or "X" => true
  "RC"                 | "U" or "R" or "C" or "X"        => true
  "CR" or "IR" or "AR" | "L" or "M" or "H" or "X"        => true
  "MAV"                | "N" or "A" or "L" or "P" or "X" => true
  "MAC"                | "L" or "H" or "X"               => true
  "MPR"                | "N" or "L" or "H" or "X"        => true
  "MUI"                | "N" or "R" or "X"               => true
  "MS"                 | "U" or "C" or "X"               => true
  "MC" or "MI" or "MA" | "N" or "L" or "H" or "X"        => true
  _                    | _                               => false
}

const exponent_marks = ascii_set("eE")

// `score` is a number from 0 to 10 as JSON writes it. Returns none if it isn't a number.
pub fn severity_of(score: Str) -> Str? {
  rounded = try score.to_float()

  // A float rounds 1e-999 down to 0, and enough nines after "3." up to 4. The first digit that
  // isn't 0 tells those apart.
  digits = score.bytes[..(score.bytes.find_in(exponent_marks) else score.size)]
  first = digits.first_where(digit => digit is '1'..='9') else return "NONE"
  if rounded < 4.0 or first == '3' { return "LOW" }
  if rounded < 7.0 or first == '6' { return "MEDIUM" }
  if rounded < 9.0 or first == '8' { return "HIGH" }
  "CRITICAL"
}
