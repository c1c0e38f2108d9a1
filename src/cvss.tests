// Turns a cell of the table in NOTES.md into its metrics, such as "AV:N".
fn expand(cell: Str, also: Str = "") -> List<Text> {
  var metrics = List<Text>()
  for entry in cell.words() {
    (names, some(values)) = entry.cut(':') else panic("each entry has a colon")
    for name in names.split('/') {
      metrics += "{values}{also}".split(',').map(value => "{name}:{value}")
    }
  }

  metrics
}

fn metrics_of(version: Version) -> List<Text> {
  if version is :v2_0 {
    return expand("AV:N,A,L AC:L,M,H Au:M,S,N C/I/A:N,P,C")
      + expand("E:U,POC,F,H RL:OF,TF,W,U RC:UC,UR,C CDP:N,L,LM,MH,H TD:N,L,M,H", ",ND")
      + expand("CR/IR/AR:L,M,H", ",ND")
  }

  base = "AV:N,A,L,P AC:L,H PR:N,L,H UI:N,R S:U,C C/I/A:N,L,H"
  expand(base)
    + expand("E:U,P,F,H RL:O,T,W,U RC:U,R,C CR/IR/AR:L,M,H", ",X")
    + expand(base, ",X").map(metric => "M{metric}")
}

table base_of(version: Version) -> Str {
  :v2_0 => "AV:N/AC:L/Au:N/C:C/I:C/A:C"
  else  => "AV:N/AC:L/PR:N/UI:N/S:U/C:H/I:H/A:H"
}

fn vector(version: Version, metrics: [Str]) -> Text {
  (if version is :v2_0 { "" } else { "CVSS:{version.number}/" }) + metrics.join("/")
}

test "each version has just the metrics and the values in its table" {
  version = each(Version.all)
  known = Version.all.flat_map(each => metrics_of(each))
  var names = Set<Text>(), values = Set<Text>()
  for metric in known {
    (name, some(value)) = metric.cut(':') else panic("each metric has a colon")
    names.extend(["{name}", "M{name}", name.lower_ascii(), name.upper_ascii(), "", "M"])
    values.extend(["{value}", value.lower_ascii(), "{value} ", ""])
  }

  for letter in "ABCDEFGHIJKLMNOPQRSTUVWXYZ".chars { values.add("{letter}") }
  var accepted = List<Text>()
  for name in names {
    others = base_of(version).split('/').filter(metric => metric.cut(':').0 != name)
    for value in values {
      metric = "{name}:{value}"
      if is_vector(vector(version, others) + "/{metric}", version) { accepted.push(metric) }
    }
  }

  expect accepted.sorted() == metrics_of(version).sorted()
}

test "a vector has every base metric, in any order, and no metric twice" {
  version = each(Version.all)
  base = base_of(version).split('/').list()
  expect is_vector(vector(version, base.reversed()), version)
  expect is_vector(vector(version, ["E:U"][..] + base), version)
  expect not is_vector(vector(version, base) + "/E:U/RL:W/" + each("E:U", "E:H", "AV:L"), version)
  for metric in base {
    expect not is_vector(vector(version, base.filter(other => other != metric)) + "/E:U", version)
    expect not is_vector(vector(version, base) + "/{metric}", version)
  }
}

test "a vector has its own version's prefix, and nothing around or between its metrics" {
  version = each(Version.all)
  for prefix in ["", "/", "CVSS:2.0/", "CVSS:3.0/", "CVSS:3.1/", "cvss:3.1/", "CVSS:3.1"] {
    expect is_vector(prefix + base_of(version), version) == (prefix == vector(version, []))
  }

  good = vector(version, [base_of(version)])
  bad = ["{good}/", "{good}\n", " {good}", "{good}/E", "{good}/E:U:U", good.replace("/AC", "//AC")]
  expect bad.filter(text => is_vector(text, version)) == []
}

table severity_by_hundredths(score: Int) -> Str {
  0         => "NONE"
  1..=399   => "LOW"
  400..=699 => "MEDIUM"
  700..=899 => "HIGH"
  else      => "CRITICAL"
}

test "every score has its severity, however it's written" {
  for n in 0..=1000 {
    plain = "{n / 100}.{(n % 100).zero_pad(2)}"
    for score in [plain, "{plain}e0", "{n}e-2", "0.{n.zero_pad(5)}E+3", plain + "9".repeat(30)] {
      if score.size > 30 and (n == 0 or n == 1000) { continue }  // The nines change these two.
      expect (score, severity_of(score)) == (score, severity_by_hundredths(n))
    }
  }
}

test severity_of {
  "0"      => "NONE"
  "-0.0"   => "NONE"
  "0E19"   => "NONE"
  "1e-999" => "LOW"
  "1e1"    => "CRITICAL"
}
