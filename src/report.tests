import ./findings { Place }
import ./located { Position }

// history.tests checks which histories get these.
fn is_in_disorder(check: Check) -> Bool { check.name.ends_with("_in_disorder") }

// The list in README.md, by the labels that are printed.
fn stays_an_error(check: Check, has_profile: Bool) -> Bool {
  label = check.label
  label is "json" | "schema" | "profile" | "6.1.1" | "6.1.2" | "6.1.3" | "6.1.6" | "6.1.9"
    or label is "6.1.14" | "6.1.16" | "6.1.21" | "6.1.27.9" | "6.1.27.10"
    or (has_profile and label.starts_with("6.1.27."))
    or (is_in_disorder(check) and label is "6.1.19" | "6.1.20" | "6.1.30")
}

fn finding_of(check: Check) -> Finding {
  place = Place { position: Position { line: 2, column: 3 }, pointer: "/a" }
  Finding { check, place, message: "it's wrong", related: place }
}

test "naming a test changes just its own severity, unless that stays an error" {
  (check, is_strict, has_profile) = (each(Check.all), each(false, true), each(false, true))
  for named in Check.all {
    required: Profile? = if has_profile { :csaf_vex } else { none }
    policy = Policy { is_strict, required, warned: [named] }
    is_warning = not is_strict
      and (check is :unknown_member or (named == check and not stays_an_error(check, has_profile)))

    (severity, outcome) = if is_warning { ("warning", "valid") } else { ("error", "invalid") }
    expect describe("f", finding_of(check), policy)
      == "f:2:3: {severity}: it's wrong [{check.label}]\n  at /a\n  see /a (2:3)\n"
    expect summary("f", [finding_of(check)], policy) == "f: {outcome}, 1 {severity}\n"
  }
}

test "each number names one test" {
  check = each(Check.all)
  is_numbered = check.label is not "json" | "schema" | "profile"
  first = Check.from_name(check.name.trim_suffix("_in_disorder"))
  expect Check.read(check.label) == if is_numbered { first } else { none }
}
