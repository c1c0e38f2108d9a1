must only panic explicitly

import cli
import io
import json
import ./findings { Check, Finding }
import ./located
import ./profile_rules
import ./profiles { Profile }
import ./report { Policy, Verdict }
import ./rules
import ./validate { TooLarge, validate }

// Validates CSAF 2.0 security advisories. Exits with 0 if all are valid, with 1 if any is invalid,
// and with 2 if any couldn't be checked. Profiles are checked, but CVSS calculations aren't.
data Options {
  files: Files,     // an advisory in JSON, or - for standard input
  is_strict: Bool,  // treat every warning as an error
  // require this profile of every file: csaf_security_incident_response,
  // csaf_informational_advisory, csaf_security_advisory or csaf_vex
  profile: Profile?,
  // turn the errors of this test, such as 6.1.31, into warnings, apart from those
  // that must never pass, such as a contradiction or an undefined product
  warned: List<Check>,
}

type Files = List<cli.FileOrDash> where it.size > 0

Options is cli.Cli {
  files as "FILE", is_strict as "--strict", profile as "--profile NAME", warned as "--warn TEST"
}

fn main() -> u8 {
  // No input crashes the command. The exceptions are all parts of `json.normalize`, which std
  // doesn't prove. It's only given text that std/json has accepted.
  claim never panics except [
    json.Compacted.of,
    json.Compacted.close_object,
    json.Compacted.with_members_sorted,
    json.CompactedMember.name_in,
    json.add_normal_number,
    json.decimal_sum,
  ]

  // No input is read past the limit in NOTES.md, and none that's within it is cut off.
  claim before io.Reader.read_all(_, max_bytes) { max_bytes + 1 == 1 << 30 }
  claim never uses files except [io.reader_or_stdin, io.Reader.read_all]
  claim never uses Stdin except [io.reader_or_stdin, io.Reader.read_all]

  // Given a command line that names files, it exits as `check_files` says of those.
  claim after cli.read<Options>(_, _, _, _, _) returned given {
    any check_files(files, policy) returned _ {
      files == given.files
        and policy.is_strict == given.is_strict
        and policy.required == given.profile
        and policy.warned == given.warned
    }
  }

  claim every check_files(_, _) returned code { result == code }

  // It always reads the command line, and exits as std/cli says of one that's wrong.
  claim cli.read<Options>(_, _, _, _, _) called
  claim after cli.read<Options>(_, _, _, _, _) failed { cli.report(_) returned _ }
  claim every cli.report(_) returned code { result == code }

  options = cli.read<Options>("csaf-validate") catch e { return cli.report(e) }
  Options { files, is_strict, profile, warned } = options
  check_files(files, Policy { is_strict, required: profile, warned })
}

// Returns the exit code.
fn check_files(files: [cli.FileOrDash], policy: Policy) -> u8 {
  // It's 0 only if every file was checked, and found to be valid.
  claim if result == 0 {
    every file in files { check_file(file, policy, _) returned :valid }
  }

  claim (result == 0)
    == (check_file never failed
      and every check_file(_, _, _) returned verdict { verdict is :valid })

  // No file is judged more strictly than was asked, or less.
  claim before check_file(_, applied, _) { applied == policy }

  var exit_code: u8 = 0, left_as_errors = Set<Check>()
  for file in files {
    verdict = check_file(file, policy, edit left_as_errors) catch e {
      return io.report(2, "csaf-validate: output was lost: {e}")
    }

    exit_code = max(exit_code, verdict.exit_code)
  }

  for check in Set.of(policy.warned) {
    if left_as_errors.has(check) {
      Log.line("csaf-validate: --warn {check} left errors that must never pass")
    }
  }

  exit_code
}

// Adds each test whose errors --warn couldn't lower. Fails only if the report can't be written.
fn check_file(file: cli.FileOrDash, policy: Policy, edit left_as_errors: Set<Check>) -> Verdict {
  // Without --warn, a file is only valid if all of it was read, and it's JSON that keeps the rules.
  claim if succeeds and result is :valid and policy.warned.is_empty() {
    any io.Reader.read_all(_, _) returned contents {
      located.parse(contents) returns document
        and rules.are_kept(document)
        and profile_rules.are_kept(document, policy.required)
    }
  }

  // Whatever --warn names, the same goes for the rules that must always hold.
  claim if succeeds and result is :valid {
    any io.Reader.read_all(_, _) returned contents {
      located.parse(contents) returns document
        and rules.firm_ones_are_kept(document)
        and profile_rules.firm_ones_are_kept(document, policy.required)
    }
  }

  // Under --strict, it's only valid if it has no finding at all.
  claim if succeeds and result is :valid and policy.is_strict {
    any validate(_, _) returned all { all.is_empty() }
  }

  claim before io.reader_or_stdin(path) { path == file.path() }
  claim before io.Reader.read_all(reader, _) {
    any io.reader_or_stdin(_) returned opened { identical(opened, reader) }
  }

  // Whatever was read is validated, and its findings alone decide the verdict.
  claim io.reader_or_stdin(_) called
  claim after io.reader_or_stdin(_) returned _ { io.Reader.read_all(_, _) called }
  claim after io.Reader.read_all(_, _) returned contents {
    validate(contents, policy.required) called
  }

  claim if succeeds {
    every validate(_, _) returned all { result == report.verdict(all, policy) }
  }

  claim if succeeds {
    after validate(_, _) returned all { print_report(_, all, policy) returned _ }
  }

  found = validate(
    io.reader_or_stdin(file.path()).read_all(json.max_size),
    policy.required,
  ) catch e {
    match e {
      io.Error(io.Error { reason: :too_large, .. }) | TooLarge(_) =>
        Log.line("csaf-validate: {file}: can't check a file of 1 GiB or more")
      io.Error(reason) => Log.line("csaf-validate: {reason}")
    }

    return :unchecked
  }

  print_report(if file.path() is none { "<stdin>" } else { file.text() }, found, policy)
  left_as_errors.extend(report.left_as_errors(found, policy))
  report.verdict(found, policy)
}

fn print_report(file_name: Str, found: [Finding], policy: Policy) {
  // No finding is left out, whatever the policy.
  claim if succeeds {
    every finding in found { report.describe(file_name, finding, policy) called }
  }

  io.with_stdout(add => {
    for finding in found { add(report.describe(file_name, finding, policy)) }
    add(report.summary(file_name, found, policy))
  })
}
