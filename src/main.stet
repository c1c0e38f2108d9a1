must only panic explicitly

import cli
import io
import ./findings { Finding }
import ./report { Verdict }
import ./validate { TooLarge, validate }

// Validates CSAF 2.0 security advisories. Exits with 0 if all are valid, with 1 if any is invalid,
// and with 2 if any couldn't be checked. Profiles and CVSS calculations aren't checked.
data Options {
  files: Files,  // an advisory in JSON, or - for standard input
}

type Files = List<cli.FileOrDash> where it.size > 0

Options is cli.Cli { files as "FILE" }

fn main() -> u8 {
  // No input crashes the command. The exceptions are all parts of `json.normalize`, which std
  // doesn't prove. It's only given text that std/json has accepted.
  claim never panics except [
    json.Compacted.of,
    json.Compacted.close_object,
    json.Compacted.with_members_sorted,
    json.CompactedMember.name_in,
    json.add_normal_number,
    json.decimal_sum,
  ]

  options = cli.read<Options>("csaf-validate") catch e { return cli.report(e) }
  var exit_code: u8 = 0
  for file in options.files {
    verdict = check_file(file) catch e {
      return io.report(2, "csaf-validate: output was lost: {e}")
    }

    exit_code = max(exit_code, verdict.exit_code)
  }

  exit_code
}

// Fails only if the report can't be written.
fn check_file(file: cli.FileOrDash) -> Verdict {
  found = validate(io.reader_or_stdin(file.path()).read_all()) catch e {
    match e {
      io.Error(reason) => Log.line("csaf-validate: {reason}")
      TooLarge(_) => Log.line("csaf-validate: {file}: can't check a file of 1 GiB or more")
    }

    return :unchecked
  }

  print_report(if file.path() is none { "<stdin>" } else { file.text() }, found)
  report.verdict(found)
}

fn print_report(file_name: Str, found: [Finding]) {
  io.with_stdout(add => {
    for finding in found { add(report.describe(file_name, finding)) }
    add(report.summary(file_name, found))
  })
}
