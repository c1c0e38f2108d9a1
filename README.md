# csaf-validate

Checks security advisories in OASIS CSAF 2.0 before they're published. It resolves products through
branches of any depth, flat lists and relationships, and catches a product that's given
contradictory statuses for one vulnerability. It reads only the files that you name.

## Running it

    stet build
    tmp/main examples/valid.json examples/faulty.json

prints

    examples/valid.json: valid
    examples/faulty.json:52:27: warning: CSAF 2.0 has no "known_unaffected" here, so its contents aren't checked [schema]
      at /vulnerabilities/0/product_status/known_unaffected
    examples/faulty.json:53:27: error: product "GW-1.0" is both first_affected and fixed for one vulnerability [6.1.6]
      at /vulnerabilities/0/product_status/fixed/1
      see /vulnerabilities/0/product_status/first_affected/0 (50:26)
    examples/faulty.json:54:23: error: product "GW-1.2" isn't defined [6.1.1]
      at /vulnerabilities/0/product_status/recommended/0
    examples/faulty.json: invalid, 2 errors, 1 warning

Findings are in the file's order. Each has a line and column, the standard's test in brackets and a
JSON Pointer, and `see` points to the value that it conflicts with. `-` names standard input.

The exit code is 0 if every file is valid, even with warnings, 1 if any is invalid, and 2 if any
couldn't be checked or the command line is wrong. `--help` checks nothing, even if files are named,
and exits with 0.

A member that CSAF doesn't define is only a warning, since the standard allows one. But a misspelled
status hides its products from every check, so run with `--strict` before you publish. It makes
every warning an error, so that a file passes only if it has no finding at all.

An advisory is held to the profile that its category declares: `csaf_security_incident_response`,
`csaf_informational_advisory`, `csaf_security_advisory` or `csaf_vex`. For a feed that takes only one
of those, name it, as in `--profile csaf_vex`. Every file is then checked against that profile
instead of its own, and one with another category is invalid.

A category that matches one of those names apart from case, whitespace, hyphens, underscores or the
leading `csaf`, such as `CSAF-VEX` or `Security Advisory`, is an error (6.1.26), and the file is still
held to that profile. A reserved category that matches none, such as `Csaf_notice`, **selects no
profile.** Nor does one with a fault in its structure, such as a space at its end.

An advisory that's already published may have a blemish that isn't worth a new revision. `--warn TEST`
turns that test's errors into warnings, in every file. Give it once for each test, with the whole
number as the report prints it:

    tmp/main --warn 6.1.31 --warn 6.1.27.5 old.json

prints, for a file with a version named `all versions`,

    old.json:2:171: warning: "all versions" is a range, so its category must be "product_version_range" [6.1.31]
      at /product_tree/branches/1/name
    old.json: valid, 1 warning

`--strict` makes those errors again. And some faults must never pass, so they **stay errors even if
`--warn` names their test:**

- A product that's undefined, defined twice or circular (6.1.1 to 6.1.3), or has contradictory
  statuses (6.1.6).
- A wrong severity (6.1.9).
- A history that's out of order, has a gap or disagrees with its version (6.1.14, 6.1.16, 6.1.21).
  That includes a pre-release or two kinds of number (6.1.19, 6.1.20, 6.1.30), where that's the only
  sign of it.
- A product that a VEX doesn't cover (6.1.27.9, 6.1.27.10), and with `--profile`, all of 6.1.27.

If that happens, the run ends with a line on standard error for each such test, except under
`--strict`:

    csaf-validate: --warn 6.1.21 left errors that must never pass

## What it checks

| Area | Tests | |
|-|-|-|
| Structure | json, schema | Syntax, required members, types, choices, empty or repeated items, and the forms of dates, URIs, versions, language tags, hashes, IDs, CPE names and package URLs |
| Product tree | 6.1.1 to 6.1.5 | Each product and group in use is defined exactly once, and no product in terms of itself |
| | 6.1.25, 6.1.31 | A file has one hash for each algorithm, and a version isn't a range |
| Statuses | 6.1.6 | For one vulnerability, a product is in at most one of: affected, known not affected, fixed, under investigation. Items with the same `cve` are one vulnerability here |
| Vulnerabilities | 6.1.7, 6.1.23, 6.1.24, 6.1.33 | No score, CVE, involvement or flag is given twice |
| | 6.1.29, 6.1.32 | Remediations and flags name their products |
| Scores | schema, 6.1.9 | A vector has the form of its CVSS version, and a CVSS 3 `baseSeverity` fits its `baseScore` |
| Revision history | 6.1.14, 6.1.16 to 6.1.22, 6.1.30 | It's in order, has no gaps or repeats, uses one kind of number, and agrees with the version and the status |
| Profiles | 6.1.26, profile | A category doesn't just look like a profile's name, and is the one that `--profile` names |
| | 6.1.27.1 to 6.1.27.11 | An advisory has what its profile requires, which NOTES.md lists. In a VEX, each known affected product has a remediation, and each known not affected one has a flag or an impact threat |
| Translations | 6.1.15, 6.1.28 | A translator names a source language, which differs from the document's |

## What it leaves out

"Valid" means only that the checks above found no error. These aren't checked:

- **Score calculations** (the rest of 6.1.9), and whether a vector agrees with its other members
  (6.1.10). Of the CVSS schemas (6.1.8), only the required members are checked, and others get no
  warning, even if they're misspelled.
- Whether a CWE's ID and name are in the catalog (6.1.11), or a language is registered (6.1.12).
- The full grammars of URIs, where it checks the scheme, the characters and the escapes, and of
  package URLs (6.1.13), where it also checks that there's a type and a name.
- The optional and informative tests (6.2, 6.3), apart from the warning about unknown members, and
  the rules for file names and distribution.

## How far it's verified

The proofs start from the tree of values that the JSON reader returns, and end at the exit code.
src/rules.stet and src/profile_rules.stet state the rules, on the standard's paths in src/places.stet
and the forms of strings in src/forms.stet. What's under a member that CSAF doesn't define, such as a
misspelled status, is outside every rule.

A file is *well formed* if each value in the schema has its JSON type, no list is empty, no object
lacks a required member or repeats a name, and its versions and dates parse.

**Proved of a run that exits with 0,** other than `--help`, for files of any size and depth. Whatever
`--warn` names:

- Every file was read whole, and is well formed.
- No product is undefined, defined twice or defined in terms of itself.
- No product is in two status groups for one item of `vulnerabilities`, or for items with one CVE.
- Each CPE and vector has the form in NOTES.md, each package URL has a name, and each CVSS 3
  `baseSeverity` fits its `baseScore`.
- The revision history is in order, skips no major version and ends at the document's version, going
  by major, minor and patch.
- In a VEX, each known affected product has a remediation, and each known not affected one has a flag
  or an impact threat, in the same item of `vulnerabilities`. That goes for a misspelled category too.
- With `--profile`, every file declares that profile and has all that it requires.
- With `--strict`, no file has any finding.

And without `--warn`:

- No group is undefined or defined twice.
- The history repeats no number, uses one kind of number, lists no pre-release, and fits the
  document's status.
- Each file has all that its own profile requires, and its category isn't a look-alike of a profile's.

**Proved of false alarms.** In a well-formed file, each of these faults is found exactly when the file
has one. That means at least one finding, and not one for each place.

- A product or group that's undefined or defined twice, a product that's defined in terms of itself,
  or a contradiction (6.1.1 to 6.1.6).
- A history that breaks one of the rules above.
- A broken vector or a wrong severity, if no string or number has another fault of structure.
- A category that's a look-alike or isn't the one that `--profile` names, or a profile that isn't
  kept, if the category has no fault of structure.
- Without `--profile`, a broken row of the profile that the category matches, however it's spelled
  (6.1.27), again if the category has no fault of structure.

**Also proved:**

- Without `--strict`, a file is invalid exactly when it has an error that `--warn` doesn't name or
  can't turn into a warning. `--warn` doesn't change whether another test's finding is an error.
- No more than 1 GiB of a file is read.
- No input makes the command panic, except perhaps inside std's `json.normalize`, which compares the
  items of lists that must be unique. That's only tested. Running out of memory or time isn't
  covered.

**Only tested:**

- The printed report: that every finding appears in it, with the same words under `--warn`, and that
  its "valid" or "invalid" agrees with the exit code.
- That the remaining files are still checked after one is invalid or can't be read.
- That the reader's tree says what the file's text does, and that it accepts just what's JSON. It's
  compared with std/json.
- These, for which the proofs use the same functions as the command:
  - Which texts are versions and dates, and what they stand for.
  - Which severity fits a score. That's tested for every hundredth from 0 to 10, in several spellings.
  - Which categories are look-alikes, which profile a misspelled one matches, and which have a fault
    of structure.
  - How the command line is read, including which words `--profile` and `--warn` take.
- That `--warn` does turn errors into warnings, apart from those listed above as staying, and that
  standard error names just the tests whose errors stayed.
- That `--warn` passes no history whose pre-release parts are out of order or disagree with the
  version, or whose latest revision is a different kind of number from the version. A plain model
  checks that.
- That an unknown member gets its warning, and that a file with a good CPE or package URL passes.
- The schema's table, such as which members are required. Only where it finds IDs, relationships,
  groups, vulnerabilities, statuses, CPEs, package URLs, scores, the category and the tracking section
  is proved. So "a valid advisory passes" is proved only for the false alarms above.
- All the other checks, each finding's place and wording, and which of the history's or a profile's
  tests is named. Plain models check the number and places of the findings about products, groups,
  statuses, remediations, flags, scores, a VEX's cover and the history.
- Which of 1 and 2 is the exit code of a run that doesn't pass.
- That large advisories take time in proportion to their size. Two kinds don't. If many
  vulnerabilities flag large groups whose products other flags tell apart, each takes about 2
  milliseconds for every million products. And in a VEX, a listed product takes a lookup for each
  group that it's in, or for each that its vulnerability names if those are fewer.

The standard's own test files weren't available, so the rules and paths are as the author knew them.
The proofs assume the claims of Stet's libraries.

A million products, or branches a million deep, take under 5 seconds (files of 50 to 180 MB), and
10 to 22 times the file's size in memory. A file that's mostly one-digit numbers takes 55 times. A VEX
with a million products takes about 3.5 seconds, and up to 7 if it has a million groups too.
