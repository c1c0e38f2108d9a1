# csaf-validate

This command checks a security advisory before you publish it. An advisory is a JSON file in OASIS
CSAF 2.0, which says which products have which vulnerabilities. The command finds mistakes that would
mislead its readers, such as a product that's never defined, or one that's listed as both affected and
fixed. It reads only the files that you name.

## Before you publish

Build the command, and run it with `--strict` on each advisory:

    stet build
    tmp/main --strict examples/valid.json

If there's nothing to mend, it exits with 0 and prints:

    examples/valid.json: valid

`--strict` makes every warning an error, so a file passes only if it has no finding at all. That
matters because a member that CSAF doesn't define is otherwise only a warning, except in a branch,
where it's an error too. Nothing inside such a member is checked, so a misspelled status hides its
products from every check.

## Reading the report

You can name several files, and `-` stands for standard input.

    tmp/main examples/valid.json examples/faulty.json

That prints:

    examples/valid.json: valid
    examples/faulty.json:52:27: warning: CSAF 2.0 has no "known_unaffected" here, so its contents aren't checked [schema]
      at /vulnerabilities/0/product_status/known_unaffected
    examples/faulty.json:53:27: error: product "GW-1.0" is both first_affected and fixed for one vulnerability [6.1.6]
      at /vulnerabilities/0/product_status/fixed/1
      see /vulnerabilities/0/product_status/first_affected/0 (50:26)
    examples/faulty.json:54:23: error: product "GW-1.2" isn't defined [6.1.1]
      at /vulnerabilities/0/product_status/recommended/0
    examples/faulty.json: invalid, 2 errors, 1 warning

The findings are in the file's order. Each has a line and a column, the standard's test in brackets,
and a JSON Pointer after `at`. If it conflicts with another value, `see` points to that one.

The exit code is 0 if every file is valid, even with warnings. It's 1 if any is invalid, and 2 if any
couldn't be checked or the command line is wrong. `--help` checks nothing, even if files are named,
and exits with 0.

## Requiring a profile

An advisory is held to the profile that its category declares: `csaf_security_incident_response`,
`csaf_informational_advisory`, `csaf_security_advisory` or `csaf_vex`. For a feed that takes only one
of those, name it, as in `--profile csaf_vex`. Every file is then checked against that profile
instead of its own, and one with another category is invalid.

## Accepting a blemish

An advisory that's already published may have a blemish that isn't worth a new revision. `--warn TEST`
turns that test's errors into warnings, in every file. Give it once for each test, with the whole
number as the report prints it:

    tmp/main --warn 6.1.31 examples/published.json

That exits with 0, and prints:

    examples/published.json:19:15: warning: "all versions" is a range, so its category must be "product_version_range" [6.1.31]
      at /product_tree/branches/0/name
    examples/published.json: valid, 1 warning

`--strict` makes those warnings errors again. And these faults must never pass, so they **stay errors
even if `--warn` names their test:**

- A product is undefined, defined twice or circular (6.1.1 to 6.1.3), or has contradictory statuses
  (6.1.6).
- A severity doesn't fit its score (6.1.9).
- The history is out of order, has a gap or disagrees with the version (6.1.14, 6.1.16, 6.1.21). If
  the only sign of that is a pre-release or two kinds of number (6.1.19, 6.1.20, 6.1.30), those stay.
- A VEX doesn't cover a product (6.1.27.9, 6.1.27.10). With `--profile`, all of 6.1.27 stays.

Unless you give `--strict`, the run then ends with a line on standard error for each such test:

    csaf-validate: --warn 6.1.21 left errors that must never pass

## What it checks

The numbers are those of the standard's tests. NOTES.md has the finer rules.

| Area | Tests | |
|-|-|-|
| Structure | json, schema | Syntax, required members, types, choices, empty or repeated items, and the forms of dates, URIs, versions, language tags, hashes, IDs, CPE names and package URLs |
| Product tree | 6.1.1 to 6.1.5 | Each product and group in use is defined exactly once, and no product in terms of itself |
| | 6.1.25, 6.1.31 | A file has one hash for each algorithm, and a version isn't a range |
| Statuses | 6.1.6 | For one vulnerability, a product is in at most one of: affected, known not affected, fixed, under investigation. Items with the same `cve` are one vulnerability here |
| Vulnerabilities | 6.1.7, 6.1.23, 6.1.24, 6.1.33 | No score, CVE, involvement or flag is given twice |
| | 6.1.29, 6.1.32 | Remediations and flags name their products |
| Scores | schema, 6.1.9 | A vector has the form of its CVSS version, and a CVSS 3 `baseSeverity` fits its `baseScore` |
| Revision history | 6.1.14, 6.1.16 to 6.1.22, 6.1.30 | It's in order, has no gaps or repeats, uses one kind of number, and agrees with the version and the status |
| Profiles | 6.1.26, profile | The category isn't a misspelled or reserved name, such as `CSAF-VEX`, and is the one that `--profile` names |
| | 6.1.27.1 to 6.1.27.11 | An advisory has what its profile requires, which NOTES.md lists. In a VEX, each known affected product has a remediation, and each known not affected one has a flag or an impact threat |
| Translations | 6.1.15, 6.1.28 | A translator names a source language, which differs from the document's |

## What it leaves out

"Valid" means only that the checks above found no error.

- **Scores aren't calculated** (the rest of 6.1.9), and a vector isn't compared with its score's other
  members (6.1.10). Of the CVSS schemas (6.1.8), only the required members are checked. The others get
  no finding, even if they're misspelled and you give `--strict`.
- The initial and current release dates aren't compared with each other or with the revision history.
- A flag isn't compared with its product's status.
- CWEs aren't looked up in the catalog (6.1.11), nor languages in the registry (6.1.12).
- Of a URI, only the scheme, the characters and the escapes are checked. A package URL (6.1.13) also
  needs a type and a name, but isn't held to its full grammar.
- The optional and informative tests (6.2, 6.3) aren't run, apart from the warning about unknown
  members. The rules for file names and distribution aren't checked.

The standard's text and test files weren't at hand, so its schema and tests are from memory.

## What's proved, and what's only tested

The proofs hold for files of any size and depth. They start from the values that the JSON reader
returns, and leave out members that CSAF doesn't define, and the optional members of CVSS.
src/validate.stet has the promises, and src/rules.stet and src/profile_rules.stet have their rules.

**It's proved that the exit code is 0 only if all this holds,** whatever `--warn` names, unless you
ask for `--help`:

- Every file was read whole, and is *well formed*: its values have the right JSON types, no list is
  empty, no object lacks a required member or repeats a name, and its versions and dates parse.
- No product is undefined, defined twice or defined in terms of itself.
- No product is in two status groups for one vulnerability, or for one CVE.
- CPEs and vectors have their forms, package URLs have names, and CVSS 3 severities fit their scores.
- Going by major, minor and patch, the history is in order, skips no major version and ends at the
  document's version.
- A VEX has a remediation for each known affected product, and a flag or an impact threat for each
  known not affected one.
- With `--profile`, every file declares that profile and keeps it. With `--strict`, none has a finding.

Without `--warn`, it's also proved that such a run has no undefined or repeated group, no other fault
in a history (6.1.17 to 6.1.20, 6.1.22, 6.1.30), no reserved category and no broken profile.

**It's proved that the main checks raise no false alarm** in a file whose structure has no fault. Each
of 6.1.1 to 6.1.6, a broken vector and a wrong severity is reported only if the file has that fault.
The same goes for the history's tests as a whole, and for those of the category and profile as a whole.

**It's also proved** that `--warn` doesn't change whether another test's finding is an error, that no
more than 1 GiB of a file is read, and that no input causes a panic outside the library's
`json.normalize`. Running out of memory or time isn't covered, and the proofs assume what Stet's
libraries claim.

**Everything else is only tested.** That includes:

- The printed report and standard error, how many findings a fault gets, their places and wording, and
  whether a run that fails exits with 1 or 2.
- Reading the JSON and the command line, and going on after a file that fails.
- What the proofs take from the program itself: how versions and dates are read, which severity fits a
  score, which categories are faulty, reserved or match a profile, and most of the schema's table, such
  as which members are required.
- The rest of the structure and the other checks in the table. So it isn't proved that every valid
  advisory passes.
- That `--warn` lowers what it should, and passes no history that's out of step only in its pre-release
  parts or its kind of number.

To check a change, run `stet prove --thorough` and then `stet test --thorough --scripts`. The top of
src/main.tests says where each rule's tests are, and how to add one.

## Speed

A million products, or branches a million deep, take under 5 seconds (files of 50 to 180 MB), and
10 to 22 times the file's size in memory. A file that's mostly one-digit numbers takes 55 times. A VEX
with a million products takes about 3.5 seconds, and up to 7 if it has a million groups too.

test/large.py tests that the time is in proportion to the file's size. There are two exceptions. If
many vulnerabilities flag large groups whose products other flags tell apart, each takes about 2
milliseconds for every million products. And in a VEX, a listed product takes a lookup for each group
that it's in, or for each that its vulnerability names if those are fewer.
