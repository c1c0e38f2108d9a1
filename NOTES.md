# Notes

## Open questions about the spec
- The text of the standard wasn't at hand. The schema and the test numbers are from memory.

## Rules that must always hold
`--warn` lifts none of these.

1. Without `--strict`, a valid advisory passes, whatever warnings it gets, unless `--profile` names a
   profile that it doesn't declare. A product may have several statuses of one group, may be
   recommended whatever else it is, and may have different statuses for different vulnerabilities.
2. No advisory passes that puts a product in two status groups for one vulnerability, or for one CVE.
3. No advisory passes that uses a product without defining it, or defines one twice, however deep
   the definition is.
4. No advisory passes that defines a product in terms of itself, however long the chain is.
5. No advisory passes whose revision history is out of order, has a gap, or disagrees with its
   version.
6. The exit code is 0 only if every file was read and has no error. No input crashes the command.
7. With `--strict`, the exit code is 0 only if every file was checked and has no finding at all.
8. No advisory passes with a CPE, package URL, vector or severity that breaks the rules below.
9. No VEX passes in which a known affected product lacks a remediation, or a known not affected
   product lacks both a flag and an impact threat, for that vulnerability.
10. With `--profile`, the exit code is 0 only if every file declares that profile and keeps it.
11. `--warn` never hides a finding, and never changes the severity of another test's finding.
12. An advisory whose category matches a profile's name is never checked less than if it were spelled
    exactly, unless the category has a fault in its structure.

## Other rules
- Under `--strict`, a warning is printed and counted as an error, with the same message, even if
  `--warn` names its test.
- `--warn` takes the whole number of a test that the report can print. So `json`, `schema`, `profile`
  and a test that's left out, such as 6.1.8, are a wrong command line.
- A named test's errors are printed and counted as warnings, except for these:

  | Stays an error | When | For rule |
  |-|-|-|
  | 6.1.6 | always | 2 |
  | 6.1.1, 6.1.2 | always | 3 |
  | 6.1.3 | always | 4 |
  | 6.1.14, 6.1.16, 6.1.21 | always | 5 |
  | 6.1.19, 6.1.20, 6.1.30 | if the history breaks rule 5, and none of the three above says so | 5 |
  | 6.1.9 | always | 8 |
  | 6.1.27.9, 6.1.27.10 | always | 9 |
  | the rest of 6.1.27 | with `--profile` | 10 |
- After the last file, standard error gets a line for each named test that still gave an error in any
  file, once in a run, in the order first named. There are none under `--strict`, or if the run stops
  because its report can't be written. They change neither the report nor the exit code.
- 6.1.14, 6.1.16 and 6.1.21 ignore pre-release parts, and skip a history with two kinds of number.
  Rule 5 does neither. For it, the integer 2 ranks as 2.0.0, and pre-releases rank as in SemVer. The
  version has to be of the same kind as a highest revision, and outside a draft have its pre-release
  part too.
- `/document/category` selects a profile: incident
  (`csaf_security_incident_response`), informational (`csaf_informational_advisory`), security
  (`csaf_security_advisory`) or VEX (`csaf_vex`). To break one of its rows is an error.

  | 6.1.27 | Profiles | At | Requires |
  |-|-|-|-|
  | .1 | incident, informational | `/document` | a description, details, general or summary note of its own |
  | .2 | incident, informational | `/document` | a reference of its own that's external, or has no category |
  | .3 | informational | `/vulnerabilities` | that there's no such member |
  | .4 | security, VEX | the outermost object | `product_tree` |
  | .5 | security, VEX | each vulnerability | `notes` |
  | .6 | security | each vulnerability | `product_status` |
  | .7 | VEX | each vulnerability | a fixed, known_affected, known_not_affected or under_investigation status |
  | .8 | VEX | each vulnerability | `cve` or `ids` |
  | .9 | VEX | each `known_not_affected` item | cover by a flag or an impact threat |
  | .10 | VEX | each `known_affected` item | cover by a remediation |
  | .11 | security, VEX | the outermost object | `vulnerabilities` |
- A flag, remediation or threat covers a product only within its own item of `vulnerabilities`, by
  naming it or one of its groups. Cover doesn't pass between a relationship and its parts. An
  undefined product still needs cover, and an undefined group gives none.
- A group has the products of all its definitions, for cover and for 6.1.33. A product that's in
  several of them still gets just one flag from a flag on that group.
- For rows 3 to 8 and 11, a malformed member counts as present. Other malformed values are passed
  over, but a statement covers its products whatever else is wrong with it. As in 6.1.1, any string
  is an ID, even an empty one. A row that looks for a member that's given twice reads the first.
- A VEX whose `product_status` isn't an object has none of the four statuses, so it fails row 7 too.
- Any category but those four and `csaf_base` is reserved (6.1.26) if, ignoring ASCII case, it begins
  with `csaf_`, or matches one of the four, with or without `csaf`, once whitespace, hyphens and
  underscores are removed from both. Whitespace is JavaScript's `\s`, as in the schema. A Unicode
  dash, such as U+2011, isn't a hyphen.
- A reserved category that matches one of the four selects that profile too, and `--warn` treats its
  rows as if the name were exact. Their messages give the exact name. One that matches none selects
  no profile.
- `--profile` takes one of the four categories, and checks every file against that profile instead
  of its own. A file with another category is an error. If the option is given twice, the last counts.
- A category that's missing, is given twice or has another fault in its structure selects no profile,
  and isn't reported as reserved or as the wrong one. `--profile` still applies.
- At one place, the other findings come first, then 6.1.26, `profile`, and the rows in order.
- A whole CPE has one of two forms, with ASCII letters only:
  - `cpe:2.3:`, then `a`, `h`, `o`, `*` or `-`, then exactly ten fields, each after a colon. A field
    is `*`, or a body that may have one `*` or a run of `?` at each end. A body is one or more
    letters, digits, `-`, `.`, `_`, or other ASCII punctuation marks each escaped by a backslash.
    The sixth field instead is `*`, `-`, or two or three letters, optionally followed by `-` and two
    letters or three digits.
  - `cpe:/` and an optional `a`, `h` or `o`, all in either case, then up to six fields, each a colon
    and zero or more letters, digits or `._-~%`.
- A package URL has a name. When what's between its type and any `?` or `#` is cut at the slashes,
  the last piece that isn't empty exists, and doesn't begin with `@`.
- A vector is `NAME:value` metrics joined by `/`, in any order, with every base metric and none
  twice. Case counts. For version 3.0 or 3.1 it begins with `CVSS:`, that same version, and `/`.

  | Version | Base | Optional |
  |-|-|-|
  | 3.0, 3.1 | AV:N,A,L,P AC:L,H PR:N,L,H UI:N,R S:U,C C/I/A:N,L,H | E:U,P,F,H RL:O,T,W,U RC:U,R,C CR/IR/AR:L,M,H, and each base metric with M before its name. These may also be X. |
  | 2.0 | AV:N,A,L AC:L,M,H Au:M,S,N C/I/A:N,P,C | E:U,POC,F,H RL:OF,TF,W,U RC:UC,UR,C CDP:N,L,LM,MH,H TD:N,L,M,H CR/IR/AR:L,M,H. These may also be ND. |
- A CVSS 3 `baseSeverity` is NONE for a `baseScore` of 0, else LOW below 4, MEDIUM below 7, HIGH
  below 9, and CRITICAL from 9. The score counts as it's written, with no rounding.
- A `baseSeverity` in a CVSS 2.0 score isn't checked. Unknown members of a CVSS object get no warning,
  even under `--strict`.
- The check of a vector or a severity is skipped if a member that it reads is missing, is given
  twice or has another fault in its structure.
- A name that's repeated in an object is an error, also where the two differ only in half a
  surrogate pair.
- Near misses pass: a version named `4.2 (all versions)` or `4.2 and earlier.`, one file's hashes by
  `sha256` and `SHA256`, and the URI `https://[x:y/`.
- A flag isn't a status, so a `known_affected` product may be flagged `component_not_present`.
- IDs are compared exactly, once JSON's escapes are decoded. Case and whitespace count. An ID with
  half a surrogate pair is an error, and elsewhere a half reads as U+FFFD. Products and groups may
  have the same ID.
- For 6.1.6, all the items of `vulnerabilities` whose `cve` is the same string, even a malformed one,
  are one vulnerability. Each listing is blamed whose group differs from its product's first in the
  file. Equal `ids` don't join items, nor does having no `cve`. Every other test, including a VEX's
  cover, takes each item alone.
- A status belongs to the ID that's listed, and doesn't pass between a relationship and its parts.
- Of two definitions or statuses that conflict, the later in the file is blamed. Every reference on
  a cycle is reported.
- A fault in the structure doesn't stop the other checks, which pass over the malformed value. But
  the history's order, gaps and latest version wait until all its dates and numbers are well formed
  and of one kind.
- Revisions are ordered by their dates in UTC, and those with the same date by their numbers. Two
  that differ only in build metadata aren't repeats.
- A final or interim document with a pre-release version fails 6.1.17 too, but only 6.1.20 is shown.
- Involvements have the same date if they name the same instant. Those with no date never conflict.
- A version's name is a range if it has `<` or `>`, or one of the words after, all, before, earlier,
  later, prior and versions, set off by whitespace. That means the same characters as in a category.
- A byte-order mark is ignored. A file that isn't UTF-8 is faulted at its first bad byte.
- A file of 1 GiB or more can't be checked, which is exit code 2. Reading stops at that limit.
- The report shows the first 200 bytes of a quoted string and the last 24 steps of a pointer, and
  replaces control characters.
