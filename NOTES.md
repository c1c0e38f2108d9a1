# Notes

## Rules that must always hold
`--warn` lifts none of these.

1. Without `--strict`, a valid advisory passes, whatever warnings it gets, unless `--profile` names a
   profile that it doesn't declare. A product may have several statuses of one group, may be
   recommended whatever else it is, and may have different statuses for different vulnerabilities.
2. No advisory passes that puts a product in two status groups for one vulnerability, or for one CVE.
3. No advisory passes that uses a product without defining it, or defines one twice, however deep
   the definition is.
4. No advisory passes that defines a product in terms of itself, however long the chain is.
5. No advisory passes whose revision history is out of order, has a gap, or disagrees with its
   version.
6. The exit code is 0 only if every file was read and has no error. No input crashes the command.
7. With `--strict`, the exit code is 0 only if every file was checked and has no finding at all.
8. No advisory passes with a CPE, package URL, vector or severity that breaks the rules below.
9. No VEX passes in which a known affected product lacks a remediation, or a known not affected
   product lacks both a flag and an impact threat, for that vulnerability.
10. With `--profile`, the exit code is 0 only if every file declares that profile and keeps it.
11. `--warn` never hides a finding, and never changes the severity of another test's finding.
12. An advisory whose category matches a profile's name is never checked less than if it were spelled
    exactly, unless the category has a fault in its structure.

## Other rules

### The command line and the report
- Only a numbered test that the report can print may follow `--warn`. So `json`, `schema`, `profile`
  and a test that's left out, such as 6.1.8, are a wrong command line.
- If `--profile` is given twice, the last counts.
- The lines on standard error about errors that stayed come once for each test, in the order first
  named. There are none if the run stops because its report can't be written.
- Of two definitions or statuses that conflict, the later in the file is blamed. Every reference on
  a cycle is reported.
- At one place, the other findings come first, then 6.1.26, `profile`, and 6.1.27's rows in order.
- The report shows the first 200 bytes of a quoted string and the last 24 steps of a pointer, and
  replaces control characters.

### Files and malformed values
- A file of 1 GiB or more can't be checked, which is exit code 2. Reading stops at that limit.
- A byte-order mark is ignored. A file that isn't UTF-8 is faulted at its first bad byte.
- A name that's repeated in an object is an error, also where the two differ only in half a
  surrogate pair.
- A fault in the structure doesn't stop the other checks. They pass over the malformed value, so a
  remediation, flag or threat covers its products whatever else is wrong with it. In particular:
  - A check of a category, a vector or a severity is skipped if a member that it reads is missing, is
    given twice or has another fault in its structure. Such a category selects no profile, though the
    rows of one that `--profile` names are still checked.
  - A history's order, gaps and latest version wait until all its dates and numbers are well formed.
  - For rows 3 to 8 and 11 of 6.1.27, a malformed member counts as present, but a `product_status`
    that isn't an object has none of row 7's statuses. Of a member that's given twice, a row reads the
    first.
  - Any string counts as an ID or a CVE, even an empty or a malformed one.

### Products and groups
- IDs are compared exactly, once JSON's escapes are decoded. Case and whitespace count. An ID with
  half a surrogate pair is an error, and elsewhere a half reads as U+FFFD. Products and groups may
  have the same ID.
- Neither a status nor cover passes between a relationship and its parts.
- A group has the products of all its definitions, once each, both for cover and for 6.1.33.
- A version's name is a range if it has `<` or `>`, or one of the words after, all, before, earlier,
  later, prior and versions, with whitespace or the name's end on each side.
- Whitespace, in a version's name or a category, is JavaScript's `\s`, as in the schema.
- The algorithms of a file's hashes are compared exactly, so `sha256` and `SHA256` are two.
- A whole CPE has one of two forms, with ASCII letters only:
  - `cpe:2.3:`, then `a`, `h`, `o`, `*` or `-`, then exactly ten fields, each after a colon. A field
    is `*`, or a body that may have one `*` or a run of `?` at each end. A body is one or more
    letters, digits, `-`, `.`, `_`, or other ASCII punctuation marks each escaped by a backslash.
    The sixth field instead is `*`, `-`, or two or three letters, optionally followed by `-` and two
    letters or three digits.
  - `cpe:/` and an optional `a`, `h` or `o`, all in either case, then up to six fields, each a colon
    and zero or more letters, digits or `._-~%`.
- A package URL has a name. When what's between its type and any `?` or `#` is cut at the slashes,
  the last piece that isn't empty exists, and doesn't begin with `@`.

### Vulnerabilities
- Only an equal `cve` joins items of `vulnerabilities`, and only for 6.1.6. Each listing is blamed
  whose group differs from its product's first in those items.
- A remediation, flag or threat covers a product only within its own item of `vulnerabilities`, by
  naming it or one of its groups. An undefined product needs cover too, and an undefined group gives
  none.
- Involvements have the same date if they name the same instant. Those with no date never conflict.

### Scores
- A vector is `NAME:value` metrics joined by `/`, in any order, with every base metric and none
  twice. Case counts. For version 3.0 or 3.1 it begins with `CVSS:`, that same version, and `/`.

  | Version | Base | Optional |
  |-|-|-|
  | 3.0, 3.1 | AV:N,A,L,P AC:L,H PR:N,L,H UI:N,R S:U,C C/I/A:N,L,H | E:U,P,F,H RL:O,T,W,U RC:U,R,C CR/IR/AR:L,M,H, and each base metric with M before its name. These may also be X. |
  | 2.0 | AV:N,A,L AC:L,M,H Au:M,S,N C/I/A:N,P,C | E:U,POC,F,H RL:OF,TF,W,U RC:UC,UR,C CDP:N,L,LM,MH,H TD:N,L,M,H CR/IR/AR:L,M,H. These may also be ND. |
- A CVSS 3 `baseSeverity` is NONE for a `baseScore` of 0, else LOW below 4, MEDIUM below 7, HIGH
  below 9, and CRITICAL from 9. The score counts as it's written, with no rounding. CVSS 2.0 has
  no severity, so one that's added to such a score isn't checked.

### The revision history
- Revisions are ordered by their dates in UTC, and those with the same date by their numbers. Two
  that differ only in build metadata aren't repeats.
- A final or interim document with a pre-release version fails 6.1.17 too, but only 6.1.20 is shown.
- 6.1.14, 6.1.16 and 6.1.21 ignore pre-release parts, and skip a history with two kinds of number.
  Rule 5 does neither. For it, the integer 2 ranks as 2.0.0, and pre-releases rank as in SemVer. The
  version has to be of the same kind as a highest revision, and outside a draft have its pre-release
  part too. A history that breaks rule 5 with none of those three findings has *hidden disorder*, and
  its findings of 6.1.19, 6.1.20 and 6.1.30 stay errors under `--warn`.

### Categories and profiles
- A category *matches* a profile if it's that profile's name, with or without `csaf`, ignoring ASCII
  case, whitespace, hyphens and underscores. A Unicode dash, such as U+2011, isn't a hyphen. It then
  selects that profile as the exact name would, and messages give the exact name. Apart from the four
  exact names and `csaf_base`, a category is reserved (6.1.26) if it matches a profile, as `CSAF-VEX`
  does, or begins with `csaf_` in any case, as `Csaf_notice` does, which selects none.
- To break a row of the selected profile is an error. Here incident is
  `csaf_security_incident_response`, informational is `csaf_informational_advisory`, security is
  `csaf_security_advisory` and VEX is `csaf_vex`.

  | 6.1.27 | Profiles | At | Requires |
  |-|-|-|-|
  | .1 | incident, informational | `/document` | a description, details, general or summary note of its own |
  | .2 | incident, informational | `/document` | a reference of its own that's external, or has no category |
  | .3 | informational | `/vulnerabilities` | that there's no such member |
  | .4 | security, VEX | the outermost object | `product_tree` |
  | .5 | security, VEX | each vulnerability | `notes` |
  | .6 | security | each vulnerability | `product_status` |
  | .7 | VEX | each vulnerability | a fixed, known_affected, known_not_affected or under_investigation status |
  | .8 | VEX | each vulnerability | `cve` or `ids` |
  | .9 | VEX | each `known_not_affected` item | cover by a flag or an impact threat |
  | .10 | VEX | each `known_affected` item | cover by a remediation |
  | .11 | security, VEX | the outermost object | `vulnerabilities` |
