# Notes

## Open questions about the spec
- **Should a member that CSAF doesn't define fail an advisory?** CSAF's schema allows one, so it's
  only a warning. But a misspelled `known_afected` hides its products from every check, so a team
  may want to treat warnings as errors.
- **Should an object that repeats a name fail?** JSON only advises against it. It's an error here,
  since readers disagree about which value counts, and could see different statuses.
- **Should the forms that README.md leaves out be checked?** These pass, and a stricter validator may
  refuse them once they're published: a `vectorString` of `hello`, a score of 9.8 that's called
  `LOW`, the CPE `cpe:2.3:`, the package URL `pkg:maven/@1.3.4` and the URI `https://[x:y/`.
- **Should near misses fail?** These pass, so that no valid advisory is refused: a version named
  `4.2 (all versions)` or `4.2 and earlier.`, one file's hashes by `sha256` and `SHA256`, revisions
  `1.1.0+a` and `1.1.0+b`, and two involvements of one party with no dates.
- **Should a flag count as a status?** A product may be `known_affected` and flagged
  `component_not_present` for one vulnerability, since SPEC.md compares only the status lists.
- The text of the standard wasn't at hand. The schema and the test numbers are from memory.

## Rules that must always hold
1. A valid advisory passes. A product may have several statuses of one group, may be recommended
   whatever else it is, and may have different statuses for different vulnerabilities.
2. No advisory passes that puts a product in two status groups for one vulnerability.
3. No advisory passes that uses a product without defining it, or defines one twice, however deep
   the definition is.
4. No advisory passes that defines a product in terms of itself, however long the chain is.
5. No advisory passes whose revision history is out of order, has a gap, or disagrees with its
   version.
6. The exit code is 0 only if every file was read and has no error. No input crashes the command.

## Other rules
- IDs are compared exactly, once JSON's escapes are decoded. Case and whitespace count. An ID with
  half a surrogate pair is an error, and elsewhere a half reads as U+FFFD. Products and groups may
  have the same ID.
- A status belongs to the ID that's listed, and doesn't pass between a relationship and its parts.
- Of two definitions or statuses that conflict, the later in the file is blamed. Every reference on
  a cycle is reported.
- A fault in the structure doesn't stop the other checks, which pass over the malformed value. But
  the history's order, gaps and latest version wait until all its dates and numbers are well formed
  and of one kind.
- Revisions are ordered by their dates in UTC, and those with the same date by their numbers. Two
  that differ only in build metadata aren't repeats.
- A final or interim document with a pre-release version fails 6.1.17 too, but only 6.1.20 is shown.
- Involvements have the same date if they name the same instant. Those with no date never conflict.
- A version's name is a range if it has `<` or `>`, or one of the words after, all, before, earlier,
  later, prior and versions, set off by whitespace.
- A byte-order mark is ignored. A file that isn't UTF-8 is faulted at its first bad byte.
- A file of 1 GiB or more can't be checked, which is exit code 2. Reading stops at that limit.
- The report shows the first 200 bytes of a quoted string and the last 24 steps of a pointer, and
  replaces control characters.
