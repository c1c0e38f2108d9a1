# Reviews

## 2027-01-06, at c9bd37b

### Bugs, worst first

**1. A product with two flags passes, if one is through a group that's defined twice.** Take
examples/valid.json, replace these two members, and run it with `--warn 6.1.5`:

    "product_tree": {
      "full_product_names": [
        {"name": "n", "product_id": "A"}, {"name": "n", "product_id": "B"},
        {"name": "n", "product_id": "C"}, {"name": "n", "product_id": "D"}],
      "product_groups": [
        {"group_id": "G", "product_ids": ["A", "B"]},
        {"group_id": "G", "product_ids": ["C", "D"]}]},
    "vulnerabilities": [{"flags": [
      {"label": "component_not_present", "group_ids": ["G"]},
      {"label": "vulnerable_code_not_present", "product_ids": ["A"]}]}]

- Right answer: the 6.1.5 warning, the error `product "A" has more than one flag [6.1.33]`, and exit
  code 1. NOTES.md says that a group that's defined twice has the products of both definitions, and
  `--warn` doesn't name 6.1.33. In a VEX, the program does count G's flag as covering B, C and D.
- What it did: `valid, 1 warning`, and exit code 0. With G's two definitions swapped, it gives the
  right answer. Without `--warn` the 6.1.33 finding is missing too, but 6.1.5 fails the file.

**2. A range passes as a version, if its words are set off by no-break spaces.** This is minor. The
input is a `product_version` branch named `"all\u00a0versions"` or `"4.2\u00a0and\u00a0earlier"`, as
if pasted from a web page, or `"4.2 and\u3000earlier"`.

- Right answer: a 6.1.31 error, and exit code 1, as with a space or a tab. NOTES.md says "set off by
  whitespace". Its one definition of whitespace, in the rule on categories, includes both characters,
  and the program does refuse the category `"Security\u00a0Advisory"`.
- What it did: exit code 0, even with `--strict`.

### For the owner to decide

README.md or NOTES.md allows each of these. Each was seen, and could hurt a user.

- `--warn 6.1.26` passes a file with the category `CSAF-VEX` whose affected product has no
  remediation, since a look-alike selects no profile.
- `--warn 6.1.21` is accepted, but a history of 1 and 3 stays an error, and the report doesn't say why.
  So a run over such a published advisory always exits with 1, which the ticket set out to end. This
  is NOTES.md's open question.
- A final advisory whose version and only revision are `0.1.0-rc1` passes when `--warn` names 6.1.18,
  6.1.19 and 6.1.20. It also fails 6.1.17, which isn't named, but isn't shown beside 6.1.20. With
  `0.1.0`, the same command gives the 6.1.17 error.
- Without `--strict`, a product may be both `known_affected` and the misspelled `known_unaffected`.
- These pass even with `--strict`:
  - A `known_affected` product that's flagged `component_not_present`.
  - A vector that's worth 9.8, with a `baseScore` of 0 and the severity NONE.
  - A CVSS object with `"temporalScore": 99`, `"temporalSeverity": "bogus"` or `"attackVector": null`.
  - A version named `4.2 (all versions)`, `4.2 and earlier.` or `≤ 4.2`.
  - A VEX with no remediation for a product that's only `first_affected`.

### What was tried

All of it ran on the built program, and found no other bug.

- 10,000 random VEX files against a model of definitions, cycles, statuses, flags and cover. The 14
  that differed all have a group that's defined twice, and differ only in 6.1.33. The same files
  under four sets of `--warn`, with and without `--strict`, changed only the right severities.
- 20,000 random histories against a model, with ties, offsets, pre-releases and both kinds of number,
  without `--warn` and with all of the history's tests named. Leap days, leap seconds and odd dates.
- 20,000 corruptions of examples/complete.json against Python's JSON reader, and each of its values
  replaced by seven wrong ones. Files that are empty, cut short, doubled, one inside another or in
  UTF-16. Control characters, huge exponents, and 200,000 levels inside an item of a unique list.
- Scores near 0, 4 and 10. `-1e-999` and `10.00000000000000000001` pass as within 0 to 10, but no real
  advisory would have them.
- Wrong command lines, a folder, a link, pipes, `-` twice, an endless file, a name that isn't UTF-8,
  a full disk for the report, and test/large.py at five times its size.

## 2027-01-06, second review, at 111e8c7

No new bug. The code is the same as in the review above, so its two bugs are still open.

### For the owner to decide

Each was seen, and could hurt a user. The first matters most.

- **With `--warn 6.1.23`, a product may be both affected and not affected by one CVE.** Give
  examples/valid.json this member:

      "vulnerabilities": [
        {"cve": "CVE-2026-10001", "product_status": {"known_affected": ["GW-1.0"]}},
        {"cve": "CVE-2026-10001", "product_status": {"known_not_affected": ["GW-1.0"]}}]

  It gets `valid, 1 warning` and exit code 0, and the warning mentions only the repeated CVE. That's
  right if SPEC.md's "one vulnerability" is one item of the list, as in 6.1.6. If it's one CVE, this
  breaks rule 2 of NOTES.md, which `--warn` mustn't lift.
- Two more contradictions pass with no finding, even under `--strict`:
  - The same two items, with equal `ids` in place of the CVE.
  - Two product IDs with the same name and package URL, one `known_affected` and the other `fixed`.
- Without `--strict`, examples/faulty.json passes once its list is misspelled `vulnerabilites`.
- These pass even with `--strict`:
  - The category `"csaf\u200b_vex"`, with a zero-width space. It looks like a VEX, but has no profile.
  - An `attackVector` of PHYSICAL beside a vector with `AV:N`.
  - A `current_release_date` six years before the `initial_release_date` and every revision.
  - The URIs `https://`, `https:/example.com` and `https://example.com:port/`.
- README.md says that a member that CSAF doesn't define is only a warning, but in a branch it's an
  error too. The program looks right, since the standard's schema allows a branch just three members.

### What was tried

All of it ran on the built program. The standard's patterns and required members were from memory.

- 18,000 to 64,000 near misses each of dates, versions, language tags, CVEs, CWEs, CPEs and URIs,
  against regular expressions. Only URIs differed, by passing, as README.md says they may.
- 10,000 random files against a model of 6.1.7, 6.1.15, 6.1.23 to 6.1.25, 6.1.28, 6.1.29, 6.1.32 and
  the profiles' rows other than cover, with and without `--profile`. They had shuffled members, escaped
  names, emoji, CRLF and byte-order marks. Every error's pointer, line, column and order agreed.
- Each member of examples/complete.json removed in turn. The places of syntax errors and bad bytes,
  one item in two spellings, and control characters in the names of members and files.
- Files named `-h`, `./-` and `@a`, and repeated, shortened or empty options. Slow and non-blocking
  pipes, a FIFO, closed input and output, and 30,000 files in one run with only 64 descriptors.
- A file of exactly 1 GiB, and one a byte shorter. 300,000 involvements, scores, CVEs, hashes, unknown
  members, similar long IDs and tangled relationships, each in under 4 seconds. Twenty large files in
  one run took no more memory than one.
