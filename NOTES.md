# Notes

## Open questions about the spec
- **Should a member that CSAF doesn't define fail an advisory?** CSAF's schema allows one, so it's
  only a warning. But a misspelled `known_afected` hides its products from every check, so a team
  may want to treat warnings as errors.
- **Should an object that repeats a name fail?** JSON only advises against it. It's an error here,
  since readers disagree about which value counts, and could see different statuses.
- The text of the standard wasn't at hand. The schema and the test numbers are from memory.

## Rules that must always hold
1. A valid advisory passes. A product may have several statuses of one group, may be recommended
   whatever else it is, and may have different statuses for different vulnerabilities.
2. No advisory passes that puts a product in two status groups for one vulnerability.
3. No advisory passes that uses a product without defining it, or defines one twice, however deep
   the definition is.
4. No advisory passes that defines a product in terms of itself, however long the chain is.
5. No advisory passes whose revision history is out of order, has a gap, or disagrees with its
   version.
6. The exit code is 0 only if every file was read and has no error. No input crashes the command.
