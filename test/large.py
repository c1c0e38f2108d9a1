#!/usr/bin/env python3
"""Runs the built program, $PROGRAM, on advisories that are very wide, deep or full of faults.

Each has to get the right verdict, in a time that's in proportion to its size. To add a case, yield
it from the function for its subject. A new function has to be listed in SUBJECTS.
"""
import json
import os
import resource
import subprocess
from dataclasses import dataclass

COUNT = int(os.environ.get("COUNT", 100_000))  # How many products, items or levels a file has.
HALF = COUNT // 2
USES = COUNT // 20  # How many times a file names a large group.
LENGTH = COUNT * 20  # How often a part of a very long string is repeated.

IDS = [f"P-{n}" for n in range(COUNT)]
DATE = "2026-03-02T10:00:00Z"
CPE = "cpe:2.3:a:b:c:1:*:*:en:*:*:*:*"
VECTOR = "CVSS:3.1/AV:N/AC:L/PR:N/UI:N/S:U/C:H/I:H/A:H"


@dataclass
class Case:
    name: str
    text: str
    errors: int = 0
    warnings: int = 0
    warn: tuple = ()  # The tests that --warn names.
    left_as_errors: tuple = ()  # Those of them whose errors stay.


# The parts of an advisory.


def advisory(tree=None, vulnerabilities=None, category="csaf_base", version="1", revisions=("1",)):
    document = {
        "category": category,
        "csaf_version": "2.0",
        "publisher": {"category": "vendor", "name": "Example", "namespace": "https://example.com"},
        "title": "Large",
        "tracking": {
            "current_release_date": DATE,
            "id": "EX-1",
            "initial_release_date": DATE,
            "revision_history": [{"date": DATE, "number": n, "summary": "s"} for n in revisions],
            "status": "final",
            "version": version,
        },
    }
    sections = {"document": document, "product_tree": tree, "vulnerabilities": vulnerabilities}
    return json.dumps({name: section for name, section in sections.items() if section})


def product(id, **helper):
    identified = {"product_identification_helper": helper} if helper else {}
    return {"name": "Product", "product_id": id, **identified}


def flat_tree(**helper):
    """A tree that lists all of IDS."""
    return {"full_product_names": [product(id, **helper) for id in IDS]}


def grouped_tree(groups):
    """The same with groups, each an ID and its products."""
    definitions = [{"group_id": id, "product_ids": products} for id, products in groups]
    return {**flat_tree(), "product_groups": definitions}


def large_groups_tree():
    """The halves "low" and "high", "touching", which overlaps both, and five slices of "high"."""
    groups = [("low", IDS[:HALF]), ("high", IDS[HALF:]), ("touching", IDS[HALF - 1 :])]
    return grouped_tree(groups + [(f"slice-{n}", IDS[HALF + n :: 5]) for n in range(5)])


def status(**lists):
    return {"product_status": lists}


def by_products(ids):
    return {"product_ids": ids}


def by_groups(*ids):
    return {"group_ids": ids}


def statements(*references):
    """A vulnerability that makes each kind of statement about each of the references."""
    # A flag's date keeps it from being a copy of another.
    dated = [{**each, "date": f"{DATE[:-1]}.{n}Z"} for n, each in enumerate(references)]
    return {
        "flags": [{"label": "component_not_present", **each} for each in dated],
        "remediations": [{"category": "workaround", "details": "d", **each} for each in references],
        "threats": [{"category": "impact", "details": "d", **each} for each in references],
    }


def scored(vector, severity, **others):
    cvss = {"version": "3.1", "vectorString": vector, "baseScore": 9.8, "baseSeverity": severity}
    return {"scores": [{"products": [IDS[0]], "cvss_v3": {**others, **cvss}}]}


def vex_item(affected, unaffected, reference):
    """A vulnerability with all that a VEX requires, if the reference covers its products."""
    return {
        "ids": [{"system_name": "s", "text": "t"}],
        "notes": [{"category": "faq", "text": "t"}],
        **status(known_affected=affected, known_not_affected=unaffected),
        **statements(reference),
    }


# The cases, by subject.


def plain_case():
    """The others' times are compared with this one's."""
    listed = status(known_affected=IDS, last_affected=IDS, recommended=IDS)
    return Case("wide", advisory(flat_tree(), [listed]))


def status_cases():
    tree = flat_tree()
    both = status(known_affected=IDS, fixed=IDS)
    yield Case("contradictory", advisory(tree, [both]), errors=COUNT)

    # Each item has a CVE of its own, or all have the same one, and the last contradicts the others.
    items = [status(fixed=[id]) for id in IDS] + [status(known_affected=IDS)]
    apart = [{"cve": f"CVE-2026-{n:04}", **item} for n, item in enumerate(items)]
    yield Case("cves-apart", advisory(tree, apart))
    shared = [{"cve": "CVE-2026-1000", **item} for item in items]
    yield Case("cves-shared", advisory(tree, shared), errors=COUNT, warnings=COUNT, warn=["6.1.23"])


def relationship_cases():
    def installed_in_turn(last_host):
        relationships = [
            {
                "category": "installed_on",
                "full_product_name": product(id),
                "product_reference": "base",
                "relates_to_product_reference": host,
            }
            for id, host in zip(IDS, IDS[1:] + [last_host])
        ]
        tree = {"full_product_names": [product("base")], "relationships": relationships}
        return advisory(tree, [status(fixed=IDS)])

    yield Case("chain", installed_in_turn(last_host="base"))
    yield Case("cycle", installed_in_turn(last_host=IDS[0]), errors=COUNT)


def branch_cases():
    def nested(category):
        # Python's own writer can't nest this deeply.
        opening = f'{{"category": "{category}", "name": "n", "branches": ['
        leaf = json.dumps({"category": "legacy", "name": "n", "product": product("deep")})
        shallow = advisory({"branches": ["HERE"]}, [status(fixed=["deep"])])
        return shallow.replace('"HERE"', opening * COUNT + leaf + "]}" * COUNT)

    yield Case("deep", nested("legacy"))
    yield Case("deep-faults", nested("other"), errors=COUNT)

    name = "4\u00a0" * LENGTH + "all"
    version = {"category": "product_version", "name": name, "product": product("P")}
    yield Case("long-version", advisory({"branches": [version]}, [status(fixed=["P"])]), errors=1)


def flag_cases():
    # A group is the one way for a few bytes to stand for many products. So name large groups many
    # times, in many vulnerabilities or in one, beside each kind of reference that may clash.
    tree = large_groups_tree()
    low, high = by_groups("low"), by_groups("high")

    def beside_low(references):
        return advisory(tree, [statements(reference, low) for reference in references])

    slices = by_groups(*(f"slice-{n}" for n in range(5)))
    outside = [by_products([id]) for id in IDS[HALF : HALF + USES]]
    inside = [by_products([id]) for id in IDS[:USES]]
    yield Case("groups-apart", beside_low([high] * USES))
    yield Case("groups-sliced", beside_low([slices] * USES))
    yield Case("groups-touching", beside_low([by_groups("touching")] * USES), errors=USES)
    yield Case("groups-same", beside_low([low] * USES), errors=USES)
    yield Case("groups-outside", beside_low(outside))
    yield Case("groups-inside", beside_low(inside), errors=USES)
    yield Case("groups-crowded", advisory(tree, [statements(*[low] * USES)]), errors=USES - 1)

    # Here one vulnerability also names every product by itself, so that no two are treated alike.
    singly = statements(by_products(IDS[:HALF]), by_products(IDS[HALF:]))
    yield Case("groups-singly", advisory(tree, [singly] + [statements(low, high)] * USES))

    # Here one group is defined many times, and each definition overlaps the next.
    split = grouped_tree(("split", IDS[n : n + 2]) for n in range(HALF))
    clashes = [statements(by_groups("split"), by_products(IDS[:1]))] * USES
    yield Case(
        "groups-split", advisory(split, clashes), errors=USES, warnings=HALF - 1, warn=["6.1.5"]
    )


def identifier_and_score_cases():
    fixed = [status(fixed=IDS)]
    yield Case("identified", advisory(flat_tree(cpe=CPE, purl="pkg:a/b"), fixed))
    misidentified = flat_tree(cpe=CPE[:-2], purl="pkg:a/@1")
    yield Case("misidentified", advisory(misidentified, fixed), errors=2 * COUNT)
    yield Case("scored", advisory(flat_tree(), [scored(VECTOR, "CRITICAL")] * COUNT))
    misscored = [scored(VECTOR[:-4], "LOW")] * COUNT
    yield Case("misscored", advisory(flat_tree(), misscored), errors=2 * COUNT)

    # Here there are few of them, but they're very long.
    escaped = CPE[:-1] + "?" * LENGTH + "a\\:" * LENGTH
    products = [
        product(IDS[0], cpe=CPE + "?" * LENGTH, purl="pkg:a/" + "/" * LENGTH),
        product(IDS[1], cpe=escaped, purl="pkg:a/" + "@/" * LENGTH + "b"),
        product(IDS[2], cpe="cpe:/" + ":" * LENGTH),
    ]
    crowded = scored(VECTOR + "/E:X" * LENGTH, "CRITICAL", **{id: 0 for id in IDS})
    text = advisory({"full_product_names": products}, [crowded])
    yield Case("long", text.replace(": 9.8", ": 8." + "9" * LENGTH), errors=5)


def cover_cases():
    def vex(tree, items):
        return advisory(tree, items, category="csaf_vex")

    # Many vulnerabilities list a few products each, and name a large group: the right one or not.
    def covered_by(group):
        unaffected = IDS[:HALF][::-1]
        items = [vex_item(IDS[n : n + 2], [unaffected[n]], by_groups(group)) for n in range(USES)]
        return vex(large_groups_tree(), items)

    yield Case("vex-grouped", covered_by("low"))
    yield Case("vex-misgrouped", covered_by("high"), errors=3 * USES)
    yield Case("vex-wide", vex(flat_tree(), [vex_item(IDS[:HALF], IDS[HALF:], by_products(IDS))]))

    # The other way round, the first product is in very many groups, and the second in as many more.
    paired = grouped_tree((id, [IDS[n % 2], id]) for n, id in enumerate(IDS[2:]))
    popular = vex_item(IDS[:1], IDS[1:2], by_groups(*IDS[-2:]))
    yield Case("vex-popular", vex(paired, [popular] * USES))
    everything = vex_item(IDS[:HALF], IDS[HALF:], by_groups(*IDS[2:]))
    yield Case("vex-all-groups", vex(paired, [everything]))

    # Each listing of the first has no remediation, and all but one are repeats.
    repeated = vex_item(IDS[:1] * HALF, IDS[1:2], by_groups(*IDS[3::2]))
    yield Case("vex-repeated", vex(paired, [repeated]), errors=2 * HALF - 1)


def profile_cases():
    # Each vulnerability breaks rows 5, 7 and 8.
    bare = advisory(flat_tree(), [{"title": "t"}] * COUNT, category="csaf_vex")
    yield Case("vex-bare", bare, errors=3 * COUNT)
    rows = ["6.1.27.5", "6.1.27.8"]
    yield Case("vex-bare-warned", bare, errors=COUNT, warnings=2 * COUNT, warn=rows)

    # This category is reserved and selects the VEX profile, whose rows 5 and 8 the file breaks.
    spaced = advisory(flat_tree(), [status(fixed=IDS[:1])], category="v" + " " * LENGTH + "ex")
    yield Case("long-category", spaced, errors=3)


def history_cases():
    # Each revision has a blemish, which --warn lowers unless it hides disorder.
    candidates = [f"1.0.0-rc.{n}" for n in reversed(range(COUNT))] + ["1.0.0-rc.5" + ".1" * LENGTH]
    released = advisory(version="1.0.0", revisions=candidates + ["1.0.0"])
    yield Case("candidates", released, warnings=COUNT + 1, warn=["6.1.19"])
    unreleased = advisory(version="1.0.0", revisions=candidates)
    yield Case(
        "candidates-only", unreleased, errors=COUNT + 1, warn=["6.1.19"], left_as_errors=["6.1.19"]
    )

    mixed = [f"{n + 1}.0.0" for n in range(COUNT)] + [f"{COUNT + 1}"]
    whole = advisory(version=mixed[-1], revisions=mixed)
    yield Case("mixed", whole, warnings=COUNT, warn=["6.1.30"])
    gap = advisory(version=mixed[-1], revisions=mixed[1:])
    yield Case("mixed-gap", gap, errors=COUNT - 1, warn=["6.1.30"], left_as_errors=["6.1.30"])


SUBJECTS = [
    status_cases,
    relationship_cases,
    branch_cases,
    flag_cases,
    identifier_and_score_cases,
    cover_cases,
    profile_cases,
    history_cases,
]


# Running them.


def expected_outcome(case):
    """The exit code, standard error, and a list with the report's last line."""
    count = "1 error" if case.errors == 1 else f"{case.errors:,} errors"
    summary = f"{case.name}: invalid, {count}" if case.errors else f"{case.name}: valid"
    summary += f", {case.warnings:,} warnings" if case.warnings else ""
    stderr = "".join(
        f"csaf-validate: --warn {test} left errors that must never pass\n"
        for test in case.left_as_errors
    )
    return (1 if case.errors else 0, stderr, [summary])


def processor_time():
    usage = resource.getrusage(resource.RUSAGE_CHILDREN)
    return usage.ru_utime + usage.ru_stime


def run_case(case):
    """Checks its outcome, and returns the processor time that it took for each byte of the file."""
    with open(case.name, "w") as file:
        file.write(case.text)
    start = processor_time()
    command = [os.environ["PROGRAM"], case.name] + [f"--warn={test}" for test in case.warn]
    run = subprocess.run(command, capture_output=True, text=True, timeout=120)
    outcome = (run.returncode, run.stderr, run.stdout.splitlines()[-1:])
    assert outcome == expected_outcome(case), outcome
    return (processor_time() - start) / len(case.text)


def main():
    plain_pace = run_case(plain_case())
    for subject in SUBJECTS:
        for case in subject():
            ratio = run_case(case) / plain_pace
            assert ratio < 25, f"{case.name} took {ratio:.0f} times as long for each byte as usual"


if __name__ == "__main__":
    main()
