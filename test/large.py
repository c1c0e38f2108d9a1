#!/usr/bin/env python3
"""Runs the built program, $PROGRAM, on advisories that are very wide, deep or full of faults.

Each has to get the right verdict, in a time that's in proportion to its size.
"""
import json
import os
import resource
import subprocess

COUNT = int(os.environ.get("COUNT", 100_000))
DATE = "2026-03-02T10:00:00Z"
DOCUMENT = {
    "category": "csaf_base",
    "csaf_version": "2.0",
    "publisher": {"category": "vendor", "name": "Example", "namespace": "https://example.com"},
    "title": "Large",
    "tracking": {
        "current_release_date": DATE,
        "id": "EX-1",
        "initial_release_date": DATE,
        "revision_history": [{"date": DATE, "number": "1", "summary": "First."}],
        "status": "final",
        "version": "1",
    },
}


def advisory(tree, vulnerabilities=None, **status):
    vulnerabilities = vulnerabilities or [{"product_status": status}]
    return json.dumps(
        {"document": DOCUMENT, "product_tree": tree, "vulnerabilities": vulnerabilities}
    )


def product(id):
    return {"name": "Product", "product_id": id}


def processor_time():
    usage = resource.getrusage(resource.RUSAGE_CHILDREN)
    return usage.ru_utime + usage.ru_stime


def measure(name, text, errors, warnings=0, warned=(), left=()):
    """Returns the processor time that it took for each byte of the file.

    `left` has the warned tests whose errors stay.
    """
    with open(name, "w") as file:
        file.write(text)
    start = processor_time()
    command = [os.environ["PROGRAM"], name] + [f"--warn={test}" for test in warned]
    run = subprocess.run(command, capture_output=True, text=True, timeout=120)
    count = "1 error" if errors == 1 else f"{errors:,} errors"
    summary = f"{name}: invalid, {count}" if errors else f"{name}: valid"
    summary += f", {warnings:,} warnings" if warnings else ""
    actual = (run.returncode, run.stderr, run.stdout.splitlines()[-1:])
    notes = [f"csaf-validate: --warn {test} left errors that must never pass\n" for test in left]
    assert actual == (1 if errors else 0, "".join(notes), [summary]), actual
    return (processor_time() - start) / len(text)


def check(name, text, errors, warnings=0, warned=(), left=()):
    ratio = measure(name, text, errors, warnings, warned, left) / plain_pace
    assert ratio < 25, f"{name} took {ratio:.0f} times as long for each byte as a plain advisory"


ids = [f"P-{n}" for n in range(COUNT)]
flat = {"full_product_names": [product(id) for id in ids]}
wide = advisory(flat, known_affected=ids, last_affected=ids, recommended=ids)
plain_pace = measure("wide", wide, 0)
check("contradictory", advisory(flat, known_affected=ids, fixed=ids), COUNT)

# Each item has a CVE of its own, or all have the same one, and the last contradicts the others.
lists = [{"fixed": [id]} for id in ids] + [{"known_affected": ids}]
apart = [{"cve": f"CVE-2026-{n:04}", "product_status": each} for n, each in enumerate(lists)]
check("cves-apart", advisory(flat, apart), 0)
shared = [{**each, "cve": "CVE-2026-1000"} for each in apart]
check("cves-shared", advisory(flat, shared), COUNT, COUNT, ["6.1.23"])

# Each product is installed on the next, and the last on the base or on the first.
for name, last_host, errors in [("chain", "base", 0), ("cycle", ids[0], COUNT)]:
    relationships = [
        {
            "category": "installed_on",
            "full_product_name": product(id),
            "product_reference": "base",
            "relates_to_product_reference": host,
        }
        for id, host in zip(ids, ids[1:] + [last_host])
    ]
    tree = {"full_product_names": [product("base")], "relationships": relationships}
    check(name, advisory(tree, fixed=ids), errors)

# Python's own writer can't nest this deeply.
leaf = json.dumps({"category": "legacy", "name": "n", "product": product("deep")})
for name, category, errors in [("deep", "legacy", 0), ("deep-faults", "other", COUNT)]:
    nested = f'{{"category": "{category}", "name": "n", "branches": [' * COUNT + leaf + "]}" * COUNT
    check(name, advisory({"branches": ["HERE"]}, fixed=["deep"]).replace('"HERE"', nested), errors)


def statements(references):
    """A vulnerability that makes each kind of statement about each of the references."""
    # A flag's date keeps it from being a copy of another.
    dated = [{**each, "date": f"{DATE[:-1]}.{n}Z"} for n, each in enumerate(references)]
    return {
        "flags": [{"label": "component_not_present", **each} for each in dated],
        "remediations": [{"category": "workaround", "details": "d", **each} for each in references],
        "threats": [{"category": "impact", "details": "d", **each} for each in references],
    }


def groups(*names):
    return {"group_ids": names}


# A group is the one way for a few bytes to stand for many products. So name large groups many
# times, in many vulnerabilities or in one, beside each kind of reference that they may clash with.
half, uses = COUNT // 2, COUNT // 20
members = {"low": ids[:half], "high": ids[half:], "touching": ids[half - 1 :]}
members |= {f"slice-{n}": ids[half + n :: 5] for n in range(5)}
tree = {**flat, "product_groups": [{"group_id": g, "product_ids": p} for g, p in members.items()]}
for name, second, clashes in [
    ("apart", lambda n: groups("high"), 0),
    ("sliced", lambda n: groups(*(f"slice-{at}" for at in range(5))), 0),
    ("touching", lambda n: groups("touching"), 1),
    ("same", lambda n: groups("low"), 1),
    ("outside", lambda n: {"product_ids": [ids[half + n]]}, 0),
    ("inside", lambda n: {"product_ids": [ids[n]]}, 1),
]:
    spread = [statements([second(n), groups("low")]) for n in range(uses)]
    check(f"groups-{name}", advisory(tree, spread), clashes * uses)

check("groups-crowded", advisory(tree, [statements([groups("low")] * uses)]), uses - 1)

# Here one vulnerability also names every product by itself, so that no two are treated alike.
singly = statements([{"product_ids": ids[:half]}, {"product_ids": ids[half:]}])
by_group = statements([groups("low"), groups("high")])
check("groups-singly", advisory(tree, [singly] + [by_group] * uses), 0)

# Here one group is defined many times, and each definition overlaps the next.
pieces = [{"group_id": "split", "product_ids": ids[n : n + 2]} for n in range(half)]
spread = [statements([groups("split"), {"product_ids": [ids[0]]}])] * uses
text = advisory({**flat, "product_groups": pieces}, spread)
check("groups-split", text, uses, half - 1, ["6.1.5"])


def identified(**helper):
    products = [{**product(id), "product_identification_helper": helper} for id in ids]
    return {"full_product_names": products}


def scored(vector, severity, **others):
    cvss = {"version": "3.1", "vectorString": vector, "baseScore": 9.8, "baseSeverity": severity}
    return {"scores": [{"products": [ids[0]], "cvss_v3": {**others, **cvss}}]}


# Many identifiers and scores, and then very long ones.
CPE, VECTOR = "cpe:2.3:a:b:c:1:*:*:en:*:*:*:*", "CVSS:3.1/AV:N/AC:L/PR:N/UI:N/S:U/C:H/I:H/A:H"
check("identified", advisory(identified(cpe=CPE, purl="pkg:a/b"), fixed=ids), 0)
check("misidentified", advisory(identified(cpe=CPE[:-2], purl="pkg:a/@1"), fixed=ids), 2 * COUNT)
check("scored", advisory(flat, [scored(VECTOR, "CRITICAL")] * COUNT), 0)
check("misscored", advisory(flat, [scored(VECTOR[:-4], "LOW")] * COUNT), 2 * COUNT)

length = COUNT * 20
helpers = [
    {"cpe": CPE + "?" * length, "purl": "pkg:a/" + "/" * length},
    {"cpe": CPE[:-1] + "?" * length + "a\\:" * length, "purl": "pkg:a/" + "@/" * length + "b"},
    {"cpe": "cpe:/" + ":" * length},
]
products = [{**product(id), "product_identification_helper": h} for id, h in zip(ids, helpers)]
crowded = scored(VECTOR + "/E:X" * length, "CRITICAL", **{id: 0 for id in ids})
text = advisory({"full_product_names": products}, [crowded])
check("long", text.replace(": 9.8", ": 8." + "9" * length), 5)


def vex(tree, vulnerabilities):
    described = {
        "ids": [{"system_name": "s", "text": "t"}],
        "notes": [{"category": "faq", "text": "t"}],
    }
    text = advisory(tree, [{**described, **each} for each in vulnerabilities])
    return text.replace("csaf_base", "csaf_vex", 1)


def covered(affected, unaffected, reference):
    status = {"known_affected": affected, "known_not_affected": unaffected}
    return {"product_status": status, **statements([reference])}


# Many vulnerabilities list a few products each, and name a large group: the right one or not.
for name, group, errors in [("vex-grouped", "low", 0), ("vex-misgrouped", "high", 3 * uses)]:
    spread = [covered(ids[n : n + 2], [ids[half - 1 - n]], groups(group)) for n in range(uses)]
    check(name, vex(tree, spread), errors)

check("vex-wide", vex(flat, [covered(ids[:half], ids[half:], {"product_ids": ids})]), 0)
bare = advisory(flat, [{"title": "t"}] * COUNT)
check("vex-bare", bare.replace("csaf_base", "csaf_vex"), 3 * COUNT)
rows = ["6.1.27.5", "6.1.27.8"]
check("vex-bare-warned", bare.replace("csaf_base", "csaf_vex"), COUNT, 2 * COUNT, rows)

# The other way round, the first product is in very many groups, and so is the second, in others.
pairs = [{"group_id": id, "product_ids": [ids[n % 2], id]} for n, id in enumerate(ids[2:])]
paired = {**flat, "product_groups": pairs}
check("vex-popular", vex(paired, [covered(ids[:1], ids[1:2], groups(*ids[-2:]))] * uses), 0)
check("vex-all-groups", vex(paired, [covered(ids[:half], ids[half:], groups(*ids[2:]))]), 0)

# Each listing of the first has no remediation, and all but one are repeats.
repeated = covered(ids[:1] * half, ids[1:2], groups(*ids[3::2]))
check("vex-repeated", vex(paired, [repeated]), 2 * half - 1)

# This category is reserved and selects the VEX profile, whose rows 5 and 8 the file breaks.
category = "v" + " " * length + "ex"
check("long-category", advisory(flat, fixed=ids[:1]).replace("csaf_base", category), 3)

name = "4\u00a0" * length + "all"
version = {"category": "product_version", "name": name, "product": product("P")}
check("long-version", advisory({"branches": [version]}, fixed=["P"]), 1)


def history(version, numbers):
    revisions = [{"date": DATE, "number": number, "summary": "s"} for number in numbers]
    tracking = {**DOCUMENT["tracking"], "version": version, "revision_history": revisions}
    return json.dumps({"document": {**DOCUMENT, "tracking": tracking}})


# Long histories with a blemish in each revision, which --warn waives unless it hides a disorder.
candidates = [f"1.0.0-rc.{n}" for n in reversed(range(COUNT))] + ["1.0.0-rc.5" + ".1" * length]
check("candidates", history("1.0.0", candidates + ["1.0.0"]), 0, COUNT + 1, ["6.1.19"])
check("candidates-only", history("1.0.0", candidates), COUNT + 1, 0, ["6.1.19"], ["6.1.19"])
mixed = [f"{n + 1}.0.0" for n in range(COUNT)] + [f"{COUNT + 1}"]
check("mixed", history(mixed[-1], mixed), 0, COUNT, ["6.1.30"])
check("mixed-gap", history(mixed[-1], mixed[1:]), COUNT - 1, 0, ["6.1.30"], ["6.1.30"])
