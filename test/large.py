#!/usr/bin/env python3
"""Runs the built program, $PROGRAM, on advisories that are very wide, deep or full of faults."""
import json
import os
import resource
import subprocess

COUNT = int(os.environ.get("COUNT", 100_000))
DATE = "2026-03-02T10:00:00Z"
DOCUMENT = {
    "category": "csaf_base",
    "csaf_version": "2.0",
    "publisher": {"category": "vendor", "name": "Example", "namespace": "https://example.com"},
    "title": "Large",
    "tracking": {
        "current_release_date": DATE,
        "id": "EX-1",
        "initial_release_date": DATE,
        "revision_history": [{"date": DATE, "number": "1", "summary": "First."}],
        "status": "final",
        "version": "1",
    },
}


def advisory(tree, vulnerabilities=None, **status):
    vulnerabilities = vulnerabilities or [{"product_status": status}]
    return json.dumps(
        {"document": DOCUMENT, "product_tree": tree, "vulnerabilities": vulnerabilities}
    )


def product(id):
    return {"name": "Product", "product_id": id}


def processor_time():
    usage = resource.getrusage(resource.RUSAGE_CHILDREN)
    return usage.ru_utime + usage.ru_stime


def check(name, text, errors):
    """Returns the processor time that it took for each byte of the file."""
    with open(name, "w") as file:
        file.write(text)
    start = processor_time()
    run = subprocess.run([os.environ["PROGRAM"], name], capture_output=True, text=True, timeout=120)
    summary = f"{name}: invalid, {errors:,} errors" if errors else f"{name}: valid"
    actual = (run.returncode, run.stderr, run.stdout.splitlines()[-1:])
    assert actual == (1 if errors else 0, "", [summary]), actual
    return (processor_time() - start) / len(text)


ids = [f"P-{n}" for n in range(COUNT)]
flat = {"full_product_names": [product(id) for id in ids]}
plain_pace = check("wide", advisory(flat, known_affected=ids, last_affected=ids, recommended=ids), 0)
check("contradictory", advisory(flat, known_affected=ids, fixed=ids), COUNT)

# Each product is installed on the next, and the last on the base or on the first.
for name, last_host, errors in [("chain", "base", 0), ("cycle", ids[0], COUNT)]:
    relationships = [
        {
            "category": "installed_on",
            "full_product_name": product(id),
            "product_reference": "base",
            "relates_to_product_reference": host,
        }
        for id, host in zip(ids, ids[1:] + [last_host])
    ]
    tree = {"full_product_names": [product("base")], "relationships": relationships}
    check(name, advisory(tree, fixed=ids), errors)

# Python's own writer can't nest this deeply.
leaf = json.dumps({"category": "legacy", "name": "n", "product": product("deep")})
for name, category, errors in [("deep", "legacy", 0), ("deep-faults", "other", COUNT)]:
    nested = f'{{"category": "{category}", "name": "n", "branches": [' * COUNT + leaf + "]}" * COUNT
    check(name, advisory({"branches": ["HERE"]}, fixed=["deep"]).replace('"HERE"', nested), errors)


def check_pace(name, text, errors):
    ratio = check(name, text, errors) / plain_pace
    assert ratio < 25, f"{name} took {ratio:.0f} times as long for each byte as a plain advisory"


def group(id, products):
    return {"group_id": id, "product_ids": products}


def flag(**references):
    return {"label": "component_not_present", **references}


half = COUNT // 2
halves = {**flat, "product_groups": [group("A", ids[:half]), group("B", ids[half:])]}
both_flagged = {"flags": [flag(group_ids=["A"]), flag(group_ids=["B"])]}
check_pace("flagged-groups", advisory(halves, [both_flagged] * (COUNT // 20)), 0)
