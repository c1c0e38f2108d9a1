#!/usr/bin/env python3
"""Runs the built program, $PROGRAM, on advisories that are very wide, deep or full of faults."""
import json
import os
import subprocess

COUNT = int(os.environ.get("COUNT", 100_000))
DATE = "2026-03-02T10:00:00Z"
DOCUMENT = {
    "category": "csaf_base",
    "csaf_version": "2.0",
    "publisher": {"category": "vendor", "name": "Example", "namespace": "https://example.com"},
    "title": "Large",
    "tracking": {
        "current_release_date": DATE,
        "id": "EX-1",
        "initial_release_date": DATE,
        "revision_history": [{"date": DATE, "number": "1", "summary": "First."}],
        "status": "final",
        "version": "1",
    },
}


def advisory(tree, **status):
    vulnerabilities = [{"product_status": status}]
    return json.dumps(
        {"document": DOCUMENT, "product_tree": tree, "vulnerabilities": vulnerabilities}
    )


def product(id):
    return {"name": "Product", "product_id": id}


def check(name, text, errors):
    with open(name, "w") as file:
        file.write(text)
    run = subprocess.run([os.environ["PROGRAM"], name], capture_output=True, text=True, timeout=120)
    summary = f"{name}: invalid, {errors:,} errors" if errors else f"{name}: valid"
    actual = (run.returncode, run.stderr, run.stdout.splitlines()[-1:])
    assert actual == (1 if errors else 0, "", [summary]), actual


ids = [f"P-{n}" for n in range(COUNT)]
flat = {"full_product_names": [product(id) for id in ids]}
check("wide", advisory(flat, known_affected=ids, last_affected=ids, recommended=ids), 0)
check("contradictory", advisory(flat, known_affected=ids, fixed=ids), COUNT)

# Each product is installed on the next, and the last on the base or on the first.
for name, last_host, errors in [("chain", "base", 0), ("cycle", ids[0], COUNT)]:
    relationships = [
        {
            "category": "installed_on",
            "full_product_name": product(id),
            "product_reference": "base",
            "relates_to_product_reference": host,
        }
        for id, host in zip(ids, ids[1:] + [last_host])
    ]
    tree = {"full_product_names": [product("base")], "relationships": relationships}
    check(name, advisory(tree, fixed=ids), errors)

# Python's own writer can't nest this deeply.
leaf = json.dumps({"category": "legacy", "name": "n", "product": product("deep")})
for name, category, errors in [("deep", "legacy", 0), ("deep-faults", "other", COUNT)]:
    nested = f'{{"category": "{category}", "name": "n", "branches": [' * COUNT + leaf + "]}" * COUNT
    check(name, advisory({"branches": ["HERE"]}, fixed=["deep"]).replace('"HERE"', nested), errors)
