#!/usr/bin/env python3
"""Checks the damaged sample against rows that have every ideal there is, from 0° to 180°.

Each row is repeated with its ideals in the opposite order, so they all have to be compared too.
"""
import json
from pathlib import Path

from program import SAMPLE, check

tables = json.loads((SAMPLE / "tables.json").read_text())
ideals = [{"ideal": thousandths / 1000, "sigma": 0.001} for thousandths in range(180_001)]
tables["angles"] = [
    {"types": row["types"], **order[0], "also": order[1:]}
    for row in tables["angles"]
    for order in (ideals, ideals[::-1])
]
Path("tables.json").write_text(json.dumps(tables))

run = check(SAMPLE / "damaged.json", tables="tables.json", timeout=60)
assert run.returncode == 4, (run.returncode, run.stderr)
assert ["angles", "67", "0"] in [line.split()[:3] for line in run.stdout.splitlines()], run.stdout
