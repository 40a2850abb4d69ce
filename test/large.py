#!/usr/bin/env python3
"""Checks a model the size of a ribosome, made of copies of the damaged sample helix.

Each copy is turned and shifted in its own way, and has to give the sample's three findings.
Under milder criteria it's released once every spot is explained, and not while one is left.
To try another size, pass the number of copies.
"""
import json
import math
import sys
from pathlib import Path

from program import SAMPLE, check

COPIES = int(sys.argv[1]) if len(sys.argv) > 1 else 5000


def moved(position, copy):
    x, y, z = position
    cos, sin = math.cos(copy), math.sin(copy)
    x, y = x * cos - y * sin, x * sin + y * cos
    return [x + 50 * (copy % 40), y - 50 * (copy // 40 % 40), z + 50 * (copy // 1600)]


def tiled(helix):
    atoms, bonds = [], []
    for copy in range(COPIES):
        offset = len(atoms)
        bonds += [[first + offset, second + offset] for first, second in helix["bonds"]]
        for atom in helix["atoms"]:
            residue = {**atom["residue"], "chain": f"{atom['residue']['chain']}{copy}"}
            position = moved(atom["position"], copy)
            atoms.append(
                {**atom, "serial": atom["serial"] + offset, "residue": residue, "position": position}
            )
    return {**helix, "atoms": atoms, "bonds": bonds}


def check_explained(labels):
    explanations = [{"residue": label, "text": "The density is clear."} for label in labels]
    Path("explanations.json").write_text(json.dumps(explanations))
    return check("large.json", explanations="explanations.json", criteria="mild.json")


helix = json.loads((SAMPLE / "damaged.json").read_text())
Path("large.json").write_text(json.dumps(tiled(helix)))
run = check("large.json")
assert run.returncode == 4, (run.returncode, run.stderr)

rows = [line.split() for line in run.stdout.splitlines()]
for kind, checked in (("bonds", 49), ("angles", 67), ("clashes", 51)):
    expected = [kind, str(checked * COPIES), str(COPIES)]
    assert any(row[:3] == expected for row in rows), (expected, rows[:8])

assert run.stdout.count("\nSpot ") == 2 * COPIES
for measurement in ("2.100 Å apart", "119.403°", "1.671 Å"):
    assert run.stdout.count(measurement) == COPIES, measurement
assert run.stdout.rindex("severe clash") < run.stdout.index("  bond ")

mild = json.loads((SAMPLE / "criteria.json").read_text())
mild["limits"]["clashes"]["severe_at"] = 1.2
Path("mild.json").write_text(json.dumps(mild))

# Each residue of each chain is explained, but only ALA2 and ALA8 are in spots.
labels = [f"A{copy}/ALA{number}" for copy in range(COPIES) for number in range(1, 11)]
answered = check_explained(labels)
assert answered.returncode == 0, (answered.returncode, answered.stderr)
assert answered.stdout.count("\n  explained ") == 2 * COPIES
assert answered.stdout.count("\nUnused explanation: ") == 8 * COPIES

labels.remove(f"A{COPIES - 1}/ALA2")
assert check_explained(labels).returncode == 3
