#!/usr/bin/env python3
"""Checks a PDB file the size of a ribosome, made of copies of the damaged sample helix.

But for the gaps between the copies, its report has to be that of the same model in JSON, whose
bonds are the sample's own. To try another size, up to 49,600 copies, pass the number.
"""
import json
import string
import sys
from pathlib import Path

from program import SAMPLE, check

COPIES = int(sys.argv[1]) if len(sys.argv) > 1 else 5000
CHAINS = string.ascii_letters + string.digits


def placed(atom, copy):
    """Copies take turns among the chains, so each chain's lines are spread through the file."""
    row, chain = divmod(copy, len(CHAINS))
    shift = (50 * (copy % 40), 50 * (copy // 40 % 40), 50 * (copy // 1600))
    residue = {**atom["residue"], "chain": CHAINS[chain], "number": 12 * row + atom["residue"]["number"]}
    if residue["name"] == "HOH":
        residue["insertion"] = "W"
    position = [round(start + step, 3) for start, step in zip(atom["position"], shift)]
    return {**atom, "serial": 100 * copy + atom["serial"], "residue": residue, "position": position}


def line_of(atom):
    residue = atom["residue"]
    return (
        f"ATOM  {atom['serial'] % 100_000:5}  {atom['name']:4}{residue['name']} {residue['chain']}"
        f"{residue['number']:4}{residue.get('insertion', ''):4}"
        + "".join(f"{coordinate:8.3f}" for coordinate in atom["position"])
        + "  1.00 20.00\n"
    )


def check_pdb(atoms):
    Path("large.pdb").write_text("".join(map(line_of, atoms)))
    return check("large.pdb", residues=SAMPLE / "residues.json", resolution=1.8)


helix = json.loads((SAMPLE / "damaged.json").read_text())
atoms = [placed(atom, copy) for copy in range(COPIES) for atom in helix["atoms"]]
atoms.sort(key=lambda atom: atom["residue"]["name"] == "HOH")  # Waters follow their chains.
bonds = [[100 * copy + end for end in bond] for copy in range(COPIES) for bond in helix["bonds"]]
Path("large.json").write_text(json.dumps({**helix, "name": "large", "atoms": atoms, "bonds": bonds}))

from_json, from_pdb = check("large.json"), check_pdb(atoms)
assert from_json.returncode == from_pdb.returncode == 4, (from_json.stderr, from_pdb.stderr)

gaps = ""
for copy in range(COPIES - len(CHAINS)):
    row, chain = copy // len(CHAINS), CHAINS[copy % len(CHAINS)]
    gaps += f"Gap in the chain: {chain}/ALA{12 * row + 10} to {chain}/ALA{12 * row + 13}.\n"
assert from_pdb.stdout == from_json.stdout.replace("\nSpot 1:", gaps + "\nSpot 1:")

# However long the error gets, it names every unknown residue.
names = [a + b + c for a in string.digits for b in CHAINS for c in CHAINS]
refusal = check_pdb({**atoms[0], "residue": {**atoms[0]["residue"], "name": name}} for name in names)
assert (refusal.returncode, refusal.stdout) == (2, "")
assert refusal.stderr.endswith(" have no residue " + ", no residue ".join(names) + "\n"), refusal.stderr[-200:]
